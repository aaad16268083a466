// Tries the rules in NOTES.md on awkward names, through the package's public interface.

import name_case { Capitalization, Converter, DigitRule, Style }
import random
import ./models/acronym_model
import ./models/model { is_word_char, letters_of }

// Names are built from a few pieces, so that single letters and acronyms often touch.
table Piece  | spelling: Str {
  a          | "a"
  b          | "b"
  big_a      | "A"
  big_b      | "B"
  big_ab     | "AB"
  word       | "Bas"
  s          | "s"
  big_s      | "S"
  one        | "1"
  gap        | "_"
  dot        | "."
  apostrophe | "'"
  caseless   | "名"
  sign       | "²"
}

// These are kept apart from the pieces above, which would otherwise seldom make an acronym.
table ForeignPiece | spelling: Str {
  a                | "a"
  big_b            | "B"
  e_acute          | "é"
  big_e_acute      | "É"
  zhe              | "ж"
  big_zhe          | "Ж"
  final_sigma      | "ς"
  big_sigma        | "Σ"
  sharp_s          | "ß"
  accent           | "\u{301}"
  long_vowel       | "ー"
  three            | "٣"
  apostrophe       | "'"
  curly            | "’"
  soft_hyphen      | "\u{ad}"
  dash             | "—"
}

// These overlap with each other and with the pieces, far more than real acronyms do.
table Acronym | spelling: Str {
  a           | "A"
  ab          | "AB"
  ba          | "bA"
  aba         | "ABa"
  bab         | "BaB"
  abab        | "ABAB"
  a1          | "A1"
  one_b       | "1b"
  b1b         | "B1b"
}

// Checking a name's style takes cubic time.
type FewPieces = List<Piece> where it.size <= 64

// This keeps a test quick if it tries each name in many ways.
type FewForeignPieces = List<ForeignPiece> where it.size <= 24

fn name_of(pieces: [Piece]) -> Text { pieces.map(piece => piece.spelling).join("") }

fn all_styles() -> List<Style> {
  var styles = List<Style>()
  for separator in ["", "_", ", "] {
    for first in Capitalization.all {
      for later in Capitalization.all {
        if separator == "" and first is :upper and later is :lower { continue }
        styles.push(Style { separator, first, later })
      }
    }
  }

  styles
}

fn names_up_to(size: Int, alphabet: Str) -> List<Text> {
  if size == 0 { return [""] }
  var names: List<Text> = [""]
  for shorter in names_up_to(size - 1, alphabet) {
    for char in alphabet.chars { names.push("{shorter}{char}") }
  }

  names
}

test "every short name converts as the model says, in every style" {
  set_time_limit(120s)
  names = names_up_to(4, each("aB1_名", "aB名²\u{301}", "aB1_²", "жΣ'\u{301}_", "a1名\u{301}_"))
  for style in all_styles() {
    for digits in DigitRule.all {
      converter = Converter(style, digits: digits)
      for name in names {
        expect converter.convert(name) == model.convert(name, style, digits)
      }
    }
  }
}

test "a first word in capitals takes in just the words that the model says" {
  set_time_limit(120s)
  style = Style { separator: "", first: :upper, later: :capitalized }
  digits = each(DigitRule.all)
  converter = Converter(style, digits: digits)

  // Each x is a word whose capital has no small letter after it, though its last letter is small.
  for pattern in names_up_to(5, "xb1_²") {
    name = "a" + pattern.replace("x", "_b²c")
    expect converter.convert(name) == model.convert(name, style, digits)
  }
}

fn expect_plain_model(name: Str, digits: DigitRule) {
  for style in all_styles() {
    converter = Converter(style, digits: digits)
    expect converter.words(name) == model.words(name, digits)
    expect converter.convert(name) == model.convert(name, style, digits)
  }
}

test "longer names split and convert as the model says" (pieces: List<Piece>, digits: DigitRule) {
  set_time_limit(120s)
  expect_plain_model(name_of(pieces), digits)
}

test "so do other alphabets, accents and apostrophes" (
  pieces: List<ForeignPiece>,
  digits: DigitRule,
) {
  set_time_limit(120s)
  expect_plain_model(pieces.map(piece => piece.spelling).join(""), digits)
}

test "an ending after an apostrophe joins its word, and moves no break" (
  pieces: FewForeignPieces,
  digits: DigitRule,
) {
  converter = Converter(name_case.snake, digits: digits)
  name = pieces.map(piece => piece.spelling).join("") + each("a", "B", "BÉ", "٣Ж")
  apostrophe = each("'", "’", "\u{ad}'", "'\u{ad}")
  ending = each("s", "ж", "nin")
  expect converter.words(name + apostrophe + ending).join(" ")
    == converter.words(name).join(" ") + ending
}

test "tangled acronyms leave a name stable, whole and in its style" (
  pieces: FewPieces,
  acronyms: List<Acronym>,
  digits: DigitRule,
) {
  set_time_limit(120s)
  name = name_of(pieces)
  known = acronyms.map(acronym => "{acronym.spelling}")
  for style in all_styles() {
    converter = Converter(style, known, digits)
    once = converter.convert(name)
    expect converter.convert(once) == once
    expect letters_of(once) == letters_of(name)
    expect is_in_style(once, style, known)
  }
}

fn expect_acronym_model(name: Str, styles: [Style], known: [Text], digits: DigitRule) {
  expect Converter(name_case.snake, known, digits).words(name)
    == acronym_model.words(name, known, digits)
  for style in styles {
    expect Converter(style, known, digits).convert(name)
      == acronym_model.convert(name, style, known, digits)
  }
}

test "tangled acronyms split and convert as the model says" (
  pieces: FewPieces,
  acronyms: Set<Acronym>,
  digits: DigitRule,
) {
  set_time_limit(120s)
  known = acronyms.map(acronym => "{acronym.spelling}")
  expect_acronym_model(name_of(pieces), all_styles(), known, digits)
}

const main_styles: List<Style> = [
  name_case.camel,
  name_case.pascal,
  name_case.snake,
  name_case.upper_snake,
  name_case.title,
]

test "every short name with acronyms converts as the model says" {
  set_time_limit(120s)
  known: List<Text> = each(["AB", "bA"], ["A", "ABa", "A1", "1b"], ["aB1", "1B"])
  digits = each(DigitRule.all)
  for name in names_up_to(4, "aAbB1_") { expect_acronym_model(name, main_styles, known, digits) }
}

test "every short name with plurals converts as the model says" {
  set_time_limit(120s)
  known: List<Text> = each(["A1", "S1", "A1A"], ["A1", "A1s", "1s"])
  digits = each(DigitRule.all)
  start = each("A1", "a1", "SA1", "A1SA1")
  for rest in names_up_to(3, "AsS1_") {
    expect_acronym_model(start + rest, main_styles, known, digits)
  }
}

test "every short ending after an acronym converts as the model says" {
  set_time_limit(120s)
  known: List<Text> = ["bA", "AB", "A1", "B1b", "1B"]
  digits = each(DigitRule.all)
  start = each("bA", "ABBA", "A1", "A1s", "B1b", "1B", "a1bA")
  for rest in names_up_to(2, "aAbBs1'") {
    expect_acronym_model("{start}'{rest}", main_styles, known, digits)
  }
}

test "a long run of overlapping acronyms converts as the model says" {
  known: List<Text> = ["A", "AB", "bA", "ABAB", "BaB"]
  name = "AAB".repeat(12) + each("", "C")
  expect_acronym_model(name, main_styles, known, :with_next)
}

test "an acronym is recognized in its forms, and in no other case or ending" {
  set_time_limit(120s)
  known: List<Text> = ["iOS", "XML"]
  for first in "iI".chars {
    for rest in ["os", "oS", "Os", "OS"] {
      for last in "abcdefghijklmnopqrstuvwxyzS2 ".chars {
        for name in ["{first}{rest}{last}", "XML{first}{rest}{last}XML"] {
          expect_acronym_model(name, main_styles, known, :with_previous)
        }
      }
    }
  }
}

fn is_in_style(name: Str, style: Style, known: [Text]) -> Bool {
  name.is_empty() or starts_in_style(name, style.first, style, known)
}

// Tries every way to take a word off the front.
fn starts_in_style(name: Str, capitalization: Capitalization, style: Style, known: [Text]) -> Bool {
  for size in reverse 1..=name.char_count() {
    word = name.first_chars(size)
    if not is_word_in_style(word, capitalization, style, known) { continue }
    if word == name { return true }
    rest = name[word.size..].strip_prefix(style.separator) else continue
    if starts_in_style(rest, style.later, style, known) { return true }
  }

  false
}

fn is_word_in_style(
  word: Str,
  capitalization: Capitalization,
  style: Style,
  known: [Text],
) -> Bool {
  if not word.char_list().all(is_word_char) { return false }
  if word == model.recase(word, capitalization) { return true }
  capitalization is :capitalized and known.any(acronym => {
    spelled = if style.separator.is_empty() {
      model.with_first_capital(acronym)
    } else {
      copy acronym
    }

    word.strip_prefix(spelled) is some(version) and model.is_number(version)
  })
}

test "with no separator, an acronym is in the style only if it begins with a capital" {
  style = Style { separator: "", first: :capitalized, later: :lower }
  expect Converter(style, ["bA"], :own_word).convert("BA") == "BA"
  expect is_in_style("BA", style, ["bA"]) and not is_in_style("bA", style, ["bA"])
}

table Word | spelling: Str | title: Str {
  user     | "user"        | "User"
  idea     | "idea"        | "Idea"
  x        | "x"           | "X"
  id       | "id"          | "ID"
  xml      | "xml"         | "XML"
  http     | "http"        | "HTTP"
  https    | "https"       | "HTTPS"
  ios      | "ios"         | "iOS"
  oauth    | "oauth"       | "OAuth"
}

test "no word break is lost unless two single letters touch" (words: List<Word>) {
  known: List<Text> = ["ID", "XML", "HTTP", "HTTPS", "iOS", "OAuth"]
  var spaced = copy words
  spaced.dedup()
  name = spaced.map(word => word.spelling).join("_")
  for style in [name_case.camel, name_case.pascal, name_case.upper_snake, name_case.title] {
    converted = Converter(style, known).convert(name)
    expect Converter(name_case.snake, known).convert(converted) == name
  }
}

test "every acronym is spelled as it was listed, unless a single letter is in the way" (
  words: List<Word>,
) {
  known: List<Text> = ["ID", "XML", "HTTP", "HTTPS", "iOS", "OAuth"]
  name = words.map(word => word.spelling).join("_")
  expect Converter(name_case.title, known).convert(name) == words.map(word => word.title).join(" ")

  longer = words.filter(word => word is not :x)
  expect Converter(name_case.pascal, known).convert(longer.map(word => word.spelling).join("_"))
    == longer.map(word => model.with_first_capital(word.title)).join("")
}

// These begin and end with each kind of character, and none can be made out of the others.
table Term | spelling: Str {
  user     | "User"
  id       | "ID"
  ios      | "iOS"
  oauth    | "OAuth"
  k8s      | "K8s"
  utf8     | "UTF8"
  two_step | "2FA"
  solid    | "3D"
  wireless | "5GHz"
}

// Two numbers that touch are one number.
fn without_touching_digits(terms: [Term]) -> List<Text> {
  var words = List<Text>()
  for term in terms {
    if words.last() == "UTF8" and term.spelling[0].is_digit() { words.push("User") }
    words.push(term.spelling)
  }

  words
}

test "an acronym of any shape is spelled and read as one word, under every digit rule" (
  terms: List<Term>,
  digits: DigitRule,
) {
  known = Term.all.filter(term => term is not :user).map(term => "{term.spelling}")
  words = without_touching_digits(terms)
  name = model.recase(words.join("_"), :lower)
  pascal = words.map(word => model.with_first_capital(word)).join("")
  expect Converter(name_case.title, known, digits).convert(name) == words.join(" ")
  expect Converter(name_case.pascal, known, digits).convert(name) == pascal
  expect Converter(name_case.snake, known, digits).convert(pascal) == name
}

// The last five can't all be written as they're read, in one style or another.
table Phrase | spelling: Str    | is_fragile: Bool {
  b2b        | "b2b"            | true
  i18n       | "i18n"           | true
  k8s        | "K8s"            | true
  utf8       | "UTF8"           | true
  user       | "user"           | false
  run        | "xmlhttp"        | false
  plural     | "EC2s_list"      | false
  blurred    | "get_a_url"      | false
  merged     | "point_x_y_axis" | false
  numbered   | "url_2_go"       | false
}

test "an acronym with a digit stays one word, whatever happens to the words around it" (
  phrases: List<Phrase>,
  digits: DigitRule,
) {
  set_time_limit(120s)
  known: List<Text> = ["B2B", "I18N", "K8s", "UTF8", "EC2", "HTTP", "URL", "XML"]
  name = phrases.map(phrase => phrase.spelling).join("_")
  fragile = phrases.filter(phrase => phrase.is_fragile).map(phrase => letters_of(phrase.spelling))
  for style in main_styles {
    converter = Converter(style, known, digits)
    words = converter.words(converter.convert(name)).map(word => letters_of(word))
    expect words.filter(word => fragile.has(word)) == fragile
  }
}

test "the report has exactly the pairs that collide, in any order" (
  batch: List<List<Piece>>,
  seed: u64,
) {
  converter = Converter(name_case.pascal, ["AB"])
  var names = batch.map(pieces => name_of(pieces.first_items(3)))
  report = converter.collisions(names)
  for one in names {
    for other in names {
      if one == other { continue }
      together = report.count(group => group.names.has(one) and group.names.has(other))
      expect together == if converter.convert(one) == converter.convert(other) { 1 } else { 0 }
    }
  }

  expect report.map(group => group.names[0]).is_sorted()
  expect report.all(group => group.names.is_sorted())

  var rng = random.new(seed)
  rng.shuffle(edit names)
  expect converter.collisions(names) == report
}
