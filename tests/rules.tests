// Tries the rules in NOTES.md on awkward names, through the package's public interface.

import name_case { Capitalization, Converter, DigitRule, Style }
import random

// Names are built from a few pieces, so that single letters and acronyms often touch.
table Piece | spelling: Str {
  a         | "a"
  b         | "b"
  big_a     | "A"
  big_b     | "B"
  big_ab    | "AB"
  word      | "Bas"
  s         | "s"
  one       | "1"
  gap       | "_"
  dot       | "."
  caseless  | "名"
}

// These overlap with each other and with the pieces, far more than real acronyms do.
table Acronym | spelling: Str {
  a           | "A"
  ab          | "AB"
  ba          | "bA"
  aba         | "ABa"
  bab         | "BaB"
  abab        | "ABAB"
  a1          | "A1"
  one_b       | "1b"
}

// Checking a name's style takes cubic time.
type FewPieces = List<Piece> where it.size <= 64

fn name_of(pieces: [Piece]) -> Text { pieces.map(piece => piece.spelling).join("") }

fn all_styles() -> List<Style> {
  var styles = List<Style>()
  for separator in ["", "_", ", "] {
    for first in Capitalization.all {
      for later in Capitalization.all {
        if separator == "" and first is :upper and later is :lower { continue }
        styles.push(Style { separator, first, later })
      }
    }
  }

  styles
}

// The model, which is written from README.md and knows nothing of acronyms.

fn is_capital(char: Char) -> Bool { char is 'A'..='Z' }
fn is_small(char: Char) -> Bool { char is 'a'..='z' }

fn is_word_char(char: Char) -> Bool {
  is_capital(char) or is_small(char) or char.is_digit() or char == '名'
}

fn model_words(name: Str, digits: DigitRule) -> List<Text> {
  chars = " {name} ".char_list()
  var spaced = ""
  for at in 1..chars.size - 1 {
    (before, char, after) = (chars[at - 1], chars[at], chars[at + 1])
    if is_capital(char) and (is_small(before) or is_small(after)) { spaced.add(" ") }
    if char.is_digit() and not before.is_digit() and digits is :with_next | :own_word {
      spaced.add(" ")
    }

    if before.is_digit() and not char.is_digit() and digits is :with_previous | :own_word {
      spaced.add(" ")
    }

    spaced.push_char(if is_word_char(char) { char } else { ' ' })
  }

  spaced.words().map(word => "{word}")
}

fn model_word(word: Str, capitalization: Capitalization) -> Text {
  match capitalization {
    :lower => word.lower_ascii()
    :upper => word.upper_ascii()
    :capitalized =>
      word.first_chars(1).upper_ascii() + word[word.first_chars(1).size..].lower_ascii()
  }
}

fn model_convert(name: Str, style: Style, digits: DigitRule) -> Text {
  var words = model_words(name, digits)
  for at, edit word in words {
    word = model_word(word, if at == 0 { style.first } else { style.later })
  }

  written = words.join(style.separator)
  if written == name { written } else { model_convert(written, style, digits) }
}

fn letters_of(name: Str) -> List<Char> { name.lower_ascii().char_list().filter(is_word_char) }

fn names_up_to(size: Int) -> List<Text> {
  if size == 0 { return [""] }
  var names: List<Text> = [""]
  for shorter in names_up_to(size - 1) {
    for char in "aB1_名".chars { names.push("{shorter}{char}") }
  }

  names
}

test "every short name converts as the model says, in every style" {
  set_time_limit(120s)
  names = names_up_to(4)
  for style in all_styles() {
    for digits in DigitRule.all {
      converter = Converter(style, digits: digits)
      for name in names {
        expect converter.convert(name) == model_convert(name, style, digits)
      }
    }
  }
}

test "longer names split and convert as the model says" (pieces: List<Piece>, digits: DigitRule) {
  name = name_of(pieces)
  for style in all_styles() {
    converter = Converter(style, digits: digits)
    expect converter.words(name) == model_words(name, digits)
    expect converter.convert(name) == model_convert(name, style, digits)
  }
}

test "tangled acronyms leave a name stable, whole and in its style" (
  pieces: FewPieces,
  acronyms: List<Acronym>,
  digits: DigitRule,
) {
  set_time_limit(120s)
  name = name_of(pieces)
  known = acronyms.map(acronym => "{acronym.spelling}")
  for style in all_styles() {
    converter = Converter(style, known, digits)
    once = converter.convert(name)
    expect converter.convert(once) == once
    expect letters_of(once) == letters_of(name)
    expect is_in_style(once, style, known)
  }
}

fn is_in_style(name: Str, style: Style, known: [Text]) -> Bool {
  name.is_empty() or starts_in_style(name, style.first, style, known)
}

// Tries every way to take a word off the front.
fn starts_in_style(name: Str, capitalization: Capitalization, style: Style, known: [Text]) -> Bool {
  for size in reverse 1..=name.char_count() {
    word = name.first_chars(size)
    if not is_word_in_style(word, capitalization, known) { continue }
    if word == name { return true }
    rest = name[word.size..].strip_prefix(style.separator) else continue
    if starts_in_style(rest, style.later, style, known) { return true }
  }

  false
}

fn is_word_in_style(word: Str, capitalization: Capitalization, known: [Text]) -> Bool {
  if not word.char_list().all(is_word_char) { return false }
  if word == model_word(word, capitalization) { return true }
  capitalization is :capitalized and known.any(acronym => {
    word.strip_prefix(acronym) is some(version) and version.char_list().all(char => char.is_digit())
  })
}

table Word | spelling: Str {
  user     | "user"
  idea     | "idea"
  x        | "x"
  id       | "id"
  xml      | "xml"
  http     | "http"
  https    | "https"
  ios      | "ios"
  oauth    | "oauth"
}

test "no word break is lost unless two single letters touch" (words: List<Word>) {
  known: List<Text> = ["ID", "XML", "HTTP", "HTTPS", "iOS", "OAuth"]
  var spaced = copy words
  spaced.dedup()
  name = spaced.map(word => word.spelling).join("_")
  for style in [name_case.camel, name_case.pascal, name_case.upper_snake, name_case.title] {
    converted = Converter(style, known).convert(name)
    expect Converter(name_case.snake, known).convert(converted) == name
  }
}

test "the report has exactly the pairs that collide, in any order" (
  batch: List<List<Piece>>,
  seed: u64,
) {
  converter = Converter(name_case.pascal, ["AB"])
  var names = batch.map(pieces => name_of(pieces.first_items(3)))
  report = converter.collisions(names)
  for one in names {
    for other in names {
      if one == other { continue }
      together = report.count(group => group.names.has(one) and group.names.has(other))
      expect together == if converter.convert(one) == converter.convert(other) { 1 } else { 0 }
    }
  }

  var rng = random.new(seed)
  rng.shuffle(edit names)
  expect converter.collisions(names) == report
}
