// Converting twice is converting once, and changes only case and punctuation, to give the style
// that was asked for (rules 1 to 3 in NOTES.md). That's hardest where words can run together.

import name_case {
  Capitalization, Converter, DigitRule, Style, camel, pascal, snake, title, upper_snake,
}
import ./models/model { is_word_char, letters_of }
import ./support/names { Acronym, FewPieces, all_styles, common_acronyms, name_of }

test "single letters stay apart where they read back, and otherwise become one word" {
  expect Converter(camel).convert("get_a_thing") == "getAThing"
  expect Converter(camel).convert("x_y") == "xY"
  expect Converter(pascal).convert("x_y") == "Xy"
  expect Converter(camel).convert("point_x_y") == "pointXy"
  expect Converter(pascal).convert("u_s_a_map") == "UsaMap"
  expect Converter(title).convert("u_s_a_map") == "U S A Map"
}

test "numbers run together where there's no separator" {
  expect Converter(camel).convert("Dose 1.5 mg") == "dose15Mg"
}

test "a word in capitals that's made of acronyms settles as those acronyms" {
  expect Converter(snake, common_acronyms).convert("xmlhttp") == "xmlhttp"
  expect Converter(upper_snake, common_acronyms).convert("xmlhttp") == "XML_HTTP"
}

test "converting twice is converting once" (
  name: Text,
  first: Capitalization,
  later: Capitalization,
  digits: DigitRule,
) {
  style = Style { separator: each("", "_"), first, later }
  if style.separator == "" and first is :upper and later is :lower { return }
  converter = Converter(style, common_acronyms, digits)
  once = converter.convert(name)
  expect converter.convert(once) == once
}

fn is_in_style(name: Str, style: Style, known: [Text]) -> Bool {
  name.is_empty() or starts_in_style(name, style.first, style, known)
}

// Tries every way to take a word off the front.
fn starts_in_style(name: Str, capitalization: Capitalization, style: Style, known: [Text]) -> Bool {
  for size in reverse 1..=name.char_count() {
    word = name.first_chars(size)
    if not is_word_in_style(word, capitalization, style, known) { continue }
    if word == name { return true }
    rest = name[word.size..].strip_prefix(style.separator) else continue
    if starts_in_style(rest, style.later, style, known) { return true }
  }

  false
}

fn is_word_in_style(
  word: Str,
  capitalization: Capitalization,
  style: Style,
  known: [Text],
) -> Bool {
  if not word.char_list().all(is_word_char) { return false }
  if word == model.recase(word, capitalization) { return true }
  capitalization is :capitalized and known.any(acronym => {
    spelled = if style.separator.is_empty() {
      model.with_first_capital(acronym)
    } else {
      copy acronym
    }

    word.strip_prefix(spelled) is some(version) and model.is_number(version)
  })
}

test "with no separator, an acronym is in the style only if it begins with a capital" {
  style = Style { separator: "", first: :capitalized, later: :lower }
  expect Converter(style, ["bA"], :own_word).convert("BA") == "BA"
  expect is_in_style("BA", style, ["bA"]) and not is_in_style("bA", style, ["bA"])
}

test "tangled acronyms leave a name stable, whole and in its style" (
  pieces: FewPieces,
  acronyms: List<Acronym>,
  digits: DigitRule,
) {
  set_time_limit(120s)
  name = name_of(pieces)
  known = acronyms.map(acronym => "{acronym.spelling}")
  for style in all_styles() {
    converter = Converter(style, known, digits)
    once = converter.convert(name)
    expect converter.convert(once) == once
    expect letters_of(once) == letters_of(name)
    expect is_in_style(once, style, known)
  }
}
