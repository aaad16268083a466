// Apostrophes in ordinary words. Those after a listed acronym are in acronyms/endings.tests.

import name_case { Converter, DigitRule, snake }
import ./support/names { FewForeignPieces, foreign_name_of }

test "a possessive in capitals is one word" {
  name = each("CEO's Name", "CEO’s Name")
  listed: List<Text> = each([], ["CEO"])
  expect Converter(snake, listed).convert(name) == "ceos_name"
  expect Converter(snake, listed).words(name) == ["CEOs", "Name"]
  expect Converter(snake).convert("ABD'nin") == "abdnin"
}

test "a capital beside an apostrophe still starts a word for any other reason" {
  expect Converter(snake).convert("O'Brien") == "o_brien"
  expect Converter(snake).convert("l'École") == "l_école"
  expect Converter(snake).convert("McDonald's") == "mc_donalds"
  expect Converter(snake).convert("planB's") == "plan_bs"
}

test "a character that only looks like an apostrophe is punctuation, or else a sign" {
  expect Converter(snake).convert("CEO\u{2018}s Name") == "ceo_s_name"
  expect Converter(snake).convert("CEO\u{b4}s Name") == "ceo_s_name"
  expect Converter(snake).convert("CEO\u{2bc}s Name") == "ceo\u{2bc}s_name"
}

test "an ending after an apostrophe joins its word, and moves no break" (
  pieces: FewForeignPieces,
  digits: DigitRule,
) {
  converter = Converter(snake, digits: digits)
  name = foreign_name_of(pieces) + each("a", "B", "BÉ", "٣Ж")
  apostrophe = each("'", "’", "\u{ad}'", "'\u{ad}")
  ending = each("s", "ж", "nin")
  expect converter.words(name + apostrophe + ending).join(" ")
    == converter.words(name).join(" ") + ending
}
