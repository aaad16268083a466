// Compares splitting and converting with the slow model of acronyms.

import name_case { Converter, DigitRule, Style, snake }
import ../models/acronym_model
import ../support/names { Acronym, FewPieces, all_styles, main_styles, name_of, names_up_to }

fn expect_acronym_model(name: Str, styles: [Style], known: [Text], digits: DigitRule) {
  expect Converter(snake, known, digits).words(name) == acronym_model.words(name, known, digits)
  for style in styles {
    expect Converter(style, known, digits).convert(name)
      == acronym_model.convert(name, style, known, digits)
  }
}

test "tangled acronyms split and convert as the model says" (
  pieces: FewPieces,
  acronyms: Set<Acronym>,
  digits: DigitRule,
) {
  set_time_limit(120s)
  known = acronyms.map(acronym => "{acronym.spelling}")
  expect_acronym_model(name_of(pieces), all_styles(), known, digits)
}

test "every short name with acronyms converts as the model says" {
  set_time_limit(120s)
  known: List<Text> = each(["AB", "bA"], ["A", "ABa", "A1", "1b"], ["aB1", "1B"])
  digits = each(DigitRule.all)
  for name in names_up_to(4, "aAbB1_") { expect_acronym_model(name, main_styles, known, digits) }
}

test "every short name with plurals converts as the model says" {
  set_time_limit(120s)
  known: List<Text> = each(["A1", "S1", "A1A"], ["A1", "A1s", "1s"])
  digits = each(DigitRule.all)
  start = each("A1", "a1", "SA1", "A1SA1")
  for rest in names_up_to(3, "AsS1_") {
    expect_acronym_model(start + rest, main_styles, known, digits)
  }
}

test "every short ending after an acronym converts as the model says" {
  set_time_limit(120s)
  known: List<Text> = ["bA", "AB", "A1", "B1b", "1B"]
  digits = each(DigitRule.all)
  start = each("bA", "ABBA", "A1", "A1s", "B1b", "1B", "a1bA")
  for rest in names_up_to(2, "aAbBs1'") {
    expect_acronym_model("{start}'{rest}", main_styles, known, digits)
  }
}

test "a long run of overlapping acronyms converts as the model says" {
  known: List<Text> = ["A", "AB", "bA", "ABAB", "BaB"]
  name = "AAB".repeat(12) + each("", "C")
  expect_acronym_model(name, main_styles, known, :with_next)
}

test "an acronym is recognized in its forms, and in no other case or ending" {
  set_time_limit(120s)
  known: List<Text> = ["iOS", "XML"]
  for first in "iI".chars {
    for rest in ["os", "oS", "Os", "OS"] {
      for last in "abcdefghijklmnopqrstuvwxyzS2 ".chars {
        for name in ["{first}{rest}{last}", "XML{first}{rest}{last}XML"] {
          expect_acronym_model(name, main_styles, known, :with_previous)
        }
      }
    }
  }
}
