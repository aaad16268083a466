// Names that would stall a converter whose time grew with the square of their length.

import name_case { Converter, DigitRule, Style, kebab, pascal, snake }
import ./support/names { common_acronyms }

test "a very long name settles" {
  expect Converter(pascal).convert("a_".repeat(20_000)) == "A" + "a".repeat(19_999)
  expect Converter(kebab, common_acronyms).convert("XMLHTTP".repeat(5_000)) + "-"
    == "xml-http-".repeat(5_000)
}

test "a long run of marks doesn't stall any digit rule" {
  name = "a1" + "\u{301}".repeat(100_000)
  expect Converter(snake, common_acronyms, each(DigitRule.all)).words("{name}_b").last() == "b"
}

test "a first word in capitals takes in a long chain of words without stalling" {
  style = Style { separator: "", first: :upper, later: :capitalized }
  expect Converter(style).convert("a" + "_b²c".repeat(30_000) + "_end")
    == "A" + "B²C".repeat(30_000) + "End"
}
