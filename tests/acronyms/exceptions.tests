// The two cases in which an acronym is cut, so that converting twice changes nothing. They're the
// exceptions to rule 7 in NOTES.md.

import name_case { Converter, snake, upper_snake }

test "a change of case can make an acronym's letters read as others" {
  expect Converter(upper_snake, ["iOS", "IO", "SS"]).convert("iOS's") == "IO_SS"
}

test "only a name that's settled without its acronyms has one cut at a change of script" {
  converter = Converter(snake, ["2FA", "顧客ID"], :inside_word)
  expect converter.convert("2fas".repeat(4) + "_顧客ID") == "2fas_2fas_2fas_2fas_顧客id"
  expect converter.convert("2fas".repeat(5) + "_顧客ID") == "2fas_2fas_2fas_2fas_2fas_顧客_id"
}
