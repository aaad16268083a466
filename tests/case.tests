// How letters beyond basic Latin change their case.

import name_case { Converter, camel, snake, title, upper_snake }

test "letters beyond basic Latin change case" {
  expect Converter(upper_snake).convert("straßeÉté") == "STRAẞE_ÉTÉ"
  expect Converter(camel).convert("STRAẞE_ÉTÉ") == "straßeÉté"
  expect Converter(title).convert("οδός_πόλης") == "Οδός Πόλης"
}

test "a letter's case doesn't depend on its neighbours" {
  expect Converter(snake).convert("ΟΔΟΣ") == "οδοσ"
}

test "a letter that's half capital is a whole one in capitals" {
  expect Converter(upper_snake).convert("ǅep_ǈubav") == "ǄEP_ǇUBAV"
  expect Converter(title).convert("ǅep_ǈubav") == "ǅep ǈubav"
  expect Converter(snake).convert("ǅepǈubav") == "ǆep_ǉubav"
}

test "a capitalized word takes the capital, and not Unicode's title case" {
  expect Converter(title).convert("ǆep_სახელი") == "Ǆep Სახელი"
}

test "the micro sign has no case, but the Greek letter mu does" {
  expect Converter(title).convert("Dose (\u{b5}g)") == "Dose \u{b5}g"
  expect Converter(camel).convert("Dose (\u{b5}g)") == "dose\u{b5}g"
  expect Converter(upper_snake).convert("Dose (\u{b5}g)") == "DOSE_\u{b5}G"
  expect Converter(snake).convert("Volume (\u{b5}L)") == "volume_\u{b5}l"
  expect Converter(title).convert("Dose (\u{3bc}g)") == "Dose \u{39c}g"
}
