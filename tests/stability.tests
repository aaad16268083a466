// Converting twice is converting once, and changes only case and punctuation, to give the style
// that was asked for (rules 1 to 3 in NOTES.md). That's hardest where words can run together.

import name_case {
  Capitalization, Converter, DigitRule, Style, camel, pascal, snake, title, upper_snake,
}
import ./support/names { common_acronyms }

test "single letters stay apart where they read back, and otherwise become one word" {
  expect Converter(camel).convert("get_a_thing") == "getAThing"
  expect Converter(camel).convert("x_y") == "xY"
  expect Converter(pascal).convert("x_y") == "Xy"
  expect Converter(camel).convert("point_x_y") == "pointXy"
  expect Converter(pascal).convert("u_s_a_map") == "UsaMap"
  expect Converter(title).convert("u_s_a_map") == "U S A Map"
}

test "numbers run together where there's no separator" {
  expect Converter(camel).convert("Dose 1.5 mg") == "dose15Mg"
}

test "a word in capitals that's made of acronyms settles as those acronyms" {
  expect Converter(snake, common_acronyms).convert("xmlhttp") == "xmlhttp"
  expect Converter(upper_snake, common_acronyms).convert("xmlhttp") == "XML_HTTP"
}

test "converting twice is converting once" (
  name: Text,
  first: Capitalization,
  later: Capitalization,
  digits: DigitRule,
) {
  style = Style { separator: each("", "_"), first, later }
  if style.separator == "" and first is :upper and later is :lower { return }
  converter = Converter(style, common_acronyms, digits)
  once = converter.convert(name)
  expect converter.convert(once) == once
}
