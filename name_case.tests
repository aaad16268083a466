// The styles and settings of a converter, and which of them are refused (rule 4 in NOTES.md). The
// other rules each have a file in tests/.

test "each built-in style can be reached from any other" {
  name = each("unitPrice", "UnitPrice", "unit_price", "UNIT_PRICE", "unit-price", "Unit Price")
  expect Converter(camel).convert(name) == "unitPrice"
  expect Converter(pascal).convert(name) == "UnitPrice"
  expect Converter(snake).convert(name) == "unit_price"
  expect Converter(upper_snake).convert(name) == "UNIT_PRICE"
  expect Converter(kebab).convert(name) == "unit-price"
  expect Converter(title).convert(name) == "Unit Price"
}

test "a style can be described as data" {
  name = "netUnitPrice"
  expect Converter(Style { separator: " ", first: :capitalized, later: :lower }).convert(name)
    == "Net unit price"
  expect Converter(Style { separator: "::", first: :upper, later: :lower }).convert(name)
    == "NET::unit::price"
  expect Converter(Style { separator: "→", first: :lower, later: :upper }).convert(name)
    == "net→UNIT→PRICE"
  expect Converter(Style { separator: "", first: :lower, later: :lower }).convert(name)
    == "netunitprice"
}

test "words keep their case" {
  expect Converter(snake).words("parseHTTPReply_2") == ["parse", "HTTP", "Reply", "2"]
}

test "a name with no letters or digits becomes empty" {
  expect Converter(each(camel, snake)).convert(each("", "__", "'", "🙂")) == ""
}

test "the digit rule decides where separators go" {
  expect Converter(snake).convert("utf8String") == "utf8_string"
  expect Converter(snake, digits: :own_word).convert("utf8String") == "utf_8_string"
  expect Converter(snake, digits: :with_next).convert("render3d") == "render_3d"
  expect Converter(title, digits: :inside_word).convert("1st_q1") == "1st Q1"
}

test "a separator that wouldn't read as a word break is refused" {
  char = each('x', 'X', '7', '名', '\'', '\u{301}', '\u{200b}')
  expect Converter(Style { ..snake, separator: "_{char}" }) fails StyleError.bad_separator(char)
}

test "capitals straight before lower case are refused" {
  style = Style { separator: "", first: :upper, later: :lower }
  expect Converter(style) fails StyleError.capitals_run_into_lower
}

test "a bad acronym is refused" {
  expect Converter(camel, ["R&D"]) fails AcronymError.not_a_word("R&D")
}

test "a refusal can be shown to a person" {
  expect "{AcronymError.not_a_word("R&D")}"
    == `the acronym "R&D" isn't one word of letters and digits`
  expect "{AcronymError.two_spellings("ID", "Id")}" == `one acronym is spelled both "ID" and "Id"`
  expect "{StyleError.bad_separator('x')}"
    == `the separator has "x", which wouldn't be read as a word break`
  expect "{StyleError.capitals_run_into_lower}"
    == "an upper-case word needs a separator before a lower-case one"
}
