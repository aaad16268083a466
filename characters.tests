fn all_are(text: Str, kind: Kind) -> Bool { text.char_list().all(char => kind_of(char) == kind) }

test "each character has its kind" {
  expect all_are("AZÉЖΣİẞǅ", :capital)
  expect all_are("azéжσςıß", :small)
  expect all_are("名אकﬁŉ²Ⅷ\u{301}", :caseless)
  expect all_are("09٣", :digit)
  expect all_are("'’\u{ad}\u{feff}\u{fe0f}", :silent)
  expect all_are("_- .$/\n\u{0}\u{a0}—🙂Ⓐ", :punctuation)
}

test "case changes one letter at a time" {
  chars = "aZéÉßẞςİı名1".char_list()
  expect Text.from_chars(chars.map(to_upper)) == "AZÉÉẞẞΣİI名1"
  expect Text.from_chars(chars.map(to_lower)) == "azééßßςiı名1"
}

test "every cased letter in Unicode has a partner of the other case" {
  for code in 0..0x2_0000 {
    char = Char.of(u32(code)) else continue
    if kind_of(char) is :small { expect kind_of(to_upper(char)) is :capital }
    if kind_of(char) is :capital { expect kind_of(to_lower(char)) is :small }
    expect without_case(to_upper(char)) == without_case(to_lower(char))
  }
}
