import ./name_case { Style, camel, pascal, snake }

fn chooser_of(style: Style, acronyms: [Text] = []) -> Chooser {
  Chooser(Converter(style, acronyms), [], "field", false)
}

test "a spelling loses whole words with their separators, and then its first word's characters" {
  expect chooser_of(snake).cuts("abc_de_a", 8) == ["abc_de_a", "abc_de", "abc", "ab", "a"]
  expect chooser_of(snake).cuts("abc_de_a", 5) == ["abc", "ab", "a"]
  expect chooser_of(camel, ["XML", "ID"]).cuts("aXMLID", 6) == ["aXMLID", "aXML", "a"]

  dashed = Style { separator: " — ", first: :lower, later: :lower }
  expect chooser_of(dashed).cuts("a — b — c", 12) == ["a — b", "a"]
}

test "a cut never has part of a character, but a separate accent is a character" {
  expect chooser_of(snake).cuts("жж", 3) == ["ж"]
  expect chooser_of(snake).cuts("ne\u{301}e", 4) == ["ne\u{301}", "ne", "n"]
}

test "a cut that doesn't convert to itself is converted" {
  expect chooser_of(pascal, ["HTTP", "URL"]).shortened("HttpRequestForwardedByProxyXUrl", 30)
    == "HTTPRequestForwardedByProxyX"
}

test "it loses more if that makes it too long" {
  // This capital has two bytes, and its small letter has three.
  acronym = "Ⱥ".repeat(16)
  expect chooser_of(pascal, [acronym]).shortened(acronym, 30) == "Ⱥ" + "ⱥ".repeat(9)
}
