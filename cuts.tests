import ./name_case { Style, camel, pascal, snake }

fn longest_first(spelling: Str, converter: Converter, limit: Int) -> List<Text> {
  Cuts(spelling, converter, limit).list()
}

test "a spelling loses whole words with their separators, and then its first word's characters" {
  expect longest_first("abc_de_a", Converter(snake), 8) == ["abc_de_a", "abc_de", "abc", "ab", "a"]
  expect longest_first("abc_de_a", Converter(snake), 5) == ["abc", "ab", "a"]
  expect longest_first("aXMLID", Converter(camel, ["XML", "ID"]), 6) == ["aXMLID", "aXML", "a"]

  dashed = Style { separator: " — ", first: :lower, later: :lower }
  expect longest_first("a — b — c", Converter(dashed), 12) == ["a — b", "a"]
}

test "a cut never has part of a character, but a separate accent is a character" {
  expect longest_first("жж", Converter(snake), 3) == ["ж"]
  expect longest_first("ne\u{301}e", Converter(snake), 4) == ["ne\u{301}", "ne", "n"]
}

test "words with no digit go first, and a sign isn't a digit" {
  expect longest_first("a_b_1_m²_q2", Converter(snake), 30)
    == ["a_b_1_m²_q2", "a_b_1_q2", "a_1_q2", "a_1", "a"]
}

test "a word between two numbers stays only if nothing else would part them" {
  expect longest_first("a1BbCc2Dd", Converter(camel, digits: :own_word), 30)
    == ["a1BbCc2Dd", "a1BbCc2", "a1Bb2", "a1Bb", "a1", "a"]
  expect longest_first("a1BbCc2Dd", Converter(camel), 30)
    == ["a1BbCc2Dd", "a1BbCc2", "a1Cc2", "a1", "a"]
}

test "a cut that doesn't convert to itself is converted" {
  converter = Converter(pascal, ["HTTP", "URL"])
  expect longest_that_fits("HttpRequestForwardedByProxyXUrl", converter, 30)
    == "HTTPRequestForwardedByProxyX"
}

test "a cut loses more if converting it makes it too long" {
  // This capital has two bytes, and its small letter has three.
  acronym = "Ⱥ".repeat(16)
  expect longest_that_fits(acronym, Converter(pascal, [acronym]), 30) == "Ⱥ" + "ⱥ".repeat(9)
}
