import ./name_case { Style, pascal }

fn chooser_of(style: Style, acronyms: [Text] = []) -> Chooser {
  Chooser(Converter(style, acronyms), [], "field", false)
}

test "a cut that doesn't convert to itself is converted" {
  expect chooser_of(pascal, ["HTTP", "URL"]).shortened("HttpRequestForwardedByProxyXUrl", 30)
    == "HTTPRequestForwardedByProxyX"
}

test "it loses more if that makes it too long" {
  // This capital has two bytes, and its small letter has three.
  acronym = "Ⱥ".repeat(16)
  expect chooser_of(pascal, [acronym]).shortened(acronym, 30) == "Ⱥ" + "ⱥ".repeat(9)
}
