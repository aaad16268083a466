// Where an acronym gets the spelling that was listed, and where it's written as an ordinary word.

import name_case { Converter, DigitRule, Style, camel, pascal, snake, title, upper_snake }
import ../models/model
import ../support/names { common_acronyms }

test "an acronym has its own spelling wherever a word is capitalized" {
  name = each("xml_http_request", "XMLHTTPRequest", "XmlHttpRequest", "XMLHttpRequest")
  expect Converter(pascal, common_acronyms).convert(name) == "XMLHTTPRequest"
  expect Converter(camel, common_acronyms).convert(name) == "xmlHTTPRequest"
  expect Converter(title, common_acronyms).convert(name) == "XML HTTP Request"
  expect Converter(snake, common_acronyms).convert(name) == "xml_http_request"
}

test "an acronym may mix cases and have digits" {
  expect Converter(title, common_acronyms).convert("my_ios_oauth2_key") == "My iOS OAuth2 Key"
  expect Converter(camel, common_acronyms).convert("my_ios_oauth2_key") == "myIOSOAuth2Key"
  expect Converter(upper_snake, common_acronyms).convert("myIOSOAuth2Key") == "MY_IOS_OAUTH2_KEY"
  expect Converter(camel, common_acronyms).convert("to_utf8") == "toUTF8"
  expect Converter(snake, common_acronyms, :own_word).convert("UTF8ToUTF16") == "utf8_to_utf_16"
}

test "an acronym gets the very letters that were listed, and not just their cases" {
  expect Converter(title, ["İBB"]).convert("ibb_no") == "İBB No"
  expect Converter(pascal, ["İBB", "XML"]).convert("ibb_xml") == "İBBXML"
  expect Converter(title, ["ΟΔός"]).convert("ΟΔΌΣ") == "ΟΔός"
}

test "acronyms are written as ordinary words if their capitals would blur a word break" {
  expect Converter(pascal, common_acronyms).convert("x_url") == "XUrl"
  expect Converter(pascal, common_acronyms).convert("url_x") == "UrlX"
  expect Converter(pascal, ["AB", "CD", "ABCD"]).convert("ab_cd") == "AbCd"
}

test "acronyms that are written as ordinary words are still read as acronyms" {
  expect Converter(pascal, common_acronyms).convert("x_XMLHTTP") == "XXmlHttp"
  expect Converter(pascal, common_acronyms).convert("x_OAuth") == "XOauth"
}

test "acronyms keep their spelling when other words run together" {
  expect Converter(camel, common_acronyms).convert("user_id_point_x_y") == "userIDPointXy"
  expect Converter(pascal, common_acronyms).convert("xml_http_2") == "XMLHTTP2"
  expect Converter(pascal, common_acronyms).convert("u_r_l") == "URL"
}

test "acronyms keep their spelling when words run together again and again" {
  style = Style { separator: "", first: :upper, later: :capitalized }
  count = each(0..6)
  expect Converter(style, common_acronyms).convert("a" + "_b²c".repeat(count) + "_end_url")
    == "A" + "B²C".repeat(count) + "EndURL"
}

test "with no separator, an acronym may run together with a number or a single letter" {
  expect Converter(pascal, ["S3"]).convert("s3_2") == "S32"
  expect Converter(pascal, ["S3"]).convert("a_s3") == "As3"
}

table Word | spelling: Str | title: Str {
  user     | "user"        | "User"
  idea     | "idea"        | "Idea"
  x        | "x"           | "X"
  id       | "id"          | "ID"
  xml      | "xml"         | "XML"
  http     | "http"        | "HTTP"
  https    | "https"       | "HTTPS"
  ios      | "ios"         | "iOS"
  oauth    | "oauth"       | "OAuth"
}

test "every acronym is spelled as it was listed, unless a single letter is in the way" (
  words: List<Word>,
) {
  known: List<Text> = ["ID", "XML", "HTTP", "HTTPS", "iOS", "OAuth"]
  name = words.map(word => word.spelling).join("_")
  expect Converter(title, known).convert(name) == words.map(word => word.title).join(" ")

  longer = words.filter(word => word is not :x)
  expect Converter(pascal, known).convert(longer.map(word => word.spelling).join("_"))
    == longer.map(word => model.with_first_capital(word.title)).join("")
}

test "no word break is lost unless two single letters touch" (words: List<Word>) {
  known: List<Text> = ["ID", "XML", "HTTP", "HTTPS", "iOS", "OAuth"]
  var spaced = copy words
  spaced.dedup()
  name = spaced.map(word => word.spelling).join("_")
  for style in [camel, pascal, upper_snake, title] {
    converted = Converter(style, known).convert(name)
    expect Converter(snake, known).convert(converted) == name
  }
}

// These begin and end with each kind of character, and none can be made out of the others.
table Term | spelling: Str {
  user     | "User"
  id       | "ID"
  ios      | "iOS"
  oauth    | "OAuth"
  k8s      | "K8s"
  utf8     | "UTF8"
  two_step | "2FA"
  solid    | "3D"
  wireless | "5GHz"
}

// Two numbers that touch are one number.
fn without_touching_digits(terms: [Term]) -> List<Text> {
  var words = List<Text>()
  for term in terms {
    if words.last() == "UTF8" and term.spelling[0].is_digit() { words.push("User") }
    words.push(term.spelling)
  }

  words
}

test "an acronym of any shape is spelled and read as one word, under every digit rule" (
  terms: List<Term>,
  digits: DigitRule,
) {
  known = Term.all.filter(term => term is not :user).map(term => "{term.spelling}")
  words = without_touching_digits(terms)
  name = model.recase(words.join("_"), :lower)
  joined = words.map(word => model.with_first_capital(word)).join("")
  expect Converter(title, known, digits).convert(name) == words.join(" ")
  expect Converter(pascal, known, digits).convert(name) == joined
  expect Converter(snake, known, digits).convert(joined) == name
}
