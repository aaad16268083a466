// Where an acronym gets the spelling that was listed, and where it's written as an ordinary word.

import name_case { Converter, Style, camel, pascal, snake, title, upper_snake }
import ../support/names { common_acronyms }

test "an acronym has its own spelling wherever a word is capitalized" {
  name = each("xml_http_request", "XMLHTTPRequest", "XmlHttpRequest", "XMLHttpRequest")
  expect Converter(pascal, common_acronyms).convert(name) == "XMLHTTPRequest"
  expect Converter(camel, common_acronyms).convert(name) == "xmlHTTPRequest"
  expect Converter(title, common_acronyms).convert(name) == "XML HTTP Request"
  expect Converter(snake, common_acronyms).convert(name) == "xml_http_request"
}

test "an acronym may mix cases and have digits" {
  expect Converter(title, common_acronyms).convert("my_ios_oauth2_key") == "My iOS OAuth2 Key"
  expect Converter(camel, common_acronyms).convert("my_ios_oauth2_key") == "myIOSOAuth2Key"
  expect Converter(upper_snake, common_acronyms).convert("myIOSOAuth2Key") == "MY_IOS_OAUTH2_KEY"
  expect Converter(camel, common_acronyms).convert("to_utf8") == "toUTF8"
  expect Converter(snake, common_acronyms, :own_word).convert("UTF8ToUTF16") == "utf8_to_utf_16"
}

test "an acronym gets the very letters that were listed, and not just their cases" {
  expect Converter(title, ["İBB"]).convert("ibb_no") == "İBB No"
  expect Converter(pascal, ["İBB", "XML"]).convert("ibb_xml") == "İBBXML"
  expect Converter(title, ["ΟΔός"]).convert("ΟΔΌΣ") == "ΟΔός"
}

test "acronyms are written as ordinary words if their capitals would blur a word break" {
  expect Converter(pascal, common_acronyms).convert("x_url") == "XUrl"
  expect Converter(pascal, common_acronyms).convert("url_x") == "UrlX"
  expect Converter(pascal, ["AB", "CD", "ABCD"]).convert("ab_cd") == "AbCd"
}

test "acronyms that are written as ordinary words are still read as acronyms" {
  expect Converter(pascal, common_acronyms).convert("x_XMLHTTP") == "XXmlHttp"
  expect Converter(pascal, common_acronyms).convert("x_OAuth") == "XOauth"
}

test "acronyms keep their spelling when other words run together" {
  expect Converter(camel, common_acronyms).convert("user_id_point_x_y") == "userIDPointXy"
  expect Converter(pascal, common_acronyms).convert("xml_http_2") == "XMLHTTP2"
  expect Converter(pascal, common_acronyms).convert("u_r_l") == "URL"
}

test "acronyms keep their spelling when words run together again and again" {
  style = Style { separator: "", first: :upper, later: :capitalized }
  count = each(0..6)
  expect Converter(style, common_acronyms).convert("a" + "_b²c".repeat(count) + "_end_url")
    == "A" + "B²C".repeat(count) + "EndURL"
}

test "with no separator, an acronym may run together with a number or a single letter" {
  expect Converter(pascal, ["S3"]).convert("s3_2") == "S32"
  expect Converter(pascal, ["S3"]).convert("a_s3") == "As3"
}
