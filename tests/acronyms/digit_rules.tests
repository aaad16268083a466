// No digit rule cuts an acronym (rule 7 in NOTES.md). The drawn tests know their answers without a
// model.

import name_case { Converter, DigitRule, camel, pascal, snake, upper_snake }
import ../support/names { common_acronyms, main_styles }
import ../models/model { letters_of }

test "an acronym doesn't follow the digit rule" {
  expect Converter(upper_snake, common_acronyms, :own_word).convert("xmlhttp_utf8")
    == "XML_HTTP_UTF8"
  expect Converter(snake, ["EC2"]).convert("listEC2s") == "list_ec2s"
  expect Converter(snake, ["EC2", "EC2s"]).convert("listEC2s") == "list_ec2s"
  expect Converter(pascal, ["K8s"]).convert("a_k8s") == "AK8s"
}

test "where digits go with the next word, an acronym's last digit ends its word" {
  converter = Converter(snake, ["EC2", "S3", "IPv6", "SHA256", "OAuth"], :with_next)
  expect converter.convert("getEC2ARN") == "get_ec2_arn"
  expect converter.convert("s3URL") == "s3_url"
  expect converter.convert("IPv6DNS") == "ipv6_dns"
  expect converter.convert("sha256sum") == "sha256_sum"
  expect converter.convert("OAuth2URL") == "oauth_2url"
  expect converter.convert("CSS3") == "css_3"
  expect converter.convert("S32") == "s_32"

  other = Converter(snake, ["XML", "HTTP", "EC2", "360"], :with_next)
  expect other.convert("XMLHTTPEC2ARN") == "xml_http_ec2_arn"
  expect other.convert("360view") == "360_view"
  expect Converter(snake, ["XML", "HTTP", "EC2", "iOS"], :with_next).convert("EC2iOSXMLHTTP")
    == "ec2_ios_xml_http"
}

test "where digits are inside words, an acronym stays whole in a longer word" {
  converter = Converter(snake, ["EC2", "S3", "IPv6", "SHA256", "OAuth"], :inside_word)
  expect converter.convert("getEC2ARN") == "get_ec2arn"
  expect converter.convert("s3URL") == "s3url"
  expect converter.convert("IPv6DNS") == "ipv6dns"
  expect converter.convert("sha256sum") == "sha256sum"
  expect converter.convert("OAuth2URL") == "oauth2url"
  expect converter.convert("CSS3") == "css3"
  expect converter.convert("S32") == "s32"

  other = Converter(snake, ["AWS", "EC2", "XML"], :inside_word)
  expect other.convert("AWSEC2ARN") == "awsec2arn"
  expect other.convert("EC2XML") == "ec2_xml"
}

test "an acronym stays whole after digits that join it" {
  listed: List<Text> = ["EC2", "ID", "OAuth", "XML", "iPhone"]
  with_next = Converter(snake, listed, :with_next)
  expect with_next.convert("v2ID") == "v_2id"
  expect with_next.convert("v2IDs") == "v_2ids"
  expect with_next.convert("v2OAuth") == "v_2oauth"
  expect with_next.convert("v2iPhone") == "v_2iphone"
  expect with_next.convert("v2EC2ARN") == "v_2ec2_arn"
  expect with_next.convert("v2XMLEC2") == "v_2xml_ec2"

  inside_word = Converter(snake, listed, :inside_word)
  expect inside_word.convert("v2ID") == "v2id"
  expect inside_word.convert("v2IDs") == "v2ids"
  expect inside_word.convert("v2OAuth") == "v2oauth"
  expect inside_word.convert("v2iPhone") == "v2iphone"
  expect inside_word.convert("v2EC2ARN") == "v2ec2arn"
  expect inside_word.convert("v2XMLEC2") == "v2xmlec2"
}

test "an acronym stays whole where another that overlaps it had to give way" {
  expect Converter(snake, ["S2", "2aS2"], :with_next).convert("S2s2aS2s") == "s2_s2_a_s2s"
}

test "an acronym with a digit stays whole if a change of case gives it other letters" {
  expect Converter(upper_snake, ["İ2B"]).convert("i2b_no") == "I2B_NO"
  expect Converter(snake, ["Δ2ς"]).convert("Δ2Σ") == "δ2σ"
}

test "an acronym isn't torn apart by trouble elsewhere in its name" {
  listed: List<Text> = ["B2B", "EC2", "HTTP", "I18N", "K8s", "URL", "XML"]
  expect Converter(upper_snake, listed).convert("xmlhttp_b2b") == "XML_HTTP_B2B"
  expect Converter(snake, listed).convert("i18nEC2s") == "i18n_ec2s"
  expect Converter(camel, listed).convert("k8s_get_a_url") == "k8sGetAUrl"
  expect Converter(camel, listed).convert("k8s_x_y_get_a_url") == "k8sXyGetAUrl"
}

// The last five can't all be written as they're read, in one style or another.
table Phrase | spelling: Str    | is_fragile: Bool {
  b2b        | "b2b"            | true
  i18n       | "i18n"           | true
  k8s        | "K8s"            | true
  utf8       | "UTF8"           | true
  user       | "user"           | false
  run        | "xmlhttp"        | false
  plural     | "EC2s_list"      | false
  blurred    | "get_a_url"      | false
  merged     | "point_x_y_axis" | false
  numbered   | "url_2_go"       | false
}

test "an acronym with a digit stays one word, whatever happens to the words around it" (
  phrases: List<Phrase>,
  digits: DigitRule,
) {
  set_time_limit(120s)
  known: List<Text> = ["B2B", "I18N", "K8s", "UTF8", "EC2", "HTTP", "URL", "XML"]
  name = phrases.map(phrase => phrase.spelling).join("_")
  fragile = phrases.filter(phrase => phrase.is_fragile).map(phrase => letters_of(phrase.spelling))
  for style in main_styles {
    converter = Converter(style, known, digits)
    words = converter.words(converter.convert(name)).map(word => letters_of(word))
    expect words.filter(word => fragile.has(word)) == fragile
  }
}
