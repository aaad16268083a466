// Where an acronym is found in a name, and where it isn't.

import name_case { Converter, DigitRule, camel, pascal, snake, title }
import ../models/model
import ../support/drawn_acronyms { Numeronym }

fn read(name: Str, known: [Text], digits: DigitRule = :with_previous) -> Text {
  Converter(snake, known, digits).words(name).join(" ")
}

test "neighbouring acronyms are parted" {
  expect read("XMLHTTPRequest", ["XML", "HTTP"]) == "XML HTTP Request"
  expect read("userIDURL", ["ID", "URL"]) == "user ID URL"
  expect read("APIOAuthKey", ["API", "OAuth"]) == "API OAuth Key"
}

test "an acronym isn't found inside another word" {
  expect read("IDEA_VALID_idea", ["ID"]) == "IDEA VALID idea"
  expect read("HTTPSProxy", ["HTTP"]) == "HTTPS Proxy"
  expect read("xmlhttp", ["XML", "HTTP"]) == "xmlhttp"
}

test "the longest acronym wins, unless it would strand what follows" {
  expect read("HTTPSSH", ["HTTP", "HTTPS", "SH", "SSH"]) == "HTTPS SH"
  expect read("HTTPSSH", ["HTTP", "HTTPS", "SSH"]) == "HTTP SSH"
}

test "an acronym holds together across its own capitals and digits" {
  expect read("iOSAppOAuthGraphQL", ["iOS", "OAuth", "GraphQL"]) == "iOS App OAuth GraphQL"
  digits = each(DigitRule.all)
  form = each("IPv6", "ipv6", "Ipv6", "IPV6")
  expect read("my_{form}Host", ["IPv6"], digits) == "my {form} Host"
}

test "an acronym that begins with a digit takes a whole number, and ends at a word break" {
  expect read("OAuth2FA_vec3d", ["OAuth", "2FA", "3D"]) == "OAuth 2FA vec 3d"
  expect read("room12FA", ["2FA"]) == "room12 FA"
  expect read("vec3Data", ["3D"]) == "vec3 Data"
  expect read("S3D", ["S3", "3D"]) == "S3 D"
}

test "an acronym is recognized with a first capital, but not in any other mix of cases" {
  expect read("myEBay", ["eBay"]) == "my EBay"
  expect read("myEBAy", ["eBay"]) == "my EB Ay"
  expect read("ǄIXML", ["ǅi", "XML"]) == "ǄI XML"
}

test "an acronym doesn't join words that were meant to be apart" {
  expect read("i_d", ["ID"]) == "i d"
  expect read("aId", ["AID"]) == "a Id"
}

test "an acronym keeps its version" {
  expect read("OAuth2Token", ["OAuth"]) == "OAuth2 Token"
  expect read("OAuth2Token", ["OAuth"], :own_word) == "OAuth 2 Token"
  expect read("S300", ["S3"], :own_word) == "S 300"
}

test "an acronym may be of any length" {
  long = "Ab".repeat(each(2, 5, 20, 200))
  lower = long.lower_ascii()
  expect Converter(snake, [long]).convert("my{long}2Key") == "my_{lower}2_key"
  expect Converter(camel, [long]).convert("my_{lower}2_key") == "my{long}2Key"
}

test "an acronym may begin with a digit" {
  listed: List<Text> = ["2FA", "3D", "ID"]
  expect Converter(snake, listed).convert("enable2FA") == "enable_2fa"
  expect Converter(snake, listed).convert("render3DModel") == "render_3d_model"
  expect Converter(camel, listed).convert("enable_2fa") == "enable2FA"
  expect Converter(camel, listed).convert("user_id_2fa") == "userID2FA"
}

test "an acronym isn't recognized with just its first letter lowered" {
  expect Converter(snake, ["B2B", "OAuth"]).convert("oAuthToken") == "o_auth_token"
}

test "an acronym with a letter after a digit is found straight after other capitals" {
  listed: List<Text> = ["K8s", "B2B"]
  expect Converter(camel, listed).convert("is_a_k8s_pod") == "isAK8sPod"
  expect Converter(pascal, listed).convert("a_b2b_sale") == "AB2BSale"
  expect Converter(snake, listed).convert("isAK8sPod") == "is_a_k8s_pod"
  expect Converter(snake, listed).convert("AB2BSale") == "a_b2b_sale"
  expect Converter(snake, listed).convert("AWSK8sCluster") == "aws_k8s_cluster"
  expect Converter(snake, listed).convert("AWSB2Bs") == "aws_b2bs"
  expect Converter(snake, ["EC2", "K8s"]).convert("EC2SK8s") == "ec2s_k8s"
}

test "an acronym with a letter after a digit is found even if that cuts a word in capitals" {
  expect Converter(snake, ["B2B", "OAuth"]).convert("WEB2B") == "we_b2b"
}

test "no other acronym is found after capitals, and nor is its plural" {
  expect Converter(snake, ["EC2", "MP3", "S3"]).convert("CSS3") == "css3"
  expect Converter(snake, ["EC2", "MP3", "S3"]).convert("CSS3s") == "css3_s"
  expect Converter(snake, ["ID"]).convert("VALID") == "valid"
}

test "an acronym is found across an apostrophe, but a small letter and one can hide it" {
  converter = Converter(title, ["ID", "GP", "GPS", "iPhone"])
  expect converter.convert("I'd") == "ID"
  expect converter.convert("l'iPhone") == "Li Phone"
}

test "an acronym with a letter after a digit is a word of its own after any capitals" (
  numeronym: Numeronym,
  digits: DigitRule,
) {
  acronym = numeronym.spelling()
  spelled = model.with_first_capital(acronym)
  converter = Converter(camel, [acronym], digits)
  expect converter.convert("is_x_{acronym}_pod") == "isX{spelled}Pod"

  capitals = each("X", "XYZ", "ÉЖ")
  word = each(spelled, "{spelled}s", model.recase(acronym, :upper))
  expect converter.words("{capitals}{word}Pod") == [capitals, word[..], "Pod"].map(it => "{it}")
}
