fn read(name: Str, known: [Text], digits: DigitRule = :with_previous) -> Text {
  words.texts(Acronyms(known).split(name.char_list(), digits)).join(" ")
}

test "neighbouring acronyms are parted" {
  expect read("XMLHTTPRequest", ["XML", "HTTP"]) == "XML HTTP Request"
  expect read("userIDURL", ["ID", "URL"]) == "user ID URL"
  expect read("APIOAuthKey", ["API", "OAuth"]) == "API OAuth Key"
}

test "an acronym isn't found inside another word" {
  expect read("IDEA_VALID_idea", ["ID"]) == "IDEA VALID idea"
  expect read("HTTPSProxy", ["HTTP"]) == "HTTPS Proxy"
  expect read("xmlhttp", ["XML", "HTTP"]) == "xmlhttp"
}

test "the longest acronym wins, unless it would strand what follows" {
  expect read("HTTPSSH", ["HTTP", "HTTPS", "SH", "SSH"]) == "HTTPS SH"
  expect read("HTTPSSH", ["HTTP", "HTTPS", "SSH"]) == "HTTP SSH"
}

test "an acronym holds together across its own capitals and digits" {
  expect read("iOSAppOAuthGraphQL", ["iOS", "OAuth", "GraphQL"]) == "iOS App OAuth GraphQL"
  digits = each(DigitRule.all)
  form = each("IPv6", "ipv6", "Ipv6", "IPV6")
  expect read("my_{form}Host", ["IPv6"], digits) == "my {form} Host"
}

test "an acronym that begins with a digit takes a whole number, and ends at a word break" {
  expect read("OAuth2FA_vec3d", ["OAuth", "2FA", "3D"]) == "OAuth 2FA vec 3d"
  expect read("room12FA", ["2FA"]) == "room12 FA"
  expect read("vec3Data", ["3D"]) == "vec3 Data"
  expect read("S3D", ["S3", "3D"]) == "S3 D"
}

test "an acronym is recognized with a first capital, but not in any other mix of cases" {
  expect read("myEBay", ["eBay"]) == "my EBay"
  expect read("myEBAy", ["eBay"]) == "my EB Ay"
  expect read("ǄIXML", ["ǅi", "XML"]) == "ǄI XML"
}

test "an acronym doesn't join words that were meant to be apart" {
  expect read("i_d", ["ID"]) == "i d"
  expect read("aId", ["AID"]) == "a Id"
}

test "an acronym keeps its plural and its version" {
  expect read("userIDsByURLs", ["ID", "URL"]) == "user IDs By URLs"
  expect read("userIDe", ["ID"]) == "user I De"
  expect read("OAuth2Token", ["OAuth"]) == "OAuth2 Token"
  expect read("OAuth2Token", ["OAuth"], :own_word) == "OAuth 2 Token"
  expect read("S300", ["S3"], :own_word) == "S 300"
}

test "an acronym has to be one word, with one spelling" {
  bad = each("", "R&D", "A B", "O'K")
  expect Acronyms([bad]) fails AcronymError.not_a_word(bad)
  expect Acronyms(["ID", "URL", "Id"]) fails AcronymError.two_spellings("ID", "Id")
  expect read("IDID", ["ID", "ID"]) == "ID ID"
}
