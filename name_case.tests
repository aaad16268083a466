import ./tests/support/names { common_acronyms }

test "each built-in style can be reached from any other" {
  name = each("unitPrice", "UnitPrice", "unit_price", "UNIT_PRICE", "unit-price", "Unit Price")
  expect Converter(camel).convert(name) == "unitPrice"
  expect Converter(pascal).convert(name) == "UnitPrice"
  expect Converter(snake).convert(name) == "unit_price"
  expect Converter(upper_snake).convert(name) == "UNIT_PRICE"
  expect Converter(kebab).convert(name) == "unit-price"
  expect Converter(title).convert(name) == "Unit Price"
}

test "a style can be described as data" {
  name = "netUnitPrice"
  expect Converter(Style { separator: " ", first: :capitalized, later: :lower }).convert(name)
    == "Net unit price"
  expect Converter(Style { separator: "::", first: :upper, later: :lower }).convert(name)
    == "NET::unit::price"
  expect Converter(Style { separator: "→", first: :lower, later: :upper }).convert(name)
    == "net→UNIT→PRICE"
  expect Converter(Style { separator: "", first: :lower, later: :lower }).convert(name)
    == "netunitprice"
}

test "words keep their case" {
  expect Converter(snake).words("parseHTTPReply_2") == ["parse", "HTTP", "Reply", "2"]
}

test "a name with no letters or digits becomes empty" {
  expect Converter(each(camel, snake)).convert(each("", "__", "'", "🙂")) == ""
}

test "an s with an accent makes no plural" {
  expect Converter(snake, ["EC2"]).words("EC2s\u{301}") == ["EC2", "s\u{301}"]
  expect Converter(snake, ["EC2"]).words("EC2ś") == ["EC2", "ś"]
}

test "a plural with no apostrophe needs its acronym listed" {
  expect Converter(snake).convert("SKUs") == "sk_us"
  expect Converter(snake).convert("SK\u{ad}U\u{ad}s") == "sk_us"
  expect Converter(snake, ["SKU"]).convert("SKUs") == "skus"
}

test "the digit rule decides where separators go" {
  expect Converter(snake).convert("utf8String") == "utf8_string"
  expect Converter(snake, digits: :own_word).convert("utf8String") == "utf_8_string"
  expect Converter(snake, digits: :with_next).convert("render3d") == "render_3d"
  expect Converter(title, digits: :inside_word).convert("1st_q1") == "1st Q1"
}

test "a separator that wouldn't read as a word break is refused" {
  char = each('x', 'X', '7', '名', '\'', '\u{301}', '\u{200b}')
  expect Converter(Style { ..snake, separator: "_{char}" }) fails StyleError.bad_separator(char)
}

test "capitals straight before lower case are refused" {
  style = Style { separator: "", first: :upper, later: :lower }
  expect Converter(style) fails StyleError.capitals_run_into_lower
}

test "an acronym has its own spelling wherever a word is capitalized" {
  name = each("xml_http_request", "XMLHTTPRequest", "XmlHttpRequest", "XMLHttpRequest")
  expect Converter(pascal, common_acronyms).convert(name) == "XMLHTTPRequest"
  expect Converter(camel, common_acronyms).convert(name) == "xmlHTTPRequest"
  expect Converter(title, common_acronyms).convert(name) == "XML HTTP Request"
  expect Converter(snake, common_acronyms).convert(name) == "xml_http_request"
}

test "an acronym may mix cases and have digits" {
  expect Converter(title, common_acronyms).convert("my_ios_oauth2_key") == "My iOS OAuth2 Key"
  expect Converter(camel, common_acronyms).convert("my_ios_oauth2_key") == "myIOSOAuth2Key"
  expect Converter(upper_snake, common_acronyms).convert("myIOSOAuth2Key") == "MY_IOS_OAUTH2_KEY"
  expect Converter(camel, common_acronyms).convert("to_utf8") == "toUTF8"
  expect Converter(snake, common_acronyms, :own_word).convert("UTF8ToUTF16") == "utf8_to_utf_16"
}

test "an acronym may be of any length" {
  long = "Ab".repeat(each(2, 5, 20, 200))
  lower = long.lower_ascii()
  expect Converter(snake, [long]).convert("my{long}2Key") == "my_{lower}2_key"
  expect Converter(camel, [long]).convert("my_{lower}2_key") == "my{long}2Key"
}

test "an acronym may begin with a digit" {
  listed: List<Text> = ["2FA", "3D", "ID"]
  expect Converter(snake, listed).convert("enable2FA") == "enable_2fa"
  expect Converter(snake, listed).convert("render3DModel") == "render_3d_model"
  expect Converter(camel, listed).convert("enable_2fa") == "enable2FA"
  expect Converter(camel, listed).convert("user_id_2fa") == "userID2FA"
}

test "an acronym gets the very letters that were listed, and not just their cases" {
  expect Converter(title, ["İBB"]).convert("ibb_no") == "İBB No"
  expect Converter(pascal, ["İBB", "XML"]).convert("ibb_xml") == "İBBXML"
  expect Converter(title, ["ΟΔός"]).convert("ΟΔΌΣ") == "ΟΔός"
}

test "acronyms are written as ordinary words if their capitals would blur a word break" {
  expect Converter(pascal, common_acronyms).convert("x_url") == "XUrl"
  expect Converter(pascal, common_acronyms).convert("url_x") == "UrlX"
  expect Converter(pascal, ["AB", "CD", "ABCD"]).convert("ab_cd") == "AbCd"
}

test "acronyms that are written as ordinary words are still read as acronyms" {
  expect Converter(pascal, common_acronyms).convert("x_XMLHTTP") == "XXmlHttp"
  expect Converter(pascal, common_acronyms).convert("x_OAuth") == "XOauth"
}

test "acronyms keep their spelling when other words run together" {
  expect Converter(camel, common_acronyms).convert("user_id_point_x_y") == "userIDPointXy"
  expect Converter(pascal, common_acronyms).convert("xml_http_2") == "XMLHTTP2"
  expect Converter(pascal, common_acronyms).convert("u_r_l") == "URL"
}

test "acronyms keep their spelling when words run together again and again" {
  style = Style { separator: "", first: :upper, later: :capitalized }
  count = each(0..6)
  expect Converter(style, common_acronyms).convert("a" + "_b²c".repeat(count) + "_end_url")
    == "A" + "B²C".repeat(count) + "EndURL"
}

test "an acronym doesn't follow the digit rule" {
  expect Converter(upper_snake, common_acronyms, :own_word).convert("xmlhttp_utf8")
    == "XML_HTTP_UTF8"
  expect Converter(snake, ["EC2"]).convert("listEC2s") == "list_ec2s"
  expect Converter(snake, ["EC2", "EC2s"]).convert("listEC2s") == "list_ec2s"
  expect Converter(pascal, ["K8s"]).convert("a_k8s") == "AK8s"
}

test "where digits go with the next word, an acronym's last digit ends its word" {
  converter = Converter(snake, ["EC2", "S3", "IPv6", "SHA256", "OAuth"], :with_next)
  expect converter.convert("getEC2ARN") == "get_ec2_arn"
  expect converter.convert("s3URL") == "s3_url"
  expect converter.convert("IPv6DNS") == "ipv6_dns"
  expect converter.convert("sha256sum") == "sha256_sum"
  expect converter.convert("OAuth2URL") == "oauth_2url"
  expect converter.convert("CSS3") == "css_3"
  expect converter.convert("S32") == "s_32"

  other = Converter(snake, ["XML", "HTTP", "EC2", "360"], :with_next)
  expect other.convert("XMLHTTPEC2ARN") == "xml_http_ec2_arn"
  expect other.convert("360view") == "360_view"
  expect Converter(snake, ["XML", "HTTP", "EC2", "iOS"], :with_next).convert("EC2iOSXMLHTTP")
    == "ec2_ios_xml_http"
}

test "where digits are inside words, an acronym stays whole in a longer word" {
  converter = Converter(snake, ["EC2", "S3", "IPv6", "SHA256", "OAuth"], :inside_word)
  expect converter.convert("getEC2ARN") == "get_ec2arn"
  expect converter.convert("s3URL") == "s3url"
  expect converter.convert("IPv6DNS") == "ipv6dns"
  expect converter.convert("sha256sum") == "sha256sum"
  expect converter.convert("OAuth2URL") == "oauth2url"
  expect converter.convert("CSS3") == "css3"
  expect converter.convert("S32") == "s32"

  other = Converter(snake, ["AWS", "EC2", "XML"], :inside_word)
  expect other.convert("AWSEC2ARN") == "awsec2arn"
  expect other.convert("EC2XML") == "ec2_xml"
}

test "an acronym stays whole after digits that join it" {
  listed: List<Text> = ["EC2", "ID", "OAuth", "XML", "iPhone"]
  with_next = Converter(snake, listed, :with_next)
  expect with_next.convert("v2ID") == "v_2id"
  expect with_next.convert("v2IDs") == "v_2ids"
  expect with_next.convert("v2OAuth") == "v_2oauth"
  expect with_next.convert("v2iPhone") == "v_2iphone"
  expect with_next.convert("v2EC2ARN") == "v_2ec2_arn"
  expect with_next.convert("v2XMLEC2") == "v_2xml_ec2"

  inside_word = Converter(snake, listed, :inside_word)
  expect inside_word.convert("v2ID") == "v2id"
  expect inside_word.convert("v2IDs") == "v2ids"
  expect inside_word.convert("v2OAuth") == "v2oauth"
  expect inside_word.convert("v2iPhone") == "v2iphone"
  expect inside_word.convert("v2EC2ARN") == "v2ec2arn"
  expect inside_word.convert("v2XMLEC2") == "v2xmlec2"
}

test "an acronym stays whole where another that overlaps it had to give way" {
  expect Converter(snake, ["S2", "2aS2"], :with_next).convert("S2s2aS2s") == "s2_s2_a_s2s"
}

const acronyms_of_each_shape: [Text] = ["OAuth", "eBay", "iOS", "B2B", "EC2", "XML", "2FA"]

test "an ending after an apostrophe joins the acronym before it" {
  converter = Converter(snake, acronyms_of_each_shape)
  expect converter.convert("OAuth'd users") == "oauthd_users"
  expect converter.convert("EBay's fee") == "ebays_fee"
  expect converter.convert("iOS’ta") == "iosta"
  expect converter.convert("iOS'TA") == "iosta"
  expect converter.convert("B2B's") == "b2bs"
  expect converter.convert("XMLOAuth'd") == "xml_oauthd"

  inside_word = Converter(snake, acronyms_of_each_shape, :inside_word)
  expect inside_word.convert("B2B'de") == "b2bde"
  expect inside_word.convert("OAuth2'de") == "oauth2de"

  with_next = Converter(snake, acronyms_of_each_shape, :with_next)
  expect with_next.convert("2FA'de") == "2fade"
  expect with_next.convert("v2iOS'ta") == "v_2iosta"
}

test "an acronym that an ending has joined is written as an ordinary word" {
  expect Converter(title, ["OAuth"]).convert("OAuth'd users") == "Oauthd Users"
}

test "digits after an apostrophe are a version" {
  expect Converter(snake, ["iOS"]).convert("iOS'14 beta") == "ios14_beta"
}

test "an ending is a word of its own if the digit rule would cut the joined word" {
  digits = each(DigitRule.with_previous, :with_next, :own_word)
  converter = Converter(snake, acronyms_of_each_shape, digits)
  expect converter.convert("B2B'de") == "b2b_de"
  expect converter.convert("EC2'de") == "ec2_de"
  expect converter.convert("EC2s'de") == "ec2s_de"
  expect Converter(snake, acronyms_of_each_shape).convert("2FA'de") == "2fa_de"
}

test "another acronym after an apostrophe is no ending, and nor is a mark" {
  converter = Converter(snake, acronyms_of_each_shape)
  expect converter.convert("iOS'XML") == "ios_xml"
  expect converter.convert("IOS'\u{301}") == "ios\u{301}"
  expect Converter(snake, ["B2B"]).words("B2B'\u{301}") == ["B2", "B\u{301}"]
}

test "an acronym's plural holds together with a first capital too" {
  listed: List<Text> = ["eSIM", "iPhone"]
  expect Converter(snake, listed).convert("listESIMs") == "list_esims"
  expect Converter(snake, listed).convert("myIPhones") == "my_iphones"
  expect Converter(snake, listed).convert("IPhonesSold") == "iphones_sold"
  expect Converter(camel, listed).convert("myIPhones") == "myIphones"
}

test "the plural of an acronym in two scripts holds together" {
  expect Converter(snake, ["顧客ID"]).convert("顧客IDs") == "顧客ids"
  expect Converter(upper_snake, ["顧客ID"]).convert("顧客IDs") == "顧客IDS"
}

test "an acronym in two scripts doesn't lose its first letter to a plural before it" {
  expect Converter(snake, ["IPv6", "Sサイズ"], :inside_word).convert("v2IPv6Sサイズ")
    == "v2ipv6_sサイズ"
}

test "only a name that's settled without its acronyms has one cut at a change of script" {
  converter = Converter(snake, ["2FA", "顧客ID"], :inside_word)
  expect converter.convert("2fas".repeat(4) + "_顧客ID") == "2fas_2fas_2fas_2fas_顧客id"
  expect converter.convert("2fas".repeat(5) + "_顧客ID") == "2fas_2fas_2fas_2fas_2fas_顧客_id"
}

test "a change of case can make an acronym's letters read as others" {
  expect Converter(upper_snake, ["iOS", "IO", "SS"]).convert("iOS's") == "IO_SS"
}

test "an acronym is read across an apostrophe, and a plural can be spelled as another acronym" {
  converter = Converter(title, ["ID", "GP", "GPS", "iPhone"])
  expect converter.convert("I'd") == "ID" and converter.convert("GPs") == "GPS"
  expect converter.convert("l'iPhone") == "Li Phone"
}

test "the plural of an acronym with a digit is one word, under every digit rule" {
  digits = each(DigitRule.all)
  name = each("listEC2s", "list_ec2s", "ListEc2s", "LIST_EC2S")
  listed: List<Text> = ["EC2", "MP3", "S3"]
  expect Converter(snake, listed, digits).convert(name) == "list_ec2s"
  expect Converter(upper_snake, listed, digits).convert(name) == "LIST_EC2S"
  expect Converter(camel, listed, digits).convert(name) == "listEc2s"
  expect Converter(snake, listed, digits).convert("listMP3sByName") == "list_mp3s_by_name"
  expect Converter(snake, ["B2B", "2FA"], digits).convert("B2BsWith2FAs") == "b2bs_with_2fas"
}

test "an acronym with a digit stays whole if a change of case gives it other letters" {
  expect Converter(upper_snake, ["İ2B"]).convert("i2b_no") == "I2B_NO"
  expect Converter(snake, ["Δ2ς"]).convert("Δ2Σ") == "δ2σ"
}

test "a plural gets a spelling only if it's listed too" {
  expect Converter(title, ["EC2"]).convert("listEC2s") == "List Ec2s"
  listed: List<Text> = each(["EC2", "EC2s"], ["EC2s", "EC2"])
  expect Converter(title, listed).convert("list_ec2s") == "List EC2s"
  expect Converter(title, listed, :own_word).convert("ec2s3") == "EC2s 3"
}

test "an s makes a plural only if it ends the word, and no digit follows it" {
  converter = Converter(snake, ["EC2", "MP3", "S3"])
  expect converter.convert("EC2S3") == "ec2_s3"
  expect converter.convert("EC2Sum") == "ec2_sum" and converter.convert("ec2sum") == "ec2_sum"
  expect converter.convert("EC2SMP3") == "ec2_smp3"
  expect converter.convert("ec2_s") == "ec2_s" and converter.convert("ec2S") == "ec2_s"
  expect Converter(snake, ["EC2"], :own_word).convert(each("EC2s3", "ec2s3", "EC2S3")) == "ec2_s_3"
  expect Converter(snake, ["IPv6"], :inside_word).convert("IPv6s2") == "ipv6s2"
}

test "digits may follow a plural as it was listed, if they never make a break" {
  expect Converter(snake, ["IPv6", "2FA"], :inside_word).convert("IPv6s2FA") == "ipv6s_2fa"
  expect Converter(snake, ["2", "2a"], :inside_word).convert("2a2s2a") == "2a_2s_2a"

  // This has no plural, and is in the style already.
  expect Converter(snake, ["2A", "2B"], :inside_word).convert("2a2bs2a") == "2a2bs2a"
}

test "an acronym with a letter after a digit is found straight after other capitals" {
  listed: List<Text> = ["K8s", "B2B"]
  expect Converter(camel, listed).convert("is_a_k8s_pod") == "isAK8sPod"
  expect Converter(pascal, listed).convert("a_b2b_sale") == "AB2BSale"
  expect Converter(snake, listed).convert("isAK8sPod") == "is_a_k8s_pod"
  expect Converter(snake, listed).convert("AB2BSale") == "a_b2b_sale"
  expect Converter(snake, listed).convert("AWSK8sCluster") == "aws_k8s_cluster"
  expect Converter(snake, listed).convert("AWSB2Bs") == "aws_b2bs"
  expect Converter(snake, ["EC2", "K8s"]).convert("EC2SK8s") == "ec2s_k8s"
}

test "an acronym with a letter after a digit is found even if that cuts a word in capitals" {
  expect Converter(snake, ["B2B", "OAuth"]).convert("WEB2B") == "we_b2b"
}

test "an acronym isn't recognized with just its first letter lowered" {
  expect Converter(snake, ["B2B", "OAuth"]).convert("oAuthToken") == "o_auth_token"
}

test "no other acronym is found after capitals, and nor is its plural" {
  expect Converter(snake, ["EC2", "MP3", "S3"]).convert("CSS3") == "css3"
  expect Converter(snake, ["EC2", "MP3", "S3"]).convert("CSS3s") == "css3_s"
  expect Converter(snake, ["ID"]).convert("VALID") == "valid"
}

test "with no separator, an acronym may run together with a number or a single letter" {
  expect Converter(pascal, ["S3"]).convert("s3_2") == "S32"
  expect Converter(pascal, ["S3"]).convert("a_s3") == "As3"
}

test "an acronym isn't torn apart by trouble elsewhere in its name" {
  listed: List<Text> = ["B2B", "EC2", "HTTP", "I18N", "K8s", "URL", "XML"]
  expect Converter(upper_snake, listed).convert("xmlhttp_b2b") == "XML_HTTP_B2B"
  expect Converter(snake, listed).convert("i18nEC2s") == "i18n_ec2s"
  expect Converter(camel, listed).convert("k8s_get_a_url") == "k8sGetAUrl"
  expect Converter(camel, listed).convert("k8s_x_y_get_a_url") == "k8sXyGetAUrl"
}

test "a bad acronym is refused" {
  expect Converter(camel, ["R&D"]) fails AcronymError.not_a_word("R&D")
}

test "a refusal can be shown to a person" {
  expect "{AcronymError.not_a_word("R&D")}"
    == `the acronym "R&D" isn't one word of letters and digits`
  expect "{AcronymError.two_spellings("ID", "Id")}" == `one acronym is spelled both "ID" and "Id"`
  expect "{StyleError.bad_separator('x')}"
    == `the separator has "x", which wouldn't be read as a word break`
  expect "{StyleError.capitals_run_into_lower}"
    == "an upper-case word needs a separator before a lower-case one"
}
