fn convert(name: Str, style: Style) -> Text { Converter(style).convert(name) }

test "each built-in style can be reached from any other" {
  name = each("unitPrice", "UnitPrice", "unit_price", "UNIT_PRICE", "unit-price", "Unit Price")
  expect convert(name, camel) == "unitPrice"
  expect convert(name, pascal) == "UnitPrice"
  expect convert(name, snake) == "unit_price"
  expect convert(name, upper_snake) == "UNIT_PRICE"
  expect convert(name, kebab) == "unit-price"
  expect convert(name, title) == "Unit Price"
}

test "a style can be described as data" {
  name = "netUnitPrice"
  expect convert(name, Style { separator: " ", first: :capitalized, later: :lower })
    == "Net unit price"
  expect convert(name, Style { separator: "::", first: :upper, later: :lower })
    == "NET::unit::price"
  expect convert(name, Style { separator: "→", first: :lower, later: :upper }) == "net→UNIT→PRICE"
  expect convert(name, Style { separator: "", first: :lower, later: :lower }) == "netunitprice"
}

test "words keep their case" {
  expect Converter(snake).words("parseHTTPReply_2") == ["parse", "HTTP", "Reply", "2"]
}

test "a name with no letters or digits becomes empty" {
  expect convert(each("", "__", "'", "🙂"), each(camel, snake)) == ""
}

test "letters beyond basic Latin change case" {
  expect convert("straßeÉté", upper_snake) == "STRAẞE_ÉTÉ"
  expect convert("STRAẞE_ÉTÉ", camel) == "straßeÉté"
  expect convert("οδός_πόλης", title) == "Οδός Πόλης"
}

test "a letter's case doesn't depend on its neighbours" { expect convert("ΟΔΟΣ", snake) == "οδοσ" }

test "a letter that's half capital is a whole one in capitals" {
  expect convert("ǅep_ǈubav", upper_snake) == "ǄEP_ǇUBAV"
  expect convert("ǅep_ǈubav", title) == "ǅep ǈubav"
  expect convert("ǅepǈubav", snake) == "ǆep_ǉubav"
}

test "a capitalized word takes the capital, and not Unicode's title case" {
  expect convert("ǆep_სახელი", title) == "Ǆep Სახელი"
}

test "vowel signs, length marks and accents stay in their words" {
  expect convert("किताब घर", snake) == "किताब_घर"
  expect convert("ユーザー ID", kebab) == "ユーザー-id"
  expect convert("cafe\u{301} m²", upper_snake) == "CAFE\u{301}_M²"
}

test "an accent that's a separate mark breaks as the accented letter does" {
  expect convert("cafe\u{301}ID", snake) == "cafe\u{301}_id"
  expect convert("XMLE\u{301}cole", snake) == "xml_e\u{301}cole"
  expect convert("VIE\u{323}\u{302}T_Vie\u{323}\u{302}VN", snake)
    == "vie\u{323}\u{302}t_vie\u{323}\u{302}_vn"
  expect convert("CAFE\u{301}'s", snake) == "cafe\u{301}s"
  expect Converter(snake, ["K8s"]).convert("E\u{301}K8s") == "e\u{301}_k8s"
}

test "a mark stays with the digit that it's on" {
  expect convert("x1\u{305}2\u{305}y", snake) == "x1\u{305}2\u{305}_y"
  expect convert_known("OAuth2\u{305}Key", snake) == "oauth2\u{305}_key"
  expect convert_known("OAuth2\u{305}Key", title) == "Oauth2\u{305} Key"
  expect Converter(snake, ["2FA"]).convert("x1\u{305}2FA") == "x1\u{305}2_fa"
}

test "a mark that encloses is punctuation" { expect convert("a\u{20e3}b", snake) == "a_b" }

test "a mark after punctuation is on no letter" {
  expect convert("a_\u{301}B", snake) == "a_\u{301}b"
  expect convert("a1_\u{301}b", camel) == "a1\u{301}B"
}

test "with no separator, such a mark lands on the letter before, and the name still settles" {
  expect convert("名_\u{301}b", camel) == "名\u{301}B"
  expect convert("名_\u{301}b_c", camel) == "名\u{301}Bc"
}

test "an s with an accent makes no plural" {
  expect Converter(snake, ["EC2"]).words("EC2s\u{301}") == ["EC2", "s\u{301}"]
  expect Converter(snake, ["EC2"]).words("EC2ś") == ["EC2", "ś"]
}

test "a possessive in capitals is one word" {
  name = each("CEO's Name", "CEO’s Name")
  listed: List<Text> = each([], ["CEO"])
  expect Converter(snake, listed).convert(name) == "ceos_name"
  expect Converter(snake, listed).words(name) == ["CEOs", "Name"]
  expect convert("ABD'nin", snake) == "abdnin"
}

test "a character that only looks like an apostrophe is punctuation, or else a sign" {
  expect convert("CEO\u{2018}s Name", snake) == "ceo_s_name"
  expect convert("CEO\u{b4}s Name", snake) == "ceo_s_name"
  expect convert("CEO\u{2bc}s Name", snake) == "ceo\u{2bc}s_name"
}

test "a capital beside an apostrophe still starts a word for any other reason" {
  expect convert("O'Brien", snake) == "o_brien"
  expect convert("l'École", snake) == "l_école"
  expect convert("McDonald's", snake) == "mc_donalds"
  expect convert("planB's", snake) == "plan_bs"
}

test "a plural with no apostrophe needs its acronym listed" {
  expect convert("SKUs", snake) == "sk_us"
  expect convert("SK\u{ad}U\u{ad}s", snake) == "sk_us"
  expect Converter(snake, ["SKU"]).convert("SKUs") == "skus"
}

test "single letters stay apart where they read back, and otherwise become one word" {
  expect convert("get_a_thing", camel) == "getAThing"
  expect convert("x_y", camel) == "xY"
  expect convert("x_y", pascal) == "Xy"
  expect convert("point_x_y", camel) == "pointXy"
  expect convert("u_s_a_map", pascal) == "UsaMap"
  expect convert("u_s_a_map", title) == "U S A Map"
}

test "numbers run together where there's no separator" {
  expect convert("Dose 1.5 mg", camel) == "dose15Mg"
}

test "the digit rule decides where separators go" {
  expect Converter(snake).convert("utf8String") == "utf8_string"
  expect Converter(snake, digits: :own_word).convert("utf8String") == "utf_8_string"
  expect Converter(snake, digits: :with_next).convert("render3d") == "render_3d"
  expect Converter(title, digits: :inside_word).convert("1st_q1") == "1st Q1"
}

test "a separator that wouldn't read as a word break is refused" {
  char = each('x', 'X', '7', '名', '\'', '\u{301}', '\u{200b}')
  expect Converter(Style { ..snake, separator: "_{char}" }) fails StyleError.bad_separator(char)
}

test "capitals straight before lower case are refused" {
  style = Style { separator: "", first: :upper, later: :lower }
  expect Converter(style) fails StyleError.capitals_run_into_lower
}

const known: [Text] = ["API", "HTTP", "ID", "URL", "XML", "iOS", "OAuth", "UTF8"]

fn convert_known(name: Str, style: Style) -> Text { Converter(style, known).convert(name) }

test "an acronym has its own spelling wherever a word is capitalized" {
  name = each("xml_http_request", "XMLHTTPRequest", "XmlHttpRequest", "XMLHttpRequest")
  expect convert_known(name, pascal) == "XMLHTTPRequest"
  expect convert_known(name, camel) == "xmlHTTPRequest"
  expect convert_known(name, title) == "XML HTTP Request"
  expect convert_known(name, snake) == "xml_http_request"
}

test "a word breaks where a script with no case meets a letter with case" {
  expect convert_known("顧客ID", snake) == "顧客_id"
  expect convert_known("顧客ID", title) == "顧客 ID"
  expect convert_known("顧客ID", camel) == "顧客ID"
  expect convert_known("ユーザーID", snake) == "ユーザー_id"
  expect convert_known("商品URL一覧", snake) == "商品_url_一覧"
  expect convert_known("顧客id", snake) == "顧客_id"
  expect convert("Tシャツ", snake) == "t_シャツ"
  expect convert("고객ID_ที่ID_الـAPI_ﾕｰｻﾞID_人々ID", snake) == "고객_id_ที่_id_الـ_api_ﾕｰｻﾞ_id_人々_id"
}

test "a sign, or a letter with no partner, makes no break" {
  expect convert("Hawaiʻi", snake) == "hawaiʻi"
  expect convert("CO₂", snake) == "co₂"
  expect convert("Nº Factura", snake) == "nº_factura"
  expect convert("ﬁle", snake) == "ﬁle"
  expect convert("商品一覧", snake) == "商品一覧"
  expect convert("ᾳδω_aǃb_ℵa_Ⅷa_名ﬁ_名²a", snake) == "ᾳδω_aǃb_ℵa_Ⅷa_名ﬁ_名²a"
}

test "the micro sign has no case, but the Greek letter mu does" {
  expect convert("Dose (\u{b5}g)", title) == "Dose \u{b5}g"
  expect convert("Dose (\u{b5}g)", camel) == "dose\u{b5}g"
  expect convert("Dose (\u{b5}g)", upper_snake) == "DOSE_\u{b5}G"
  expect convert("Volume (\u{b5}L)", snake) == "volume_\u{b5}l"
  expect convert("Dose (\u{3bc}g)", title) == "Dose \u{39c}g"
}

test "an acronym may mix cases and have digits" {
  expect convert_known("my_ios_oauth2_key", title) == "My iOS OAuth2 Key"
  expect convert_known("my_ios_oauth2_key", camel) == "myIOSOAuth2Key"
  expect convert_known("myIOSOAuth2Key", upper_snake) == "MY_IOS_OAUTH2_KEY"
  expect convert_known("to_utf8", camel) == "toUTF8"
  expect Converter(snake, known, :own_word).convert("UTF8ToUTF16") == "utf8_to_utf_16"
}

test "an acronym may be of any length" {
  long = "Ab".repeat(each(2, 5, 20, 200))
  lower = long.lower_ascii()
  expect Converter(snake, [long]).convert("my{long}2Key") == "my_{lower}2_key"
  expect Converter(camel, [long]).convert("my_{lower}2_key") == "my{long}2Key"
}

test "an acronym may begin with a digit" {
  listed: List<Text> = ["2FA", "3D", "ID"]
  expect Converter(snake, listed).convert("enable2FA") == "enable_2fa"
  expect Converter(snake, listed).convert("render3DModel") == "render_3d_model"
  expect Converter(camel, listed).convert("enable_2fa") == "enable2FA"
  expect Converter(camel, listed).convert("user_id_2fa") == "userID2FA"
}

test "an acronym gets the very letters that were listed, and not just their cases" {
  expect Converter(title, ["İBB"]).convert("ibb_no") == "İBB No"
  expect Converter(pascal, ["İBB", "XML"]).convert("ibb_xml") == "İBBXML"
  expect Converter(title, ["ΟΔός"]).convert("ΟΔΌΣ") == "ΟΔός"
}

test "acronyms are written as ordinary words if their capitals would blur a word break" {
  expect convert_known("x_url", pascal) == "XUrl"
  expect convert_known("url_x", pascal) == "UrlX"
  expect Converter(pascal, ["AB", "CD", "ABCD"]).convert("ab_cd") == "AbCd"
}

test "acronyms that are written as ordinary words are still read as acronyms" {
  expect convert_known("x_XMLHTTP", pascal) == "XXmlHttp"
  expect convert_known("x_OAuth", pascal) == "XOauth"
}

test "acronyms keep their spelling when other words run together" {
  expect convert_known("user_id_point_x_y", camel) == "userIDPointXy"
  expect convert_known("xml_http_2", pascal) == "XMLHTTP2"
  expect convert_known("u_r_l", pascal) == "URL"
}

test "acronyms keep their spelling when words run together again and again" {
  style = Style { separator: "", first: :upper, later: :capitalized }
  count = each(0..6)
  expect convert_known("a" + "_b²c".repeat(count) + "_end_url", style)
    == "A" + "B²C".repeat(count) + "EndURL"
}

test "a word in capitals that's made of acronyms settles as those acronyms" {
  expect convert_known("xmlhttp", snake) == "xmlhttp"
  expect convert_known("xmlhttp", upper_snake) == "XML_HTTP"
}

test "an acronym doesn't follow the digit rule" {
  expect Converter(upper_snake, known, :own_word).convert("xmlhttp_utf8") == "XML_HTTP_UTF8"
  expect Converter(snake, ["EC2"]).convert("listEC2s") == "list_ec2s"
  expect Converter(snake, ["EC2", "EC2s"]).convert("listEC2s") == "list_ec2s"
  expect Converter(pascal, ["K8s"]).convert("a_k8s") == "AK8s"
}

fn snake_all(names: [Text], listed: [Text], digits: DigitRule = :with_previous) -> List<Text> {
  converter = Converter(snake, listed, digits)
  names.map(name => converter.convert(name))
}

const beside_digits: [Text] = ["EC2", "S3", "IPv6", "SHA256", "OAuth"]
const run_on: [Text] = ["getEC2ARN", "s3URL", "IPv6DNS", "sha256sum", "OAuth2URL", "CSS3", "S32"]

test "where digits go with the next word, an acronym's last digit ends its word" {
  expect snake_all(run_on, beside_digits, :with_next)
    == ["get_ec2_arn", "s3_url", "ipv6_dns", "sha256_sum", "oauth_2url", "css_3", "s_32"]
  expect snake_all(["XMLHTTPEC2ARN", "360view"], ["XML", "HTTP", "EC2", "360"], :with_next)
    == ["xml_http_ec2_arn", "360_view"]
  expect snake_all(["EC2iOSXMLHTTP"], ["XML", "HTTP", "EC2", "iOS"], :with_next)
    == ["ec2_ios_xml_http"]
}

test "where digits are inside words, an acronym stays whole in a longer word" {
  expect snake_all(run_on, beside_digits, :inside_word)
    == ["get_ec2arn", "s3url", "ipv6dns", "sha256sum", "oauth2url", "css3", "s32"]
  expect snake_all(["AWSEC2ARN", "EC2XML"], ["AWS", "EC2", "XML"], :inside_word)
    == ["awsec2arn", "ec2_xml"]
}

test "an acronym stays whole after digits that join it" {
  listed: List<Text> = ["EC2", "ID", "OAuth", "XML", "iPhone"]
  names: List<Text> = ["v2ID", "v2IDs", "v2OAuth", "v2iPhone", "v2EC2ARN", "v2XMLEC2"]
  expect snake_all(names, listed, :with_next)
    == ["v_2id", "v_2ids", "v_2oauth", "v_2iphone", "v_2ec2_arn", "v_2xml_ec2"]
  expect snake_all(names, listed, :inside_word)
    == ["v2id", "v2ids", "v2oauth", "v2iphone", "v2ec2arn", "v2xmlec2"]
}

test "an acronym stays whole where another that overlaps it had to give way" {
  expect snake_all(["S2s2aS2s"], ["S2", "2aS2"], :with_next) == ["s2_s2_a_s2s"]
}

const with_endings: [Text] = ["OAuth", "eBay", "iOS", "B2B", "EC2", "XML", "2FA"]

test "an ending after an apostrophe joins the acronym before it" {
  names: List<Text> = ["OAuth'd users", "EBay's fee", "iOS’ta", "iOS'TA", "B2B's", "XMLOAuth'd"]
  expect snake_all(names, with_endings)
    == ["oauthd_users", "ebays_fee", "iosta", "iosta", "b2bs", "xml_oauthd"]
  expect snake_all(["B2B'de", "OAuth2'de"], with_endings, :inside_word) == ["b2bde", "oauth2de"]
  expect snake_all(["2FA'de", "v2iOS'ta"], with_endings, :with_next) == ["2fade", "v_2iosta"]
}

test "an acronym that an ending has joined is written as an ordinary word" {
  expect Converter(title, ["OAuth"]).convert("OAuth'd users") == "Oauthd Users"
}

test "digits after an apostrophe are a version" {
  expect Converter(snake, ["iOS"]).convert("iOS'14 beta") == "ios14_beta"
}

test "an ending is a word of its own if the digit rule would cut the joined word" {
  digits = each(DigitRule.with_previous, :with_next, :own_word)
  expect snake_all(["B2B'de", "EC2'de", "EC2s'de"], with_endings, digits)
    == ["b2b_de", "ec2_de", "ec2s_de"]
  expect snake_all(["2FA'de"], with_endings) == ["2fa_de"]
}

test "another acronym after an apostrophe is no ending, and nor is a mark" {
  expect snake_all(["iOS'XML", "IOS'\u{301}"], with_endings) == ["ios_xml", "ios\u{301}"]
  expect Converter(snake, ["B2B"]).words("B2B'\u{301}") == ["B2", "B\u{301}"]
}

test "an acronym's plural holds together with a first capital too" {
  listed: List<Text> = ["eSIM", "iPhone"]
  expect snake_all(["listESIMs", "myIPhones", "IPhonesSold"], listed)
    == ["list_esims", "my_iphones", "iphones_sold"]
  expect Converter(camel, listed).convert("myIPhones") == "myIphones"
}

test "the plural of an acronym in two scripts holds together" {
  expect Converter(snake, ["顧客ID"]).convert("顧客IDs") == "顧客ids"
  expect Converter(upper_snake, ["顧客ID"]).convert("顧客IDs") == "顧客IDS"
}

test "an acronym in two scripts doesn't lose its first letter to a plural before it" {
  expect snake_all(["v2IPv6Sサイズ"], ["IPv6", "Sサイズ"], :inside_word) == ["v2ipv6_sサイズ"]
}

test "only a name that's settled without its acronyms has one cut at a change of script" {
  converter = Converter(snake, ["2FA", "顧客ID"], :inside_word)
  expect converter.convert("2fas".repeat(4) + "_顧客ID") == "2fas_2fas_2fas_2fas_顧客id"
  expect converter.convert("2fas".repeat(5) + "_顧客ID") == "2fas_2fas_2fas_2fas_2fas_顧客_id"
}

test "a change of case can make an acronym's letters read as others" {
  expect Converter(upper_snake, ["iOS", "IO", "SS"]).convert("iOS's") == "IO_SS"
}

test "an acronym is read across an apostrophe, and a plural can be spelled as another acronym" {
  converter = Converter(title, ["ID", "GP", "GPS", "iPhone"])
  expect converter.convert("I'd") == "ID" and converter.convert("GPs") == "GPS"
  expect converter.convert("l'iPhone") == "Li Phone"
}

const numbered: [Text] = ["EC2", "MP3", "S3"]

test "the plural of an acronym with a digit is one word, under every digit rule" {
  digits = each(DigitRule.all)
  name = each("listEC2s", "list_ec2s", "ListEc2s", "LIST_EC2S")
  expect Converter(snake, numbered, digits).convert(name) == "list_ec2s"
  expect Converter(upper_snake, numbered, digits).convert(name) == "LIST_EC2S"
  expect Converter(camel, numbered, digits).convert(name) == "listEc2s"
  expect Converter(snake, numbered, digits).convert("listMP3sByName") == "list_mp3s_by_name"
  expect Converter(snake, ["B2B", "2FA"], digits).convert("B2BsWith2FAs") == "b2bs_with_2fas"
}

test "an acronym with a digit stays whole if a change of case gives it other letters" {
  expect Converter(upper_snake, ["İ2B"]).convert("i2b_no") == "I2B_NO"
  expect Converter(snake, ["Δ2ς"]).convert("Δ2Σ") == "δ2σ"
}

test "a plural gets a spelling only if it's listed too" {
  expect Converter(title, ["EC2"]).convert("listEC2s") == "List Ec2s"
  listed: List<Text> = each(["EC2", "EC2s"], ["EC2s", "EC2"])
  expect Converter(title, listed).convert("list_ec2s") == "List EC2s"
  expect Converter(title, listed, :own_word).convert("ec2s3") == "EC2s 3"
}

test "an s makes a plural only if it ends the word, and no digit follows it" {
  converter = Converter(snake, numbered)
  expect converter.convert("EC2S3") == "ec2_s3"
  expect converter.convert("EC2Sum") == "ec2_sum" and converter.convert("ec2sum") == "ec2_sum"
  expect converter.convert("EC2SMP3") == "ec2_smp3"
  expect converter.convert("ec2_s") == "ec2_s" and converter.convert("ec2S") == "ec2_s"
  expect Converter(snake, ["EC2"], :own_word).convert(each("EC2s3", "ec2s3", "EC2S3")) == "ec2_s_3"
  expect Converter(snake, ["IPv6"], :inside_word).convert("IPv6s2") == "ipv6s2"
}

test "digits may follow a plural as it was listed, if they never make a break" {
  expect Converter(snake, ["IPv6", "2FA"], :inside_word).convert("IPv6s2FA") == "ipv6s_2fa"
  expect Converter(snake, ["2", "2a"], :inside_word).convert("2a2s2a") == "2a_2s_2a"

  // This has no plural, and is in the style already.
  expect Converter(snake, ["2A", "2B"], :inside_word).convert("2a2bs2a") == "2a2bs2a"
}

test "an acronym with a letter after a digit is found straight after other capitals" {
  listed: List<Text> = ["K8s", "B2B"]
  expect Converter(camel, listed).convert("is_a_k8s_pod") == "isAK8sPod"
  expect Converter(pascal, listed).convert("a_b2b_sale") == "AB2BSale"
  expect Converter(snake, listed).convert("isAK8sPod") == "is_a_k8s_pod"
  expect Converter(snake, listed).convert("AB2BSale") == "a_b2b_sale"
  expect Converter(snake, listed).convert("AWSK8sCluster") == "aws_k8s_cluster"
  expect Converter(snake, listed).convert("AWSB2Bs") == "aws_b2bs"
  expect Converter(snake, ["EC2", "K8s"]).convert("EC2SK8s") == "ec2s_k8s"
}

test "an acronym with a letter after a digit is found even if that cuts a word in capitals" {
  expect Converter(snake, ["B2B", "OAuth"]).convert("WEB2B") == "we_b2b"
}

test "an acronym isn't recognized with just its first letter lowered" {
  expect Converter(snake, ["B2B", "OAuth"]).convert("oAuthToken") == "o_auth_token"
}

test "no other acronym is found after capitals, and nor is its plural" {
  expect Converter(snake, numbered).convert("CSS3") == "css3"
  expect Converter(snake, numbered).convert("CSS3s") == "css3_s"
  expect Converter(snake, ["ID"]).convert("VALID") == "valid"
}

test "with no separator, an acronym may run together with a number or a single letter" {
  expect Converter(pascal, ["S3"]).convert("s3_2") == "S32"
  expect Converter(pascal, ["S3"]).convert("a_s3") == "As3"
}

test "an acronym isn't torn apart by trouble elsewhere in its name" {
  listed: List<Text> = ["B2B", "EC2", "HTTP", "I18N", "K8s", "URL", "XML"]
  expect Converter(upper_snake, listed).convert("xmlhttp_b2b") == "XML_HTTP_B2B"
  expect Converter(snake, listed).convert("i18nEC2s") == "i18n_ec2s"
  expect Converter(camel, listed).convert("k8s_get_a_url") == "k8sGetAUrl"
  expect Converter(camel, listed).convert("k8s_x_y_get_a_url") == "k8sXyGetAUrl"
}

test "a bad acronym is refused" {
  expect Converter(camel, ["R&D"]) fails AcronymError.not_a_word("R&D")
}

test "a refusal can be shown to a person" {
  expect "{AcronymError.not_a_word("R&D")}"
    == `the acronym "R&D" isn't one word of letters and digits`
  expect "{AcronymError.two_spellings("ID", "Id")}" == `one acronym is spelled both "ID" and "Id"`
  expect "{StyleError.bad_separator('x')}"
    == `the separator has "x", which wouldn't be read as a word break`
  expect "{StyleError.capitals_run_into_lower}"
    == "an upper-case word needs a separator before a lower-case one"
}

test "converting twice is converting once" (
  name: Text,
  first: Capitalization,
  later: Capitalization,
  digits: DigitRule,
) {
  style = Style { separator: each("", "_"), first, later }
  if style.refusal() is not none { return }
  converter = Converter(style, known, digits)
  once = converter.convert(name)
  expect converter.convert(once) == once
}

test "a batch with no collisions is converted in its own order" {
  expect Converter(snake).convert_all(["zipCode", "Age", "zipCode"])
    == ["zip_code", "age", "zip_code"]
  expect Converter(snake).convert_all([]) == []
}

test "names that look alike but are encoded differently don't collide" {
  expect Converter(snake).collisions(["caf\u{e9}", "cafe\u{301}"]) == []
}

test "a batch fails with every group of names that collide" {
  names: List<Text> = ["x_y", "user_id", "age", "userId", "xy", "User ID", "userId", "%", "#"]
  groups: List<Collision> = [
    Collision { converted: "", names: ["#", "%"] },
    Collision { converted: "UserId", names: ["User ID", "userId", "user_id"] },
    Collision { converted: "Xy", names: ["x_y", "xy"] },
  ]

  expect Converter(pascal).collisions(names) == groups
  expect Converter(pascal).collisions(names.reversed()) == groups
  expect Converter(pascal).convert_all(names) fails Collisions { groups }
}

test "a report of collisions can be shown to a person" {
  report = Collisions { groups: Converter(snake).collisions(["b", "a", "B", "A"]) }
  expect "{report}" == `"A" and "a" would become "a"; "B" and "b" would become "b"`
}

test "a collision's message quotes names as they are" {
  report = Collisions { groups: Converter(snake).collisions(["a", "\u{feff}a"]) }
  expect "{report}" == "\"a\" and \"\u{feff}a\" would become \"a\""
}

test "a very long name settles" {
  expect convert("a_".repeat(20_000), pascal) == "A" + "a".repeat(19_999)
  expect convert_known("XMLHTTP".repeat(5_000), kebab) + "-" == "xml-http-".repeat(5_000)
}

test "a long run of marks doesn't stall any digit rule" {
  name = "a1" + "\u{301}".repeat(100_000)
  expect Converter(snake, known, each(DigitRule.all)).words("{name}_b").last() == "b"
}

test "a first word in capitals takes in a long chain of words without stalling" {
  style = Style { separator: "", first: :upper, later: :capitalized }
  expect convert("a" + "_b²c".repeat(30_000) + "_end", style) == "A" + "B²C".repeat(30_000) + "End"
}
