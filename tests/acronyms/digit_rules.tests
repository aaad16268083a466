// No digit rule cuts an acronym (rule 7 in NOTES.md). The drawn tests know their answers without a
// model.

import name_case { Capitalization, Converter, DigitRule, camel, pascal, snake, upper_snake }
import ../models/model { letters_of }
import ../support/drawn_acronyms {
  AnyAcronym, DigitAcronym, Mention, Parts, is_whole, is_written_whole, name_of, separated_style,
}
import ../support/names { common_acronyms, main_styles }

test "an acronym doesn't follow the digit rule" {
  expect Converter(upper_snake, common_acronyms, :own_word).convert("xmlhttp_utf8")
    == "XML_HTTP_UTF8"
  expect Converter(snake, ["EC2"]).convert("listEC2s") == "list_ec2s"
  expect Converter(snake, ["EC2", "EC2s"]).convert("listEC2s") == "list_ec2s"
  expect Converter(pascal, ["K8s"]).convert("a_k8s") == "AK8s"
}

test "where digits go with the next word, an acronym's last digit ends its word" {
  converter = Converter(snake, ["EC2", "S3", "IPv6", "SHA256", "OAuth"], :with_next)
  expect converter.convert("getEC2ARN") == "get_ec2_arn"
  expect converter.convert("s3URL") == "s3_url"
  expect converter.convert("IPv6DNS") == "ipv6_dns"
  expect converter.convert("sha256sum") == "sha256_sum"
  expect converter.convert("OAuth2URL") == "oauth_2url"
  expect converter.convert("CSS3") == "css_3"
  expect converter.convert("S32") == "s_32"

  other = Converter(snake, ["XML", "HTTP", "EC2", "360"], :with_next)
  expect other.convert("XMLHTTPEC2ARN") == "xml_http_ec2_arn"
  expect other.convert("360view") == "360_view"
  expect Converter(snake, ["XML", "HTTP", "EC2", "iOS"], :with_next).convert("EC2iOSXMLHTTP")
    == "ec2_ios_xml_http"
}

test "where digits are inside words, an acronym stays whole in a longer word" {
  converter = Converter(snake, ["EC2", "S3", "IPv6", "SHA256", "OAuth"], :inside_word)
  expect converter.convert("getEC2ARN") == "get_ec2arn"
  expect converter.convert("s3URL") == "s3url"
  expect converter.convert("IPv6DNS") == "ipv6dns"
  expect converter.convert("sha256sum") == "sha256sum"
  expect converter.convert("OAuth2URL") == "oauth2url"
  expect converter.convert("CSS3") == "css3"
  expect converter.convert("S32") == "s32"

  other = Converter(snake, ["AWS", "EC2", "XML"], :inside_word)
  expect other.convert("AWSEC2ARN") == "awsec2arn"
  expect other.convert("EC2XML") == "ec2_xml"
}

test "an acronym stays whole after digits that join it" {
  listed: List<Text> = ["EC2", "ID", "OAuth", "XML", "iPhone"]
  with_next = Converter(snake, listed, :with_next)
  expect with_next.convert("v2ID") == "v_2id"
  expect with_next.convert("v2IDs") == "v_2ids"
  expect with_next.convert("v2OAuth") == "v_2oauth"
  expect with_next.convert("v2iPhone") == "v_2iphone"
  expect with_next.convert("v2EC2ARN") == "v_2ec2_arn"
  expect with_next.convert("v2XMLEC2") == "v_2xml_ec2"

  inside_word = Converter(snake, listed, :inside_word)
  expect inside_word.convert("v2ID") == "v2id"
  expect inside_word.convert("v2IDs") == "v2ids"
  expect inside_word.convert("v2OAuth") == "v2oauth"
  expect inside_word.convert("v2iPhone") == "v2iphone"
  expect inside_word.convert("v2EC2ARN") == "v2ec2arn"
  expect inside_word.convert("v2XMLEC2") == "v2xmlec2"
}

test "an acronym stays whole where another that overlaps it had to give way" {
  expect Converter(snake, ["S2", "2aS2"], :with_next).convert("S2s2aS2s") == "s2_s2_a_s2s"
}

test "an acronym with a digit stays whole if a change of case gives it other letters" {
  expect Converter(upper_snake, ["İ2B"]).convert("i2b_no") == "I2B_NO"
  expect Converter(snake, ["Δ2ς"]).convert("Δ2Σ") == "δ2σ"
}

test "an acronym isn't torn apart by trouble elsewhere in its name" {
  listed: List<Text> = ["B2B", "EC2", "HTTP", "I18N", "K8s", "URL", "XML"]
  expect Converter(upper_snake, listed).convert("xmlhttp_b2b") == "XML_HTTP_B2B"
  expect Converter(snake, listed).convert("i18nEC2s") == "i18n_ec2s"
  expect Converter(camel, listed).convert("k8s_get_a_url") == "k8sGetAUrl"
  expect Converter(camel, listed).convert("k8s_x_y_get_a_url") == "k8sXyGetAUrl"
}

// The last five can't all be written as they're read, in one style or another.
table Phrase | spelling: Str    | is_fragile: Bool {
  b2b        | "b2b"            | true
  i18n       | "i18n"           | true
  k8s        | "K8s"            | true
  utf8       | "UTF8"           | true
  user       | "user"           | false
  run        | "xmlhttp"        | false
  plural     | "EC2s_list"      | false
  blurred    | "get_a_url"      | false
  merged     | "point_x_y_axis" | false
  numbered   | "url_2_go"       | false
}

test "an acronym with a digit stays one word, whatever happens to the words around it" (
  phrases: List<Phrase>,
  digits: DigitRule,
) {
  set_time_limit(120s)
  known: List<Text> = ["B2B", "I18N", "K8s", "UTF8", "EC2", "HTTP", "URL", "XML"]
  name = phrases.map(phrase => phrase.spelling).join("_")
  fragile = phrases.filter(phrase => phrase.is_fragile).map(phrase => letters_of(phrase.spelling))
  for style in main_styles {
    converter = Converter(style, known, digits)
    words = converter.words(converter.convert(name)).map(word => letters_of(word))
    expect words.filter(word => fragile.has(word)) == fragile
  }
}

test "an acronym or its plural is one word, in any case and under every digit rule" (
  acronym: DigitAcronym,
  mention: Mention,
) {
  converter =
    Converter(separated_style(each(Capitalization.all)), [acronym.spelling()], each(DigitRule.all))
  word = mention.of(acronym.spelling())
  once = converter.convert("my_{word}_3")
  expect once.split('_').map(letters_of) == ["my", word[..], "3"].map(letters_of)

  next = Converter(separated_style(each(Capitalization.all)), [acronym.spelling()], :own_word)
  expect next.convert(once).split('_').map(letters_of) == once.split('_').map(letters_of)
}

// Returns where each word starts and ends, counted in letters.
fn spans_of(words: [Text]) -> List<(Int, Int)> {
  var spans = List<(Int, Int)>(), start = 0
  for word in words {
    spans.push((start, start + word.char_count()))
    start += word.char_count()
  }

  spans
}

test "an acronym or a plural that was a word of the name is never cut" (
  one: DigitAcronym,
  other: DigitAcronym,
  parts: Parts,
) {
  var known: List<Text> = [one.spelling(), other.spelling(), "AB"]
  known.dedup_by(acronym => letters_of(acronym))
  whole = known[..known.size - 1].flat_map(it => [letters_of(it), letters_of("{it}s")])
  name = name_of(parts, one.spelling(), other.spelling())
  digits = each(DigitRule.all)
  converter = Converter(separated_style(each(Capitalization.all)), known, digits)
  words = converter.words(name)
  written = spans_of(converter.convert(name).split('_').map(word => "{word}"))
  for at, span in spans_of(words) {
    if not whole.has(letters_of(words[at])) { continue }

    // Under this rule, a name that's in the style may be left as it is, with no new separator.
    if digits is :inside_word {
      expect written.any(((start, end)) => start <= span.0 and span.1 <= end)
    } else {
      expect written.has(span)
    }
  }
}

// Any acronym is recognized in these, whether or not it has a digit.
const usual_mentions: List<Mention> = [
  Mention { casing: :listed },
  Mention { casing: :first_capital },
  Mention { casing: :listed, is_plural: true },
  Mention { casing: :recased(:lower) },
  Mention { casing: :recased(:upper) },
  Mention { casing: :recased(:capitalized) },
]

// Returns where each acronym starts and ends that's one of the words, apart from any version.
fn acronyms_among(words: [Text], known: [Text]) -> List<(Int, Int)> {
  spellings = known.flat_map(acronym => usual_mentions.map(mention => mention.of(acronym)))
  var spans = List<(Int, Int)>(), start = 0
  for word in words {
    if [word[..], model.without_version(word)].first_where(it => spellings.has(it)) is some(found) {
      // In capitals, the change of script parts this s, whatever the digit rule is.
      is_parted =
        found.ends_with("名s") and not known.any(it => letters_of(it) == letters_of(found))
      spans.push((start, start + found.char_count() - if is_parted { 1 } else { 0 }))
    }

    start += word.char_count()
  }

  spans
}

// Each rewriting parts just the last of several plurals that run on into digits. The name may then
// be settled without its acronyms, where a change of script can cut one. That's the second
// exception to rule 7 in NOTES.md, and exceptions.tests has an example.
fn may_not_settle(name: Str, digits: DigitRule) -> Bool {
  digits is :inside_word and model.recase(name, :upper).count("S2") >= 2
}

test "an acronym that the default digit rule finds is cut by no other" (
  one: AnyAcronym,
  other: AnyAcronym,
  parts: Parts,
) {
  set_time_limit(120s)
  var known: List<Text> = [one.spelling(), other.spelling()]
  known.dedup_by(acronym => letters_of(acronym))
  name = name_of(parts, one.spelling(), other.spelling())
  style = separated_style(each(Capitalization.all))
  usual = Converter(style, known)
  for digits in DigitRule.all {
    converter = Converter(style, known, digits)
    for (start, end) in acronyms_among(usual.words(name), known) {
      expect is_whole(converter.words(name), start, end)
      if may_not_settle(name, digits) and letters_of(name)[start..end].has('名') { continue }
      expect is_written_whole(converter, name, known, start, end)
    }
  }
}
