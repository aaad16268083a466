// A plural's s doesn't cut its acronym, and isn't parted from it (rule 7 in NOTES.md). The drawn
// test knows its answers without a model. Those in digit_rules.tests draw plurals too.

import name_case { Capitalization, Converter, DigitRule, camel, snake, title, upper_snake }
import ../models/model
import ../support/drawn_acronyms { AcronymWord, is_whole, separated_style }

test "a plural with no apostrophe needs its acronym listed" {
  expect Converter(snake).convert("SKUs") == "sk_us"
  expect Converter(snake).convert("SK\u{ad}U\u{ad}s") == "sk_us"
  expect Converter(snake, ["SKU"]).convert("SKUs") == "skus"
}

test "an acronym keeps its plural's s, and no other letter" {
  expect Converter(snake, ["ID", "URL"]).words("userIDsByURLs") == ["user", "IDs", "By", "URLs"]
  expect Converter(snake, ["ID"]).words("userIDe") == ["user", "I", "De"]
}

test "an acronym's plural holds together with a first capital too" {
  listed: List<Text> = ["eSIM", "iPhone"]
  expect Converter(snake, listed).convert("listESIMs") == "list_esims"
  expect Converter(snake, listed).convert("myIPhones") == "my_iphones"
  expect Converter(snake, listed).convert("IPhonesSold") == "iphones_sold"
  expect Converter(camel, listed).convert("myIPhones") == "myIphones"
}

test "the plural of an acronym in two scripts holds together" {
  expect Converter(snake, ["顧客ID"]).convert("顧客IDs") == "顧客ids"
  expect Converter(upper_snake, ["顧客ID"]).convert("顧客IDs") == "顧客IDS"
}

test "an acronym in two scripts doesn't lose its first letter to a plural before it" {
  expect Converter(snake, ["IPv6", "Sサイズ"], :inside_word).convert("v2IPv6Sサイズ")
    == "v2ipv6_sサイズ"
}

test "the plural of an acronym with a digit is one word, under every digit rule" {
  digits = each(DigitRule.all)
  name = each("listEC2s", "list_ec2s", "ListEc2s", "LIST_EC2S")
  listed: List<Text> = ["EC2", "MP3", "S3"]
  expect Converter(snake, listed, digits).convert(name) == "list_ec2s"
  expect Converter(upper_snake, listed, digits).convert(name) == "LIST_EC2S"
  expect Converter(camel, listed, digits).convert(name) == "listEc2s"
  expect Converter(snake, listed, digits).convert("listMP3sByName") == "list_mp3s_by_name"
  expect Converter(snake, ["B2B", "2FA"], digits).convert("B2BsWith2FAs") == "b2bs_with_2fas"
}

test "an s makes a plural only if it ends the word, and no digit follows it" {
  converter = Converter(snake, ["EC2", "MP3", "S3"])
  expect converter.convert("EC2S3") == "ec2_s3"
  expect converter.convert("EC2Sum") == "ec2_sum" and converter.convert("ec2sum") == "ec2_sum"
  expect converter.convert("EC2SMP3") == "ec2_smp3"
  expect converter.convert("ec2_s") == "ec2_s" and converter.convert("ec2S") == "ec2_s"
  expect Converter(snake, ["EC2"], :own_word).convert(each("EC2s3", "ec2s3", "EC2S3")) == "ec2_s_3"
  expect Converter(snake, ["IPv6"], :inside_word).convert("IPv6s2") == "ipv6s2"
}

test "digits may follow a plural as it was listed, if they never make a break" {
  expect Converter(snake, ["IPv6", "2FA"], :inside_word).convert("IPv6s2FA") == "ipv6s_2fa"
  expect Converter(snake, ["2", "2a"], :inside_word).convert("2a2s2a") == "2a_2s_2a"

  // This has no plural, and is in the style already.
  expect Converter(snake, ["2A", "2B"], :inside_word).convert("2a2bs2a") == "2a2bs2a"
}

test "an s with an accent makes no plural" {
  expect Converter(snake, ["EC2"]).words("EC2s\u{301}") == ["EC2", "s\u{301}"]
  expect Converter(snake, ["EC2"]).words("EC2ś") == ["EC2", "ś"]
}

test "a plural gets a spelling only if it's listed too" {
  expect Converter(title, ["EC2"]).convert("listEC2s") == "List Ec2s"
  listed: List<Text> = each(["EC2", "EC2s"], ["EC2s", "EC2"])
  expect Converter(title, listed).convert("list_ec2s") == "List EC2s"
  expect Converter(title, listed, :own_word).convert("ec2s3") == "EC2s 3"
}

test "a plural can be spelled as another acronym" {
  expect Converter(title, ["ID", "GP", "GPS", "iPhone"]).convert("GPs") == "GPS"
}

test "a plural's s never cuts its acronym" (drawn: AcronymWord, digits: DigitRule) {
  converter =
    Converter(separated_style(each(Capitalization.all)), [drawn.acronym.spelling()], digits)
  word = drawn.text()
  before = if model.starts_with_capital(word) { each("my", "my ") } else { "my " }
  name = "{before}{word}s{each("Sold", " sold")}"
  expect converter.words(name)[..2] == ["my", "{word}s"].map(it => "{it}")
  written = converter.convert(name).split('_').map(it => "{it}")
  expect is_whole(written, 2, 2 + word.char_count())
}
