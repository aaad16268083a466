// Nothing after an apostrophe cuts the acronym before it (rule 7 in NOTES.md). The drawn tests know
// their answers without a model.

import name_case { Capitalization, Converter, DigitRule, snake, title }
import ../models/model
import ../support/drawn_acronyms {
  AcronymWord, AnyAcronym, is_whole, is_written_whole, separated_style,
}

const acronyms_of_each_shape: [Text] = ["OAuth", "eBay", "iOS", "B2B", "EC2", "XML", "2FA"]

test "an ending after an apostrophe joins the acronym before it" {
  converter = Converter(snake, acronyms_of_each_shape)
  expect converter.convert("OAuth'd users") == "oauthd_users"
  expect converter.convert("EBay's fee") == "ebays_fee"
  expect converter.convert("iOS’ta") == "iosta"
  expect converter.convert("iOS'TA") == "iosta"
  expect converter.convert("B2B's") == "b2bs"
  expect converter.convert("XMLOAuth'd") == "xml_oauthd"

  inside_word = Converter(snake, acronyms_of_each_shape, :inside_word)
  expect inside_word.convert("B2B'de") == "b2bde"
  expect inside_word.convert("OAuth2'de") == "oauth2de"

  with_next = Converter(snake, acronyms_of_each_shape, :with_next)
  expect with_next.convert("2FA'de") == "2fade"
  expect with_next.convert("v2iOS'ta") == "v_2iosta"
}

test "an acronym that an ending has joined is written as an ordinary word" {
  expect Converter(title, ["OAuth"]).convert("OAuth'd users") == "Oauthd Users"
}

test "an ending is a word of its own if the digit rule would cut the joined word" {
  digits = each(DigitRule.with_previous, :with_next, :own_word)
  converter = Converter(snake, acronyms_of_each_shape, digits)
  expect converter.convert("B2B'de") == "b2b_de"
  expect converter.convert("EC2'de") == "ec2_de"
  expect converter.convert("EC2s'de") == "ec2s_de"
  expect Converter(snake, acronyms_of_each_shape).convert("2FA'de") == "2fa_de"
}

test "digits after an apostrophe are a version" {
  expect Converter(snake, ["iOS"]).convert("iOS'14 beta") == "ios14_beta"
}

test "another acronym after an apostrophe is no ending, and nor is a mark" {
  converter = Converter(snake, acronyms_of_each_shape)
  expect converter.convert("iOS'XML") == "ios_xml"
  expect converter.convert("IOS'\u{301}") == "ios\u{301}"
  expect Converter(snake, ["B2B"]).words("B2B'\u{301}") == ["B2", "B\u{301}"]
}

fn lower(text: Str) -> Text { model.recase(text, :lower) }

test "an ending joins its acronym, or is a word of its own if the joined word would be cut" (
  drawn: AcronymWord,
  digits: DigitRule,
) {
  converter = Converter(snake, [drawn.acronym.spelling()], digits)
  (word, ending) = (drawn.text(), each("d", "nin"))
  joined = lower(word + ending)
  stays_joined = Converter(snake, digits: digits).convert(joined) == joined
    and not (digits is :with_next and model.is_number(word))
  expect converter.convert("my {word}{each("'", "’")}{ending} fee")
    == if stays_joined { "my_{joined}_fee" } else { "my_{lower(word)}_{ending}_fee" }
}

test "nothing after an apostrophe cuts the acronym before it" (
  drawn: AcronymWord,
  ending: AnyAcronym,
  digits: DigitRule,
) {
  known: List<Text> = [drawn.acronym.spelling()]
  converter = Converter(separated_style(each(Capitalization.all)), known, digits)
  name = "{drawn.text()}'{ending.spelling()}"
  expect is_whole(converter.words(name), 0, drawn.text().char_count())
  expect is_written_whole(converter, name, known, 0, drawn.text().char_count())
}
