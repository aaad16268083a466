// Compares splitting and converting with the slow model, with no acronyms.

import name_case { Converter, DigitRule, Style }
import ./models/model
import ./support/names { ForeignPiece, Piece, all_styles, foreign_name_of, name_of, names_up_to }

test "every short name converts as the model says, in every style" {
  set_time_limit(120s)
  names = names_up_to(4, each("aB1_名", "aB名²\u{301}", "aB1_²", "жΣ'\u{301}_", "a1名\u{301}_"))
  for style in all_styles() {
    for digits in DigitRule.all {
      converter = Converter(style, digits: digits)
      for name in names {
        expect converter.convert(name) == model.convert(name, style, digits)
      }
    }
  }
}

test "a first word in capitals takes in just the words that the model says" {
  set_time_limit(120s)
  style = Style { separator: "", first: :upper, later: :capitalized }
  digits = each(DigitRule.all)
  converter = Converter(style, digits: digits)

  // Each x is a word whose capital has no small letter after it, though its last letter is small.
  for pattern in names_up_to(5, "xb1_²") {
    name = "a" + pattern.replace("x", "_b²c")
    expect converter.convert(name) == model.convert(name, style, digits)
  }
}

fn expect_plain_model(name: Str, digits: DigitRule) {
  for style in all_styles() {
    converter = Converter(style, digits: digits)
    expect converter.words(name) == model.words(name, digits)
    expect converter.convert(name) == model.convert(name, style, digits)
  }
}

test "longer names split and convert as the model says" (pieces: List<Piece>, digits: DigitRule) {
  set_time_limit(120s)
  expect_plain_model(name_of(pieces), digits)
}

test "names with other alphabets, accents and apostrophes split and convert as the model says" (
  pieces: List<ForeignPiece>,
  digits: DigitRule,
) {
  set_time_limit(120s)
  expect_plain_model(foreign_name_of(pieces), digits)
}
