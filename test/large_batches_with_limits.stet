// Shortens batches of 100,000 entries to a limit.

import name_case { Converter, Namer, Style, camel, snake }
import ./batches { check_batch, sigmas, size }

// These have no digit, and are sorted by their numbers.
fn letters(number: Int) -> Text {
  Text.from_chars(number.zero_pad(5).bytes.map(digit => Char(digit - '0' + 'a')))
}

fn check_usual_settings() {
  columns = Namer(Converter(snake), limit: 63)
  question = "Please tell us anything else that you would like us to know about your stay"
  last = "please_tell_us_anything_else_that_you_would_like_us_to_100000"
  check_batch("long repeats", columns, List<Text>.filled(size, question), last)
  endings = List.filled_by(size, at => "{question} {letters(at)}")
  check_batch("long endings", columns, endings, last)
  numbered = List.filled_by(size, at => "{question} {at.zero_pad(5)}")
  check_batch("own numbers", columns, numbered, last.replace("100000", "99999"))

  // Each pair has its own spelling, but all pairs lose what tells them apart to make room for a
  // number, unless that's a number too.
  narrow = Namer(Converter(snake), limit: 30)
  pairs = List.filled_by(size, at => "Estimated Delivery Dates {letters(at / 2)}")
  check_batch("pairs", narrow, pairs, "estimated_delivery_2_50000")
  numbered_pairs = List.filled_by(size, at => "Estimated Delivery Dates {(at / 2).zero_pad(5)}")
  check_batch("numbered pairs", narrow, numbered_pairs, "estimated_delivery_49999_2")
}

// These make it hardest to find a number.
fn check_odd_settings() {
  caseless = Namer(Converter(snake), ignore_case: true, limit: 30)
  check_batch(
    "long cases",
    caseless,
    List.filled_by(size, sigmas),
    "{sigmas(size - 1).first_chars(11)}_100000",
  )

  // No cut has room for a number here, or none that ends in a digit.
  codes = List.filled_by(size, at => "q{(at / 2).zero_pad(5)}{"0".repeat(30)}")
  crowded = Style { ..snake, separator: "_".repeat(30) }
  check_batch("long separator", Namer(Converter(crowded), limit: 30), codes, "faaab")
  check_batch(
    "long filler",
    Namer(Converter(camel), filler: "f".repeat(30), limit: 30),
    codes,
    "q50001",
  )
}

fn main() {
  check_usual_settings()
  check_odd_settings()
}
