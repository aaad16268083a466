// Shortens batches of 100,000 entries, with the settings that make it hardest to find a number.

import name_case { Converter, Namer, Style, camel, snake }
import ./large_batches { check_batch, sigmas, size }

fn main() {
  caseless = Namer(Converter(snake), ignore_case: true, limit: 30)
  check_batch(
    "long cases",
    caseless,
    List.filled_by(size, sigmas),
    "{sigmas(size - 1).first_chars(11)}_100000",
  )

  // No cut has room for a number here, or none that ends in a digit.
  codes = List.filled_by(size, at => "q{(at / 2).zero_pad(5)}{"0".repeat(30)}")
  crowded = Style { ..snake, separator: "_".repeat(30) }
  check_batch("long separator", Namer(Converter(crowded), limit: 30), codes, "faaab")
  check_batch(
    "long filler",
    Namer(Converter(camel), filler: "f".repeat(30), limit: 30),
    codes,
    "q50001",
  )
}
