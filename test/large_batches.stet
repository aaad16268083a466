// Gives identifiers to batches of 100,000 entries. A search that began again at 2 for each entry
// would take hours on most of these.

import name_case { Converter, Namer, Pin, Style, camel, snake }

pub const size = 100_000

pub fn check_batch(label: Str, namer: Namer, names: [Text], last: Str) {
  start = Clock.monotonic()
  identifiers = namer.identifiers(names)
  elapsed = Clock.monotonic() - start
  Console.print("{label}: {elapsed}, ending in {identifiers[size - 1]}")
  if Set.of(identifiers).size != size { panic("an identifier is repeated") }
  if identifiers[size - 1] != last { panic("the last identifier is wrong") }
  if elapsed > 60s { panic("the batch took too long") }
}

// These differ only in case, are each in snake case already, and are sorted by their numbers.
pub fn sigmas(number: Int) -> Text { number.to_radix(2, 17).replace("0", "ς").replace("1", "σ") }

// These have no digit, and are sorted by their numbers.
fn letters(number: Int) -> Text {
  Text.from_chars(number.zero_pad(5).bytes.map(digit => Char(digit - '0' + 'a')))
}

fn check_limits() {
  columns = Namer(Converter(snake), limit: 63)
  question = "Please tell us anything else that you would like us to know about your stay"
  last = "please_tell_us_anything_else_that_you_would_like_us_to_100000"
  check_batch("long repeats", columns, List<Text>.filled(size, question), last)
  endings = List.filled_by(size, at => "{question} {letters(at)}")
  check_batch("long endings", columns, endings, last)
  numbered = List.filled_by(size, at => "{question} {at.zero_pad(5)}")
  check_batch("own numbers", columns, numbered, last.replace("100000", "99999"))

  // Each pair has its own spelling, but all pairs lose what tells them apart to make room for a
  // number, unless that's a number too.
  narrow = Namer(Converter(snake), limit: 30)
  pairs = List.filled_by(size, at => "Estimated Delivery Dates {letters(at / 2)}")
  check_batch("pairs", narrow, pairs, "estimated_delivery_2_50000")
  numbered_pairs = List.filled_by(size, at => "Estimated Delivery Dates {(at / 2).zero_pad(5)}")
  check_batch("numbered pairs", narrow, numbered_pairs, "estimated_delivery_49999_2")
}

fn main() {
  plain = Namer(Converter(snake))
  blanks = List<Text>.filled(size, "")
  check_batch("blank", plain, blanks, "field_100000")
  check_batch("different", plain, List.filled_by(size, at => "Unit Price {at}"), "unit_price_99999")
  check_batch("digit", Namer(Converter(camel)), List<Text>.filled(size, "a1"), "a1Field100000")

  caseless = Namer(Converter(snake), ignore_case: true)
  check_batch("cases", caseless, List.filled_by(size, sigmas), "{sigmas(size - 1)}_100000")

  reserved = List.filled_by(size / 2, at => "field_{2 * at + 2}")
  pins = List.filled_by(size / 2, at => Pin { name: "", identifier: "field_{2 * at + 3}" })
  check_batch("pinned", Namer(Converter(snake), reserved, pins: pins), blanks, "field_150000")

  check_limits()
}
