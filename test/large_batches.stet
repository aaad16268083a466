// Gives identifiers to batches of 100,000 entries. A search that began again at 2 for each entry
// would take hours on most of these.

import name_case { Converter, Namer, Pin, camel, snake }

const size = 100_000

fn check_batch(label: Str, namer: Namer, names: [Text], last: Str) {
  start = Clock.monotonic()
  identifiers = namer.identifiers(names)
  elapsed = Clock.monotonic() - start
  Console.print("{label}: {elapsed}, ending in {identifiers[size - 1]}")
  if Set.of(identifiers).size != size { panic("an identifier is repeated") }
  if identifiers[size - 1] != last { panic("the last identifier is wrong") }
  if elapsed > 60s { panic("the batch took too long") }
}

// These differ only in case, are each in snake case already, and are sorted by their numbers.
fn sigmas(number: Int) -> Text { number.to_radix(2, 17).replace("0", "ς").replace("1", "σ") }

fn main() {
  plain = Namer(Converter(snake))
  blanks = List<Text>.filled(size, "")
  check_batch("blank", plain, blanks, "field_100000")
  check_batch("different", plain, List.filled_by(size, at => "Unit Price {at}"), "unit_price_99999")
  check_batch("digit", Namer(Converter(camel)), List<Text>.filled(size, "a1"), "a1Field100000")

  caseless = Namer(Converter(snake), ignore_case: true)
  check_batch("cases", caseless, List.filled_by(size, sigmas), "{sigmas(size - 1)}_100000")

  reserved = List.filled_by(size / 2, at => "field_{2 * at + 2}")
  pins = List.filled_by(size / 2, at => Pin { name: "", identifier: "field_{2 * at + 3}" })
  check_batch("pinned", Namer(Converter(snake), reserved, pins: pins), blanks, "field_150000")
}
