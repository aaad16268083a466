// Gives identifiers to batches of 100,000 entries, with no limit. A search that began again at 2
// for each entry would take hours on most of these.

import name_case { Converter, Namer, Pin, camel, snake }
import ./batches { check_batch, sigmas, size }

fn main() {
  plain = Namer(Converter(snake))
  blanks = List<Text>.filled(size, "")
  check_batch("blank", plain, blanks, "field_100000")
  check_batch("different", plain, List.filled_by(size, at => "Unit Price {at}"), "unit_price_99999")
  check_batch("digit", Namer(Converter(camel)), List<Text>.filled(size, "a1"), "a1Field100000")

  caseless = Namer(Converter(snake), ignore_case: true)
  check_batch("cases", caseless, List.filled_by(size, sigmas), "{sigmas(size - 1)}_100000")

  reserved = List.filled_by(size / 2, at => "field_{2 * at + 2}")
  pins = List.filled_by(size / 2, at => Pin { name: "", identifier: "field_{2 * at + 3}" })
  check_batch("pinned", Namer(Converter(snake), reserved, pins: pins), blanks, "field_150000")
}
