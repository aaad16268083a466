// What the scripts of large batches share. It has no main, so it isn't run as one.

import name_case { Namer }

pub const size = 100_000

pub fn check_batch(label: Str, namer: Namer, names: [Text], last: Str) {
  start = Clock.monotonic()
  identifiers = namer.identifiers(names)
  elapsed = Clock.monotonic() - start
  Console.print("{label}: {elapsed}, ending in {identifiers[size - 1]}")
  if Set.of(identifiers).size != size { panic("an identifier is repeated") }
  if identifiers[size - 1] != last { panic("the last identifier is wrong") }
  if elapsed > 60s { panic("the batch took too long") }
}

// These differ only in case, are each in snake case already, and are sorted by their numbers.
pub fn sigmas(number: Int) -> Text { number.to_radix(2, 17).replace("0", "ς").replace("1", "σ") }
