// The rules that compare several calls. This file is only here for its proofs.

import ./characters { essence }
import ./name_case { Converter, Namer, Pin, sorted_without_repeats }
import ./namer { limit_keeps_what_fits, reordering_keeps_entries }

pub proof fn converting_twice_is_converting_once(converter: Converter, name: Str) {
  claim converter.convert(converter.convert(name)) == converter.convert(name)
}

pub proof fn only_case_and_punctuation_change(converter: Converter, name: Str) {
  claim essence(converter.convert(name).char_list()) == essence(name.char_list())
}

// This covers any order of the names, and any number of repeats.
pub proof fn order_of_a_batch_is_ignored(converter: Converter, names: [Text], others: [Text]) {
  require every name in names { others.has(name) }
  require every name in others { names.has(name) }
  claim converter.collisions(names) == converter.collisions(others)

  same_members_sorted(
    sorted_without_repeats(names),
    sorted_without_repeats(others),
    (a, b) => a < b,
  )
}

// In any order of a batch, a name's first entry gets the same identifier, and so does each repeat.
pub proof fn reordering_keeps_identifiers(
  namer: Namer,
  names: [Text],
  others: [Text],
  i: Size,
  j: Size,
) {
  require is_permutation(names, others) and i < names.size and j < others.size
  require names[i] == others[j] and names[..i].count_of(names[i]) == others[..j].count_of(others[j])
  claim if namer.identifiers(names) returns one and namer.identifiers(others) returns other {
    one[i] == other[j]
  }

  reordering_keeps_entries(names, others)
}

pub proof fn identifiers_come_back_unchanged(namer: Namer, names: [Text]) {
  require namer.has_no_pins()
  claim if namer.identifiers(names) returns once and namer.identifiers(once) returns twice {
    twice == once
  }
}

pub proof fn an_identifier_that_fits_is_unchanged(
  converter: Converter,
  reserved: [Text],
  filler: Str,
  ignore_case: Bool,
  pins: [Pin],
  limit: Int,
  names: [Text],
  at: Size,
) {
  require at < names.size
  claim if Namer(converter, reserved, filler, ignore_case, pins) returns plain
      and Namer(converter, reserved, filler, ignore_case, pins, limit) returns limited
      and plain.identifiers(names) returns full
      and limited.identifiers(names) returns short {
    if full[at].size <= limit { short[at] == full[at] }
  }

  if Namer(converter, reserved, filler, ignore_case, pins) returns plain
      and Namer(converter, reserved, filler, ignore_case, pins, limit) returns limited {
    limit_keeps_what_fits(plain, limited, names, at)
  }
}
