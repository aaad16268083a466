// Shows that a batch has the same entries in any order, that a search for a number ends, and that a
// limit changes only the identifiers that are too long.

part of namer

pub proof fn reordering_keeps_entries(names: [Text], others: [Text]) {
  require is_permutation(names, others)
  claim entries_of(names).sorted() == entries_of(others).sorted()

  prove every entry in entries_of(names) { entries_of(others).has(entry) }
  prove every entry in entries_of(others) { entries_of(names).has(entry) }

  same_members_sorted(entries_of(names).sorted(), entries_of(others).sorted(), (a, b) => a < b)
}

proof fn fewer_are_left(
  keys: [Text],
  passed: Text,
  numbering: Numbering,
  chooser: Chooser,
  number: Int,
) {
  require keys.has(passed) and numbering.number_in(passed, chooser) == number
  claim keys.count(key => numbering.number_in(key, chooser) >= number + 1)
    < keys.count(key => numbering.number_in(key, chooser) >= number)
}

pub proof fn limit_keeps_what_fits(plain: Namer, limited: Namer, names: [Text], at: Size) {
  require plain.differs_only_in_limit(limited) and plain.limit is none and at < names.size
  claim if plain.identifiers(names) returns full and limited.identifiers(names) returns short {
    if limited.fits(full[at]) { short[at] == full[at] }
  }
}
