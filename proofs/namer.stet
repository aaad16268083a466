// Shows that a batch has the same entries in any order, and that a search for a number ends.

part of namer

pub proof fn reordering_keeps_entries(names: [Text], others: [Text]) {
  require is_permutation(names, others)
  claim entries_of(names).sorted() == entries_of(others).sorted()

  prove every entry in entries_of(names) { entries_of(others).has(entry) }
  prove every entry in entries_of(others) { entries_of(names).has(entry) }

  same_members_sorted(entries_of(names).sorted(), entries_of(others).sorted(), (a, b) => a < b)
}

proof fn fewer_are_left(keys: [Text], passed: Text, choice: Str, chooser: Chooser, number: Int) {
  require keys.has(passed) and chooser.number_in(passed, choice) == number
  claim keys.count(key => chooser.number_in(key, choice) > number)
    < keys.count(key => chooser.number_in(key, choice) > number - 1)
}
