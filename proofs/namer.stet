// Shows that a batch has the same entries in any order.

part of namer

pub proof fn reordering_keeps_entries(names: [Text], others: [Text]) {
  require is_permutation(names, others)
  claim entries_of(names).sorted() == entries_of(others).sorted()

  prove every entry in entries_of(names) { entries_of(others).has(entry) }
  prove every entry in entries_of(others) { entries_of(names).has(entry) }

  same_members_sorted(entries_of(names).sorted(), entries_of(others).sorted(), (a, b) => a < b)
}
