// Which acronyms may be listed. The tests of what's done with them are in tests/acronyms/.

test "an acronym has to be one word, with one spelling" {
  bad = each("", "R&D", "A B", "O'K")
  expect Acronyms([bad]) fails AcronymError.not_a_word(bad)
  expect Acronyms(["ID", "URL", "Id"]) fails AcronymError.two_spellings("ID", "Id")
  expect words.texts(Acronyms(["ID", "ID"]).split("IDID".char_list(), :with_previous))
    == ["ID", "ID"]
}
