fn read(name: Str, digits: DigitRule = :with_previous) -> Text {
  texts(split(name.char_list(), digits)).join(" ")
}

test "punctuation of any kind and length ends a word" {
  expect read("user_name") == "user name"
  expect read("  --Unit price ($/kg)__") == "Unit price kg"
  expect read("") == "" and read("_-_") == ""
}

test "apostrophes and invisible characters don't end a word" {
  expect read("\u{feff}Customer's co\u{ad}signer’s 'name'") == "Customers cosigners name"
}

test "a capital starts a word after a small letter, or before one" {
  expect read("userName") == "user Name"
  expect read("HTTPServer") == "HTTP Server"
  expect read("getAThing") == "get A Thing"
  expect read("pointXY") == "point XY"
  expect read("USER_name") == "USER name"
}

test "other alphabets are split in the same way" {
  expect read("großeÜbung") == "große Übung"
  expect read("имяПользователя") == "имя Пользователя"
  expect read("名前Value") == "名前 Value"
  expect read("cafe\u{301}Menu") == "cafe\u{301} Menu"
}

test "digits go where the rule says" {
  expect read("sha256sum", :with_previous) == "sha256 sum"
  expect read("sha256sum", :with_next) == "sha 256sum"
  expect read("sha256sum", :own_word) == "sha 256 sum"
  expect read("sha256sum", :inside_word) == "sha256sum"
}

test "no digit rule joins what punctuation or a capitalized word has split" {
  digits = each(DigitRule.all)
  expect read("line_2_b", digits) == "line 2 b"
  expect read("10Items", digits) == "10 Items"
}
