import ./name_case { camel, kebab, pascal, snake, title, upper_snake }

test "a name that's reserved, or doesn't begin with a letter, gains the filler" {
  names: List<Text> = ["User ID", "class", "2024 Sales", "%", "2fa_enabled"]
  known: List<Text> = ["ID", "2FA"]
  expect Namer(Converter(snake, known), reserved: ["class"]).identifiers(names)
    == ["user_id", "class_field", "field_2024_sales", "field", "field_2fa_enabled"]
  expect Namer(Converter(camel, known), reserved: ["class"]).identifiers(names)
    == ["userID", "classField", "field2024Sales", "field", "field2FAEnabled"]
  expect Namer(Converter(pascal, known), reserved: ["class"]).identifiers(names)
    == ["UserID", "Class", "Field2024Sales", "Field", "Field2FAEnabled"]
}

test "the filler is joined as it was given, and not as it converts alone" {
  converter = Converter(camel)
  expect Namer(converter, reserved: ["class"], filler: "a b c").identifiers(["class"])
    == ["classAbc"]
  expect converter.convert("a b c") == "aBc" and converter.convert("class aBc") == "classABc"
}

test "any of Unicode's letters may begin an identifier, but no numeral or mark" {
  namer = Namer(Converter(snake))
  expect namer.identifiers(["名", "ʻa", "º", "Ж"]) == ["名", "ʻa", "º", "ж"]
  expect namer.identifiers(["²", "\u{301}a", "Ⅷ", "〇", "٣"])
    == ["field_²", "field_\u{301}a", "field_Ⅷ", "field_〇", "field_٣"]
}

test "a name that's already its first choice keeps it, and the others go by their bytes" {
  namer = Namer(Converter(snake))
  names: List<Text> = ["Total (%)", "Total", "total", "Total ($)", "Total 2"]
  expected: List<Text> = ["total_5", "total_3", "total", "total_4", "total_2"]
  expect namer.identifiers(names) == expected
  expect namer.identifiers(names.reversed()) == expected.reversed()
  expect namer.identifiers([]) == []
}

test "repeats are numbered in the batch's order" {
  namer = Namer(Converter(title), filler: "column")
  expected: List<Text> = ["Column", "Notes", "Column 3", "Column 2", "Notes 2"]
  expect namer.identifiers(["", "Notes", "#", "", "Notes"]) == expected
  expect namer.identifiers(expected) == expected
}

test "a name that needed the filler is served last" {
  expect Namer(Converter(snake), reserved: ["class"]).identifiers(["class", "classField"])
    == ["class_field_2", "class_field"]
}

test "a reserved word is passed over, even if it has a filler or a number" {
  namer = Namer(Converter(snake), reserved: ["class", "class_field", "a_2"])
  expect namer.identifiers(["class"]) == ["class_field_2"]
  expect namer.identifiers(["a", "a"]) == ["a", "a_3"]
}

test "reserved words aren't converted" {
  expect Namer(Converter(snake), reserved: ["userName"]).identifiers(["userName"]) == ["user_name"]
}

test "with no separator, the filler parts a last digit from the number" {
  namer = Namer(Converter(camel))
  expect namer.identifiers(["_id", "id", "line1", "line_1"])
    == ["id2", "id", "line1", "line1Field2"]
  expect namer.identifiers(["a٣", "a٣", "m²", "m²"]) == ["a٣", "a٣Field2", "m²", "m²2"]
  expect Namer(Converter(snake)).identifiers(["line1", "Line1"]) == ["line1", "line1_2"]
}

test "a last digit with a mark on it brings no filler" {
  name = "a1\u{305}"
  expect Namer(Converter(camel)).identifiers([name, name]) == ["a1\u{305}", "a1\u{305}2"]
}

test "a number runs into a filler that ends in a digit" {
  expect Namer(Converter(camel), filler: "col1").identifiers(["line1", "line1"])
    == ["line1", "line1Col12"]
}

test "characters that a target may not allow stay" {
  expect Namer(Converter(snake)).identifiers(["Area (m²)"]) == ["area_m²"]
  expect Namer(Converter(kebab)).identifiers(["Unit Price"]) == ["unit-price"]
}

test "case can be ignored, among identifiers and against reserved words" {
  names: List<Text> = ["user_name", "username", "select"]
  expect Namer(Converter(pascal), reserved: ["SELECT"]).identifiers(names)
    == ["UserName", "Username", "Select"]
  expect Namer(Converter(pascal), reserved: ["SELECT"], ignore_case: true).identifiers(names)
    == ["UserName", "Username2", "SelectField"]
}

test "first choices that differ in case share their numbers only if case is ignored" {
  names: List<Text> = ["UserName", "Username", "UserName", "Username"]
  expect Namer(Converter(pascal)).identifiers(names)
    == ["UserName", "Username", "UserName2", "Username2"]
  expect Namer(Converter(pascal), ignore_case: true).identifiers(names)
    == ["UserName", "Username3", "UserName2", "Username4"]
}

test "they don't share them if a number brings out an acronym in just one" {
  converter = Converter(upper_snake, ["1", "K"], :inside_word)
  kelvins = "\u{212a}\u{212a}"
  names: List<Text> = ["A1S1S_1_KK", "A1S1S_1_KK", "A1S1S_1_{kelvins}"]
  expect Namer(converter, ignore_case: true).identifiers(names)
    == ["A1S1S_1_KK", "A_1S_1S_1_K_K_2", "A_1S_1S_1_{kelvins}_2"]
}

test "the case that's ignored is the case that a conversion can change" {
  namer = Namer(Converter(snake), reserved: ["Σ", "İ", "SS", "aⅧ", "É"], ignore_case: true)
  expect namer.identifiers(["ς", "σ", "i", "ı"]) == ["ς_field", "σ_field_2", "i_field", "ı_field_2"]
  expect namer.identifiers(["ß", "aⅷ", "e\u{301}"]) == ["ß", "aⅷ", "e\u{301}"]
}

fn pin(name: Str, identifier: Str) -> Pin { Pin { name, identifier } }

test "a pinned entry gets its pin, and a pin with no entry still holds its identifier" {
  pins = [pin("+1", "plus_one"), pin("_id", "id"), pin("Old Name", "name")]
  expect Namer(Converter(snake), pins: pins).identifiers(["+1", "-1", "_id", "id", "Name"])
    == ["plus_one", "field_1", "id", "id_2", "name_2"]
}

test "a name's pins go to its entries in order" {
  namer = Namer(Converter(snake), pins: [pin("Qty", "ordered"), pin("Qty", "shipped")])
  expect namer.identifiers(["Qty", "Qty", "Qty"]) == ["ordered", "shipped", "qty"]
  expect namer.identifiers(["shipped", "Qty"]) == ["shipped_2", "ordered"]
}

test "a pin's name is exact, even if case is ignored" {
  namer = Namer(Converter(snake), ignore_case: true, pins: [pin("Qty", "ordered")])
  expect namer.identifiers(["QTY", "Qty "]) == ["qty", "qty_2"]
}

test "a new name may take another's identifier, unless that's pinned" {
  expect Namer(Converter(snake)).identifiers(["Total", "total"]) == ["total_2", "total"]
  expect Namer(Converter(snake), pins: [pin("Total", "total")]).identifiers(["Total", "total"])
    == ["total", "total_2"]
}

test "a pin is refused unless its identifier is usable" {
  bad = pin("a", each("userName", "class", "2024", ""))
  expect Namer(Converter(snake), reserved: ["class"], pins: [
    pin("b", "b"),
    bad,
  ]) fails NamerError.unusable_pin(bad)
}

test "two pins with the same identifier are refused, even for one name" {
  (one, other) = (pin("a", "x"), pin(each("b", "a"), "x"))
  expect Namer(Converter(snake), pins: [
    pin("c", "y"),
    one,
    pin("d", "z"),
    other,
  ]) fails NamerError.same_identifier(one, other)
}

test "a pin that differs in case from another, or a reserved word, is refused if that's ignored" {
  (one, other) = (pin("a", "UserName"), pin("b", "Username"))
  expect Namer(Converter(pascal), reserved: ["USERNAME"], pins: [one, other]) succeeds
  expect Namer(Converter(pascal), ignore_case: true, pins: [
    one,
    other,
  ]) fails NamerError.same_identifier(one, other)
  expect Namer(Converter(pascal), reserved: ["USERNAME"], ignore_case: true, pins: [
    one,
  ]) fails NamerError.unusable_pin(one)
}

test "a filler is refused unless its conversion begins with a letter" {
  filler: Text = each("9x", "%", "", "²", "\u{301}a", "\u{3164}")
  expect Namer(Converter(snake), filler: filler) fails NamerError.bad_filler(filler)
  expect Namer(Converter(snake), filler: "_My Column").identifiers(["1"]) == ["my_column_1"]
}

test "a refusal of the settings names the culprit" {
  expect "{NamerError.bad_filler("9x")}"
    == `the filler "9x" doesn't begin with a letter once it's converted`
  expect "{NamerError.unusable_pin(pin("a", "2b"))}"
    == `can't pin "a" to "2b", which must begin with a letter, convert to itself and not be reserved`
  expect "{NamerError.same_identifier(pin("a", "x"), pin("b", "x"))}"
    == `the pins of "a" to "x" and "b" to "x" have the same identifier`
}

test "a limit under 30 is refused" {
  limit = each(29, 0, -1, Int.min_value())
  expect Namer(Converter(snake), limit: limit) fails NamerError.limit_too_small(limit)
  expect Namer(Converter(snake), limit: each(30, Int.max_value())) succeeds
}

test "a pin is refused if its identifier is longer than the limit, but its name may be" {
  long = pin("When would you like this item to be delivered?", "requested_delivery_date_of_item")
  pins = [pin("a", "a"), long]
  expect Namer(Converter(snake), pins: pins, limit: 30) fails NamerError.pin_too_long(long, 30)
  expect Namer(Converter(snake), pins: pins, limit: 31).identifiers([long.name])
    == [long.identifier]

  wide = pin("a", "ж".repeat(16))
  expect Namer(Converter(snake), pins: [wide], limit: 31) fails NamerError.pin_too_long(wide, 31)
}

test "a bad filler is named before an unusable pin, and that before a limit that's too small" {
  converter = Converter(snake)
  (unusable, long) = (pin("a", "userName"), pin("a", "x".repeat(31)))
  expect Namer(converter, filler: "9x", pins: [unusable], limit: 29) fails NamerError.bad_filler(
    "9x"
  )
  expect Namer(converter, pins: [unusable], limit: 29) fails NamerError.unusable_pin(unusable)
  expect Namer(converter, pins: [long], limit: 29) fails NamerError.limit_too_small(29)
}

test "pins with the same identifier are named before the first pin that's too long" {
  converter = Converter(snake)
  (long, longer) = (pin("a", "x".repeat(31)), pin("b", "y".repeat(32)))
  (one, other) = (pin("b", "y"), pin("c", "y"))
  repeating = [long, one, other]
  expect Namer(converter, pins: repeating, limit: 30) fails NamerError.same_identifier(one, other)
  expect Namer(converter, pins: [long, longer], limit: 30) fails NamerError.pin_too_long(long, 30)
}

test "a refusal for the limit names the culprit" {
  expect "{NamerError.limit_too_small(29)}" == "the limit of 29 is under 30 bytes"
  expect "{NamerError.pin_too_long(pin("a", "requested_delivery_date_of_item"), 30)}"
    == `can't pin "a" to "requested_delivery_date_of_item", which is longer than the limit of 30 bytes`
}
