// The report of names that would come out the same (rules 5 and 6 in NOTES.md).

import name_case { Collision, Collisions, Converter, pascal, snake }

test "a batch with no collisions is converted in its own order" {
  expect Converter(snake).convert_all(["zipCode", "Age", "zipCode"])
    == ["zip_code", "age", "zip_code"]
  expect Converter(snake).convert_all([]) == []
}

test "a batch fails with every group of names that collide" {
  names: List<Text> = ["x_y", "user_id", "age", "userId", "xy", "User ID", "userId", "%", "#"]
  groups: List<Collision> = [
    Collision { converted: "", names: ["#", "%"] },
    Collision { converted: "UserId", names: ["User ID", "userId", "user_id"] },
    Collision { converted: "Xy", names: ["x_y", "xy"] },
  ]

  expect Converter(pascal).collisions(names) == groups
  expect Converter(pascal).collisions(names.reversed()) == groups
  expect Converter(pascal).convert_all(names) fails Collisions { groups }
}

test "names that look alike but are encoded differently don't collide" {
  expect Converter(snake).collisions(["caf\u{e9}", "cafe\u{301}"]) == []
}

test "a report of collisions can be shown to a person" {
  report = Collisions { groups: Converter(snake).collisions(["b", "a", "B", "A"]) }
  expect "{report}" == `"A" and "a" would become "a"; "B" and "b" would become "b"`
}

test "a collision's message quotes names as they are" {
  report = Collisions { groups: Converter(snake).collisions(["a", "\u{feff}a"]) }
  expect "{report}" == "\"a\" and \"\u{feff}a\" would become \"a\""
}
