// The report of names that would come out the same (rules 5 and 6 in NOTES.md).

import name_case { Collision, Collisions, Converter, pascal, snake }
import random
import ./support/names { Piece, name_of }

test "a batch with no collisions is converted in its own order" {
  expect Converter(snake).convert_all(["zipCode", "Age", "zipCode"])
    == ["zip_code", "age", "zip_code"]
  expect Converter(snake).convert_all([]) == []
}

test "a batch fails with every group of names that collide" {
  names: List<Text> = ["x_y", "user_id", "age", "userId", "xy", "User ID", "userId", "%", "#"]
  groups: List<Collision> = [
    Collision { converted: "", names: ["#", "%"] },
    Collision { converted: "UserId", names: ["User ID", "userId", "user_id"] },
    Collision { converted: "Xy", names: ["x_y", "xy"] },
  ]

  expect Converter(pascal).collisions(names) == groups
  expect Converter(pascal).collisions(names.reversed()) == groups
  expect Converter(pascal).convert_all(names) fails Collisions { groups }
}

test "names that look alike but are encoded differently don't collide" {
  expect Converter(snake).collisions(["caf\u{e9}", "cafe\u{301}"]) == []
}

test "a report of collisions can be shown to a person" {
  report = Collisions { groups: Converter(snake).collisions(["b", "a", "B", "A"]) }
  expect "{report}" == `"A" and "a" would become "a"; "B" and "b" would become "b"`
}

test "a collision's message quotes names as they are" {
  report = Collisions { groups: Converter(snake).collisions(["a", "\u{feff}a"]) }
  expect "{report}" == "\"a\" and \"\u{feff}a\" would become \"a\""
}

test "the report has exactly the pairs that collide, in any order" (
  batch: List<List<Piece>>,
  seed: u64,
) {
  converter = Converter(pascal, ["AB"])
  var names = batch.map(pieces => name_of(pieces.first_items(3)))
  report = converter.collisions(names)
  for one in names {
    for other in names {
      if one == other { continue }
      together = report.count(group => group.names.has(one) and group.names.has(other))
      expect together == if converter.convert(one) == converter.convert(other) { 1 } else { 0 }
    }
  }

  expect report.map(group => group.names[0]).is_sorted()
  expect report.all(group => group.names.is_sorted())

  var rng = random.new(seed)
  rng.shuffle(edit names)
  expect converter.collisions(names) == report
}
