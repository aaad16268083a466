// Works out and words the report of names that collide.

part of name_case

Collision is Shown {
  fn text(self) -> Text {
    quoted = @names.map(name => "\"{name}\"")
    "{quoted.join(" and ")} would become \"{@converted}\""
  }
}

Collisions is Shown {
  fn text(self) -> Text { @groups.map(group => "{group}").join("; ") }
}

fn Converter.collisions_among(self, distinct: [Text]) -> List<Collision> {
  proved require distinct.strictly_sorted((a, b) => a < b)
  claim every group in result { @is_collision(group, distinct) }
  claim @reports_every_collision(result, distinct)
  claim result.all_distinct(group => group.converted)

  groups = distinct.group_by(name => @convert(name))
  prove every _, names in groups { names.strictly_sorted((a, b) => a < b) }

  var collisions = List<Collision>()
  for converted, names in groups {
    invariant every group in collisions {
      @is_collision(group, distinct) and not _rest.has(group.converted)
    }

    invariant every key, members in groups {
      if members.size > 1 and not _rest.has(key) {
        any group in collisions { group.converted == key }
      }
    }

    if names.size > 1 { collisions.push(Collision { converted, names }) }
  }

  collisions
}

// `group_by` leaves them in this order already, but doesn't claim to.
fn in_order(take groups: List<Collision>) -> List<Collision> {
  proved require every group in groups { group.names.size > 0 }
  claim is_permutation(result, old groups)
  claim every j in 0..result.size {
    every i in 0..j { not (result[j].names[0] < result[i].names[0]) }
  }

  groups.sort_with((a, b) => a.names < b.names)
  groups
}

internal fn sorted_without_repeats(names: [Text]) -> List<Text> {
  claim result.strictly_sorted((a, b) => a < b)
  claim every name in result { names.has(name) }
  claim every name in names { result.has(name) }

  var sorted = names.sorted()
  sorted.dedup()
  sorted
}

// The claims about collisions are written in terms of these definitions, which are never compiled.

// The group has exactly the names that convert to its spelling, once each, and at least two.
pub spec fn Converter.is_collision(self, group: Collision, names: [Text]) -> Bool {
  group.names.size >= 2
    and group.names.strictly_sorted((a, b) => a < b)
    and (every name in group.names { names.has(name) and @convert(name) == group.converted })
    and every name in names {
      if @convert(name) == group.converted { group.names.has(name) }
    }
}

pub spec fn Converter.reports_every_collision(self, groups: [Collision], names: [Text]) -> Bool {
  every one in names {
    every other in names {
      if one != other and @convert(one) == @convert(other) {
        any group in groups { group.converted == @convert(one) }
      }
    }
  }
}

// The groups are sorted by their first names.
pub spec fn are_in_order(groups: [Collision]) -> Bool {
  (every group in groups { group.names.size > 0 }) and every j in 0..groups.size {
    every i in 0..j { groups[i].names[0] < groups[j].names[0] }
  }
}
