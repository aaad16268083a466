// Splits names into words, and converts them among camel, snake, kebab, title and custom styles.
//
//     converter = name_case.Converter(name_case.snake)
//     converter.convert("userName")  // user_name

pub module

must only panic explicitly

import ./acronyms as known_acronyms { Acronyms, are_good_acronyms }
import ./characters { essence, is_letter_or_digit, letters_and_digits }
import ./namer
import ./proofs/joining { chunks_have_the_letters, joining_keeps_first }
import ./speller { Speller }
import ./style as styles
import ./words { chars_of }

pub type Style = styles.Style
pub type Capitalization = styles.Capitalization
pub type StyleError = styles.StyleError
pub type AcronymError = known_acronyms.AcronymError
pub type DigitRule = words.DigitRule
pub type Namer = namer.Namer
pub type NamerError = namer.NamerError
pub type Pin = namer.Pin

pub const camel: Style = Style { separator: "", first: :lower, later: :capitalized }
pub const pascal: Style = Style { separator: "", first: :capitalized, later: :capitalized }
pub const snake: Style = Style { separator: "_", first: :lower, later: :lower }
pub const upper_snake: Style = Style { separator: "_", first: :upper, later: :upper }
pub const kebab: Style = Style { separator: "-", first: :lower, later: :lower }
pub const title: Style = Style { separator: " ", first: :capitalized, later: :capitalized }

// Converts names to one style.
pub type Converter { speller: Speller }

// Write each acronym as it should appear, such as HTTP or OAuth. This fails if the style has no
// stable spelling, or if an acronym isn't one word with one spelling.
pub fn Converter.new(
  style: Style,
  acronyms: [Text] = [],
  digits: DigitRule = :with_previous,
) -> Converter fails StyleError | AcronymError {
  claim never panics
  claim terminates
  claim succeeds == (style.is_stable() and are_good_acronyms(acronyms))
  claim if succeeds { result.speller.is_set_to(style, acronyms, digits) }

  Converter { speller: Speller(style, Acronyms(acronyms), digits) }
}

// Returns the words of a name, with their case as it was.
pub fn Converter.words(self, name: Str) -> List<Text> {
  claim never panics
  claim terminates
  claim every word in result { not word.is_empty() }
  claim chars_of(result) == letters_and_digits(name.chars.remaining())

  proof chunks_have_the_letters(name.chars.remaining())
  words.texts(@speller.split(name.char_list()))
}

// Converting the result again changes nothing. It's empty if the name has no letters or digits.
pub fn Converter.convert(self, name: Str) -> Text {
  claim never panics
  claim terminates
  claim @speller.is_in_style(
    result.char_list(),
    @speller.split(result.char_list()),
    @speller.split_plainly(result.char_list()),
  )
  claim @speller.style.keeps_gaps(result.char_list(), name.char_list())

  // However long a name is, it's only read a few times. Every reading starts with this call.
  claim words.split_at_punctuation.calls.size <= 16

  Text.from_chars(@speller.spell(name.char_list()))
}

internal fn Converter.has_separator(self) -> Bool { not @speller.style.separator.is_empty() }

// Two or more different names, in sorted order, that all convert to `converted`.
pub data Collision { converted: Text, names: List<Text> }

pub data Collisions { groups: List<Collision> }

Collision is Shown {
  fn text(self) -> Text {
    quoted = @names.map(name => "\"{name}\"")
    "{quoted.join(" and ")} would become \"{@converted}\""
  }
}

Collisions is Shown {
  fn text(self) -> Text { @groups.map(group => "{group}").join("; ") }
}

// Converts each name, keeping their order. If different names would come out the same, it fails
// with every such group.
pub fn Converter.convert_all(self, names: [Text]) -> List<Text> fails Collisions {
  claim never panics
  claim terminates
  claim succeeds == @collisions(names).is_empty()
  claim if fails Collisions(report) { report.groups == @collisions(names) }
  claim if succeeds {
    result.size == names.size and every at, name in names { result[at] == @convert(name) }
  }

  // No two different names are given the same spelling unnoticed.
  claim if succeeds {
    every i in 0..names.size {
      every j in 0..i {
        if result[i] == result[j] { names[i] == names[j] }
      }
    }
  }

  groups = @collisions(names)
  if not groups.is_empty() { fail Collisions { groups } }
  names.map(name => @convert(name))
}

// Returns every group of different names that would come out the same, sorted by their first
// names. A name that's merely repeated doesn't collide with itself.
pub fn Converter.collisions(self, names: [Text]) -> List<Collision> {
  claim never panics
  claim terminates
  claim every group in result { @is_collision(group, names) }
  claim @reports_every_collision(result, names)
  claim result.all_distinct(group => group.converted)
  claim are_in_order(result)

  in_order(@collisions_among(sorted_without_repeats(names)))
}

fn Converter.collisions_among(self, distinct: [Text]) -> List<Collision> {
  proved require distinct.strictly_sorted((a, b) => a < b)
  claim every group in result { @is_collision(group, distinct) }
  claim @reports_every_collision(result, distinct)
  claim result.all_distinct(group => group.converted)

  groups = distinct.group_by(name => @convert(name))
  prove every _, names in groups { names.strictly_sorted((a, b) => a < b) }

  var collisions = List<Collision>()
  for converted, names in groups {
    invariant every group in collisions {
      @is_collision(group, distinct) and not _rest.has(group.converted)
    }

    invariant every key, members in groups {
      if members.size > 1 and not _rest.has(key) {
        any group in collisions { group.converted == key }
      }
    }

    if names.size > 1 { collisions.push(Collision { converted, names }) }
  }

  collisions
}

// `group_by` leaves them in this order already, but doesn't claim to.
fn in_order(take groups: List<Collision>) -> List<Collision> {
  proved require every group in groups { group.names.size > 0 }
  claim is_permutation(result, old groups)
  claim every j in 0..result.size {
    every i in 0..j { not (result[j].names[0] < result[i].names[0]) }
  }

  groups.sort_with((a, b) => a.names < b.names)
  groups
}

internal fn sorted_without_repeats(names: [Text]) -> List<Text> {
  claim result.strictly_sorted((a, b) => a < b)
  claim every name in result { names.has(name) }
  claim every name in names { result.has(name) }

  var sorted = names.sorted()
  sorted.dedup()
  sorted
}

// What a namer relies on. A conversion never begins with punctuation.
internal proof fn conversion_is_bare(converter: Converter, name: Str) {
  spec chars = converter.convert(name).char_list()

  claim converter.convert(converter.convert(name)) == converter.convert(name)
  claim essence(chars) == essence(name.char_list())
  claim chars.is_empty() or is_letter_or_digit(chars[0])

  separator = converter.speller.style.separator.chars.remaining()
  joining_keeps_first(converter.speller.split(chars), separator)
  joining_keeps_first(converter.speller.split_plainly(chars), separator)
}

// The claims above are written in terms of these definitions, which are never compiled.

// The group has exactly the names that convert to its spelling, once each, and at least two.
pub spec fn Converter.is_collision(self, group: Collision, names: [Text]) -> Bool {
  group.names.size >= 2
    and group.names.strictly_sorted((a, b) => a < b)
    and (every name in group.names { names.has(name) and @convert(name) == group.converted })
    and every name in names {
      if @convert(name) == group.converted { group.names.has(name) }
    }
}

pub spec fn Converter.reports_every_collision(self, groups: [Collision], names: [Text]) -> Bool {
  every one in names {
    every other in names {
      if one != other and @convert(one) == @convert(other) {
        any group in groups { group.converted == @convert(one) }
      }
    }
  }
}

// The groups are sorted by their first names.
pub spec fn are_in_order(groups: [Collision]) -> Bool {
  (every group in groups { group.names.size > 0 }) and every j in 0..groups.size {
    every i in 0..j { groups[i].names[0] < groups[j].names[0] }
  }
}
