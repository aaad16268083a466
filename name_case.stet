// Turns names, such as a schema's fields or a spreadsheet's headings, into the style that you want.
//
// A Converter splits a name into words, and writes them in camel, snake, kebab or title case, or in
// a style of your own. Converting twice gives the same result as converting once.
//
//     converter = name_case.Converter(name_case.snake)
//     converter.convert("userName")  // user_name
//
// Different names can come out the same. `collisions` reports every such group in a batch, and
// `convert_all` fails if there is one.
//
//     converter.collisions(["userName", "User Name"])  // Both would become user_name.
//
// A Namer gives each entry of a batch an identifier of its own instead. It avoids reserved words,
// and can keep within a limit on length.
//
//     name_case.Namer(converter).identifiers(["Notes", "Notes", "%"])  // notes, notes_2, field

pub module

must only panic explicitly

part collisions

import ./acronyms as known_acronyms { Acronyms, are_good_acronyms }
import ./characters { letters_and_digits }
import ./namer
import ./proofs/joining { chunks_have_the_letters }
import ./speller { Speller }
import ./style as styles
import ./words { chars_of }

pub type Style = styles.Style
pub type Capitalization = styles.Capitalization
pub type StyleError = styles.StyleError
pub type AcronymError = known_acronyms.AcronymError
pub type DigitRule = words.DigitRule

// `Namer(converter, …)` makes one, and its `identifiers` names a batch. Both are in namer.stet.
pub type Namer = namer.Namer
pub type NamerError = namer.NamerError
pub type Pin = namer.Pin

pub const camel: Style = Style { separator: "", first: :lower, later: :capitalized }
pub const pascal: Style = Style { separator: "", first: :capitalized, later: :capitalized }
pub const snake: Style = Style { separator: "_", first: :lower, later: :lower }
pub const upper_snake: Style = Style { separator: "_", first: :upper, later: :upper }
pub const kebab: Style = Style { separator: "-", first: :lower, later: :lower }
pub const title: Style = Style { separator: " ", first: :capitalized, later: :capitalized }

// Converts names to one style.
pub type Converter { internal readonly speller: Speller }

// Write each acronym as it should appear, such as HTTP or OAuth. This fails if the style has no
// stable spelling, or if an acronym isn't one word with one spelling.
pub fn Converter.new(
  style: Style,
  acronyms: [Text] = [],
  digits: DigitRule = :with_previous,
) -> Converter fails StyleError | AcronymError {
  claim never panics
  claim terminates
  claim succeeds == (style.is_stable() and are_good_acronyms(acronyms))
  claim if succeeds { result.speller.is_set_to(style, acronyms, digits) }

  Converter { speller: Speller(style, Acronyms(acronyms), digits) }
}

// Returns the words of a name, with their case as it was.
pub fn Converter.words(self, name: Str) -> List<Text> {
  claim never panics
  claim terminates
  claim every word in result { not word.is_empty() }
  claim chars_of(result) == letters_and_digits(name.chars.remaining())

  proof chunks_have_the_letters(name.chars.remaining())
  words.texts(@speller.split(name.char_list()))
}

// Converting the result again changes nothing. It's empty if the name has no letters or digits.
pub fn Converter.convert(self, name: Str) -> Text {
  claim never panics
  claim terminates
  claim @speller.is_in_style(
    result.char_list(),
    @speller.split(result.char_list()),
    @speller.split_plainly(result.char_list()),
  )
  claim @speller.style.keeps_gaps(result.char_list(), name.char_list())

  // However long a name is, it's only read a few times. Every reading starts with this call.
  claim words.split_at_punctuation.calls.size <= 16

  Text.from_chars(@speller.spell(name.char_list()))
}

// Two or more different names, in sorted order, that all convert to `converted`.
pub data Collision { converted: Text, names: List<Text> }

// What `convert_all` fails with. It has every collision in the batch.
pub data Collisions { groups: List<Collision> }

// Converts each name, keeping their order. If different names would come out the same, it fails
// with every such group.
pub fn Converter.convert_all(self, names: [Text]) -> List<Text> fails Collisions {
  claim never panics
  claim terminates
  claim succeeds == @collisions(names).is_empty()
  claim if fails Collisions(report) { report.groups == @collisions(names) }
  claim if succeeds {
    result.size == names.size and every at, name in names { result[at] == @convert(name) }
  }

  // No two different names are given the same spelling unnoticed.
  claim if succeeds {
    every i in 0..names.size {
      every j in 0..i {
        if result[i] == result[j] { names[i] == names[j] }
      }
    }
  }

  groups = @collisions(names)
  if not groups.is_empty() { fail Collisions { groups } }
  names.map(name => @convert(name))
}

// Returns every group of different names that would come out the same, sorted by their first
// names. A name that's merely repeated doesn't collide with itself.
pub fn Converter.collisions(self, names: [Text]) -> List<Collision> {
  claim never panics
  claim terminates
  claim every group in result { @is_collision(group, names) }
  claim @reports_every_collision(result, names)
  claim result.all_distinct(group => group.converted)
  claim are_in_order(result)

  in_order(@collisions_among(sorted_without_repeats(names)))
}
