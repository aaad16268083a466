// Says which spellings a name may have as its identifier, whatever else is in its batch.

import unicode
import ./characters { kind_of, without_case }
import ./name_case { Converter }

pub data Chooser { converter: Converter, filler: Text, ignore_case: Bool, reserved_keys: Set<Text> }

// Where several names have the same first choice, the earliest of these keeps it.
pub type Rank = unchanged | converted | filled

pub data Choice { spelling: Text, rank: Rank }

pub fn Chooser.new(
  take converter: Converter,
  reserved: [Text],
  filler: Str,
  ignore_case: Bool,
) -> Chooser {
  reserved_keys = Set.of(reserved.map(word => key_of(word, ignore_case)))
  Chooser { converter, filler, ignore_case, reserved_keys }
}

// Two spellings count as the same if they have the same key.
pub fn Chooser.key(self, spelling: Str) -> Text { key_of(spelling, @ignore_case) }

fn key_of(spelling: Str, ignore_case: Bool) -> Text {
  if not ignore_case { return spelling }
  Text.from_chars(spelling.char_list().map(without_case))
}

pub fn Chooser.is_usable(self, spelling: Str) -> Bool {
  begins_with_letter(spelling)
    and not @is_reserved(spelling)
    and @converter.convert(spelling) == spelling
}

fn Chooser.is_reserved(self, spelling: Str) -> Bool { @reserved_keys.has(@key(spelling)) }

pub fn Chooser.first_choice(self, name: Str) -> Choice {
  converted = @converter.convert(name)
  if not begins_with_letter(converted) {
    Choice { spelling: @join(@filler, converted), rank: :filled }
  } else if @is_reserved(converted) {
    Choice { spelling: @join(converted, @filler), rank: :filled }
  } else {
    Choice { spelling: converted, rank: if converted == name { :unchanged } else { :converted } }
  }
}

pub fn Chooser.numbered(self, choice: Str, number: Int) -> Text { @join(@stem(choice), "{number}") }

// First choices of one series compete for the same numbers. Having the same key isn't enough, since
// a number may bring out an acronym in just one of them.
pub fn Chooser.series(self, choice: Str) -> Text {
  if not @ignore_case { return choice }
  @key(@numbered(choice, 2))
}

// Returns what a number is joined to. The filler keeps line1 from becoming line12.
fn Chooser.stem(self, choice: Str) -> Text {
  if @converter.has_separator() or not ends_in_digit(choice) { return choice }
  spaced(choice, @filler)
}

fn Chooser.join(self, first: Str, second: Str) -> Text { @converter.convert(spaced(first, second)) }

fn spaced(first: Str, second: Str) -> Text { "{first} {second}" }

pub fn begins_with_letter(spelling: Str) -> Bool {
  spelling.chars.first() is some(first) and unicode.is_letter(first)
}

fn ends_in_digit(spelling: Str) -> Bool {
  spelling.chars.last() is some(last) and kind_of(last) is :digit
}
