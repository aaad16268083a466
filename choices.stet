// Says which spellings a name may have as its identifier, whatever else is in its batch.

import unicode
import ./characters { kind_of }
import ./name_case { Converter }

pub data Chooser { converter: Converter, filler: Text, reserved: Set<Text> }

// Where several names have the same first choice, the earliest of these keeps it.
pub type Rank = unchanged | converted | filled

pub data Choice { spelling: Text, rank: Rank }

pub fn Chooser.first_choice(self, name: Str) -> Choice {
  converted = @converter.convert(name)
  if not begins_with_letter(converted) {
    Choice { spelling: @join(@filler, converted), rank: :filled }
  } else if @reserved.has(converted) {
    Choice { spelling: @join(converted, @filler), rank: :filled }
  } else {
    Choice { spelling: converted, rank: if converted == name { :unchanged } else { :converted } }
  }
}

pub fn Chooser.numbered(self, choice: Str, number: Int) -> Text { @join(@stem(choice), "{number}") }

// Returns what a number is joined to. The filler keeps line1 from becoming line12.
fn Chooser.stem(self, choice: Str) -> Text {
  if @converter.has_separator() or not ends_in_digit(choice) { return choice }
  spaced(choice, @filler)
}

fn Chooser.join(self, first: Str, second: Str) -> Text { @converter.convert(spaced(first, second)) }

fn spaced(first: Str, second: Str) -> Text { "{first} {second}" }

pub fn begins_with_letter(spelling: Str) -> Bool {
  spelling.chars.first() is some(first) and unicode.is_letter(first)
}

fn ends_in_digit(spelling: Str) -> Bool {
  spelling.chars.last() is some(last) and kind_of(last) is :digit
}
