// Says which spellings a name may have as its identifier, whatever else is in its batch.

part lettered_numbers, proofs/choices

import ./characters {
  ends_in_unmarked_digit, essence, is_letter, is_letter_or_digit, kind_of, without_case,
}
import ./name_case { Converter }
import ./usable {
  begins_with_letter, converting_keeps_first_letter, first_letter_is_kept, has_letter_first,
}

pub type Chooser {
  pub readonly converter: Converter,
  filler: Text,
  ignore_case: Bool,
  pub readonly reserved_keys: Set<Text>,
}
  claim has_letter_first(@filler.chars.remaining())

// Where several names have the same first choice, the earliest of these keeps it.
pub type Rank = unchanged | converted | filled

pub data Choice { spelling: Text, rank: Rank }

pub fn Chooser.new(
  take converter: Converter,
  reserved: [Text],
  filler: Str,
  ignore_case: Bool,
) -> Chooser {
  proved require begins_with_letter(converter.convert(filler))
  claim result.is_set_to(converter, reserved, filler, ignore_case)

  proof converting_keeps_first_letter(converter, filler)
  reserved_keys = Set.of(reserved.map(word => key_of(word, ignore_case)))
  Chooser { converter, filler, ignore_case, reserved_keys }
}

// Two spellings count as the same if they have the same key.
pub fn Chooser.key(self, spelling: Str) -> Text { key_of(spelling, @ignore_case) }

fn key_of(spelling: Str, ignore_case: Bool) -> Text {
  spec chars = spelling.chars.remaining()

  claim result.chars.remaining() == if ignore_case { chars.map(without_case) } else { chars }

  if not ignore_case { return spelling }
  uncased = spelling.char_list().map(without_case)
  proof text_has_its_chars(uncased)
  Text.from_chars(uncased)
}

pub fn Chooser.is_usable(self, spelling: Str) -> Bool {
  claim result == @allows(spelling) by { converting_keeps_first_letter(@converter, spelling) }

  begins_with_letter(spelling)
    and not @is_reserved(spelling)
    and @converter.convert(spelling) == spelling
}

fn Chooser.is_reserved(self, spelling: Str) -> Bool { @reserved_keys.has(@key(spelling)) }

pub fn Chooser.first_choice(self, name: Str) -> Choice {
  claim @is_usable_unless_reserved(result.spelling)
  claim if @allows(name) { result.spelling == name }

  proof converting_keeps_first_letter(@converter, name)
  converted = @converter.convert(name)
  if not begins_with_letter(converted) {
    Choice { spelling: @join(@filler, converted), rank: :filled }
  } else if @is_reserved(converted) {
    Choice { spelling: @join(converted, @filler), rank: :filled }
  } else {
    Choice { spelling: converted, rank: if converted == name { :unchanged } else { :converted } }
  }
}

pub fn Chooser.numbered(self, choice: Str, number: Int) -> Text {
  claim if has_letter_first(choice.chars.remaining()) { @is_usable_unless_reserved(result) }
  claim if number >= 0 { @number_in(@key(result), choice) == number }

  (stem, digits) = (@stem(choice), "{number}")
  spelling = @join(stem, digits)
  proof if number >= 0 { digits_read_back(digits, number) }
  proof dropping_case_keeps_essence(spelling.chars.remaining())
  spelling
}

// If this is false, no number fits. It's much quicker than joining one to find out.
//
// Joining converts the stem, which can drop punctuation and give a letter fewer bytes, so the
// stem's size can't rule a number out. But every letter and digit is kept, and takes at least one
// byte. If there are as many of those as the limit, the number's first digit is already too much.
pub fn Chooser.may_have_room(self, choice: Str, limit: Int) -> Bool {
  stem = @stem(choice)

  // A stem has no more characters than bytes, so a short one needs no counting.
  stem.size < limit or stem.char_list().count(char => kind_of(char).is_kept()) < limit
}

// First choices of one series compete for the same numbers. Having the same key isn't enough, since
// a number may bring out an acronym in just one of them.
pub fn Chooser.series(self, choice: Str) -> Text {
  if not @ignore_case { return choice }
  @key(@numbered(choice, 2))
}

// Returns what a number is joined to. The filler keeps line1 from becoming line12.
fn Chooser.stem(self, choice: Str) -> Text {
  claim if has_letter_first(choice.chars.remaining()) { has_letter_first(result.chars.remaining()) }
  claim essence(result.chars.remaining()).size == @stem_size(choice)

  if @converter.speller.has_separator() or not ends_in_unmarked_digit(choice) { return choice }
  spaced(choice, @filler)
}

fn Chooser.join(self, first: Str, second: Str) -> Text {
  claim if has_letter_first(first.chars.remaining()) { @is_usable_unless_reserved(result) }
  claim essence(result.chars.remaining())
    == essence(first.chars.remaining()) + essence(second.chars.remaining())

  whole = spaced(first, second)
  proof converting_keeps_first_letter(@converter, whole)
  @converter.convert(whole)
}

fn spaced(first: Str, second: Str) -> Text {
  claim essence(result.chars.remaining())
    == essence(first.chars.remaining()) + essence(second.chars.remaining())

  whole = "{first} {second}"
  proof spacing_keeps_essence(whole, first, second)
  whole
}

// The claims are written in terms of these definitions, which are never compiled.

pub spec fn Chooser.is_set_to(
  self,
  converter: Converter,
  reserved: [Text],
  filler: Str,
  ignore_case: Bool,
) -> Bool {
  identical(@converter, converter)
    and @filler == filler
    and @ignore_case == ignore_case
    and (every word in reserved { @reserved_keys.has(key_of(word, ignore_case)) })
    and every key in @reserved_keys {
      any word in reserved { key == key_of(word, ignore_case) }
    }
}

// This is what `is_usable` tests.
pub spec fn Chooser.allows(self, spelling: Str) -> Bool {
  @is_usable_unless_reserved(spelling) and not @reserved_keys.has(@key(spelling))
}

pub spec fn Chooser.is_usable_unless_reserved(self, spelling: Str) -> Bool {
  usable.is_usable_unless_reserved(spelling, @converter)
}

// Reads the number back from a numbered spelling's key, which shows that no two numbers share one.
pub spec fn Chooser.number_in(self, key: Str, choice: Str) -> Int {
  opaque
  chars = essence(key.chars.remaining())
  if chars.size < @stem_size(choice) { 0 } else { value_of(chars[@stem_size(choice)..]) }
}

spec fn Chooser.stem_size(self, choice: Str) -> Int {
  claim result >= 0

  size = essence(choice.chars.remaining()).size
  if @converter.speller.has_separator() or not ends_in_unmarked_digit(choice) { return size }
  size + essence(@filler.chars.remaining()).size
}

spec fn value_of(digits: [Char]) -> Int {
  value_of_digits(digits.map(digit => u8.wrap(u32(digit))), 10)
}
