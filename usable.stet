// Says what makes a spelling usable as an identifier, apart from not being reserved: it begins with
// a letter, and converts to itself.

part proofs/usable

import ./characters { essence, is_letter, is_letter_or_digit }
import ./name_case { Converter }

pub fn begins_with_letter(spelling: Str) -> Bool {
  spec chars = spelling.chars.remaining()

  claim result == (chars.size > 0 and is_letter(chars[0]))

  spelling.chars.first() is some(first) and is_letter(first)
}

// The claims are written in terms of these definitions, which are never compiled.

pub spec fn is_usable_unless_reserved(spelling: Str, converter: Converter) -> Bool {
  has_bare_letter_first(spelling)
    and has_letter_first(spelling.chars.remaining())
    and converts_to_itself(converter, spelling)
}

// A proof can't assume that there would be memory for a conversion that the code never makes.
pub spec fn converts_to_itself(converter: Converter, spelling: Str) -> Bool {
  if converter.convert(spelling) returns converted { converted == spelling }
}

// Whether the very first character is a letter, and one that a conversion keeps.
pub spec fn has_bare_letter_first(spelling: Str) -> Bool {
  begins_with_letter(spelling) and is_letter_or_digit(spelling.chars.remaining()[0])
}

// Whether a name begins with a letter once its punctuation is dropped.
pub spec fn has_letter_first(name: [Char]) -> Bool {
  essence(name).size > 0 and is_letter(essence(name)[0])
}
