// Shows that a name that begins with a letter converts to a usable spelling, unless that's
// reserved.

part of usable

import ../characters { without_case }
import ./joining { joining_keeps_first }

pub proof fn converting_keeps_first_letter(converter: Converter, name: Str) {
  spec converted = converter.convert(name)

  claim converts_to_itself(converter, converted)
  claim essence(converted.chars.remaining()) == essence(name.chars.remaining())
  claim begins_with_letter(converted) == has_letter_first(name.chars.remaining())
  claim begins_with_letter(converted) == has_bare_letter_first(converted)

  conversion_is_bare(converter, name)
  first_letter_is_kept(converted.chars.remaining())
}

// A conversion never begins with punctuation.
proof fn conversion_is_bare(converter: Converter, name: Str) {
  spec chars = converter.convert(name).char_list()

  claim converter.convert(converter.convert(name)) == converter.convert(name)
  claim essence(chars) == essence(name.char_list())
  claim chars.is_empty() or is_letter_or_digit(chars[0])

  separator = converter.speller.style.separator.chars.remaining()
  joining_keeps_first(converter.speller.split(chars), separator)
  joining_keeps_first(converter.speller.split_plainly(chars), separator)
}

pub proof fn first_letter_is_kept(name: [Char]) {
  claim if name.is_empty() { not has_letter_first(name) }
  claim if name.size > 0 and is_letter_or_digit(name[0]) {
    has_letter_first(name) == is_letter(name[0])
  }

  if name.size > 0 {
    prove name == [name[0]] + name[1..]
    case_keeps_letters(name[0])
  }
}

proof fn case_keeps_letters(char: Char) { claim is_letter(without_case(char)) == is_letter(char) }
