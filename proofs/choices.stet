// Shows that a spelling keeps its letters when a filler or a number is joined to it, and that the
// number can be read back.

part of choices

proof fn text_has_its_chars(chars: [Char]) {
  claim Text.from_chars(chars).chars.remaining() == chars

  prove Text.from_chars(chars).char_list() == chars
}

proof fn spacing_keeps_essence(whole: Str, first: Str, second: Str) {
  require whole.bytes == first.bytes + [' '] + second.bytes
  claim essence(whole.chars.remaining())
    == essence(first.chars.remaining()) + essence(second.chars.remaining())

  utf8_chars_join(first, [' '])
  utf8_chars_join(first.bytes + [' '], second)
  prove whole.chars.remaining() == first.chars.remaining() + [' '] + second.chars.remaining()
}

proof fn digits_read_back(digits: Str, number: Int) {
  require number >= 0 and digits.bytes == signed_decimal(number)
  claim value_of(essence(digits.chars.remaining())) == number

  chars = digits.chars.remaining()
  decimal_back(number)
  digits_are_their_essence(chars)
}

proof fn letters_read_back(letters: [Char], digits: Str, number: Int) {
  require number >= 0 and digits.bytes == signed_decimal(number)
  require letters.size == digits.size
  require every at, letter in letters { stands_for(letter, digits.bytes[at]) }
  claim has_letter_first(letters) and value_of_letters(essence(letters)) == number

  first_letter_is_kept(letters)
  prove essence(letters) == letters.map(char => without_case(char))
  prove essence(letters).map(letter => digit_for(letter)) == digits.bytes
}

proof fn digits_are_their_essence(digits: [Char]) {
  require every digit in digits { digit is '0'..='9' }
  claim essence(digits) == digits

  if digits.last() is some(digit) { digits_are_their_essence(digits[..digits.size - 1]) }
}

proof fn dropping_case_keeps_essence(name: [Char]) {
  claim essence(name.map(without_case)) == essence(name)

  if name.last() is some(char) {
    case_is_dropped_once(char)
    dropping_case_keeps_essence(name[..name.size - 1])
    prove name.map(without_case) == name[..name.size - 1].map(without_case) + [without_case(char)]
  }
}

proof fn case_is_dropped_once(char: Char) {
  claim without_case(without_case(char)) == without_case(char)
  claim is_letter_or_digit(without_case(char)) == is_letter_or_digit(char)
}
