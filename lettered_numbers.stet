// Writes a number in letters, such as c for 2. That's an identifier's last resort, for a style
// whose separator is so long that no number fits after it.

part of choices

// The ten letters that begin at `zero` can stand for digits.
table Alphabet | zero: Char {
  latin        | 'a'
  hebrew       | '\u{5d1}'
}

// Writes a number as one word of letters, which needs no separator. Acronyms can part a word in
// capitals, but nothing parts one in a script with no case, such as Hebrew.
pub fn Chooser.lettered(self, number: Int, limit: Int) -> Text {
  proved require number >= 0
  claim result.size <= limit and @is_usable_unless_reserved(result)
  claim number_in_letters(@key(result)) == number

  for alphabet in Alphabet.all {
    letters = alphabet.write(number)
    spelling = @converter.convert(letters)
    proof converting_keeps_first_letter(@converter, letters)
    proof dropping_case_keeps_essence(spelling.chars.remaining())
    if spelling.size <= limit { return spelling }
  }

  panic("no batch is large enough to need a number of 16 digits")
}

fn Alphabet.write(self, number: Int) -> Text {
  proved require number >= 0
  claim has_letter_first(result.chars.remaining())
  claim value_of_letters(essence(result.chars.remaining())) == number

  digits = "{number}"
  letters = digits.bytes.map(digit => @letter_for(digit))
  proof letters_read_back(letters, digits, number)
  proof text_has_its_chars(letters)
  Text.from_chars(letters)
}

fn Alphabet.letter_for(self, digit: u8) -> Char {
  claim if digit.is_digit() { stands_for(result, digit) }

  Char.of(u32(@zero) + digit - '0') else panic("nine letters follow the one for zero")
}

// The claims are written in terms of these definitions, which are never compiled.

// Reads the number back from its spelling's key, which shows that no two numbers share one.
pub spec fn number_in_letters(key: Str) -> Int {
  opaque
  value_of_letters(essence(key.chars.remaining()))
}

spec fn value_of_letters(uncased: [Char]) -> Int {
  value_of_digits(uncased.map(letter => digit_for(letter)), 10)
}

// In either alphabet, the code of the letter for zero ends in a hexadecimal 1.
spec fn digit_for(uncased: Char) -> u8 { u8.wrap(48 + (Int(uncased) + 15) % 16) }

spec fn stands_for(letter: Char, digit: u8) -> Bool {
  is_letter(letter) and is_letter_or_digit(letter) and digit_for(without_case(letter)) == digit
}
