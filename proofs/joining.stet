// Shows that joining a name's words in a style neither loses a letter nor adds one.

import ../characters { essence, kind_of, letters_and_digits, without_case }
import ../style { Style, joined }
import ../words { Letter, are_same_letters, chunks_of }

pub proof fn joining_keeps_essence(letters: [Letter], name: [Char], style: Style) {
  require style.is_stable(), are_same_letters(letters, chunks_of(name))
  claim essence(joined(letters, style.separator.chars.remaining())) == essence(name)

  essence_of_joined(letters, style.separator.chars.remaining())
  essence_of_chunks(name)
}

spec fn uncased(letters: [Letter]) -> [Char] { letters.map(letter => without_case(letter.char)) }

proof fn essence_of_chunks(name: [Char]) {
  claim essence(name) == uncased(chunks_of(name))

  if name.size > 0 { essence_of_chunks(name[..name.size - 1]) }
}

proof fn essence_of_joined(letters: [Letter], separator: [Char]) {
  require every char in separator { kind_of(char) is :punctuation }
  require every letter in letters { kind_of(letter.char).is_kept() }
  claim essence(joined(letters, separator)) == uncased(letters)

  prove essence(separator) == []

  if letters.size > 0 { essence_of_joined(letters[..letters.size - 1], separator) }
}

pub proof fn chunks_have_the_letters(name: [Char]) {
  claim chunks_of(name).map(letter => letter.char) == letters_and_digits(name)

  if name.size > 0 { chunks_have_the_letters(name[..name.size - 1]) }
}
