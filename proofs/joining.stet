// Shows that joining a name's words in a style neither loses a letter nor adds one, and that the
// same letters are read back.

import ../characters { essence, kind_of, letters_and_digits, without_case }
import ../style { Style, joined }
import ../words {
  Letter, are_same_letters, chunks_of, ends_in_apostrophe, ends_in_gap, keeps_breaks,
}

pub proof fn joining_keeps_essence(letters: [Letter], name: [Char], style: Style) {
  require style.is_stable(), are_same_letters(letters, chunks_of(name))
  claim essence(joined(letters, style.separator.chars.remaining())) == essence(name)

  essence_of_joined(letters, style.separator.chars.remaining())
  essence_of_chunks(name)
}

spec fn uncased(letters: [Letter]) -> [Char] { letters.map(letter => without_case(letter.char)) }

proof fn essence_of_chunks(name: [Char]) {
  claim essence(name) == uncased(chunks_of(name))

  if name.size > 0 { essence_of_chunks(name[..name.size - 1]) }
}

proof fn essence_of_joined(letters: [Letter], separator: [Char]) {
  require every char in separator { kind_of(char) is :punctuation }
  require every letter in letters { kind_of(letter.char).is_kept() }
  claim essence(joined(letters, separator)) == uncased(letters)

  prove essence(separator) == []

  if letters.size > 0 { essence_of_joined(letters[..letters.size - 1], separator) }
}

pub proof fn chunks_have_the_letters(name: [Char]) {
  claim chunks_of(name).map(letter => letter.char) == letters_and_digits(name)

  if name.size > 0 { chunks_have_the_letters(name[..name.size - 1]) }
}

// The same letters come back, and punctuation shows every word break or none of them.
pub spec fn is_read_back(chunks: [Letter], letters: [Letter], has_separator: Bool) -> Bool {
  chunks.size == letters.size and every at, letter in letters {
    chunks[at].char == letter.char
      and not chunks[at].follows_apostrophe
      and chunks[at].starts_word == (at == 0 or (has_separator and letter.starts_word))
  }
}

pub proof fn joining_reads_back(letters: [Letter], separator: [Char]) {
  require every char in separator { kind_of(char) is :punctuation }
  require every letter in letters { kind_of(letter.char).is_kept() }
  claim is_read_back(chunks_of(joined(letters, separator)), letters, separator.size > 0)
  claim ends_in_gap(joined(letters, separator)) == (letters.size == 0)
  claim not ends_in_apostrophe(joined(letters, separator))

  if letters.last() is some(letter) {
    before = letters[..letters.size - 1]
    joining_reads_back(before, separator)
    separator_is_a_gap(joined(before, separator), separator)
  }
}

proof fn separator_is_a_gap(name: [Char], separator: [Char]) {
  require every char in separator { kind_of(char) is :punctuation }
  claim chunks_of(name + separator) == chunks_of(name)
  claim ends_in_gap(name + separator) == (separator.size > 0 or ends_in_gap(name))
  claim ends_in_apostrophe(name + separator) == ends_in_apostrophe(name)

  if separator.size > 0 { separator_is_a_gap(name, separator[..separator.size - 1]) }
}

pub proof fn joining_keeps_gaps(letters: [Letter], name: [Char], style: Style) {
  require style.is_stable(), every letter in letters { kind_of(letter.char).is_kept() }
  require style.separator.is_empty() or keeps_breaks(letters, chunks_of(name))
  claim style.keeps_gaps(joined(letters, style.separator.chars.remaining()), name)

  joining_reads_back(letters, style.separator.chars.remaining())
  prove style.separator.is_empty() == (style.separator.chars.remaining().size == 0)
}

pub proof fn joining_keeps_first(letters: [Letter], separator: [Char]) {
  claim joined(letters, separator).is_empty() == letters.is_empty()
  claim letters.is_empty() or joined(letters, separator)[0] == letters[0].char

  if letters.size > 0 { joining_keeps_first(letters[..letters.size - 1], separator) }
}
