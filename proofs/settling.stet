// Shows that `settle` ends. Reading a spelling back can miss a word break but never finds a new
// one, so each round that changes anything leaves fewer words.

part of settling

import ./joining { is_read_back }
import ../style { joined }
import ../words { Letter, is_in_first_word, is_split, is_word_start }

spec fn word_count(letters: [Letter]) -> Int {
  claim result >= 0

  letter = letters.last() else return 0
  word_count(letters[..letters.size - 1]) + Int(letter.starts_word)
}

proof fn words_only_merge(
  letters: [Letter],
  read: [Letter],
  recased: [Letter],
  style: Style,
  digits: DigitRule,
) {
  spec chunks = chunks_of(joined(letters, style.separator.chars.remaining()))

  require style.is_stable(), is_well_formed(letters, digits), style.is_recased(letters, letters)
  require is_split(read, chunks, digits), style.is_recased(recased, read)

  claim recased == letters or word_count(recased) < word_count(letters)

  joining_reads_back(letters, style.separator.chars.remaining())
  prove style.separator.is_empty() == (style.separator.chars.remaining().size == 0)
  prove every at in 0..letters.size {
    if read[at].starts_word { letters[at].starts_word }
  } by {
    no_new_break(letters, chunks, at, style, digits)
  }

  fewer_breaks(recased, letters)
  if every at in 0..letters.size { recased[at].starts_word == letters[at].starts_word } {
    prove read == letters
  }
}

spec fn has_no_more_breaks(after: [Letter], before: [Letter]) -> Bool {
  after.size == before.size and every at, letter in after {
    if letter.starts_word { before[at].starts_word }
  }
}

proof fn fewer_breaks(after: [Letter], before: [Letter]) {
  require has_no_more_breaks(after, before)
  claim word_count(after) <= word_count(before)
  claim word_count(after) < word_count(before)
    or every at in 0..after.size { after[at].starts_word == before[at].starts_word }

  if after.size > 0 {
    fewer_breaks(after[..after.size - 1], before[..before.size - 1])
  }
}

// Inside a word, only the style `upper` has a capital. The letter before it isn't small, and the
// one after it could be only in the style that's refused.
proof fn no_new_break(
  letters: [Letter],
  chunks: [Letter],
  at: Size,
  style: Style,
  digits: DigitRule,
) {
  require style.is_stable(), is_well_formed(letters, digits), style.is_recased(letters, letters)
  require is_read_back(chunks, letters, not style.separator.is_empty()), at < letters.size
  claim if is_word_start(chunks, at, digits) { letters[at].starts_word }

  if not letters[at].starts_word {
    prove at > 0
    prove is_in_first_word(letters, at) == is_in_first_word(letters, at - 1)
    if at + 1 < letters.size {
      prove is_in_first_word(letters, at + 1)
        == (is_in_first_word(letters, at) and not letters[at + 1].starts_word)
    }
  }
}

proof fn recasing_keeps_form(
  letters: [Letter],
  recased: [Letter],
  style: Style,
  digits: DigitRule,
) {
  require is_well_formed(letters, digits), style.is_recased(recased, letters)
  claim is_well_formed(recased, digits) and style.is_recased(recased, recased)

  prove every at in 0..letters.size {
    is_in_first_word(recased, at) == is_in_first_word(letters, at)
  }
}
