// Shows that looking past marks finds the same letters in two readings of a name, and never goes
// past the start of a word.

import ../characters { kind_of }
import ../words {
  DigitRule, Letter, after_marks, is_attached, is_in_first_word, is_split, is_well_formed,
  letter_before, must_break,
}

// Each mark is on the same letter in both.
pub spec fn have_same_marks(letters: [Letter], others: [Letter]) -> Bool {
  letters.size == others.size
    and every at in 0..letters.size { is_attached(letters, at) == is_attached(others, at) }
}

pub proof fn same_letter_before(letters: [Letter], others: [Letter], at: Size) {
  require have_same_marks(letters, others), 0 < at <= letters.size
  claim letter_before(letters, at) == letter_before(others, at)
}

pub proof fn same_letter_after(letters: [Letter], others: [Letter], at: Size) {
  require have_same_marks(letters, others), at <= letters.size
  claim after_marks(letters, at) == after_marks(others, at)
}

pub proof fn letter_before_is_in_its_word(letters: [Letter], at: Size) {
  require 0 < at < letters.size
  claim is_in_first_word(letters, at)
    == (is_in_first_word(letters, letter_before(letters, at)) and not letters[at].starts_word)
}

pub proof fn letter_after_is_in_its_word(letters: [Letter], at: Size) {
  require at < letters.size

  spec next = after_marks(letters, at + 1)

  claim if next < letters.size {
    is_in_first_word(letters, next)
      == (is_in_first_word(letters, at) and not letters[next].starts_word)
  }
}

pub proof fn splitting_keeps_marks(letters: [Letter], chunks: [Letter], digits: DigitRule) {
  require is_split(letters, chunks, digits)
  claim have_same_marks(letters, chunks)
}

pub proof fn splitting_gives_form(letters: [Letter], chunks: [Letter], digits: DigitRule) {
  require is_split(letters, chunks, digits),
    every letter in chunks { kind_of(letter.char).is_kept() }
  claim is_well_formed(letters, digits)

  splitting_keeps_marks(letters, chunks, digits)
}
