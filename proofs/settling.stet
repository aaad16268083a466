// Shows that `settle` needs to read a spelling back only once. That can miss a word break but never
// finds a new one, and the breaks that it finds still show afterward.

part of settling

import ./joining { is_read_back }
import ./marks {
  have_same_marks, letter_after_is_in_its_word, letter_before_is_in_its_word, same_letter_after,
  same_letter_before, splitting_keeps_marks,
}
import ../characters { Kind, is_mark, kind_of }
import ../style { joined }
import ../words {
  after_marks, is_attached, is_in_first_word, is_split, is_word_start, kind_before, letter_before,
  must_break,
}

// Whether a reader would see a word start here.
spec fn shows(letters: [Letter], at: Int, style: Style, digits: DigitRule) -> Bool {
  require 0 <= at < letters.size

  at == 0
    or not style.separator.is_empty()
    or breaks_after_any_case(letters, at, digits)
    or (kind_of(letters[at].char) is :capital and kind_before(letters, at) is :small)
}

spec fn is_styled(letters: [Letter], style: Style, digits: DigitRule) -> Bool {
  style.is_stable()
    and is_well_formed(letters, digits)
    and style.is_recased(letters, letters)
    and style.leaves_marks(letters)
}

// `read` has the same letters, and just those breaks that show.
spec fn has_shown_breaks(
  read: [Letter],
  letters: [Letter],
  style: Style,
  digits: DigitRule,
) -> Bool {
  read.size == letters.size and every at, letter in letters {
    read[at]
      == Letter { ..letter, starts_word: letter.starts_word and shows(letters, at, style, digits) }
  }
}

proof fn reading_back_only_merges(
  letters: [Letter],
  read: [Letter],
  style: Style,
  digits: DigitRule,
) {
  spec chunks = chunks_of(joined(letters, style.separator.chars.remaining()))

  require is_styled(letters, style, digits), is_split(read, chunks, digits)

  claim has_shown_breaks(read, letters, style, digits)
  claim style.leaves_marks(read)

  joining_reads_back(letters, style.separator.chars.remaining())
  prove style.separator.is_empty() == (style.separator.chars.remaining().size == 0)
  prove every at in 0..letters.size {
    read[at].starts_word == (letters[at].starts_word and shows(letters, at, style, digits))
  } by {
    no_new_break(letters, chunks, at, style, digits)
    no_lost_break(letters, chunks, at, style, digits)
  }
}

proof fn no_lost_break(
  letters: [Letter],
  chunks: [Letter],
  at: Size,
  style: Style,
  digits: DigitRule,
) {
  require is_styled(letters, style, digits)
  require is_read_back(chunks, letters, not style.separator.is_empty()), at < letters.size
  require have_same_marks(letters, chunks)
  claim if letters[at].starts_word {
    is_word_start(chunks, at, digits) == shows(letters, at, style, digits)
  }

  if letters[at].starts_word and at > 0 {
    prove not is_in_first_word(letters, at)
    same_letter_before(letters, chunks, at)
    same_letter_after(letters, chunks, at + 1)
    letter_after_is_in_its_word(letters, at)
    next = after_marks(letters, at + 1)
    if next < letters.size {
      prove if kind_of(letters[at].char) is :capital and letters[next].starts_word {
        kind_of(letters[next].char) is not :small
      }
    }
  }
}

proof fn shown_breaks_read_back(
  letters: [Letter],
  read: [Letter],
  style: Style,
  digits: DigitRule,
) {
  require is_styled(letters, style, digits)
  require is_split(read, chunks_of(joined(letters, style.separator.chars.remaining())), digits)
  require every at, letter in letters {
    if letter.starts_word { shows(letters, at, style, digits) }
  }

  claim read == letters

  reading_back_only_merges(letters, read, style, digits)
}

// Every break shows, except perhaps the one after a first word in capitals.
spec fn shows_unless_hidden(letters: [Letter], at: Int, style: Style, digits: DigitRule) -> Bool {
  require 0 <= at < letters.size

  not letters[at].starts_word
    or shows(letters, at, style, digits)
    or (style.first is :upper and is_in_first_word(letters, at - 1))
}

proof fn breaks_that_were_read_show(
  meant: [Letter],
  read: [Letter],
  letters: [Letter],
  style: Style,
  digits: DigitRule,
) {
  require is_styled(meant, style, digits), has_shown_breaks(read, meant, style, digits)
  require style.is_recased(letters, read)
  claim every at in 0..letters.size { shows_unless_hidden(letters, at, style, digits) }

  prove every at in 0..letters.size { shows_unless_hidden(letters, at, style, digits) } by {
    break_that_was_read_shows(meant, read, letters, at, style, digits)
  }
}

// Merging words leaves a small letter small, unless it joins a first word in capitals.
proof fn break_that_was_read_shows(
  meant: [Letter],
  read: [Letter],
  letters: [Letter],
  at: Size,
  style: Style,
  digits: DigitRule,
) {
  require is_styled(meant, style, digits), has_shown_breaks(read, meant, style, digits)
  require style.is_recased(letters, read), at < letters.size
  claim shows_unless_hidden(letters, at, style, digits)

  if at > 0 and read[at].starts_word {
    prove letters[at] == meant[at]
    if style.separator.is_empty() {
      merging_keeps_marks(meant, read, style)
      recasing_keeps_marks(read, letters, style)
      same_letter_before(meant, letters, at)
      before = letter_before(meant, at)
      next = after_marks(meant, at + 1)
      prove are_alike(kind_of(meant[before].char), kind_of(letters[before].char))
      if next < letters.size {
        prove not is_in_first_word(meant, next) and not is_in_first_word(read, next)
      }

      break_after_any_case_stays(meant, letters, at, digits)
      prove if is_in_first_word(meant, before) { is_in_first_word(read, before) }
      prove is_in_first_word(letters, at - 1) == is_in_first_word(read, before)

      prove if kind_of(letters[at].char) is :capital
          and kind_of(meant[before].char) is :small
          and not (style.first is :upper and is_in_first_word(read, before)) {
        kind_of(letters[before].char) is :small
      }
    }
  }
}

// The breaks are gone up to the first that doesn't need a small letter before it.
spec fn is_grown(grown: [Letter], letters: [Letter], digits: DigitRule) -> Bool {
  grown.size == letters.size and every at, letter in letters {
    grown[at].char == letter.char
      and grown[at].follows_apostrophe == letter.follows_apostrophe
      and grown[at].starts_word
        == (letter.starts_word
          and (at == 0 or any first in 1..=at {
            letters[first].starts_word and breaks_after_any_case(letters, first, digits)
          }))
  }
}

proof fn growing_leaves_breaks_that_show(
  before: [Letter],
  grown: [Letter],
  after: [Letter],
  style: Style,
  digits: DigitRule,
) {
  require is_styled(before, style, digits),
    is_grown(grown, before, digits),
    style.is_recased(after, grown)
  require every at in 0..before.size { shows_unless_hidden(before, at, style, digits) }
  claim every at, letter in after {
    if letter.starts_word { shows(after, at, style, digits) }
  }

  prove every at in 0..after.size {
    if after[at].starts_word { shows(after, at, style, digits) }
  } by {
    grown_break_shows(before, grown, after, at, style, digits)
  }
}

proof fn grown_break_shows(
  before: [Letter],
  grown: [Letter],
  after: [Letter],
  at: Size,
  style: Style,
  digits: DigitRule,
) {
  require is_styled(before, style, digits),
    is_grown(grown, before, digits),
    style.is_recased(after, grown)
  require at < after.size, shows_unless_hidden(before, at, style, digits)
  claim if after[at].starts_word { shows(after, at, style, digits) }

  if at > 0 and grown[at].starts_word {
    prove after[at] == before[at]
    if style.separator.is_empty() {
      merging_keeps_marks(before, grown, style)
      recasing_keeps_marks(grown, after, style)
      same_letter_before(before, after, at)
      previous = letter_before(before, at)
      next = after_marks(before, at + 1)
      prove are_alike(kind_of(before[previous].char), kind_of(after[previous].char))
      if next < after.size {
        prove not is_in_first_word(before, next) and not is_in_first_word(grown, next)
        prove after[next] == before[next]
      }

      break_after_any_case_stays(before, after, at, digits)
      if not breaks_after_any_case(before, at, digits) {
        prove every between in previous + 1..at { not before[between].starts_word }
        prove any first in 1..=previous {
          before[first].starts_word and breaks_after_any_case(before, first, digits)
        }

        prove not is_in_first_word(before, previous) and not is_in_first_word(grown, previous)
        prove after[previous] == before[previous]
      }
    }
  }
}

// Inside a word, only the style `upper` has a capital. The letter before it isn't small, and the
// one after it could be only in the style that's refused.
proof fn no_new_break(
  letters: [Letter],
  chunks: [Letter],
  at: Size,
  style: Style,
  digits: DigitRule,
) {
  require style.is_stable(), is_well_formed(letters, digits), style.is_recased(letters, letters)
  require is_read_back(chunks, letters, not style.separator.is_empty()), at < letters.size
  require have_same_marks(letters, chunks)
  claim if is_word_start(chunks, at, digits) { letters[at].starts_word }

  if not letters[at].starts_word {
    same_letter_before(letters, chunks, at)
    letter_before_is_in_its_word(letters, at)
    letter_after_is_in_its_word(letters, at)
    if kind_of(letters[at].char) is :capital {
      prove (if is_in_first_word(letters, at) { style.first } else { style.later }) is :upper
      prove kind_before(letters, at) is not :small
    }
  }
}

proof fn recasing_keeps_form(
  letters: [Letter],
  recased: [Letter],
  style: Style,
  digits: DigitRule,
) {
  require is_well_formed(letters, digits), style.is_recased(recased, letters)
  claim is_well_formed(recased, digits) and style.is_recased(recased, recased)
  claim if style.leaves_marks(letters) { style.leaves_marks(recased) }

  recasing_keeps_marks(letters, recased, style)
  prove every at in 1..letters.size {
    must_break(recased, at, digits) == must_break(letters, at, digits)
  }

  prove every at in 0..letters.size {
    is_in_first_word(recased, at) == is_in_first_word(letters, at)
  }
}

proof fn recasing_keeps_letters(
  chunks: [Letter],
  letters: [Letter],
  recased: [Letter],
  style: Style,
) {
  require are_same_letters(letters, chunks), style.is_recased(recased, letters)
  claim are_same_letters(recased, chunks)
}

// Two kinds differ at most in their case.
spec fn are_alike(kind: Kind, other: Kind) -> Bool {
  kind == other or (kind is :capital | :small and other is :capital | :small)
}

proof fn recasing_keeps_marks(letters: [Letter], recased: [Letter], style: Style) {
  require style.is_recased(recased, letters)
  claim every at, letter in letters { are_alike(kind_of(letter.char), kind_of(recased[at].char)) }
  claim have_same_marks(letters, recased)
}

proof fn merging_keeps_marks(letters: [Letter], merged: [Letter], style: Style) {
  require style.separator.is_empty(), style.leaves_marks(letters), keeps_breaks(letters, merged)
  require every at, letter in letters { merged[at].char == letter.char }
  claim have_same_marks(letters, merged) and style.leaves_marks(merged)
}

// Such a break needs only its own letter, the kind of the one before, and any small one after.
proof fn break_after_any_case_stays(
  before: [Letter],
  after: [Letter],
  at: Size,
  digits: DigitRule,
) {
  require have_same_marks(before, after), 0 < at < before.size

  spec next = after_marks(before, at + 1)

  require after[at] == before[at], are_alike(kind_before(before, at), kind_before(after, at))
  require if next < before.size and not before[next].starts_word { after[next] == before[next] }
  require every letter in after { not letter.follows_apostrophe }

  claim if breaks_after_any_case(before, at, digits) { breaks_after_any_case(after, at, digits) }
}

proof fn growing_keeps_form(letters: [Letter], grown: [Letter], style: Style, digits: DigitRule) {
  require is_styled(letters, style, digits),
    style.separator.is_empty(),
    is_grown(grown, letters, digits)
  claim is_well_formed(grown, digits) and style.leaves_marks(grown)

  prove every at in 1..letters.size {
    must_break(grown, at, digits) == must_break(letters, at, digits)
  } by {
    same_letter_before(letters, grown, at)
  }
}
