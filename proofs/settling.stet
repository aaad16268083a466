// Shows that `settle` needs to read a spelling back only once. That can miss a word break but never
// finds a new one, and the breaks that it finds still show afterward.

part of settling

import ./joining { is_read_back }
import ../characters { kind_of }
import ../style { joined }
import ../words { is_in_first_word, is_split, is_word_start }

// Whether a reader would see a word start here.
spec fn shows(letters: [Letter], at: Int, style: Style, digits: DigitRule) -> Bool {
  require 0 <= at < letters.size

  at == 0
    or not style.separator.is_empty()
    or breaks_after_any_case(letters, at, digits)
    or (kind_of(letters[at].char) is :capital and kind_of(letters[at - 1].char) is :small)
}

spec fn is_styled(letters: [Letter], style: Style, digits: DigitRule) -> Bool {
  style.is_stable() and is_well_formed(letters, digits) and style.is_recased(letters, letters)
}

// `read` has the same letters, and just those breaks that show.
spec fn has_shown_breaks(
  read: [Letter],
  letters: [Letter],
  style: Style,
  digits: DigitRule,
) -> Bool {
  read.size == letters.size and every at, letter in letters {
    read[at].char == letter.char
      and read[at].starts_word == (letter.starts_word and shows(letters, at, style, digits))
  }
}

proof fn reading_back_only_merges(
  letters: [Letter],
  read: [Letter],
  style: Style,
  digits: DigitRule,
) {
  spec chunks = chunks_of(joined(letters, style.separator.chars.remaining()))

  require is_styled(letters, style, digits), is_split(read, chunks, digits)

  claim has_shown_breaks(read, letters, style, digits)

  joining_reads_back(letters, style.separator.chars.remaining())
  prove style.separator.is_empty() == (style.separator.chars.remaining().size == 0)
  prove every at in 0..letters.size {
    read[at].starts_word == (letters[at].starts_word and shows(letters, at, style, digits))
  } by {
    no_new_break(letters, chunks, at, style, digits)
    no_lost_break(letters, chunks, at, style, digits)
  }
}

proof fn no_lost_break(
  letters: [Letter],
  chunks: [Letter],
  at: Size,
  style: Style,
  digits: DigitRule,
) {
  require is_styled(letters, style, digits)
  require is_read_back(chunks, letters, not style.separator.is_empty()), at < letters.size
  claim if letters[at].starts_word {
    is_word_start(chunks, at, digits) == shows(letters, at, style, digits)
  }

  if letters[at].starts_word and at > 0 {
    prove not is_in_first_word(letters, at)
    if at + 1 < letters.size { prove not is_in_first_word(letters, at + 1) }
  }
}

proof fn shown_breaks_read_back(
  letters: [Letter],
  read: [Letter],
  style: Style,
  digits: DigitRule,
) {
  require is_styled(letters, style, digits)
  require is_split(read, chunks_of(joined(letters, style.separator.chars.remaining())), digits)
  require every at, letter in letters {
    if letter.starts_word { shows(letters, at, style, digits) }
  }

  claim read == letters

  reading_back_only_merges(letters, read, style, digits)
}

// Every break shows, except perhaps the one after a first word in capitals.
spec fn shows_unless_hidden(letters: [Letter], at: Int, style: Style, digits: DigitRule) -> Bool {
  require 0 <= at < letters.size

  not letters[at].starts_word
    or shows(letters, at, style, digits)
    or (style.first is :upper and is_in_first_word(letters, at - 1))
}

proof fn breaks_that_were_read_show(
  meant: [Letter],
  read: [Letter],
  letters: [Letter],
  style: Style,
  digits: DigitRule,
) {
  require is_styled(meant, style, digits), has_shown_breaks(read, meant, style, digits)
  require style.is_recased(letters, read)
  claim every at in 0..letters.size { shows_unless_hidden(letters, at, style, digits) }

  prove every at in 0..letters.size { shows_unless_hidden(letters, at, style, digits) } by {
    break_that_was_read_shows(meant, read, letters, at, style, digits)
  }
}

// Merging words leaves a small letter small, unless it joins a first word in capitals.
proof fn break_that_was_read_shows(
  meant: [Letter],
  read: [Letter],
  letters: [Letter],
  at: Size,
  style: Style,
  digits: DigitRule,
) {
  require is_styled(meant, style, digits), has_shown_breaks(read, meant, style, digits)
  require style.is_recased(letters, read), at < letters.size
  claim shows_unless_hidden(letters, at, style, digits)

  if at > 0 and read[at].starts_word {
    prove not is_in_first_word(meant, at) and not is_in_first_word(read, at)
    prove if is_in_first_word(meant, at - 1) { is_in_first_word(read, at - 1) }
    prove is_in_first_word(letters, at - 1) == is_in_first_word(read, at - 1)
    prove letters[at] == meant[at]
    if at + 1 < letters.size {
      prove not is_in_first_word(meant, at + 1) and not is_in_first_word(read, at + 1)
    }
  }
}

// The breaks are gone up to the first that doesn't need a small letter before it.
spec fn is_grown(grown: [Letter], letters: [Letter], digits: DigitRule) -> Bool {
  grown.size == letters.size and every at, letter in letters {
    grown[at].char == letter.char
      and grown[at].starts_word
        == (letter.starts_word
          and (at == 0 or any first in 1..=at {
            letters[first].starts_word and breaks_after_any_case(letters, first, digits)
          }))
  }
}

proof fn growing_leaves_breaks_that_show(
  before: [Letter],
  grown: [Letter],
  after: [Letter],
  style: Style,
  digits: DigitRule,
) {
  require is_styled(before, style, digits),
    is_grown(grown, before, digits),
    style.is_recased(after, grown)
  require every at in 0..before.size { shows_unless_hidden(before, at, style, digits) }
  claim every at, letter in after {
    if letter.starts_word { shows(after, at, style, digits) }
  }

  prove every at in 0..after.size {
    if after[at].starts_word { shows(after, at, style, digits) }
  } by {
    grown_break_shows(before, grown, after, at, style, digits)
  }
}

proof fn grown_break_shows(
  before: [Letter],
  grown: [Letter],
  after: [Letter],
  at: Size,
  style: Style,
  digits: DigitRule,
) {
  require is_styled(before, style, digits),
    is_grown(grown, before, digits),
    style.is_recased(after, grown)
  require at < after.size, shows_unless_hidden(before, at, style, digits)
  claim if after[at].starts_word { shows(after, at, style, digits) }

  if at > 0 and grown[at].starts_word {
    prove not is_in_first_word(before, at) and not is_in_first_word(grown, at)
    prove after[at] == before[at]
    if at + 1 < after.size { prove after[at + 1] == before[at + 1] }

    if not breaks_after_any_case(before, at, digits) {
      prove not is_in_first_word(before, at - 1) and not is_in_first_word(grown, at - 1)
      prove after[at - 1] == before[at - 1]
    }
  }
}

// Inside a word, only the style `upper` has a capital. The letter before it isn't small, and the
// one after it could be only in the style that's refused.
proof fn no_new_break(
  letters: [Letter],
  chunks: [Letter],
  at: Size,
  style: Style,
  digits: DigitRule,
) {
  require style.is_stable(), is_well_formed(letters, digits), style.is_recased(letters, letters)
  require is_read_back(chunks, letters, not style.separator.is_empty()), at < letters.size
  claim if is_word_start(chunks, at, digits) { letters[at].starts_word }

  if not letters[at].starts_word {
    prove at > 0
    prove is_in_first_word(letters, at) == is_in_first_word(letters, at - 1)
    if at + 1 < letters.size {
      prove is_in_first_word(letters, at + 1)
        == (is_in_first_word(letters, at) and not letters[at + 1].starts_word)
    }
  }
}

proof fn recasing_keeps_form(
  letters: [Letter],
  recased: [Letter],
  style: Style,
  digits: DigitRule,
) {
  require is_well_formed(letters, digits), style.is_recased(recased, letters)
  claim is_well_formed(recased, digits) and style.is_recased(recased, recased)

  prove every at in 0..letters.size {
    is_in_first_word(recased, at) == is_in_first_word(letters, at)
  }
}
