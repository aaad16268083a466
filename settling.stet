// Finds a spelling that reads back as itself, with every acronym treated as an ordinary word.

part proofs/settling

import ./characters { essence }
import ./proofs/joining { joining_keeps_essence, joining_keeps_gaps, joining_reads_back }
import ./style { Style }
import ./words {
  DigitRule, Letter, are_same_letters, breaks_after_any_case, chunks_of, is_well_formed,
  keeps_breaks, split,
}

// Writes a name in a style so that it reads back. Words can run together when there's no
// separator, and they're then taken as they read: a_b_c is written ABC, which settles as Abc.
// A mark that moved to another letter could make new breaks, so a name that has punctuation before
// a mark has to be written in the style once first.
pub fn settle(name: [Char], style: Style, digits: DigitRule) -> List<Char> {
  proved require style.is_stable() and style.leaves_marks(chunks_of(name))
  claim terminates
  claim is_settled(result, style, digits)
  claim essence(result) == essence(name)
  claim style.keeps_gaps(result, name)

  meant = style.recase(split(name, digits))
  read = split(style.join(meant), digits)
  var letters = style.recase(read)
  prove style.leaves_marks(split(name, digits))
  proof recasing_keeps_form(split(name, digits), meant, style, digits)
  proof reading_back_only_merges(meant, read, style, digits)
  proof recasing_keeps_form(read, letters, style, digits)
  proof breaks_that_were_read_show(meant, read, letters, style, digits)

  // Following the letters through each stage keeps the proof quick.
  proof recasing_keeps_letters(chunks_of(name), split(name, digits), meant, style)
  proof recasing_keeps_letters(chunks_of(name), read, letters, style)

  if style.separator.is_empty() and style.first is :upper {
    merged = grow_first_word(letters, digits)
    spec before = letters
    letters = style.recase(merged)
    proof growing_keeps_form(before, merged, style, digits)
    proof recasing_keeps_form(merged, letters, style, digits)
    proof recasing_keeps_letters(chunks_of(name), merged, letters, style)
    proof growing_leaves_breaks_that_show(before, merged, letters, style, digits)
  }

  written = style.join(letters)
  prove are_same_letters(letters, chunks_of(name))

  // A separator shows every break, so words merge only where there's none.
  prove style.separator.is_empty() or keeps_breaks(letters, chunks_of(name))
  proof joining_keeps_essence(letters, name, style)
  proof joining_keeps_gaps(letters, name, style)
  proof shown_breaks_read_back(letters, split(written, digits), style, digits)
  prove style.recase(split(written, digits)) == letters
  written
}

// A first word in capitals hides a break that only a small letter before it showed. The next word
// then joins it and hides another, so this goes straight to the first break that needs no such
// help.
fn grow_first_word(letters: [Letter], digits: DigitRule) -> List<Letter> {
  claim is_grown(result, letters, digits)

  var grown = copy letters
  for at in 1..letters.size {
    if letters[at].starts_word and breaks_after_any_case(letters, at, digits) { break }
    grown[at].starts_word = false
  }

  grown
}

pub fn is_settled(name: [Char], style: Style, digits: DigitRule) -> Bool {
  claim if result and style.is_stable() {
    style.is_joined(name, split(name, digits)) and style.suits(split(name, digits))
  }

  letters = style.recase(split(name, digits))
  proof if style.is_stable() {
    joining_reads_back(letters, style.separator.chars.remaining())
  }

  prove if style.is_stable() and style.join(letters) == name { split(name, digits) == letters }
  style.join(letters) == name
}
