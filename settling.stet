// Finds a spelling that reads back as itself, with every acronym treated as an ordinary word.

part proofs/settling

import ./characters { essence }
import ./proofs/joining { joining_keeps_essence, joining_keeps_gaps, joining_reads_back }
import ./style { Style }
import ./words { DigitRule, are_same_letters, chunks_of, is_well_formed, keeps_breaks, split }

// Rewrites a name in a style until that changes nothing. Words can run together when there's no
// separator, and they're then taken as they read: a_b_c is written ABC, which settles as Abc.
pub fn settle(name: [Char], style: Style, digits: DigitRule) -> List<Char> {
  proved require style.is_stable()
  claim terminates
  claim is_settled(result, style, digits)
  claim essence(result) == essence(name)
  claim style.keeps_gaps(result, name)

  var letters = style.recase(split(name, digits))
  proof recasing_keeps_form(split(name, digits), letters, style, digits)
  loop {
    // The letters are always well-formed words in the style, so reading back can only merge them.
    invariant is_well_formed(letters, digits) and style.is_recased(letters, letters)

    // No round loses a letter.
    invariant are_same_letters(letters, chunks_of(name))

    // A separator shows every break, so words merge only where there's none.
    invariant style.separator.is_empty() or keeps_breaks(letters, chunks_of(name))
    decreases word_count(letters)

    written = style.join(letters)
    read_back = style.recase(split(written, digits))
    proof joining_keeps_essence(letters, name, style)
    proof joining_keeps_gaps(letters, name, style)
    proof joining_reads_back(letters, style.separator.chars.remaining())
    if read_back == letters { return written }
    proof words_only_merge(letters, split(written, digits), read_back, style, digits)
    proof recasing_keeps_form(split(written, digits), read_back, style, digits)
    letters = read_back
  }
}

pub fn is_settled(name: [Char], style: Style, digits: DigitRule) -> Bool {
  claim if result and style.is_stable() {
    style.is_joined(name, split(name, digits)) and style.suits(split(name, digits))
  }

  letters = style.recase(split(name, digits))
  proof if style.is_stable() {
    joining_reads_back(letters, style.separator.chars.remaining())
  }

  prove if style.is_stable() and style.join(letters) == name { split(name, digits) == letters }
  style.join(letters) == name
}
