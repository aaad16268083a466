// Gives the acronyms among a name's words the spelling that the user listed.

part of acronyms

import ../characters { is_digit, to_capital }
import ../style { Style }
import ../words { are_same_letters, end_of_word, have_same_breaks, is_word_at }

// Gives each letter its case in a style, with a capitalized acronym spelled as the user spelled it.
pub fn Acronyms.recase(self, letters: [Letter], style: Style) -> List<Letter> {
  proved require every letter in letters { kind_of(letter.char).is_kept() }
  claim are_same_letters(result, letters) and have_same_breaks(result, letters)
  claim @are_in_style(result, style)

  var recased = style.recase(letters)
  for start, letter in letters {
    invariant are_same_letters(recased, letters) and have_same_breaks(recased, letters)
    invariant @are_in_style(recased, style)

    if not letter.starts_word { continue }
    if (if start == 0 { style.first } else { style.later }) is not :capitalized { continue }

    end = end_of_word(letters, start)
    spelling = @spelling_of(letters[start..end]) else continue
    spec before = recased
    write_spelling(edit recased, start, spelling, style)
    prove every at in start + spelling.size..end {
      is_digit(letters[at].char) and is_digit(recased[at].char)
    }

    prove is_spelled_at(recased, start, end, spelling, style)
    proof spelling_a_word_keeps_style(self, before, recased, start, end, style)
  }

  recased
}

fn write_spelling(edit letters: [Letter], start: Size, spelling: [Char], style: Style) {
  require start + spelling.size <= letters.size
  claim have_same_breaks(letters, old letters)
  claim every at, letter in letters {
    if start <= at < start + spelling.size {
      letter.char == char_of(spelling, at - start, style)
    } else {
      letter == (old letters)[at]
    }
  }

  for at, char in spelling {
    // With no separator, only its first capital shows where the word starts, as in myIOSApp.
    needs_capital = at == 0 and style.separator.is_empty()
    letters[start + at].char = if needs_capital { to_capital(char) } else { char }
  }
}

// Returns the spelling of the acronym that a word is, or is a version of.
fn Acronyms.spelling_of(self, word: [Letter]) -> List<Char>? {
  claim if result is some(spelling) {
    spelling.size <= word.size and every at, char in spelling {
      kind_of(char).is_kept() and without_case(char) == without_case(word[at].char)
    }
  }

  claim if result is some(spelling) {
    (any _, known in @spellings { known == spelling })
      and every at in spelling.size..word.size { is_digit(word[at].char) }
  }

  if @spellings.is_empty() { return none }
  key = word.map(letter => without_case(letter.char))
  if @spellings.get(key) is some(spelling) { return spelling }
  last_letter = try word.find_last_where(letter => not is_digit(letter.char))
  try @spellings.get(key[..=last_letter])
}

// The claims are written in terms of these definitions, which are never compiled.

// Each word has the style's case, or else is a known acronym where the style says `:capitalized`.
pub spec fn Acronyms.are_in_style(self, letters: [Letter], style: Style) -> Bool {
  every start in 0..letters.size {
    every end in start + 1..=letters.size {
      if is_word_at(letters, start, end) { @is_word_in_style(letters, start, end, style) }
    }
  }
}

spec fn Acronyms.is_word_in_style(
  self,
  letters: [Letter],
  start: Int,
  end: Int,
  style: Style,
) -> Bool {
  capitalization = if start == 0 { style.first } else { style.later }
  if start < 0 or end > letters.size { return false }
  if every at in start..end { capitalization.suits(letters[at]) } { return true }
  capitalization is :capitalized
    and any _, spelling in @spellings { is_spelled_at(letters, start, end, spelling, style) }
}

// Whether `letters[start..end]` is that spelling, and then nothing but digits.
spec fn is_spelled_at(
  letters: [Letter],
  start: Int,
  end: Int,
  spelling: [Char],
  style: Style,
) -> Bool {
  0 <= start and start + spelling.size <= end <= letters.size and every at in start..end {
    if at - start < spelling.size {
      letters[at].char == char_of(spelling, at - start, style)
    } else {
      kind_of(letters[at].char) is :digit
    }
  }
}

spec fn char_of(spelling: [Char], at: Int, style: Style) -> Char {
  require 0 <= at < spelling.size

  if at == 0 and style.separator.is_empty() { to_capital(spelling[0]) } else { spelling[at] }
}
