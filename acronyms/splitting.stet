// Splits a name into words, so that none of the acronyms that are found in it is cut.

import ../characters { is_digit }
import ../words {
  DigitRule, Letter, are_same_letters, chunks_of, follows_digit, follows_number, is_cut_in_any_case,
  is_in_two_scripts, keeps_breaks, starts_ending,
}
import ./finding { Span, find_acronyms }
import ./forms { Forms }

// Splits a name as `words.split` does, except that an acronym is never cut, and is usually a word
// of its own. That both joins words, as in OAuth, and parts them, as in XMLHTTP.
pub fn split_with_acronyms(name: [Char], forms: Forms, digits: DigitRule) -> List<Letter> {
  claim are_same_letters(result, chunks_of(name))
  claim every at, letter in result { letter.char == chunks_of(name)[at].char }
  claim every letter in result { not letter.follows_apostrophe }
  claim result.is_empty() or result[0].starts_word
  claim keeps_breaks(result, chunks_of(name))

  chunks = words.split_at_punctuation(name)
  var letters = words.split_chunks(chunks, digits)
  if forms.is_empty() { return letters }
  for span in find_acronyms(forms, chunks, letters, digits) {
    make_word(chunks, edit letters, span, digits, starts_word: true)
  }

  if digits.breaks_after or not runs_on_after_number(chunks) { return letters }

  // Digits that join what follows can hide an acronym on either side, as in v2OAuth and OAuth2URL.
  // As words of their own they hide none, and none is taken for a version.
  for span in find_acronyms(forms, chunks, words.split_chunks(chunks, :own_word), :own_word) {
    if is_cut(chunks, letters, span, digits) {
      make_word(chunks, edit letters, span, digits, starts_word: not may_join_digits(chunks, span))
    }
  }

  letters
}

fn runs_on_after_number(chunks: [Letter]) -> Bool {
  for at in 1..chunks.size {
    if not chunks[at].starts_word and follows_number(chunks, at) { return true }
  }

  false
}

// Whether an acronym is cut as the words stand, or would be once it's written.
fn is_cut(chunks: [Letter], letters: [Letter], span: Span, digits: DigitRule) -> Bool {
  require span.start < span.end <= chunks.size and letters.size == chunks.size

  letters[span.start + 1..span.end].any(letter => letter.starts_word)
    or is_cut_in_any_case(chunks[span.start..span.end], digits)
}

// Whether it's left to the digit rule to part an acronym from digits before it, as in v2OAuth. One
// in two scripts is always parted.
fn may_join_digits(chunks: [Letter], span: Span) -> Bool {
  require span.start < span.end <= chunks.size

  span.start > 0
    and follows_digit(chunks, span.start)
    and not is_in_two_scripts(chunks[span.start..span.end])
}

// Takes out the word breaks inside an acronym, and adds those that it needs at its edges.
fn make_word(
  chunks: [Letter],
  edit letters: [Letter],
  span: Span,
  digits: DigitRule,
  starts_word: Bool,
) {
  proved require keeps_breaks(letters, chunks) and span.is_within(chunks)
  claim keeps_breaks(letters, chunks) and differ_only_in_breaks(letters, old letters)
  claim if (old letters)[0].starts_word { letters[0].starts_word }

  Span { start, end } = span
  if starts_word { letters[start].starts_word = true }
  for at in start + 1..end { letters[at].starts_word = false }
  if end < letters.size and ends_word(chunks, span, digits) { letters[end].starts_word = true }
}

// Whether a word has to end with this acronym. An ending may join it, and so may whatever a digit
// links to it, but not if the joined word would be cut once it's written: B2B'de can't be b2bde.
fn ends_word(chunks: [Letter], span: Span, digits: DigitRule) -> Bool {
  require span.start < span.end < chunks.size

  is_at_digit = follows_digit(chunks, span.end) or is_digit(chunks[span.end].char)
  may_go_on = if is_at_digit { not digits.breaks_before } else { starts_ending(chunks, span.end) }
  not may_go_on or is_cut_in_any_case(chunks[span.start..span.end], digits)
}

// The claims are written in terms of this definition, which is never compiled.

spec fn differ_only_in_breaks(letters: [Letter], others: [Letter]) -> Bool {
  letters.size == others.size and every at, letter in letters {
    letter == Letter { ..others[at], starts_word: letter.starts_word }
  }
}
