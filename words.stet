// Splits a name into words by its punctuation, its capitals, its digits and its scripts.

import ./characters { Kind, is_apostrophe, is_capital, is_digit, is_mark, kind_of, without_case }
import ./proofs/marks { splitting_gives_form }

// A name is held as one flat list of these. Digits and marks count as letters here.
// `follows_apostrophe` only helps to find the breaks, and is false once they've all been found.
pub data Letter { char: Char, starts_word: Bool, follows_apostrophe: Bool = false }

// Says which word a run of digits belongs to.
pub table DigitRule | breaks_before: Bool | breaks_after: Bool {
  with_previous     | false               | true   // utf8 string
  with_next         | true                | false  // utf 8string
  own_word          | true                | true   // utf 8 string
  inside_word       | false               | false  // utf8string
}

pub fn split(name: [Char], digits: DigitRule) -> List<Letter> {
  claim is_split(result, chunks_of(name), digits)
  claim is_well_formed(result, digits)

  letters = split_chunks(split_at_punctuation(name), digits)
  proof splitting_gives_form(letters, chunks_of(name), digits)
  letters
}

// Adds the word breaks that case, digits and scripts make, to those that punctuation made.
pub fn split_chunks(letters: [Letter], digits: DigitRule) -> List<Letter> {
  claim is_split(result, letters, digits)

  List.filled_by(letters.size, at => Letter {
    char: letters[at].char,
    starts_word: is_word_start(letters, at, digits),
  })
}

// Returns the letters of a name, with a word starting only where there was punctuation.
pub fn split_at_punctuation(name: [Char]) -> List<Letter> {
  claim result == chunks_of(name)

  var letters = List<Letter>(), starts_word = true, follows_apostrophe = false
  for at, char in name {
    invariant letters == chunks_of(name[..at]) and starts_word == ends_in_gap(name[..at])
    invariant follows_apostrophe == ends_in_apostrophe(name[..at])

    match kind_of(char) {
      :punctuation => starts_word = true
      :silent => if is_apostrophe(char) { follows_apostrophe = true }
      :capital | :small | :caseless | :sign | :mark | :digit => {
        letters.push(Letter { char, starts_word, follows_apostrophe })
        starts_word = false
        follows_apostrophe = false
      }
    }
  }

  letters
}

pub fn is_word_start(letters: [Letter], at: Size, digits: DigitRule) -> Bool {
  require at < letters.size
  claim never panics

  if at == 0 or letters[at].starts_word or breaks_after_any_case(letters, at, digits) {
    return true
  }

  // This finds the B of fooBar.
  is_capital(letters[at].char) and kind_before(letters, at) is :small
}

// Whether a word would start here whatever the case of the letter before, as at the S of
// HTTPServer.
pub fn breaks_after_any_case(letters: [Letter], at: Size, digits: DigitRule) -> Bool {
  require 0 < at < letters.size

  kind = kind_of(letters[at].char)
  if kind is :mark { return false }
  always_breaks(kind_before(letters, at), kind, digits)
    or (kind is :capital and continues_small(letters, at + 1))
}

// Whether the digit rule or a change of script would cut these letters, however they were cased.
pub fn is_cut_in_any_case(word: [Letter], digits: DigitRule) -> Bool {
  for at in 1..word.size {
    kind = kind_of(word[at].char)
    if kind is not :mark and always_breaks(kind_before(word, at), kind, digits) { return true }
  }

  false
}

// Whether a script with no case meets one with case. Digits make no break under :inside_word, so
// nothing else can cut a word there.
pub fn is_in_two_scripts(word: [Letter]) -> Bool { is_cut_in_any_case(word, :inside_word) }

// Whether a word breaks between two kinds of letter, whatever the case of either.
fn always_breaks(before: Kind, after: Kind, digits: DigitRule) -> Bool {
  digits.breaks_between(before, after)
    or (before is :caseless and after is :capital | :small)
    or (before is :capital | :small and after is :caseless)
}

fn DigitRule.breaks_between(self, before: Kind, after: Kind) -> Bool {
  if before is :digit {
    after is not :digit and @breaks_after
  } else {
    after is :digit and @breaks_before
  }
}

// A small letter across an apostrophe doesn't count, or CEO's would be CE and Os.
fn continues_small(letters: [Letter], at: Size) -> Bool {
  require at <= letters.size

  next = after_marks(letters, at)
  next < letters.size
    and not letters[next].starts_word
    and kind_of(letters[next].char) is :small
    and not letters[at..=next].any(letter => letter.follows_apostrophe)
}

// Returns the kind of the letter before a position, looking past any marks that are on it.
pub fn kind_before(letters: [Letter], at: Size) -> Kind {
  require 0 < at <= letters.size

  kind_of(letters[letter_before(letters, at)].char)
}

// Whether the letter before a position is a digit, with or without marks on it.
pub fn follows_digit(letters: [Letter], at: Size) -> Bool {
  require 0 < at <= letters.size

  is_digit(letters[letter_before(letters, at)].char)
}

// Whether this is the first letter after a number.
pub fn follows_number(letters: [Letter], at: Size) -> Bool {
  require 0 < at < letters.size

  // Marks are ruled out first, since looking back from each of a long run would take quadratic
  // time.
  not is_mark(letters[at].char) and not is_digit(letters[at].char) and follows_digit(letters, at)
}

pub fn letter_before(letters: [Letter], at: Size) -> Size {
  require 0 < at <= letters.size
  claim result < at and not is_attached(letters, result)
  claim every between in result + 1..at { is_attached(letters, between) }

  for before in reverse 1..at {
    if not is_attached(letters, before) { return before }
  }

  0
}

pub fn after_marks(letters: [Letter], at: Size) -> Size {
  require at <= letters.size
  claim at <= result <= letters.size
    and (result == letters.size or not is_attached(letters, result))
  claim every between in at..result { is_attached(letters, between) }

  for next in at..letters.size {
    if not is_attached(letters, next) { return next }
  }

  letters.size
}

// Whether this is a mark on what comes before it. One that follows punctuation is on nothing.
pub fn is_attached(letters: [Letter], at: Size) -> Bool {
  require at < letters.size

  at > 0 and not letters[at].starts_word and is_mark(letters[at].char)
}

// Whether an ending, such as the de of B2B'de, starts here. A mark after an apostrophe is still on
// the letter before.
pub fn starts_ending(chunks: [Letter], at: Size) -> Bool {
  require at < chunks.size

  chunks[at].follows_apostrophe and not is_mark(chunks[at].char)
}

// Returns where the word that begins at `start` ends.
pub fn end_of_word(letters: [Letter], start: Size) -> Size {
  require start <= letters.size
  claim result <= letters.size and (start < result or start == letters.size)
  claim if start < letters.size and letters[start].starts_word {
    is_word_at(letters, start, result)
  }

  claim if start == 0 {
    every at in 0..letters.size { (at < result) == is_in_first_word(letters, at) }
  }

  for at in start + 1..letters.size {
    if letters[at].starts_word { return at }
  }

  letters.size
}

pub fn texts(letters: [Letter]) -> List<Text> {
  claim every word in result { not word.is_empty() }
  claim chars_of(result) == letters.map(letter => letter.char)

  var words = List<Text>()
  for at, letter in letters {
    invariant every word in words { not word.is_empty() }
    invariant chars_of(words) == letters[..at].map(it => it.char)

    if letter.starts_word or words.is_empty() { words.push("") }
    words[words.size - 1].push_char(letter.char)
  }

  words
}

// The claims are written in terms of these definitions, which are never compiled.

pub spec fn chars_of(words: [Text]) -> [Char] { words.flat_map(word => word.chars.remaining()) }

pub spec fn chunks_of(name: [Char]) -> [Letter] {
  claim result.size <= name.size
  claim every letter in result { kind_of(letter.char).is_kept() }

  char = name.last() else return []
  before = name[..name.size - 1]
  if not kind_of(char).is_kept() { return chunks_of(before) }
  follows_apostrophe = ends_in_apostrophe(before)
  chunks_of(before) + [Letter { char, starts_word: ends_in_gap(before), follows_apostrophe }]
}

// Whether a letter that came next would start a word.
pub spec fn ends_in_gap(name: [Char]) -> Bool {
  char = name.last() else return true
  kind_of(char) is :punctuation or (kind_of(char) is :silent and ends_in_gap(name[..name.size - 1]))
}

// Whether there's an apostrophe after the last letter.
pub spec fn ends_in_apostrophe(name: [Char]) -> Bool {
  char = name.last() else return false
  not kind_of(char).is_kept() and (is_apostrophe(char) or ends_in_apostrophe(name[..name.size - 1]))
}

pub spec fn is_split(letters: [Letter], chunks: [Letter], digits: DigitRule) -> Bool {
  letters.size == chunks.size and every at, letter in letters {
    letter == Letter { char: chunks[at].char, starts_word: is_word_start(chunks, at, digits) }
  }
}

// There's no punctuation, and no word goes on where the digit rule or a script would end it.
pub spec fn is_well_formed(letters: [Letter], digits: DigitRule) -> Bool {
  every at, letter in letters {
    kind_of(letter.char).is_kept()
      and not letter.follows_apostrophe
      and (letter.starts_word or (at > 0 and not must_break(letters, at, digits)))
  }
}

pub spec fn must_break(letters: [Letter], at: Int, digits: DigitRule) -> Bool {
  require 0 < at < letters.size

  kind = kind_of(letters[at].char)
  kind is not :mark and always_breaks(kind_before(letters, at), kind, digits)
}

// Whether `letters[start..end]` is one whole word.
pub spec fn is_word_at(letters: [Letter], start: Int, end: Int) -> Bool {
  0 <= start < end <= letters.size
    and letters[start].starts_word
    and (end == letters.size or letters[end].starts_word)
    and every at in start + 1..end { not letters[at].starts_word }
}

pub spec fn have_same_breaks(letters: [Letter], others: [Letter]) -> Bool {
  letters.size == others.size
    and every at, letter in letters { letter == Letter { ..others[at], char: letter.char } }
}

// Whether a word starts in `after` wherever one did in `before`.
pub spec fn keeps_breaks(after: [Letter], before: [Letter]) -> Bool {
  after.size == before.size and every at, letter in before {
    if letter.starts_word { after[at].starts_word }
  }
}

pub spec fn is_in_first_word(letters: [Letter], at: Int) -> Bool {
  every other, letter in letters { not (1 <= other <= at and letter.starts_word) }
}

// Whether two lists differ at most in their case and their word breaks, and have no punctuation.
pub spec fn are_same_letters(letters: [Letter], others: [Letter]) -> Bool {
  letters.size == others.size and every at, letter in letters {
    kind_of(letter.char).is_kept() and without_case(letter.char) == without_case(others[at].char)
  }
}
