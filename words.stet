// Splits a name into words by its punctuation, its capitals and its digits.

import ./characters { Kind, kind_of }

// A name is held as one flat list of these. Digits and marks count as letters here.
pub data Letter { char: Char, starts_word: Bool }

// Says which word a run of digits belongs to.
pub table DigitRule | breaks_before: Bool | breaks_after: Bool {
  with_previous     | false               | true   // utf8 string
  with_next         | true                | false  // utf 8string
  own_word          | true                | true   // utf 8 string
  inside_word       | false               | false  // utf8string
}

pub fn split(name: [Char], digits: DigitRule) -> List<Letter> {
  split_chunks(split_at_punctuation(name), digits)
}

// Adds the word breaks that case and digits make, to those that punctuation made.
pub fn split_chunks(letters: [Letter], digits: DigitRule) -> List<Letter> {
  List.filled_by(letters.size, at => Letter {
    char: letters[at].char,
    starts_word: is_word_start(letters, at, digits),
  })
}

// Returns the letters of a name, with a word starting only where there was punctuation.
pub fn split_at_punctuation(name: [Char]) -> List<Letter> {
  var letters = List<Letter>(), starts_word = true
  for char in name {
    match kind_of(char) {
      :punctuation => starts_word = true
      :silent => {}
      :capital | :small | :caseless | :digit => {
        letters.push(Letter { char, starts_word })
        starts_word = false
      }
    }
  }

  letters
}

fn is_word_start(letters: [Letter], at: Size, digits: DigitRule) -> Bool {
  if at == 0 or letters[at].starts_word { return true }
  before = kind_of(letters[at - 1].char)
  kind = kind_of(letters[at].char)
  if digits.breaks_between(before, kind) { return true }

  // This finds the B of fooBar, and the S of HTTPServer.
  kind is :capital and (before is :small or continues_small(letters, at + 1))
}

fn DigitRule.breaks_between(self, before: Kind, after: Kind) -> Bool {
  if before is :digit {
    after is not :digit and @breaks_after
  } else {
    after is :digit and @breaks_before
  }
}

fn continues_small(letters: [Letter], at: Size) -> Bool {
  at < letters.size and not letters[at].starts_word and kind_of(letters[at].char) is :small
}

pub fn first_word_size(letters: [Letter]) -> Size {
  for at in 1..letters.size {
    if letters[at].starts_word { return at }
  }

  letters.size
}

pub fn texts(letters: [Letter]) -> List<Text> {
  var words = List<Text>()
  for letter in letters {
    if letter.starts_word or words.is_empty() { words.push("") }
    words[words.size - 1].push_char(letter.char)
  }

  words
}
