// Describes a style, and writes words in it.

import ./characters {
  is_half_capital, is_letter_or_digit, is_mark, kind_of, to_capital, to_lower, to_upper,
}
import ./words { Letter, chunks_of, end_of_word, is_in_first_word, keeps_breaks }

pub type Capitalization = lower | upper | capitalized

// `first` applies to a name's first word, and `later` to all the others.
pub data Style { separator: Text, first: Capitalization, later: Capitalization }

// Says why a style has no stable spelling.
pub type StyleError = bad_separator(Char) | capitals_run_into_lower

StyleError is Shown {
  fn text(self) -> Text {
    match self {
      :bad_separator(char) => "the separator has \"{char}\", which wouldn't be read as a word break"
      :capitals_run_into_lower => "an upper-case word needs a separator before a lower-case one"
    }
  }
}

internal fn Style.refusal(self) -> StyleError? {
  claim (result is none) == @is_stable()

  // With x as the separator, a_b would be read back from axb as one word. With _x_, it would grow.
  for char in @separator.char_list() {
    if kind_of(char) is not :punctuation { return :bad_separator(char) }
  }

  // FOObar would be read back as FO and Obar.
  if @separator.is_empty() and @first is :upper and @later is :lower {
    return :capitals_run_into_lower
  }

  none
}

// Gives each letter the case that it has in this style.
internal fn Style.recase(self, letters: [Letter]) -> List<Letter> {
  claim @is_recased(result, letters)
  claim @suits(result)

  second_word = end_of_word(letters, 0)
  List.filled_by(letters.size, at => {
    capitalization = if at < second_word { @first } else { @later }
    capitalization.apply(letters[at])
  })
}

internal fn Style.join(self, letters: [Letter]) -> List<Char> {
  claim result == joined(letters, @separator.chars.remaining())

  separator = @separator.char_list()
  var name = List<Char>()
  for at, letter in letters {
    if at > 0 and letter.starts_word { name.extend(separator) }
    name.push(letter.char)
  }

  name
}

fn Capitalization.apply(self, letter: Letter) -> Letter {
  char = match self {
    :upper => to_upper(letter.char)
    :capitalized if letter.starts_word => to_capital(letter.char)
    :capitalized | :lower => to_lower(letter.char)
  }

  Letter { ..letter, char }
}

// The claims are written in terms of these definitions, which are never compiled.

internal spec fn Style.is_stable(self) -> Bool {
  (every char in @separator.chars.remaining() { kind_of(char) is :punctuation })
    and not (@separator.is_empty() and @first is :upper and @later is :lower)
}

internal spec fn Style.is_recased(self, recased: [Letter], letters: [Letter]) -> Bool {
  recased.size == letters.size and every at, letter in letters {
    recased[at] == (if is_in_first_word(letters, at) { @first } else { @later }).apply(letter)
  }
}

// Whether a letter's case suits its word. Unlike `is_recased`, this doesn't ask `apply`.
internal spec fn Capitalization.suits(self, letter: Letter) -> Bool {
  kind = kind_of(letter.char)
  match self {
    :lower => kind is not :capital
    :upper => kind is not :small and not is_half_capital(letter.char)
    :capitalized => if letter.starts_word { kind is not :small } else { kind is not :capital }
  }
}

// Whether every word has this style's case, with no acronym spelled in its own way.
internal spec fn Style.suits(self, letters: [Letter]) -> Bool {
  every at, letter in letters {
    (if is_in_first_word(letters, at) { @first } else { @later }).suits(letter)
  }
}

// Whether a name is just those words, with one separator between each two.
internal spec fn Style.is_joined(self, name: [Char], letters: [Letter]) -> Bool {
  name == joined(letters, @separator.chars.remaining()) and every at, letter in letters {
    is_letter_or_digit(letter.char) and (at > 0 or letter.starts_word)
  }
}

// If there's a separator, `written` has one wherever punctuation parted two letters of `name`.
internal spec fn Style.keeps_gaps(self, written: [Char], name: [Char]) -> Bool {
  @separator.is_empty() or keeps_breaks(chunks_of(written), chunks_of(name))
}

// Whether joining these letters puts no mark on a letter that it wasn't on. With no separator, one
// that starts a word would land on the word before.
internal spec fn Style.leaves_marks(self, letters: [Letter]) -> Bool {
  not @separator.is_empty()
    or every at, letter in letters { not (at > 0 and letter.starts_word and is_mark(letter.char)) }
}

pub spec fn joined(letters: [Letter], separator: [Char]) -> [Char] {
  letter = letters.last() else return []
  before = joined(letters[..letters.size - 1], separator)
  if letters.size > 1 and letter.starts_word {
    before + separator + [letter.char]
  } else {
    before + [letter.char]
  }
}
