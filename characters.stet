// Says what part each character plays in a name, and changes the case of letters.

import unicode

// A `silent` character is dropped without ending the word, and `punctuation` ends it.
pub type Kind = capital | small | caseless | digit | silent | punctuation

// Whether a character of this kind belongs to a word, and so survives a conversion.
pub fn Kind.is_kept(self) -> Bool { self is not :silent | :punctuation }

pub fn kind_of(char: Char) -> Kind {
  match unicode.category(char) {
    :lowercase_letter => if is_small(char) { :small } else { :caseless }
    :uppercase_letter | :titlecase_letter => if is_small(unicode.lower_char(char)) {
      :capital
    } else {
      :caseless
    }
    :decimal_number => :digit
    _ if is_silent(char) => :silent
    :modifier_letter | :other_letter | :letter_number | :other_number => :caseless
    :nonspacing_mark | :spacing_mark => :caseless
    else => :punctuation
  }
}

pub fn to_upper(char: Char) -> Char {
  claim if kind_of(char) is :small { kind_of(result) is :capital } else { result == char }
  claim without_case(result) == without_case(char)

  if kind_of(char) is :small { capital_of(char) } else { char }
}

pub fn to_lower(char: Char) -> Char {
  claim if kind_of(char) is :capital { kind_of(result) is :small } else { result == char }
  claim without_case(result) == without_case(char)

  if kind_of(char) is :capital { unicode.lower_char(char) } else { char }
}

// Returns the same character for every case of a letter, such as Σ for σ, ς and Σ.
pub fn without_case(char: Char) -> Char { to_upper(to_lower(char)) }

// A letter has case only if its capital survives a trip to lower case and back. Any other would
// drift from one conversion to the next, or stay small in the middle of a word in capitals.
fn is_small(char: Char) -> Bool {
  capital = capital_of(char)
  small = unicode.lower_char(capital)
  unicode.category(char) is :lowercase_letter
    and unicode.category(capital) is :uppercase_letter
    and unicode.category(small) is :lowercase_letter
    and capital_of(small) == capital
}

// The usual SS would turn one letter into two, and so change the word.
fn capital_of(char: Char) -> Char {
  if char == 'ß' { 'ẞ' } else { unicode.upper_char(char) }
}

// These are apostrophes, and invisible characters such as a soft hyphen or a byte order mark.
fn is_silent(char: Char) -> Bool { char is '\'' | '’' or unicode.is_default_ignorable(char) }

// What a conversion has to preserve: a name's letters and digits, in order, apart from their case.
pub spec fn essence(name: [Char]) -> [Char] {
  name.filter(char => kind_of(char).is_kept()).map(char => without_case(char))
}
