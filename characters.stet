// Says what part each character plays in a name, and changes the case of letters.

import unicode

// A `caseless` letter is of a script that has no case, such as Chinese. A `sign` is any other
// letter or numeral with no case, such as º, µ, ² or ﬁ. A `mark`, such as an accent, belongs to the
// character before it. A `silent` character is dropped without ending the word, and `punctuation`
// ends it.
pub type Kind = capital | small | caseless | sign | mark | digit | silent | punctuation

// Whether a character of this kind belongs to a word, and so survives a conversion.
pub fn Kind.is_kept(self) -> Bool { self is not :silent | :punctuation }

pub fn kind_of(char: Char) -> Kind {
  claim result.is_kept() == is_letter_or_digit(char)
  claim (result is :digit) == (unicode.category(char) is :decimal_number)

  match unicode.category(char) {
    :lowercase_letter => if is_small(char) { :small } else { :sign }
    :uppercase_letter | :titlecase_letter => if is_small(unicode.lower_char(char)) {
      :capital
    } else {
      :sign
    }
    :decimal_number => :digit
    _ if is_silent(char) => :silent
    :modifier_letter | :other_letter | :letter_number if is_of_caseless_script(char) => :caseless
    :modifier_letter | :other_letter | :letter_number | :other_number => :sign
    :nonspacing_mark | :spacing_mark => :mark
    else => :punctuation
  }
}

// These three are asked of every letter, and rule most out more quickly than `kind_of` does.

pub fn is_capital(char: Char) -> Bool {
  claim result == (kind_of(char) is :capital)

  unicode.category(char) is :uppercase_letter | :titlecase_letter and kind_of(char) is :capital
}

pub fn is_mark(char: Char) -> Bool {
  claim result == (kind_of(char) is :mark)

  unicode.category(char) is :nonspacing_mark | :spacing_mark and not is_silent(char)
}

pub fn is_digit(char: Char) -> Bool {
  claim result == (kind_of(char) is :digit)

  unicode.category(char) is :decimal_number
}

// These two differ only if the last digit has a mark on it. Users see that difference: such a digit
// brings no filler before a number, but shortening still keeps it apart from the next number.

pub fn ends_in_unmarked_digit(text: Str) -> Bool {
  text.chars.last() is some(last) and is_digit(last)
}

pub fn ends_in_digit_ignoring_marks(text: Str) -> Bool {
  text.char_list().last_where(char => not is_mark(char)) is some(last) and is_digit(last)
}

// This is `unicode.is_letter`, put in a way that lets a proof relate it to `kind_of`.
pub fn is_letter(char: Char) -> Bool {
  match unicode.category(char) {
    :uppercase_letter | :lowercase_letter | :titlecase_letter => true
    :modifier_letter | :other_letter => true
    else => false
  }
}

// Returns a letter as it's written in a word that's all in capitals.
pub fn to_upper(char: Char) -> Char {
  claim kind_of(result) == kind_of(to_capital(char)) and not is_half_capital(result)
  claim without_case(result) == without_case(char)

  to_capital(if is_half_capital(char) { to_lower(char) } else { char })
}

// Returns a letter as it's written at the start of a capitalized word.
pub fn to_capital(char: Char) -> Char {
  claim if kind_of(char) is :small { kind_of(result) is :capital } else { result == char }
  claim (kind_of(result) is :digit) == (kind_of(char) is :digit)
  claim without_case(result) == without_case(char)

  if kind_of(char) is :small { capital_of(char) } else { char }
}

pub fn to_lower(char: Char) -> Char {
  claim if kind_of(char) is :capital { kind_of(result) is :small } else { result == char }
  claim (kind_of(result) is :digit) == (kind_of(char) is :digit)
  claim without_case(result) == without_case(char)

  if is_capital(char) { unicode.lower_char(char) } else { char }
}

// Returns the same character for every case of a letter, such as Σ for σ, ς and Σ.
pub fn without_case(char: Char) -> Char {
  claim is_case_of(result, char) or is_case_of(result, unicode.lower_char(char))
  claim (kind_of(result) is :digit) == (kind_of(char) is :digit)

  to_capital(to_lower(char))
}

// These are two letters in one character, such as ǅ, whose capital is Ǆ.
pub fn is_half_capital(char: Char) -> Bool {
  unicode.category(char) is :titlecase_letter and kind_of(char) is :capital
}

// A letter has case only if its capital survives a trip to lower case and back. Any other would
// drift from one conversion to the next, or stay small in the middle of a word in capitals.
fn is_small(char: Char) -> Bool {
  capital = capital_of(char)
  small = unicode.lower_char(capital)
  unicode.category(char) is :lowercase_letter
    and unicode.category(capital) is :uppercase_letter
    and unicode.category(small) is :lowercase_letter
    and capital_of(small) == capital
}

fn is_of_caseless_script(char: Char) -> Bool {
  match unicode.script(char) {
    :latin | :greek | :cyrillic | :armenian | :georgian | :coptic | :glagolitic => false
    :adlam | :beria_erfe | :cherokee | :deseret | :garay | :medefaidrin => false
    :old_hungarian | :osage | :vithkuqi | :warang_citi => false
    :common => is_shared_by_caseless_scripts(char)
    else => true
  }
}

// Unicode gives a letter no script if several share it. Most such are signs, like the ʻ of Hawaiʻi.
table is_shared_by_caseless_scripts(char: Char) -> Bool {
  '\u{640}'               => true  // Arabic's joining stroke
  '\u{1ce9}'..='\u{1cfa}' => true  // Vedic letters
  '\u{3006}'..='\u{30fc}' => true  // Japanese length and repeat marks, such as ー
  '\u{a9cf}'              => true  // The Javanese repeat mark
  '\u{ff70}'..='\u{ff9f}' => true  // Japanese length and voicing marks, at half width
  else                    => false
}

fn capital_of(char: Char) -> Char {
  match char {
    // The usual SS would turn one letter into two, and so change the word.
    'ß' => 'ẞ'
    // The micro sign's usual capital is Greek, and makes micrograms look like milligrams.
    '\u{b5}' => char
    else => unicode.upper_char(char)
  }
}

// These are apostrophes, and invisible characters such as a soft hyphen or a byte order mark.
fn is_silent(char: Char) -> Bool { is_apostrophe(char) or unicode.is_default_ignorable(char) }

pub fn is_apostrophe(char: Char) -> Bool { char is '\'' | '’' }

// The claims are written in terms of these definitions, which are never compiled.

// This asks Unicode and not `kind_of`, so that a category can't be dropped from both at once.
// It's every letter, mark and number, apart from the invisible ones and the marks that enclose.
pub spec fn is_letter_or_digit(char: Char) -> Bool {
  match unicode.category(char) {
    :uppercase_letter | :lowercase_letter | :titlecase_letter | :decimal_number => true
    :modifier_letter | :other_letter => not unicode.is_default_ignorable(char)
    :nonspacing_mark | :spacing_mark => not unicode.is_default_ignorable(char)
    :letter_number | :other_number => not unicode.is_default_ignorable(char)
    else => false
  }
}

spec fn is_case_of(other: Char, char: Char) -> Bool {
  other == char or other == unicode.upper_char(char) or (char == 'ß' and other == 'ẞ')
}

pub spec fn letters_and_digits(name: [Char]) -> [Char] {
  name.filter(char => is_letter_or_digit(char))
}

// What a conversion has to preserve: a name's letters and digits, in order, apart from their case.
pub spec fn essence(name: [Char]) -> [Char] {
  letters_and_digits(name).map(char => without_case(char))
}
