import unicode

fn all_are(text: Str, kind: Kind) -> Bool { text.char_list().all(char => kind_of(char) == kind) }

test "each character has its kind" {
  expect all_are("AZÉЖΣİẞǅ", :capital)
  expect all_are("azéжσςıß", :small)
  expect all_are("名אक한ー々〇", :caseless)
  expect all_are("ﬁŉ²º\u{b5}ʻⅧᾳᾼ", :sign)
  expect all_are("\u{301}\u{345}\u{93f}\u{3099}", :mark)
  expect all_are("09٣", :digit)
  expect all_are("'’\u{ad}\u{feff}\u{fe0f}\u{3164}", :silent)
  expect all_are("_- .$/\n\u{0}\u{a0}—🙂Ⓐ‘\u{20e3}\u{e000}", :punctuation)
}

test "case changes one letter at a time" {
  chars = "aZéÉßẞςİı名1".char_list()
  expect Text.from_chars(chars.map(to_upper)) == "AZÉÉẞẞΣİI名1"
  expect Text.from_chars(chars.map(to_lower)) == "azééßßςiı名1"
}

test "every cased letter in Unicode has a partner of the other case" {
  for code in 0..0x2_0000 {
    char = Char.of(u32(code)) else continue
    if kind_of(char) is :small { expect kind_of(to_upper(char)) is :capital }
    if kind_of(char) is :capital { expect kind_of(to_lower(char)) is :small }
    expect without_case(to_upper(char)) == without_case(to_lower(char))
  }
}

fn every_char() -> List<Char> {
  var chars = List<Char>()
  for code in 0..=0x10_ffff {
    if Char.of(u32(code)) is some(char) { chars.push(char) }
  }

  chars
}

test "all of Unicode is kept or dropped as README.md says" {
  set_time_limit(120s)
  for char in every_char() {
    label = unicode.category(char).label
    if char is '\'' | '’' or unicode.is_default_ignorable(char) {
      expect kind_of(char) is :silent
    } else if label[0] is 'L' | 'M' | 'N' and label != "Me" {
      expect kind_of(char).is_kept()
    } else {
      expect kind_of(char) is :punctuation
    }
  }
}

// The proofs ignore whatever `without_case` does, so it mustn't confuse two different letters.
test "a change of case never makes a different letter" {
  set_time_limit(120s)
  for char in every_char() {
    // Unicode folds these two only in Turkish, and we pair them with the plain i and I.
    if char is 'İ' | 'ı' {
      expect without_case(char) == 'I'
      continue
    }

    for recased in [to_upper(char), to_capital(char), to_lower(char), without_case(char)] {
      expect unicode.fold_char(recased) == unicode.fold_char(char)
    }
  }
}

// A letter of another script could look like anything.
test "a change of case never takes a character into another script" {
  set_time_limit(120s)
  for char in every_char() {
    for recased in [to_upper(char), to_capital(char), to_lower(char)] {
      expect (char, unicode.script(recased)) == (char, unicode.script(char))
    }
  }
}

test "every letter that Unicode pairs with one of the other case has case, but the micro sign" {
  set_time_limit(120s)
  for char in every_char() {
    if char == '\u{b5}' { continue }
    (upper, lower) = (unicode.upper_char(char), unicode.lower_char(char))
    if unicode.category(char) is :lowercase_letter
        and unicode.category(upper) is :uppercase_letter {
      expect kind_of(char) is :small and to_upper(char) == upper
    }

    if unicode.category(char) is :uppercase_letter and lower != char {
      expect kind_of(char) is :capital and to_lower(char) == lower
    }
  }
}

test "a letter is whatever Unicode calls one" {
  for code in 0..=0x10ffff {
    char = Char.of(u32(code)) else continue
    expect is_letter(char) == unicode.is_letter(char)
  }
}
