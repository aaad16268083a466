// A slow, plain converter, written from README.md and NOTES.md. It shares no code with the real
// one, and knows only the characters that are listed here.

import name_case { Capitalization, DigitRule, Style }

// Each small letter is above its capital. A letter that's here twice takes its first partner.
const smalls = "abcdefghijklmnopqrstuvwxyzéжσςßi"
const capitals = "ABCDEFGHIJKLMNOPQRSTUVWXYZÉЖΣΣẞİ"

fn is_capital(char: Char) -> Bool { capitals.chars.has(char) }
fn is_small(char: Char) -> Bool { smalls.chars.has(char) }
pub fn is_digit(char: Char) -> Bool { char is '0'..='9' | '٣' }
fn is_apostrophe(char: Char) -> Bool { char is '\'' | '’' }
fn is_caseless(char: Char) -> Bool { char is '名' | 'ー' }
fn has_case(char: Char) -> Bool { is_capital(char) or is_small(char) }
fn is_mark(char: Char) -> Bool { char == '\u{301}' }
fn is_invisible(char: Char) -> Bool { char == '\u{ad}' }

pub fn is_word_char(char: Char) -> Bool {
  is_capital(char)
    or is_small(char)
    or is_digit(char)
    or is_mark(char)
    or is_caseless(char)
    or char == '²'
}

fn translate(text: Str, from: Str, to: Str) -> Text {
  (keys, values) = (from.char_list(), to.char_list())
  Text.from_chars(text.chars.map(char => if keys.find(char) is some(at) {
    values[at]
  } else {
    char
  }))
}

fn upper(text: Str) -> Text { translate(text, smalls, capitals) }
fn lower(text: Str) -> Text { translate(text, capitals, smalls) }

pub fn letters_of(name: Str) -> List<Char> { upper(lower(name)).chars.filter(is_word_char) }

pub fn is_number(text: Str) -> Bool { text.chars.all(is_digit) }

pub fn leading_digits(text: Str) -> Text {
  text.first_chars(text.char_list().find_where(char => not is_digit(char)) else text.size)
}

pub fn without_version(word: Str) -> Str {
  word.first_chars((word.char_list().find_last_where(char => not is_digit(char)) else -1) + 1)
}

pub fn starts_with_capital(text: Str) -> Bool { text.first_chars(1).chars.any(is_capital) }

pub fn ends_in_capital(text: Str) -> Bool { text.chars.last() is some(last) and is_capital(last) }

pub fn with_first_capital(word: Str) -> Text {
  first = word.first_chars(1)
  upper(first) + word[first.size..]
}

pub fn recase(word: Str, capitalization: Capitalization) -> Text {
  match capitalization {
    :lower => lower(word)
    :upper => upper(word)
    :capitalized => with_first_capital(lower(word))
  }
}

// The parts still have their apostrophes.
pub fn parts_between_punctuation(name: Str) -> List<Text> {
  visible = name.chars.filter(char => not is_invisible(char))
  parts = visible.split_where(char => not is_word_char(char) and not is_apostrophe(char))
  parts.map(part => Text.from_chars(part))
}

pub fn words(name: Str, digits: DigitRule) -> List<Text> {
  chars = " {name} ".chars.filter(char => not is_invisible(char))
  var spaced = ""
  for at in 1..chars.size - 1 {
    char = chars[at]
    if is_apostrophe(char) { continue }
    if is_mark(char) {
      spaced.push_char(char)
      continue
    }

    before = chars[..at].last_where(it => not is_apostrophe(it) and not is_mark(it)) else ' '
    after = chars[at + 1..].first_where(it => not is_mark(it)) else ' '
    if is_capital(char) and (is_small(before) or is_small(after)) { spaced.add(" ") }
    if is_caseless(before) and has_case(char) { spaced.add(" ") }
    if has_case(before) and is_caseless(char) { spaced.add(" ") }
    if is_digit(char) and not is_digit(before) and digits is :with_next | :own_word {
      spaced.add(" ")
    }

    if is_digit(before) and not is_digit(char) and digits is :with_previous | :own_word {
      spaced.add(" ")
    }

    spaced.push_char(if is_word_char(char) { char } else { ' ' })
  }

  spaced.words().map(word => "{word}")
}

pub fn write(take words: List<Text>, style: Style) -> Text {
  for at, edit word in words {
    word = recase(word, if at == 0 { style.first } else { style.later })
  }

  words.join(style.separator)
}

pub fn convert(name: Str, style: Style, digits: DigitRule) -> Text {
  written = write(words(name, digits), style)
  if written == name { written } else { convert(written, style, digits) }
}
