// A slow, plain converter, written from README.md and NOTES.md. It shares no code with the real
// one, and knows only the characters that are listed here.

import name_case { Capitalization, DigitRule, Style }

// Each small letter is above its capital. A capital becomes the first small letter that has it.
const smalls = "abcdefghijklmnopqrstuvwxyzéжσςß"
const capitals = "ABCDEFGHIJKLMNOPQRSTUVWXYZÉЖΣΣẞ"

fn is_capital(char: Char) -> Bool { capitals.chars.has(char) }
fn is_small(char: Char) -> Bool { smalls.chars.has(char) }
fn is_digit(char: Char) -> Bool { char is '0'..='9' | '٣' }
fn is_silent(char: Char) -> Bool { char is '\'' | '’' | '\u{ad}' }

pub fn is_word_char(char: Char) -> Bool {
  is_capital(char) or is_small(char) or is_digit(char) or char is '名' | 'ー' | '\u{301}'
}

fn translate(text: Str, from: Str, to: Str) -> Text {
  (keys, values) = (from.char_list(), to.char_list())
  Text.from_chars(text.chars.map(char => if keys.find(char) is some(at) {
    values[at]
  } else {
    char
  }))
}

fn upper(text: Str) -> Text { translate(text, smalls, capitals) }
fn lower(text: Str) -> Text { translate(text, capitals, smalls) }

pub fn letters_of(name: Str) -> List<Char> { upper(name).chars.filter(is_word_char) }

pub fn is_number(text: Str) -> Bool { text.chars.all(is_digit) }

pub fn recase(word: Str, capitalization: Capitalization) -> Text {
  match capitalization {
    :lower => lower(word)
    :upper => upper(word)
    :capitalized => {
      first = word.first_chars(1)
      upper(first) + lower(word[first.size..])
    }
  }
}

pub fn words(name: Str, digits: DigitRule) -> List<Text> {
  chars = " {name} ".chars.filter(char => not is_silent(char))
  var spaced = ""
  for at in 1..chars.size - 1 {
    (before, char, after) = (chars[at - 1], chars[at], chars[at + 1])
    if is_capital(char) and (is_small(before) or is_small(after)) { spaced.add(" ") }
    if is_digit(char) and not is_digit(before) and digits is :with_next | :own_word {
      spaced.add(" ")
    }

    if is_digit(before) and not is_digit(char) and digits is :with_previous | :own_word {
      spaced.add(" ")
    }

    spaced.push_char(if is_word_char(char) { char } else { ' ' })
  }

  spaced.words().map(word => "{word}")
}

pub fn convert(name: Str, style: Style, digits: DigitRule) -> Text {
  var recased = words(name, digits)
  for at, edit word in recased {
    word = recase(word, if at == 0 { style.first } else { style.later })
  }

  written = recased.join(style.separator)
  if written == name { written } else { convert(written, style, digits) }
}
