// Splits names into words, and converts them among camel, snake, kebab, title and custom styles.
//
//     converter = name_case.Converter(name_case.snake)
//     converter.convert("userName")  // user_name

pub module

import ./settling { settle }
import ./style as styles
import ./words

pub type Style = styles.Style
pub type Capitalization = styles.Capitalization
pub type StyleError = styles.StyleError
pub type DigitRule = words.DigitRule

pub const camel: Style = Style { separator: "", first: :lower, later: :capitalized }
pub const pascal: Style = Style { separator: "", first: :capitalized, later: :capitalized }
pub const snake: Style = Style { separator: "_", first: :lower, later: :lower }
pub const upper_snake: Style = Style { separator: "_", first: :upper, later: :upper }
pub const kebab: Style = Style { separator: "-", first: :lower, later: :lower }
pub const title: Style = Style { separator: " ", first: :capitalized, later: :capitalized }

// Converts names to one style.
pub type Converter { style: Style, digits: DigitRule }

// Fails if the style has no stable spelling.
pub fn Converter.new(style: Style, digits: DigitRule = :with_previous) -> Converter
    fails StyleError {
  if style.refusal() is some(error) { fail error }
  Converter { style, digits }
}

// Returns the words of a name, with their case as it was.
pub fn Converter.words(self, name: Str) -> List<Text> {
  words.texts(words.split(name.char_list(), @digits))
}

// Converting the result again changes nothing. It's empty if the name has no letters or digits.
pub fn Converter.convert(self, name: Str) -> Text {
  Text.from_chars(settle(name.char_list(), @style, @digits))
}
