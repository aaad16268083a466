// Shortening keeps a name's numbers (rule 13 in NOTES.md). This draws headings that have numbers
// anywhere in them, and knows its answers without a model.

import name_case { Converter, DigitRule, Namer, Style }
import ./models/model { is_digit }

table Word | spelling: Str {
  short    | "of"
  medium   | "Sales"
  long     | "Estimated"
  longest  | "Schifffahrtsgesellschaft"
  caseless | "客室"
  digit    | "2"
  year     | "2024"
  arabic   | "٣"
  quarter  | "Q3"
  acronym  | "2FA"
}

type Heading = List<Word> where it.size <= 8
type Headings = List<Heading> where it.size <= 6

const styles: List<Style> = [name_case.snake, name_case.title, name_case.camel]
const limit = 30

fn name_of(heading: [Word]) -> Text {
  "Total net sales revenue " + heading.map(word => word.spelling).join(" ")
}

fn numbers_in(spelling: Str) -> List<Text> {
  runs =
    spelling.char_list().split_where(char => not is_digit(char)).map(run => Text.from_chars(run))
  runs.filter(run => not run.is_empty())
}

// The numbers never need more than this: the first word, their own words, and with no separator,
// the word after each.
fn room_for_numbers(words: [Text], style: Style) -> Int {
  var size = words[0].size
  for at in 1..words.size {
    may_part_numbers = style.separator.is_empty() and words[at - 1].chars.any(is_digit)
    if may_part_numbers or words[at].chars.any(is_digit) {
      size += style.separator.size + words[at].size
    }
  }

  size
}

test "a name alone keeps its numbers if there's room, and never gains another" (
  heading: Heading,
  digits: DigitRule,
) {
  for style in styles {
    converter = Converter(style, ["2FA"], digits)
    full = converter.convert(name_of(heading))
    kept = numbers_in(Namer(converter, limit: limit).identifiers([name_of(heading)])[0])
    expect kept == numbers_in(full).first_items(kept.size)
    if room_for_numbers(converter.words(full), style) <= limit { expect kept == numbers_in(full) }
  }
}

test "each entry of a batch keeps its numbers if there's room for them and one more" (
  headings: Headings,
  digits: DigitRule,
) {
  // A repeat gets a number before it's shortened, and a longer name may get one after.
  names = headings.map(heading => name_of(heading)).flat_map(name => [name, name, "{name} Overall"])
  for style in styles {
    converter = Converter(style, ["2FA"], digits)
    added = if style.separator.is_empty() { "Field99" } else { "_99" }
    shortened = Namer(converter, limit: limit).identifiers(names)
    for at, full in Namer(converter).identifiers(names) {
      if room_for_numbers(converter.words(full), style) + added.size > limit { continue }
      expect numbers_in(shortened[at]).first_items(numbers_in(full).size) == numbers_in(full)
    }
  }
}
