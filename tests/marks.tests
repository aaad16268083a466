// Tries accents that are written as separate marks. This knows its answers without a model.

import name_case { Converter, DigitRule, Style }

// No acronym is made of these letters, so a mark is never on one.
table Piece  | spelling: Str | takes_marks: Bool {
  small      | "e"           | true
  capital    | "E"           | true
  caseless   | "カ"          | true
  sign       | "º"           | true
  digit      | "7"           | true
  apostrophe | "'"           | false
  gap        | "_"           | false
  id         | "ID"          | false
  plural     | "IDs"         | false
  k8s        | "K8s"         | false
  two_step   | "2FA"         | false
}

// These are of each kind that's kept: above, below, and with a width of its own.
table Mark  | spelling: Str {
  acute     | "\u{301}"
  dot_below | "\u{323}"
  visarga   | "\u{903}"
}

type Marks = List<Mark> where it.size <= 3
type Pieces = List<(Piece, Marks)> where it.size <= 12

fn without_marks(text: Str) -> Text {
  Text.from_chars(text.chars.filter(char => Mark.all.all(mark => mark.spelling != "{char}")))
}

const styles: List<Style> = [
  name_case.camel,
  name_case.pascal,
  name_case.snake,
  Style { separator: "", first: :upper, later: :capitalized },
]

test "putting marks on letters never changes where a name's words break" (
  pieces: Pieces,
  digits: DigitRule,
) {
  name = pieces
    .map(((piece, marks)) => if piece.takes_marks {
      piece.spelling + marks.map(mark => mark.spelling).join("")
    } else {
      "{piece.spelling}"
    })
    .join("")

  has_marked_digit = pieces.any(((piece, marks)) => piece is :digit and not marks.is_empty())
  known: List<Text> = each([], ["ID", "K8s", "2FA"])
  for style in styles {
    converter = Converter(style, known, digits)
    words = converter.words(name)
    expect words.map(without_marks) == converter.words(without_marks(name))
    expect words.all(word => without_marks(word.first_chars(1)) != "")

    // A digit may be an acronym's version, and with a mark that word is spelled as an ordinary one.
    if has_marked_digit and not known.is_empty() { continue }
    expect without_marks(converter.convert(name)) == converter.convert(without_marks(name))
  }
}
