// Accents that are written as separate marks, which move no word break (rule 8 in NOTES.md). The
// drawn test knows its answers without a model.

import name_case { Converter, DigitRule, Style, camel, kebab, snake, title, upper_snake }
import ./support/names { common_acronyms }

test "vowel signs, length marks and accents stay in their words" {
  expect Converter(snake).convert("किताब घर") == "किताब_घर"
  expect Converter(kebab).convert("ユーザー ID") == "ユーザー-id"
  expect Converter(upper_snake).convert("cafe\u{301} m²") == "CAFE\u{301}_M²"
}

test "an accent that's a separate mark breaks as the accented letter does" {
  expect Converter(snake).convert("cafe\u{301}ID") == "cafe\u{301}_id"
  expect Converter(snake).convert("XMLE\u{301}cole") == "xml_e\u{301}cole"
  expect Converter(snake).convert("VIE\u{323}\u{302}T_Vie\u{323}\u{302}VN")
    == "vie\u{323}\u{302}t_vie\u{323}\u{302}_vn"
  expect Converter(snake).convert("CAFE\u{301}'s") == "cafe\u{301}s"
  expect Converter(snake, ["K8s"]).convert("E\u{301}K8s") == "e\u{301}_k8s"
}

test "a mark stays with the digit that it's on" {
  expect Converter(snake).convert("x1\u{305}2\u{305}y") == "x1\u{305}2\u{305}_y"
  expect Converter(snake, common_acronyms).convert("OAuth2\u{305}Key") == "oauth2\u{305}_key"
  expect Converter(title, common_acronyms).convert("OAuth2\u{305}Key") == "Oauth2\u{305} Key"
  expect Converter(snake, ["2FA"]).convert("x1\u{305}2FA") == "x1\u{305}2_fa"
}

test "a mark that encloses is punctuation" {
  expect Converter(snake).convert("a\u{20e3}b") == "a_b"
}

test "a mark after punctuation is on no letter" {
  expect Converter(snake).convert("a_\u{301}B") == "a_\u{301}b"
  expect Converter(camel).convert("a1_\u{301}b") == "a1\u{301}B"
}

test "with no separator, such a mark lands on the letter before, and the name still settles" {
  expect Converter(camel).convert("名_\u{301}b") == "名\u{301}B"
  expect Converter(camel).convert("名_\u{301}b_c") == "名\u{301}Bc"
}

// No acronym is made of these letters, so a mark is never on one.
table Piece  | spelling: Str | takes_marks: Bool {
  small      | "e"           | true
  capital    | "E"           | true
  caseless   | "カ"          | true
  sign       | "º"           | true
  digit      | "7"           | true
  apostrophe | "'"           | false
  gap        | "_"           | false
  id         | "ID"          | false
  plural     | "IDs"         | false
  k8s        | "K8s"         | false
  two_step   | "2FA"         | false
}

// These are of each kind that's kept: above, below, and with a width of its own.
table Mark  | spelling: Str {
  acute     | "\u{301}"
  dot_below | "\u{323}"
  visarga   | "\u{903}"
}

type Marks = List<Mark> where it.size <= 3
type Pieces = List<(Piece, Marks)> where it.size <= 12

fn without_marks(text: Str) -> Text {
  Text.from_chars(text.chars.filter(char => Mark.all.all(mark => mark.spelling != "{char}")))
}

const styles: List<Style> = [
  name_case.camel,
  name_case.pascal,
  name_case.snake,
  Style { separator: "", first: :upper, later: :capitalized },
]

test "putting marks on letters never changes where a name's words break" (
  pieces: Pieces,
  digits: DigitRule,
) {
  name = pieces
    .map(((piece, marks)) => if piece.takes_marks {
      piece.spelling + marks.map(mark => mark.spelling).join("")
    } else {
      "{piece.spelling}"
    })
    .join("")

  has_marked_digit = pieces.any(((piece, marks)) => piece is :digit and not marks.is_empty())
  known: List<Text> = each([], ["ID", "K8s", "2FA"])
  for style in styles {
    converter = Converter(style, known, digits)
    words = converter.words(name)
    expect words.map(without_marks) == converter.words(without_marks(name))
    expect words.all(word => without_marks(word.first_chars(1)) != "")

    // A digit may be an acronym's version, and with a mark that word is spelled as an ordinary one.
    if has_marked_digit and not known.is_empty() { continue }
    expect without_marks(converter.convert(name)) == converter.convert(without_marks(name))
  }
}
