// Draws acronyms of any shape, and sees that nothing cuts them. This knows its answers without a
// model.

import name_case { Capitalization, Converter, DigitRule, Style }
import ./models/model { letters_of }

table Glyph | spelling: Str {
  a         | "a"
  big_a     | "A"
  big_b     | "B"
  s         | "s"
  big_s     | "S"
  two       | "2"
  caseless  | "名"
}

type Glyphs = List<Glyph> where it.size <= 3

data Shape { first: Glyph, rest: Glyphs }

fn Shape.spelling(self) -> Text {
  @first.spelling + @rest.map(glyph => glyph.spelling).join("")
}

type Form = listed | first_capital | plural | recased(Capitalization)

fn Form.of(self, acronym: Str) -> Text {
  match self {
    :listed => acronym
    :first_capital => model.with_first_capital(acronym)
    :plural => "{acronym}s"
    :recased(capitalization) => model.recase(acronym, capitalization)
  }
}

const forms: List<Form> = [
  :listed,
  :first_capital,
  :plural,
  :recased(:lower),
  :recased(:upper),
  :recased(:capitalized),
]

type Part = one(Form) | other(Form) | glyph(Glyph) | digit | unlisted | gap
type Parts = List<Part> where it.size <= 8

fn name_of(parts: [Part], one: Str, other: Str) -> Text {
  parts
    .map(part => match part {
      :one(form) => form.of(one)
      :other(form) => form.of(other)
      :glyph(glyph) => "{glyph.spelling}"
      :digit => "7"
      :unlisted => "XY"
      :gap => "_"
    })
    .join("")
}

fn style_of(capitalization: Capitalization) -> Style {
  Style { separator: "_", first: capitalization, later: capitalization }
}

// Whether one of the words has all of the letters `start..end`, counted across them.
fn is_whole(words: [Text], start: Int, end: Int) -> Bool {
  var next = 0
  for word in words {
    next += word.char_count()
    if start < next < end { return false }
  }

  true
}

// Drawn acronyms can overlap once their case has changed, and one that's then read is parted from
// its neighbours. No other break is allowed.
fn is_written_whole(converter: Converter, name: Str, known: [Text], start: Int, end: Int) -> Bool {
  acronyms = known.flat_map(acronym => [letters_of(acronym), letters_of("{acronym}s")])
  words = converter.convert(name).split('_').list()
  var next = 0
  for at, word in words {
    next += word.char_count()
    if start < next < end
        and not words[at..=at + 1].any(
          it => acronyms.has(letters_of(it)) or acronyms.has(letters_of(model.without_version(it)))
        ) {
      return false
    }
  }

  true
}

// Returns where each acronym starts and ends that's one of the words, apart from any version.
fn acronyms_among(words: [Text], known: [Text]) -> List<(Int, Int)> {
  spellings = known.flat_map(acronym => forms.map(form => form.of(acronym)))
  var spans = List<(Int, Int)>(), start = 0
  for word in words {
    if [word[..], model.without_version(word)].first_where(it => spellings.has(it)) is some(found) {
      // In capitals, the change of script parts this s, whatever the digit rule is.
      is_parted =
        found.ends_with("名s") and not known.any(it => letters_of(it) == letters_of(found))
      spans.push((start, start + found.char_count() - if is_parted { 1 } else { 0 }))
    }

    start += word.char_count()
  }

  spans
}

// Each rewriting parts just the last of several plurals that run on into digits. The name may then
// be settled without its acronyms, where a change of script can cut one. That's the second
// exception to rule 7 in NOTES.md.
fn may_not_settle(name: Str, digits: DigitRule) -> Bool {
  digits is :inside_word and model.recase(name, :upper).count("S2") >= 2
}

test "an acronym that the default digit rule finds is cut by no other" (
  one: Shape,
  other: Shape,
  parts: Parts,
) {
  set_time_limit(120s)
  var known: List<Text> = [one.spelling(), other.spelling()]
  known.dedup_by(acronym => letters_of(acronym))
  name = name_of(parts, one.spelling(), other.spelling())
  style = style_of(each(Capitalization.all))
  usual = Converter(style, known)
  for digits in DigitRule.all {
    converter = Converter(style, known, digits)
    for (start, end) in acronyms_among(usual.words(name), known) {
      expect is_whole(converter.words(name), start, end)
      if may_not_settle(name, digits) and letters_of(name)[start..end].has('名') { continue }
      expect is_written_whole(converter, name, known, start, end)
    }
  }
}

// An acronym that stands as a word, as it was listed or with a first capital.
data Mention { shape: Shape, has_first_capital: Bool }

fn Mention.word(self) -> Text {
  if @has_first_capital { model.with_first_capital(@shape.spelling()) } else { @shape.spelling() }
}

fn lower(text: Str) -> Text { model.recase(text, :lower) }

test "an ending joins its acronym, or is a word of its own if the joined word would be cut" (
  mention: Mention,
  digits: DigitRule,
) {
  converter = Converter(name_case.snake, [mention.shape.spelling()], digits)
  (word, ending) = (mention.word(), each("d", "nin"))
  joined = lower(word + ending)
  stays_joined = Converter(name_case.snake, digits: digits).convert(joined) == joined
    and not (digits is :with_next and model.is_number(word))
  expect converter.convert("my {word}{each("'", "’")}{ending} fee")
    == if stays_joined { "my_{joined}_fee" } else { "my_{lower(word)}_{ending}_fee" }
}

test "nothing after an apostrophe cuts the acronym before it" (
  mention: Mention,
  ending: Shape,
  digits: DigitRule,
) {
  known: List<Text> = [mention.shape.spelling()]
  converter = Converter(style_of(each(Capitalization.all)), known, digits)
  name = "{mention.word()}'{ending.spelling()}"
  expect is_whole(converter.words(name), 0, mention.word().char_count())
  expect is_written_whole(converter, name, known, 0, mention.word().char_count())
}

test "a plural's s never cuts its acronym" (mention: Mention, digits: DigitRule) {
  converter = Converter(style_of(each(Capitalization.all)), [mention.shape.spelling()], digits)
  word = mention.word()
  before = if model.starts_with_capital(word) { each("my", "my ") } else { "my " }
  name = "{before}{word}s{each("Sold", " sold")}"
  expect converter.words(name)[..2] == ["my", "{word}s"].map(it => "{it}")
  written = converter.convert(name).split('_').map(it => "{it}")
  expect is_whole(written, 2, 2 + word.char_count())
}
