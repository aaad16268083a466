// Tries acronyms of every shape that has a digit. These tests know their answers without a model.

import name_case { Capitalization, Converter, DigitRule, Style }
import ./models/model { letters_of }

// The last two don't come back from a change of case.
table Glyph | spelling: Str {
  a         | "a"
  big_a     | "A"
  big_b     | "B"
  s         | "s"
  big_s     | "S"
  one       | "1"
  dotted_i  | "İ"
  final_s   | "ς"
}

type Glyphs = List<Glyph> where it.size <= 2

// An acronym with a digit somewhere in it.
data Shape { before: Glyphs, after: Glyphs }

fn Shape.spelling(self) -> Text { text_of(@before) + "2" + text_of(@after) }

fn text_of(glyphs: [Glyph]) -> Text { glyphs.map(glyph => glyph.spelling).join("") }

// One way to write an acronym. It's as it was listed if there's no capitalization.
data Mention { capitalization: Capitalization?, is_plural: Bool }

fn Mention.of(self, acronym: Str) -> Text {
  word = if @is_plural { "{acronym}s" } else { "{acronym}" }
  if @capitalization is some(capitalization) { model.recase(word, capitalization) } else { word }
}

fn style_of(capitalization: Capitalization) -> Style {
  Style { separator: "_", first: capitalization, later: capitalization }
}

test "an acronym or its plural is one word, in any case and under every digit rule" (
  shape: Shape,
  mention: Mention,
) {
  converter = Converter(style_of(each(Capitalization.all)), [shape.spelling()], each(DigitRule.all))
  word = mention.of(shape.spelling())
  once = converter.convert("my_{word}_3")
  expect once.split('_').map(letters_of) == ["my", word[..], "3"].map(letters_of)

  next = Converter(style_of(each(Capitalization.all)), [shape.spelling()], :own_word)
  expect next.convert(once).split('_').map(letters_of) == once.split('_').map(letters_of)
}

type Part = one(Mention) | other(Mention) | glyph(Glyph) | gap
type Parts = List<Part> where it.size <= 8

// Returns where each word starts and ends, counted in letters.
fn spans_of(words: [Text]) -> List<(Int, Int)> {
  var spans = List<(Int, Int)>(), start = 0
  for word in words {
    spans.push((start, start + word.char_count()))
    start += word.char_count()
  }

  spans
}

test "an acronym or a plural that was a word of the name is never cut" (
  one: Shape,
  other: Shape,
  parts: Parts,
) {
  var known: List<Text> = [one.spelling(), other.spelling(), "AB"]
  known.dedup_by(acronym => letters_of(acronym))
  whole = known[..known.size - 1].flat_map(it => [letters_of(it), letters_of("{it}s")])
  name = parts
    .map(part => match part {
      :one(mention) => mention.of(one.spelling())
      :other(mention) => mention.of(other.spelling())
      :glyph(glyph) => "{glyph.spelling}"
      :gap => "_"
    })
    .join("")

  digits = each(DigitRule.all)
  converter = Converter(style_of(each(Capitalization.all)), known, digits)
  words = converter.words(name)
  written = spans_of(converter.convert(name).split('_').map(word => "{word}"))
  for at, span in spans_of(words) {
    if not whole.has(letters_of(words[at])) { continue }

    // Under this rule, a name that's in the style may be left as it is, with no new separator.
    if digits is :inside_word {
      expect written.any(((start, end)) => start <= span.0 and span.1 <= end)
    } else {
      expect written.has(span)
    }
  }
}

// An acronym that begins with a letter, and has a letter after a digit.
data Numeronym { first: Glyph, middle: Shape, last: Glyph }

fn Numeronym.spelling(self) -> Text {
  [@first, @last].map(it => if it is :one { "B" } else { it.spelling }).join(@middle.spelling())
}

test "an acronym with a letter after a digit is a word of its own after any capitals" (
  numeronym: Numeronym,
  digits: DigitRule,
) {
  acronym = numeronym.spelling()
  spelled = model.with_first_capital(acronym)
  converter = Converter(name_case.camel, [acronym], digits)
  expect converter.convert("is_x_{acronym}_pod") == "isX{spelled}Pod"

  capitals = each("X", "XYZ", "ÉЖ")
  word = each(spelled, "{spelled}s", model.recase(acronym, :upper))
  expect converter.words("{capitals}{word}Pod") == [capitals, word[..], "Pod"].map(it => "{it}")
}
