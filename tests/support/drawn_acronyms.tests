// Draws acronyms and names that mention them, and says whether one has stayed whole.

import name_case { Capitalization, Converter, Style }
import ../models/model { letters_of }

pub table Glyph | spelling: Str {
  a             | "a"
  big_a         | "A"
  big_b         | "B"
  s             | "s"
  big_s         | "S"
  one           | "1"
  two           | "2"
  caseless      | "名"
  dotted_i      | "İ"
  final_s       | "ς"
}

fn text_of(glyphs: [Glyph]) -> Text { glyphs.map(glyph => glyph.spelling).join("") }

// İ and ς don't come back from a change of case, which only an acronym with a digit allows for.
pub type AnyGlyph = Glyph where it is not :one | :dotted_i | :final_s
pub type AnyGlyphs = List<AnyGlyph> where it.size <= 3

// An acronym that may have digits, and may be in two scripts.
pub data AnyAcronym { first: AnyGlyph, rest: AnyGlyphs }

pub fn AnyAcronym.spelling(self) -> Text { @first.spelling + text_of(@rest) }

pub type OneScriptGlyph = Glyph where it is not :two | :caseless
pub type OneScriptGlyphs = List<OneScriptGlyph> where it.size <= 2

// An acronym with a digit somewhere in it.
pub data DigitAcronym { before: OneScriptGlyphs, after: OneScriptGlyphs }

pub fn DigitAcronym.spelling(self) -> Text { text_of(@before) + "2" + text_of(@after) }

// An acronym that begins with a letter, and has a letter after a digit.
pub data Numeronym { first: OneScriptGlyph, middle: DigitAcronym, last: OneScriptGlyph }

pub fn Numeronym.spelling(self) -> Text {
  [@first, @last].map(it => if it is :one { "B" } else { it.spelling }).join(@middle.spelling())
}

// An acronym that stands as a word, as it was listed or with a first capital.
pub data AcronymWord { acronym: AnyAcronym, has_first_capital: Bool }

pub fn AcronymWord.text(self) -> Text {
  listed = @acronym.spelling()
  if @has_first_capital { model.with_first_capital(listed) } else { listed }
}

pub type Casing = listed | first_capital | recased(Capitalization)

// One way to write an acronym in a name.
pub data Mention { casing: Casing, is_plural: Bool = false }

pub fn Mention.of(self, acronym: Str) -> Text {
  word = if @is_plural { "{acronym}s" } else { "{acronym}" }
  match @casing {
    :listed => word
    :first_capital => model.with_first_capital(word)
    :recased(capitalization) => model.recase(word, capitalization)
  }
}

// A part of a name that's about two acronyms.
pub type Part = one(Mention) | other(Mention) | glyph(Glyph) | digit | unlisted | gap
pub type Parts = List<Part> where it.size <= 8

pub fn name_of(parts: [Part], one: Str, other: Str) -> Text {
  parts
    .map(part => match part {
      :one(mention) => mention.of(one)
      :other(mention) => mention.of(other)
      :glyph(glyph) => "{glyph.spelling}"
      :digit => "7"
      :unlisted => "XY"
      :gap => "_"
    })
    .join("")
}

// A separator shows where a conversion has cut an acronym.
pub fn separated_style(capitalization: Capitalization) -> Style {
  Style { separator: "_", first: capitalization, later: capitalization }
}

// Whether one of the words has all of the letters `start..end`, counted across them.
pub fn is_whole(words: [Text], start: Int, end: Int) -> Bool {
  var next = 0
  for word in words {
    next += word.char_count()
    if start < next < end { return false }
  }

  true
}

// Drawn acronyms can overlap once their case has changed, and one that's then read is parted from
// its neighbours. No other break is allowed.
pub fn is_written_whole(
  converter: Converter,
  name: Str,
  known: [Text],
  start: Int,
  end: Int,
) -> Bool {
  acronyms = known.flat_map(acronym => [letters_of(acronym), letters_of("{acronym}s")])
  words = converter.convert(name).split('_').list()
  var next = 0
  for at, word in words {
    next += word.char_count()
    if start < next < end
        and not words[at..=at + 1].any(
          it => acronyms.has(letters_of(it)) or acronyms.has(letters_of(model.without_version(it)))
        ) {
      return false
    }
  }

  true
}
