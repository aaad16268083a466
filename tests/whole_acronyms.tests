// Draws acronyms of any shape, and sees that nothing cuts them. This knows its answers without a
// model.

import name_case { Capitalization, Converter, DigitRule }
import ./models/model { letters_of }
import ./support/drawn_acronyms {
  AcronymWord, AnyAcronym, Mention, Parts, name_of, separated_style,
}

// Whether one of the words has all of the letters `start..end`, counted across them.
fn is_whole(words: [Text], start: Int, end: Int) -> Bool {
  var next = 0
  for word in words {
    next += word.char_count()
    if start < next < end { return false }
  }

  true
}

// Drawn acronyms can overlap once their case has changed, and one that's then read is parted from
// its neighbours. No other break is allowed.
fn is_written_whole(converter: Converter, name: Str, known: [Text], start: Int, end: Int) -> Bool {
  acronyms = known.flat_map(acronym => [letters_of(acronym), letters_of("{acronym}s")])
  words = converter.convert(name).split('_').list()
  var next = 0
  for at, word in words {
    next += word.char_count()
    if start < next < end
        and not words[at..=at + 1].any(
          it => acronyms.has(letters_of(it)) or acronyms.has(letters_of(model.without_version(it)))
        ) {
      return false
    }
  }

  true
}

// Any acronym is recognized in these, whether or not it has a digit.
const usual_mentions: List<Mention> = [
  Mention { casing: :listed },
  Mention { casing: :first_capital },
  Mention { casing: :listed, is_plural: true },
  Mention { casing: :recased(:lower) },
  Mention { casing: :recased(:upper) },
  Mention { casing: :recased(:capitalized) },
]

// Returns where each acronym starts and ends that's one of the words, apart from any version.
fn acronyms_among(words: [Text], known: [Text]) -> List<(Int, Int)> {
  spellings = known.flat_map(acronym => usual_mentions.map(mention => mention.of(acronym)))
  var spans = List<(Int, Int)>(), start = 0
  for word in words {
    if [word[..], model.without_version(word)].first_where(it => spellings.has(it)) is some(found) {
      // In capitals, the change of script parts this s, whatever the digit rule is.
      is_parted =
        found.ends_with("名s") and not known.any(it => letters_of(it) == letters_of(found))
      spans.push((start, start + found.char_count() - if is_parted { 1 } else { 0 }))
    }

    start += word.char_count()
  }

  spans
}

// Each rewriting parts just the last of several plurals that run on into digits. The name may then
// be settled without its acronyms, where a change of script can cut one. That's the second
// exception to rule 7 in NOTES.md.
fn may_not_settle(name: Str, digits: DigitRule) -> Bool {
  digits is :inside_word and model.recase(name, :upper).count("S2") >= 2
}

test "an acronym that the default digit rule finds is cut by no other" (
  one: AnyAcronym,
  other: AnyAcronym,
  parts: Parts,
) {
  set_time_limit(120s)
  var known: List<Text> = [one.spelling(), other.spelling()]
  known.dedup_by(acronym => letters_of(acronym))
  name = name_of(parts, one.spelling(), other.spelling())
  style = separated_style(each(Capitalization.all))
  usual = Converter(style, known)
  for digits in DigitRule.all {
    converter = Converter(style, known, digits)
    for (start, end) in acronyms_among(usual.words(name), known) {
      expect is_whole(converter.words(name), start, end)
      if may_not_settle(name, digits) and letters_of(name)[start..end].has('名') { continue }
      expect is_written_whole(converter, name, known, start, end)
    }
  }
}

fn lower(text: Str) -> Text { model.recase(text, :lower) }

test "an ending joins its acronym, or is a word of its own if the joined word would be cut" (
  drawn: AcronymWord,
  digits: DigitRule,
) {
  converter = Converter(name_case.snake, [drawn.acronym.spelling()], digits)
  (word, ending) = (drawn.text(), each("d", "nin"))
  joined = lower(word + ending)
  stays_joined = Converter(name_case.snake, digits: digits).convert(joined) == joined
    and not (digits is :with_next and model.is_number(word))
  expect converter.convert("my {word}{each("'", "’")}{ending} fee")
    == if stays_joined { "my_{joined}_fee" } else { "my_{lower(word)}_{ending}_fee" }
}

test "nothing after an apostrophe cuts the acronym before it" (
  drawn: AcronymWord,
  ending: AnyAcronym,
  digits: DigitRule,
) {
  known: List<Text> = [drawn.acronym.spelling()]
  converter = Converter(separated_style(each(Capitalization.all)), known, digits)
  name = "{drawn.text()}'{ending.spelling()}"
  expect is_whole(converter.words(name), 0, drawn.text().char_count())
  expect is_written_whole(converter, name, known, 0, drawn.text().char_count())
}

test "a plural's s never cuts its acronym" (drawn: AcronymWord, digits: DigitRule) {
  converter =
    Converter(separated_style(each(Capitalization.all)), [drawn.acronym.spelling()], digits)
  word = drawn.text()
  before = if model.starts_with_capital(word) { each("my", "my ") } else { "my " }
  name = "{before}{word}s{each("Sold", " sold")}"
  expect converter.words(name)[..2] == ["my", "{word}s"].map(it => "{it}")
  written = converter.convert(name).split('_').map(it => "{it}")
  expect is_whole(written, 2, 2 + word.char_count())
}
