// Tries acronyms of every shape that has a digit. These tests know their answers without a model.

import name_case { Capitalization, Converter, DigitRule }
import ./models/model { letters_of }
import ./support/drawn_acronyms {
  DigitAcronym, Mention, Numeronym, Parts, name_of, separated_style,
}

test "an acronym or its plural is one word, in any case and under every digit rule" (
  acronym: DigitAcronym,
  mention: Mention,
) {
  converter =
    Converter(separated_style(each(Capitalization.all)), [acronym.spelling()], each(DigitRule.all))
  word = mention.of(acronym.spelling())
  once = converter.convert("my_{word}_3")
  expect once.split('_').map(letters_of) == ["my", word[..], "3"].map(letters_of)

  next = Converter(separated_style(each(Capitalization.all)), [acronym.spelling()], :own_word)
  expect next.convert(once).split('_').map(letters_of) == once.split('_').map(letters_of)
}

// Returns where each word starts and ends, counted in letters.
fn spans_of(words: [Text]) -> List<(Int, Int)> {
  var spans = List<(Int, Int)>(), start = 0
  for word in words {
    spans.push((start, start + word.char_count()))
    start += word.char_count()
  }

  spans
}

test "an acronym or a plural that was a word of the name is never cut" (
  one: DigitAcronym,
  other: DigitAcronym,
  parts: Parts,
) {
  var known: List<Text> = [one.spelling(), other.spelling(), "AB"]
  known.dedup_by(acronym => letters_of(acronym))
  whole = known[..known.size - 1].flat_map(it => [letters_of(it), letters_of("{it}s")])
  name = name_of(parts, one.spelling(), other.spelling())
  digits = each(DigitRule.all)
  converter = Converter(separated_style(each(Capitalization.all)), known, digits)
  words = converter.words(name)
  written = spans_of(converter.convert(name).split('_').map(word => "{word}"))
  for at, span in spans_of(words) {
    if not whole.has(letters_of(words[at])) { continue }

    // Under this rule, a name that's in the style may be left as it is, with no new separator.
    if digits is :inside_word {
      expect written.any(((start, end)) => start <= span.0 and span.1 <= end)
    } else {
      expect written.has(span)
    }
  }
}

test "an acronym with a letter after a digit is a word of its own after any capitals" (
  numeronym: Numeronym,
  digits: DigitRule,
) {
  acronym = numeronym.spelling()
  spelled = model.with_first_capital(acronym)
  converter = Converter(name_case.camel, [acronym], digits)
  expect converter.convert("is_x_{acronym}_pod") == "isX{spelled}Pod"

  capitals = each("X", "XYZ", "ÉЖ")
  word = each(spelled, "{spelled}s", model.recase(acronym, :upper))
  expect converter.words("{capitals}{word}Pod") == [capitals, word[..], "Pod"].map(it => "{it}")
}
