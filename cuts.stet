// Says in which order a spelling that's too long loses its parts. A cut is what's left at a step.
//
// Its spare words go first, from the last backward, and leave its core. The core then loses words
// from its end, and at last its first word's characters.

import ./characters { ends_in_digit_ignoring_marks, is_digit }
import ./name_case { Converter }
import ./usable {
  converting_keeps_first_letter, first_letter_is_kept, has_bare_letter_first, has_letter_first,
  is_usable_unless_reserved,
}

// Gives the cuts that fit a limit, longest first. The whole spelling counts as one. Each is written
// out only when it's reached, since all of them together grow with the square of the limit.
pub type Cuts { pub readonly spelling: Str, core: Text, shortest_first: List<Cut> }
  claim has_bare_letter_first(@spelling)

// The spelling's first `head` bytes, and then `core[from..to]`.
type Cut { head: Size, from: Size = 0, to: Size = 0 }
  claim @head > 0

pub fn Cuts.new(spelling: Str, converter: Converter, limit: Int) -> Cuts {
  proved require is_usable_unless_reserved(spelling, converter)
  claim result.spelling == spelling

  words = converter.words(spelling)
  first = words.first() else panic("a spelling begins with a letter")
  var cuts = List<Cut>(), core = ""
  for char in first.chars {
    core.push_char(char)
    cuts.push(Cut { head: core.size })
  }

  var with_spare_words = List<Cut>(), end: Size = first.size
  for at in 1..words.size {
    start = end
    gap = spelling.slice(start, spelling.size)?.find_bytes(words[at])
      else panic("a spelling has its words as they are")
    end += gap + words[at].size
    if is_spare(words, at, converter) {
      with_spare_words.push(Cut { head: end, from: core.size })
    } else {
      core.add(part_of(spelling, start, end))
      cuts.push(Cut { head: first.size, from: first.size, to: core.size })
    }
  }

  for cut in with_spare_words { cuts.push(Cut { ..cut, to: core.size }) }
  cuts.retain(cut => cut.head + cut.to - cut.from <= limit)
  Cuts { spelling, core, shortest_first: cuts }
}

// Whether a later word has no digit, and can be lost without running two numbers together. The
// words between it and the next that has a digit will be gone by then.
fn is_spare(words: [Text], at: Size, converter: Converter) -> Bool {
  require 0 < at < words.size

  if has_digit(words[at]) { return false }
  if converter.speller.has_separator() or not ends_in_digit_ignoring_marks(words[at - 1]) {
    return true
  }

  next = words[at..].first_where(word => has_digit(word)) else return true
  not has_digit(next.first_chars(1))
}

fn has_digit(word: Str) -> Bool { word.chars.any(is_digit) }

pub Cuts is Iterator {
  fn next(edit self) -> Text? {
    claim if result is some(cut) {
      cut.chars.remaining().first() == @spelling.chars.remaining().first()
        and has_letter_first(cut.chars.remaining())
    }

    Cut { head, from, to } = try @shortest_first.pop()
    cut = part_of(@spelling, 0, head) + part_of(@core, from, to)
    proof first_letter_is_kept(cut.chars.remaining())
    cut
  }
}

fn part_of(text: Str, from: Int, to: Int) -> Str {
  text.slice(from, to) else panic("a cut's parts begin and end between characters")
}

// Returns the longest cut that still fits once it's converted. A cut may not convert to itself, as
// when it loses a word that kept acronyms from their spelling, and converting can make it longer.
pub fn longest_that_fits(identifier: Str, converter: Converter, limit: Int) -> Text {
  proved require is_usable_unless_reserved(identifier, converter)
  claim result.size <= limit and is_usable_unless_reserved(result, converter)

  for cut in Cuts(identifier, converter, limit) {
    proof converting_keeps_first_letter(converter, cut)
    spelling = converter.convert(cut)
    if spelling.size <= limit { return spelling }
  }

  panic("a single letter fits any limit")
}
