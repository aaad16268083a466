// Says in which order a spelling that's too long loses its parts. A cut is what's left at a step.
//
// Its spare words go first, from the last backward, and leave its core. The core then loses words
// from its end, and at last its first word's characters.

import ./characters { ends_in_digit_ignoring_marks, is_digit }
import ./name_case { Converter }

// The cuts that fit a limit, shortest first. The whole spelling counts as one. Each is written out
// only when it's asked for, since all of them together grow with the square of the limit.
pub type Cuts { pub readonly spelling: Str, core: Text, cuts: List<Cut> }

// The spelling's first `head` bytes, and then `core[from..to]`.
type Cut { head: Size, from: Size = 0, to: Size = 0 }
  claim @head > 0

// The spelling has to be one that the converter wrote, and to begin with a letter.
pub fn Cuts.new(spelling: Str, converter: Converter, limit: Int) -> Cuts {
  claim result.spelling == spelling

  words = converter.words(spelling)
  first = words.first() else panic("a spelling begins with a letter")
  var cuts = List<Cut>(), core = ""
  for char in first.chars {
    core.push_char(char)
    cuts.push(Cut { head: core.size })
  }

  var with_spare_words = List<Cut>(), end: Size = first.size
  for at in 1..words.size {
    start = end
    gap = spelling.slice(start, spelling.size)?.find_bytes(words[at])
      else panic("a spelling has its words as they are")
    end += gap + words[at].size
    if is_spare(words, at, converter) {
      with_spare_words.push(Cut { head: end, from: core.size })
    } else {
      core.add(part_of(spelling, start, end))
      cuts.push(Cut { head: first.size, from: first.size, to: core.size })
    }
  }

  for cut in with_spare_words { cuts.push(Cut { ..cut, to: core.size }) }
  cuts.retain(cut => cut.head + cut.to - cut.from <= limit)
  Cuts { spelling, core, cuts }
}

// Whether a later word has no digit, and can be lost without running two numbers together. The
// words between it and the next that has a digit will be gone by then.
fn is_spare(words: [Text], at: Size, converter: Converter) -> Bool {
  require 0 < at < words.size

  if has_digit(words[at]) { return false }
  if converter.has_separator() or not ends_in_digit_ignoring_marks(words[at - 1]) { return true }
  next = words[at..].first_where(word => has_digit(word)) else return true
  not has_digit(next.first_chars(1))
}

fn has_digit(word: Str) -> Bool { word.chars.any(is_digit) }

pub fn Cuts.count(self) -> Size { @cuts.size }

pub fn Cuts.write(self, at: Size) -> Text {
  require at < @count()
  claim result.chars.remaining().first() == @spelling.chars.remaining().first()

  cut = @cuts[at]
  part_of(@spelling, 0, cut.head) + part_of(@core, cut.from, cut.to)
}

fn part_of(text: Str, from: Int, to: Int) -> Str {
  text.slice(from, to) else panic("a cut's parts begin and end between characters")
}
