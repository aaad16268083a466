// Shows that a name's words stay in their style as its acronyms are spelled, one at a time.

part of acronyms

proof fn spelling_a_word_keeps_style(
  acronyms: Acronyms,
  before: [Letter],
  after: [Letter],
  start: Int,
  end: Int,
  style: Style,
) {
  require have_same_breaks(after, before), is_word_at(before, start, end)
  require every at, letter in after { start <= at < end or letter == before[at] }
  require acronyms.are_in_style(before, style), acronyms.is_word_in_style(after, start, end, style)
  claim acronyms.are_in_style(after, style)

  // Words don't overlap, so every other word is as it was.
  prove every from in 0..after.size {
    every to in from + 1..=after.size {
      if is_word_at(after, from, to) {
        is_word_at(before, from, to)
          and ((from == start and to == end) or to <= start or end <= from)
      }
    }
  }
}
