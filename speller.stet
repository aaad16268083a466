// Chooses a name's spelling: the one with its acronyms if that reads back, or else a plainer one.

import ./acronyms { Acronyms }
import ./characters { essence }
import ./proofs/joining { joining_keeps_essence, joining_keeps_gaps, joining_reads_back }
import ./settling { is_settled, settle }
import ./style { Style, StyleError }
import ./words { DigitRule, Letter, chunks_of }

pub type Speller { pub readonly style: Style, acronyms: Acronyms, digits: DigitRule }
  claim @style.is_stable()

pub fn Speller.new(style: Style, take acronyms: Acronyms, digits: DigitRule) -> Speller
    fails StyleError {
  if style.refusal() is some(error) { fail error }
  Speller { style, acronyms, digits }
}

pub fn Speller.has_separator(self) -> Bool { not @style.separator.is_empty() }

pub fn Speller.split(self, name: [Char]) -> List<Letter> { @acronyms.split(name, @digits) }

// Splits a name as if no acronyms were known. Only claims call this.
pub fn Speller.split_plainly(self, name: [Char]) -> List<Letter> { words.split(name, @digits) }

pub fn Speller.spell(self, name: [Char]) -> List<Char> {
  claim terminates
  claim @is_final(result)
  claim if @is_final(name) { result == name }
  claim essence(result) == essence(name)
  claim @style.keeps_gaps(result, name)
  claim @is_in_style(result, @split(result), @split_plainly(result))
  claim words.split_at_punctuation.calls.size <= 16

  // Each draft after the first has the acronyms as ordinary words. Writing one may merge or part
  // the words that were in their way, so it takes a third to see whether the new words read back.
  var draft = copy name
  for round in 0..3 {
    invariant essence(draft) == essence(name) and @style.keeps_gaps(draft, name)
    invariant if round == 0 { draft == name } else { not @is_final(name) }
    invariant round == 0 or @style.leaves_marks(chunks_of(draft))
    invariant words.split_at_punctuation.calls.size <= 4 * round

    if @faithful_spelling(draft) is some(spelling) { return spelling }

    // The name may be a plain spelling from an earlier conversion, which has to stay as it is.
    if is_settled(draft, @style, @digits) { return draft }

    next = @ordinary_spelling(draft)
    if next == draft { return draft }
    draft = next
  }

  // This always reads back, but it knows no acronyms, so the digit rule may part one.
  plain = settle(draft, @style, @digits)
  @faithful_spelling(plain) else plain
}

// Returns the spelling in which each acronym is one word, but has the case that any other would.
fn Speller.ordinary_spelling(self, name: [Char]) -> List<Char> {
  claim essence(result) == essence(name)
  claim @style.keeps_gaps(result, name)
  claim @style.leaves_marks(chunks_of(result))
  claim if result == name {
    @style.is_joined(name, @split(name)) and @acronyms.are_in_style(@split(name), @style)
  }

  letters = @style.recase(@split(name))
  proof joining_keeps_essence(letters, name, @style)
  proof joining_keeps_gaps(letters, name, @style)
  proof joining_reads_back(letters, @style.separator.chars.remaining())
  prove if @style.join(letters) == name { @split(name) == letters }
  @style.join(letters)
}

// Returns the spelling with acronyms, if it reads back as the same words, spelled in the same way.
// Acronyms can overlap in too many ways to foresee, so this tries it.
fn Speller.faithful_spelling(self, name: [Char]) -> List<Char>? {
  claim if result is some(spelling) { essence(spelling) == essence(name) }
  claim if result is some(spelling) { @style.keeps_gaps(spelling, name) }
  claim if result is some(spelling) {
    @style.is_joined(spelling, @split(spelling))
      and @acronyms.are_in_style(@split(spelling), @style)
  }

  letters = @read(name)
  proof joining_keeps_essence(letters, name, @style)
  proof joining_keeps_gaps(letters, name, @style)
  spelling = @style.join(letters)
  proof joining_reads_back(letters, @style.separator.chars.remaining())
  prove if @read(spelling) == letters { @split(spelling) == letters }
  if @read(spelling) == letters { spelling } else { none }
}

fn Speller.read(self, name: [Char]) -> List<Letter> { @acronyms.recase(@split(name), @style) }

// Whether a name is already spelled as this speller would leave it. Only claims call this.
pub fn Speller.is_final(self, name: [Char]) -> Bool {
  if @faithful_spelling(name) is some(spelling) { return spelling == name }
  is_settled(name, @style, @digits) or @ordinary_spelling(name) == name
}

pub spec fn Speller.is_set_to(self, style: Style, acronyms: [Text], digits: DigitRule) -> Bool {
  @style == style and @acronyms.are_exactly(acronyms) and @digits == digits
}

// Whether a name is in the style when it's read with its acronyms, or else when it's read without.
// It's judged by the words that are read in it, since any run of letters could pass as camel case.
pub spec fn Speller.is_in_style(self, name: [Char], read: [Letter], plain: [Letter]) -> Bool {
  (@style.is_joined(name, read) and @acronyms.are_in_style(read, @style))
    or (@style.is_joined(name, plain) and @style.suits(plain))
}
