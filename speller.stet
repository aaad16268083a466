// Chooses a name's spelling: the one with its acronyms if that reads back, or else a plain one.

import ./acronyms { Acronyms }
import ./characters { essence }
import ./proofs/joining { joining_keeps_essence }
import ./settling { is_settled, settle }
import ./style { Style, StyleError }
import ./words { DigitRule, Letter }

pub type Speller { style: Style, acronyms: Acronyms, digits: DigitRule }
  claim @style.is_stable()

pub fn Speller.new(style: Style, take acronyms: Acronyms, digits: DigitRule) -> Speller
    fails StyleError {
  if style.refusal() is some(error) { fail error }
  Speller { style, acronyms, digits }
}

pub fn Speller.split(self, name: [Char]) -> List<Letter> { @acronyms.split(name, @digits) }

pub fn Speller.spell(self, name: [Char]) -> List<Char> {
  claim terminates
  claim @is_final(result)
  claim if @is_final(name) { result == name }
  claim essence(result) == essence(name)

  if @faithful_spelling(name) is some(spelling) { return spelling }

  // The name may be a plain spelling from an earlier conversion, which has to stay as it is.
  if is_settled(name, @style, @digits) { return copy name }

  letters = @style.recase(@split(name))
  proof joining_keeps_essence(letters, name, @style)
  plain = settle(@style.join(letters), @style, @digits)

  // Settling may have merged the words that were in the acronyms' way.
  @faithful_spelling(plain) else plain
}

// Returns the spelling with acronyms, if it reads back as the same words, spelled in the same way.
// Acronyms can overlap in too many ways to foresee, so this tries it.
fn Speller.faithful_spelling(self, name: [Char]) -> List<Char>? {
  claim if result is some(spelling) { essence(spelling) == essence(name) }

  letters = @read(name)
  proof joining_keeps_essence(letters, name, @style)
  spelling = @style.join(letters)
  if @read(spelling) == letters { spelling } else { none }
}

fn Speller.read(self, name: [Char]) -> List<Letter> { @acronyms.recase(@split(name), @style) }

// Whether a name is already spelled as this speller would leave it. Only claims call this.
pub fn Speller.is_final(self, name: [Char]) -> Bool {
  spelling = @faithful_spelling(name) else return is_settled(name, @style, @digits)
  spelling == name
}

pub spec fn Speller.is_set_to(self, style: Style, acronyms: [Text], digits: DigitRule) -> Bool {
  @style == style and @acronyms.are_exactly(acronyms) and @digits == digits
}
