// Gives a number to each entry whose spelling was taken.

part of namer

const first_number = 2

// How a number makes an identifier. The last two are for shortening, and hold the limit.
type Numbering = after_choice(Str) | after_cut(Str, Int) | in_letters(Int)

fn Namer.give_numbers(self, edit register: Register, waiting: [Request]) {
  proved require @is_kept_by(register) and every request in waiting { @is_request(request) }
  claim @is_kept_by(register)
  claim every entry, _ in old register.given { register.given.has(entry) }
  claim every request in waiting { register.given.has(request.entry) }
  claim if waiting.is_empty() { identical(register, old register) }

  // Nothing is freed here, so each search goes on from where the last one in its series stopped.
  var next_numbers = Map<Text, Int>()
  for at, request in waiting {
    invariant @is_kept_by(register) and every _, number in next_numbers { number >= 0 }
    invariant every other in waiting[..at] { register.given.has(other.entry) }

    choice = request.choice.spelling
    edit next = next_numbers.get_or_insert(@chooser.series(choice), first_number)
    _ = register.give_number(request.entry, :after_choice(choice), edit next, @chooser)
  }
}

// Counts up from `number`, gives the entry the first spelling that's free, and leaves `number` at
// the one after. If it comes to one that doesn't fit, it stops there and returns false. That can
// only happen after a cut.
fn Register.give_number(
  edit self,
  entry: Entry,
  numbering: Numbering,
  edit number: Int,
  chooser: Chooser,
) -> Bool {
  proved require @is_sound(chooser) and numbering.begins_with_letter() and number >= 0
  claim terminates
  claim @is_sound(chooser)
  claim result or numbering is :after_cut(_, _)
  claim if result {
    number > old number and @given.get(entry) is some(identifier) and numbering.fits(identifier)
  } else {
    number >= old number and identical(self, old self)
  }

  claim every other: Entry {
    other == entry or @given.get(other) == (old @given).get(other)
  }

  loop {
    invariant identical(self, old self) and number >= old number
    decreases (old @taken).keys().count(key => numbering.number_in(key, chooser) >= number)

    spelling = numbering.spell(number, chooser) else return false
    number += 1
    if @give(entry, spelling, chooser) { return true }
    proof fewer_are_left((old @taken).keys(), chooser.key(spelling), numbering, chooser, number - 1)
  }
}

// Returns none if the spelling doesn't fit.
fn Numbering.spell(self, number: Int, chooser: Chooser) -> Text? {
  proved require @begins_with_letter() and number >= 0
  claim result is not none or self is :after_cut(_, _)
  claim if result is some(spelling) {
    chooser.is_usable_unless_reserved(spelling)
      and @fits(spelling)
      and @number_in(chooser.key(spelling), chooser) == number
  }

  match self {
    :after_choice(choice) => chooser.numbered(choice, number)
    :after_cut(cut, limit) => {
      spelling = chooser.numbered(cut, number)
      if spelling.size <= limit { spelling } else { none }
    }
    :in_letters(limit) => chooser.lettered(number, limit)
  }
}

// The claims are written in terms of these definitions, which are never compiled.

spec fn Numbering.begins_with_letter(self) -> Bool {
  match self {
    :after_choice(stem) | :after_cut(stem, _) => has_letter_first(stem.chars.remaining())
    :in_letters(_) => true
  }
}

spec fn Numbering.fits(self, spelling: Str) -> Bool {
  match self {
    :after_choice(_) => true
    :after_cut(_, limit) | :in_letters(limit) => spelling.size <= limit
  }
}

// Reads the number back from a spelling's key. No two numbers share a key, so a search ends.
spec fn Numbering.number_in(self, key: Str, chooser: Chooser) -> Int {
  match self {
    :after_choice(stem) | :after_cut(stem, _) => chooser.number_in(key, stem)
    :in_letters(_) => number_in_letters(key)
  }
}
