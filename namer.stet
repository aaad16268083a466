// Gives each entry of a batch a usable identifier of its own.

import ./choices { Choice, Chooser, begins_with_letter }
import ./name_case { Converter }

// An exact name, and the identifier that it must get.
pub data Pin { name: Text, identifier: Text }

Pin is Shown {
  fn text(self) -> Text { "\"{@name}\" to \"{@identifier}\"" }
}

pub type NamerError = bad_filler(Text) | unusable_pin(Pin) | same_identifier(Pin, Pin)

NamerError is Shown {
  fn text(self) -> Text {
    match self {
      :bad_filler(filler) =>
        "the filler \"{filler}\" doesn't begin with a letter once it's converted"
      :unusable_pin(pin) =>
        "can't pin {pin}, which must begin with a letter, convert to itself and not be reserved"
      :same_identifier(one, other) => "the pins of {one} and {other} have the same identifier"
    }
  }
}

// Makes identifiers in a converter's style. Each is usable: it begins with a letter, isn't
// reserved, and converts to itself.
pub type Namer { chooser: Chooser, pinned: Register }

// A name, and how many times it came before. Unlike a position, this survives reordering a batch.
type Entry = (Text, Size)

type Request { entry: Entry, choice: Choice }

// The identifiers that have been given. `taken` has their keys, and the reserved words' too.
type Register { given: Map<Entry, Text> = Map(), taken: Set<Text> }

// Reserved words are compared as they're given. The filler is joined to a name that's reserved, or
// doesn't begin with a letter. With `ignore_case`, spellings that differ only in case count as the
// same, among identifiers and against reserved words. A name's pins go to its entries, both in the
// order given, and a pin with no entry still holds its identifier.
pub fn Namer.new(
  take converter: Converter,
  reserved: [Text] = [],
  filler: Str = "field",
  ignore_case: Bool = false,
  pins: [Pin] = [],
) -> Namer fails NamerError {
  if not begins_with_letter(converter.convert(filler)) { fail :bad_filler(filler) }
  chooser = Chooser(converter, reserved, filler, ignore_case)
  pinned = register_pins(pins, chooser)
  Namer { chooser, pinned }
}

fn register_pins(pins: [Pin], chooser: Chooser) -> Register fails NamerError {
  entries = entries_of(pins.map(pin => pin.name))
  var register = Register { taken: chooser.reserved_keys }
  for at, pin in pins {
    if not chooser.is_usable(pin.identifier) { fail :unusable_pin(pin) }
    if not register.give(entries[at], pin.identifier, chooser) {
      key = chooser.key(pin.identifier)
      holder = pins[..at].first_where(other => chooser.key(other.identifier) == key)
      fail :same_identifier(holder else panic("only a pin can have taken it"), pin)
    }
  }

  register
}

// Returns a different identifier for each entry, in the batch's order. A name that's repeated is
// several entries.
pub fn Namer.identifiers(self, names: [Text]) -> List<Text> {
  entries = entries_of(names)
  register = @serve(entries.sorted())
  entries.map(entry => register.given.get(entry) else panic("every entry is served"))
}

fn entries_of(names: [Text]) -> List<Entry> {
  var entries = List<Entry>(), counts = Map<Text, Size>()
  for name in names {
    count = counts.get(name) else 0
    entries.push((name, count))
    counts[name] = count + 1
  }

  entries
}

fn Namer.serve(self, sorted: [Entry]) -> Register {
  var register = copy @pinned
  waiting = @give_first_choices(edit register, @requests(sorted))
  @give_numbers(edit register, waiting)
  register
}

// Returns the unpinned entries in the order that they're served. Those of a rank keep their order.
fn Namer.requests(self, sorted: [Entry]) -> List<Request> {
  unpinned = sorted.filter(entry => not @pinned.given.has(entry))
  var requests = unpinned.map(entry => Request { entry, choice: @chooser.first_choice(entry.0) })
  requests.sort_by(request => Int(request.choice.rank))
  requests
}

// Returns the requests that are still waiting.
fn Namer.give_first_choices(self, edit register: Register, requests: [Request]) -> List<Request> {
  var waiting = List<Request>()
  for request in requests {
    if not register.give(request.entry, request.choice.spelling, @chooser) { waiting.push(request) }
  }

  waiting
}

fn Namer.give_numbers(self, edit register: Register, waiting: [Request]) {
  // Nothing is ever freed, so each search goes on from where the last one in its series stopped.
  var last_numbers = Map<Text, Int>()
  for request in waiting {
    edit last = last_numbers.get_or_insert(@chooser.series(request.choice.spelling), 1)
    last = @give_number_after(edit register, request, last)
  }
}

// Returns the number that was given.
fn Namer.give_number_after(self, edit register: Register, request: Request, last: Int) -> Int {
  var number = last
  loop {
    number += 1
    spelling = @chooser.numbered(request.choice.spelling, number)
    if register.give(request.entry, spelling, @chooser) { return number }
  }
}

// Returns false if the spelling is reserved or isn't free.
fn Register.give(edit self, entry: Entry, spelling: Str, chooser: Chooser) -> Bool {
  if not @taken.add(chooser.key(spelling)) { return false }
  @given[entry] = spelling
  true
}
