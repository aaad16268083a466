// Gives each entry of a batch a usable identifier of its own.

import ./choices { Choice, Chooser, begins_with_letter }
import ./name_case { Converter }

pub type NamerError = bad_filler(Text)

NamerError is Shown {
  fn text(self) -> Text {
    match self {
      :bad_filler(filler) =>
        "the filler \"{filler}\" doesn't begin with a letter once it's converted"
    }
  }
}

// Makes identifiers in a converter's style. Each is usable: it begins with a letter, isn't
// reserved, and converts to itself.
pub type Namer { chooser: Chooser }

// A name, and how many times it came before. Unlike a position, this survives reordering a batch.
type Entry = (Text, Size)

type Request { entry: Entry, choice: Choice }

// The identifiers that have been given. `taken` has their keys, and the reserved words' too.
type Register { given: Map<Entry, Text> = Map(), taken: Set<Text> }

// Reserved words are compared as they're given. The filler is joined to a name that's reserved, or
// doesn't begin with a letter. With `ignore_case`, spellings that differ only in case count as the
// same, among identifiers and against reserved words.
pub fn Namer.new(
  take converter: Converter,
  reserved: [Text] = [],
  filler: Str = "field",
  ignore_case: Bool = false,
) -> Namer fails NamerError {
  if not begins_with_letter(converter.convert(filler)) { fail :bad_filler(filler) }
  Namer { chooser: Chooser(converter, reserved, filler, ignore_case) }
}

// Returns a different identifier for each entry, in the batch's order. A name that's repeated is
// several entries.
pub fn Namer.identifiers(self, names: [Text]) -> List<Text> {
  entries = entries_of(names)
  register = @serve(entries.sorted())
  entries.map(entry => register.given.get(entry) else panic("every entry is served"))
}

fn entries_of(names: [Text]) -> List<Entry> {
  var entries = List<Entry>(), counts = Map<Text, Size>()
  for name in names {
    count = counts.get(name) else 0
    entries.push((name, count))
    counts[name] = count + 1
  }

  entries
}

fn Namer.serve(self, sorted: [Entry]) -> Register {
  var register = Register { taken: @chooser.reserved_keys }
  waiting = @give_first_choices(edit register, @requests(sorted))
  @give_numbers(edit register, waiting)
  register
}

// Returns the entries in the order in which they're served. Those of one rank keep their order.
fn Namer.requests(self, sorted: [Entry]) -> List<Request> {
  var requests = sorted.map(entry => Request { entry, choice: @chooser.first_choice(entry.0) })
  requests.sort_by(request => Int(request.choice.rank))
  requests
}

// Returns the requests that are still waiting.
fn Namer.give_first_choices(self, edit register: Register, requests: [Request]) -> List<Request> {
  var waiting = List<Request>()
  for request in requests {
    if not @give(edit register, request.entry, request.choice.spelling) { waiting.push(request) }
  }

  waiting
}

fn Namer.give_numbers(self, edit register: Register, waiting: [Request]) {
  // Nothing is ever freed, so each search goes on from where the last one in its series stopped.
  var last_numbers = Map<Text, Int>()
  for request in waiting {
    edit last = last_numbers.get_or_insert(@chooser.series(request.choice.spelling), 1)
    last = @give_number_after(edit register, request, last)
  }
}

// Returns the number that was given.
fn Namer.give_number_after(self, edit register: Register, request: Request, last: Int) -> Int {
  var number = last
  loop {
    number += 1
    spelling = @chooser.numbered(request.choice.spelling, number)
    if @give(edit register, request.entry, spelling) { return number }
  }
}

// Returns false if the spelling is reserved or isn't free.
fn Namer.give(self, edit register: Register, entry: Entry, spelling: Str) -> Bool {
  if not register.taken.add(@chooser.key(spelling)) { return false }
  register.given[entry] = spelling
  true
}
