// Gives each entry of a batch a usable identifier of its own, in the five steps of README.md. This
// file gives pins and first choices, numbering.stet gives numbers, and shortening.stet applies the
// limit. They ask choices.stet and cuts.stet what the spellings are.

part numbering, shortening, proofs/namer

import ./choices { Choice, Chooser, number_in_letters }
import ./cuts { Cuts, longest_that_fits }
import ./name_case { Converter }
import ./usable { begins_with_letter, has_letter_first }

const smallest_limit = 30

// An exact name, and the identifier that it must get.
pub data Pin { name: Text, identifier: Text }

Pin is Shown {
  fn text(self) -> Text { "\"{@name}\" to \"{@identifier}\"" }
}

pub type NamerError =
  | bad_filler(Text)
  | unusable_pin(Pin)
  | same_identifier(Pin, Pin)
  | limit_too_small(Int)
  | pin_too_long(Pin, Int)

NamerError is Shown {
  fn text(self) -> Text {
    match self {
      :bad_filler(filler) =>
        "the filler \"{filler}\" doesn't begin with a letter once it's converted"
      :unusable_pin(pin) =>
        "can't pin {pin}, which must begin with a letter, convert to itself and not be reserved"
      :same_identifier(one, other) => "the pins of {one} and {other} have the same identifier"
      :limit_too_small(limit) => "the limit of {limit} is under {smallest_limit} bytes"
      :pin_too_long(pin, limit) =>
        "can't pin {pin}, which is longer than the limit of {limit} bytes"
    }
  }
}

// Makes identifiers in a converter's style. Each is usable: it begins with a letter, isn't
// reserved, and converts to itself.
pub type Namer { chooser: Chooser, pinned: Register, limit: Int? }
  claim @pinned.is_sound(@chooser)
  claim if @limit is some(limit) {
    limit >= smallest_limit and every _, pin in @pinned.given { pin.size <= limit }
  }
  claim if @pinned.given.is_empty() { identical(@pinned.taken, @chooser.reserved_keys) }

// A name, and how many times it came before. Unlike a position, this survives reordering a batch.
type Entry = (Text, Size)

type Request { entry: Entry, choice: Choice }

// The identifiers that have been given. `taken` has their keys, and the reserved words' too.
type Register { given: Map<Entry, Text> = Map(), taken: Set<Text> }

// Reserved words are compared as they're given. The filler is joined to a name that's reserved, or
// doesn't begin with a letter. With `ignore_case`, spellings that differ only in case count as the
// same, among identifiers and against reserved words. A name's pins go to its entries, both in the
// order given, and a pin with no entry still holds its identifier. The limit is on an identifier's
// length, in bytes of UTF-8, and must be at least 30.
pub fn Namer.new(
  take converter: Converter,
  reserved: [Text] = [],
  filler: Str = "field",
  ignore_case: Bool = false,
  pins: [Pin] = [],
  limit: Int? = none,
) -> Namer fails NamerError {
  claim never panics
  claim terminates
  claim succeeds
    == (begins_with_letter(converter.convert(filler))
      and are_good_pins(pins, Chooser(converter, reserved, filler, ignore_case))
      and is_good_limit(limit, pins))
  claim if succeeds {
    result.chooser.is_set_to(converter, reserved, filler, ignore_case)
  }

  claim if succeeds { result.pinned.has_just(pins) and result.limit == limit }

  if not begins_with_letter(converter.convert(filler)) { fail :bad_filler(filler) }
  chooser = Chooser(converter, reserved, filler, ignore_case)
  pinned = register_pins(pins, chooser)
  if limit is some(bytes) { check_limit(bytes, pins) }
  Namer { chooser, pinned, limit }
}

fn check_limit(limit: Int, pins: [Pin]) fails NamerError {
  if limit < smallest_limit { fail :limit_too_small(limit) }
  for pin in pins {
    if pin.identifier.size > limit { fail :pin_too_long(pin, limit) }
  }
}

fn register_pins(pins: [Pin], chooser: Chooser) -> Register fails NamerError {
  claim succeeds == are_good_pins(pins, chooser)
  claim if succeeds { result.is_sound(chooser) and result.has_just(pins) }
  claim if succeeds {
    every _, identifier in result.given {
      any pin in pins { pin.identifier == identifier }
    }
  }

  claim if succeeds and pins.is_empty() { identical(result.taken, chooser.reserved_keys) }

  entries = entries_of(pins.map(pin => pin.name))
  var register = Register { taken: chooser.reserved_keys }
  for at, pin in pins {
    invariant register.is_sound(chooser) and are_good_pins(pins[..at], chooser)
    invariant register.given.size == at
    invariant every _, identifier in register.given {
      any i in 0..at { pins[i].identifier == identifier }
    }

    invariant every i in 0..at { register.given.get(entries[i]) == pins[i].identifier }
    invariant every i in at..pins.size { not register.given.has(entries[i]) }
    invariant every key in register.taken {
      chooser.reserved_keys.has(key) or any i in 0..at { chooser.key(pins[i].identifier) == key }
    }

    if not chooser.is_usable(pin.identifier) { fail :unusable_pin(pin) }
    if not register.give(entries[at], pin.identifier, chooser) {
      key = chooser.key(pin.identifier)
      holder = pins[..at].first_where(other => chooser.key(other.identifier) == key)
      fail :same_identifier(holder else panic("only a pin can have taken it"), pin)
    }
  }

  register
}

// Returns a different identifier for each entry, in the batch's order. A name that's repeated is
// several entries.
pub fn Namer.identifiers(self, names: [Text]) -> List<Text> {
  claim terminates
  claim result.size == names.size
  claim every identifier in result { @chooser.allows(identifier) }
  claim if @limit is some(limit) {
    every identifier in result { identifier.size <= limit }
  }

  claim every j in 0..result.size {
    every i in 0..j {
      result[i] != result[j] and @chooser.key(result[i]) != @chooser.key(result[j])
    }
  }

  claim every at, entry in entries_of(names) {
    if @pinned.given.get(entry) is some(pin) { result[at] == pin }
  }

  // No other entry takes a pin's identifier, even if the pin's own entry is gone.
  claim every at, entry in entries_of(names) {
    every owner, pin in @pinned.given {
      owner == entry or @chooser.key(result[at]) != @chooser.key(pin)
    }
  }

  claim if @pinned.given.is_empty()
      and (every name in names { @chooser.allows(name) and @fits(name) })
      and names.all_distinct(name => @chooser.key(name)) {
    result == names
  }

  // An identifier depends on its entry and the sorted batch, and not on any position.
  claim @serve(entries_of(names).sorted()) returns _
  claim every at, entry in entries_of(names) {
    @serve(entries_of(names).sorted()).given.get(entry) == result[at]
  }

  // An identifier that fits is the one that there would be with no limit.
  claim @give_in_full(@requests(entries_of(names).sorted())) returns _
  claim every at, entry in entries_of(names) {
    @give_in_full(@requests(entries_of(names).sorted())).given.get(entry) is some(identifier)
      and if @fits(identifier) { result[at] == identifier }
  }

  entries = entries_of(names)
  register = @serve(entries.sorted())
  entries.map(entry => register.given.get(entry) else panic("every entry is served"))
}

fn entries_of(names: [Text]) -> List<Entry> {
  claim are_entries_of(result, names)
  claim result.all_distinct(entry => entry)
  claim every entry: Entry { result.has(entry) == (entry.1 < names.count_of(entry.0)) }

  var entries = List<Entry>(), counts = Map<Text, Size>()
  for at, name in names {
    invariant are_entries_of(entries, names[..at]) and entries.all_distinct(entry => entry)
    invariant every other: Text { (counts.get(other) else 0) == names[..at].count_of(other) }
    invariant every entry: Entry {
      entries.has(entry) == (entry.1 < (counts.get(entry.0) else 0))
    }

    count = counts.get(name) else 0
    entries.push((name, count))
    counts[name] = count + 1
  }

  entries
}

fn Namer.serve(self, sorted: [Entry]) -> Register {
  claim @is_kept_by(result)
  claim every entry in sorted {
    result.given.get(entry) is some(identifier) and @fits(identifier)
  }

  claim if @need_no_change(sorted) {
    every entry in sorted { result.given.get(entry) == entry.0 }
  }

  claim @give_in_full(@requests(sorted)) returns _
  claim every entry in sorted {
    @give_in_full(@requests(sorted)).given.get(entry) is some(identifier)
      and if @fits(identifier) { result.given.get(entry) == identifier }
  }

  requests = @requests(sorted)
  var register = @give_in_full(requests)
  if @limit is some(limit) { @shorten(edit register, requests, limit) }
  register
}

// Gives the identifiers that there would be with no limit.
fn Namer.give_in_full(self, requests: [Request]) -> Register {
  proved require every request in requests { @is_request(request) }
  claim @is_kept_by(result) and every request in requests { result.given.has(request.entry) }
  claim if @are_uncontested(requests, @pinned) {
    every request in requests { result.given.get(request.entry) == request.entry.0 }
  }

  var register = copy @pinned
  waiting = @give_first_choices(edit register, requests)
  @give_numbers(edit register, waiting)
  register
}

// Returns the unpinned entries in the order that they're served. Those of a rank keep their order.
fn Namer.requests(self, sorted: [Entry]) -> List<Request> {
  claim every request in result { @is_request(request) }
  claim every entry in sorted {
    @pinned.given.has(entry) or any request in result { request.entry == entry }
  }

  claim if @need_no_change(sorted) { @are_uncontested(result, @pinned) }

  unpinned = sorted.filter(entry => not @pinned.given.has(entry))
  var requests = unpinned.map(entry => Request { entry, choice: @chooser.first_choice(entry.0) })
  requests.sort_by(request => Int(request.choice.rank))
  requests
}

// Returns the requests that are still waiting.
fn Namer.give_first_choices(self, edit register: Register, requests: [Request]) -> List<Request> {
  proved require @is_kept_by(register) and every request in requests { @is_request(request) }
  claim @is_kept_by(register) and every request in result { @is_request(request) }
  claim every request in requests { register.given.has(request.entry) or result.has(request) }
  claim every request in result { requests.has(request) }
  claim every entry: Entry { register.is_old_or_chosen(entry, old register, requests) }
  claim if @are_uncontested(requests, old register) {
    result.is_empty()
      and every request in requests { register.given.get(request.entry) == request.entry.0 }
  }

  var waiting = List<Request>()
  for at, request in requests {
    invariant if @are_uncontested(requests, old register) {
      waiting.is_empty()
        and (every i in 0..at { register.given.get(requests[i].entry) == requests[i].entry.0 })
        and every i in at..requests.size {
          not register.taken.has(@chooser.key(requests[i].entry.0))
        }
    }

    if not register.give(request.entry, request.choice.spelling, @chooser) { waiting.push(request) }
  }

  waiting
}

// Returns false if the spelling is reserved or isn't free.
fn Register.give(edit self, entry: Entry, spelling: Str, chooser: Chooser) -> Bool {
  proved require @is_sound(chooser) and chooser.is_usable_unless_reserved(spelling)
  claim @is_sound(chooser)
  claim result == not (old @taken).has(chooser.key(spelling))
  claim if result { @given.get(entry) == spelling } else { identical(self, old self) }
  claim every other: Entry {
    other == entry or @given.get(other) == (old @given).get(other)
  }

  if not @taken.add(chooser.key(spelling)) { return false }
  @given[entry] = spelling
  true
}

fn Register.take_back(edit self, entry: Entry, chooser: Chooser) {
  proved require @is_sound(chooser)
  claim @is_sound(chooser) and not @given.has(entry)
  claim every other: Entry {
    other == entry or @given.get(other) == (old @given).get(other)
  }

  identifier = @given.swap_remove(entry) else return
  _ = @taken.swap_remove(chooser.key(identifier))
}

// The claims are written in terms of these definitions, which are never compiled.

spec fn are_entries_of(entries: [Entry], names: [Text]) -> Bool {
  entries.size == names.size and every at, name in names {
    entries[at].0 == name and entries[at].1 == names[..at].count_of(name)
  }
}

pub spec fn are_good_pins(pins: [Pin], chooser: Chooser) -> Bool {
  every j, pin in pins {
    chooser.is_usable(pin.identifier) and every i in 0..j {
      chooser.key(pins[i].identifier) != chooser.key(pin.identifier)
    }
  }
}

pub spec fn is_good_limit(limit: Int?, pins: [Pin]) -> Bool {
  if limit is some(bytes) {
    bytes >= 30 and every pin in pins { pin.identifier.size <= bytes }
  }
}

// A name's first pin is given to its first entry, and so on, and nothing else is given.
pub spec fn Register.has_just(self, pins: [Pin]) -> Bool {
  @given.size == pins.size and every at, entry in entries_of(pins.map(pin => pin.name)) {
    @given.get(entry) == pins[at].identifier
  }
}

// The identifiers are usable and different, and neither they nor reserved words can be given again.
spec fn Register.is_sound(self, chooser: Chooser) -> Bool {
  (every key in chooser.reserved_keys { @taken.has(key) })
    and (every _, identifier in @given {
      chooser.allows(identifier) and @taken.has(chooser.key(identifier))
    })
    and every entry, identifier in @given {
      every other, its in @given {
        other == entry or chooser.key(its) != chooser.key(identifier)
      }
    }
}

// The entry has what it had before, or else what one of its requests chose.
spec fn Register.is_old_or_chosen(
  self,
  entry: Entry,
  before: Register,
  requests: [Request],
) -> Bool {
  @given.get(entry) == before.given.get(entry) or any request in requests {
    request.entry == entry and @given.get(entry) == request.choice.spelling
  }
}

// The register is sound, and still has every pin.
spec fn Namer.is_kept_by(self, register: Register) -> Bool {
  register.is_sound(@chooser)
    and every entry, pin in @pinned.given { register.given.get(entry) == pin }
}

spec fn Namer.is_request(self, request: Request) -> Bool {
  not @pinned.given.has(request.entry)
    and @chooser.is_usable_unless_reserved(request.choice.spelling)
}

// There are no pins, and the names are usable, short enough and different already.
spec fn Namer.need_no_change(self, entries: [Entry]) -> Bool {
  @pinned.given.is_empty()
    and (every entry in entries { @chooser.allows(entry.0) and @fits(entry.0) })
    and entries.all_distinct(entry => @chooser.key(entry.0))
}

// Each name is its own first choice, which is free and is no other's.
spec fn Namer.are_uncontested(self, requests: [Request], register: Register) -> Bool {
  requests.all_distinct(request => @chooser.key(request.entry.0)) and every request in requests {
    request.choice.spelling == request.entry.0
      and not register.taken.has(@chooser.key(request.entry.0))
  }
}

pub spec fn Namer.has_no_pins(self) -> Bool { @pinned.given.is_empty() }

pub spec fn Namer.fits(self, spelling: Str) -> Bool {
  if @limit is some(limit) { spelling.size <= limit }
}

pub spec fn Namer.differs_only_in_limit(self, other: Namer) -> Bool {
  identical(@chooser, other.chooser) and identical(@pinned, other.pinned)
}
