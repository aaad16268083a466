// Tries the rules for identifiers (9 to 12 in NOTES.md) on drawn batches that are crowded, first
// with no limit and then with one. Their examples are in namer.tests and limits.tests.

import name_case { Capitalization, Converter, DigitRule, Namer, NamerError, Pin, Style }
import random
import ./models/namer_model { Settings }

// There are few, so that names often meet each other's first choices, fillers and numbers.
table Piece | spelling: Str {
  a         | "a"
  big_a     | "A"
  f         | "f"
  big_f     | "F"
  two       | "2"
  three     | " 3"
  gap       | "_"
  sign      | "²"
  caseless  | "名"
  accent    | "\u{301}"
}

table Filler | spelling: Str {
  letter     | "f"
  word       | "_Fa"
  letters    | "a f"
  numbered   | "f2"
  caseless   | "名"
}

// A filler or a number can complete each of these.
table Acronym | spelling: Str {
  a           | "A"
  af          | "AF"
  fa          | "fA"
  a2          | "A2"
  af3         | "AF3"
  two_f       | "2F"
  two         | "2"
}

type Name = List<Piece> where it.size <= 3
type Batch = List<Name> where it.size <= 16
type FewNames = List<Name> where it.size <= 4
type FewPins = List<(Name, Name)> where it.size <= 4

data Drawn {
  has_separator: Bool,
  first: Capitalization,
  later: Capitalization,
  acronyms: Set<Acronym>,
  digits: DigitRule,
  reserved: FewNames,
  filler: Filler,
  ignore_case: Bool,
} where has_separator or first is not :upper or later is not :lower

fn text_of(name: [Piece]) -> Text { name.map(piece => piece.spelling).join("") }

// Half of the names come twice.
fn names_of(batch: [Name]) -> List<Text> {
  names = batch.map(name => text_of(name))
  names + names[..names.size / 2]
}

fn pins_of(pairs: [(Name, Name)], converter: Converter, opening: Str = "") -> List<Pin> {
  pairs.map(((name, spelling)) => Pin {
    name: opening + text_of(name),
    identifier: converter.convert(opening + text_of(spelling)),
  })
}

fn Drawn.settings(self, separator: Str = "_") -> Settings {
  style = Style {
    separator: if @has_separator { separator } else { "" },
    first: @first,
    later: @later,
  }

  Settings {
    converter: Converter(style, @acronyms.map(acronym => "{acronym.spelling}"), @digits),
    has_separator: @has_separator,
    reserved: @reserved.map(word => text_of(word)),
    filler: @filler.spelling,
    ignore_case: @ignore_case,
    pins: [],
  }
}

fn namer_of(settings: Settings) -> Namer {
  Namer(
    settings.converter, settings.reserved, settings.filler, settings.ignore_case, settings.pins,
    settings.limit,
  )
}

// Leaves out the pins that the model refuses, and expects the real namer to refuse them too.
fn with_accepted_pins(take settings: Settings, pins: [Pin]) -> Settings {
  for pin in pins {
    settings.pins.push(pin)
    if not settings.are_accepted() {
      expect namer_of(settings) fails NamerError(_)
      _ = settings.pins.pop()
    }
  }

  settings
}

fn Drawn.with_pins(self, pairs: [(Name, Name)]) -> Settings {
  settings = @settings()
  with_accepted_pins(settings, pins_of(pairs, settings.converter))
}

test "a batch gets the identifiers that the model says" (
  drawn: Drawn,
  pins: FewPins,
  batch: Batch,
) {
  set_time_limit(120s)
  settings = drawn.with_pins(pins)
  names = names_of(batch)
  expect namer_of(settings).identifiers(names) == settings.identifiers(names)
}

test "settings are refused just when the model says" (drawn: Drawn, pins: FewPins, filler: Name?) {
  var settings = drawn.settings()
  settings.pins = pins_of(pins, settings.converter)
  if filler is some(pieces) { settings.filler = text_of(pieces) }
  if settings.are_accepted() {
    expect namer_of(settings) succeeds
  } else {
    expect namer_of(settings) fails NamerError(_)
  }
}

test "every entry gets a usable identifier of its own, or its pin" (
  drawn: Drawn,
  pins: FewPins,
  batch: Batch,
  wild: Text,
) {
  set_time_limit(120s)
  settings = drawn.with_pins(pins)
  names = names_of(batch) + [wild, wild]
  identifiers = namer_of(settings).identifiers(names)
  expect identifiers.size == names.size
  for identifier in identifiers {
    expect settings.is_usable(identifier)
    expect identifiers.count(other => settings.are_same(other, identifier)) == 1
  }

  for at, pin in settings.pinned(names) { expect identifiers[at] == pin }
}

// Returns each name's identifiers, in the order of its entries.
fn by_name(namer: Namer, names: [Text]) -> Map<Text, List<Text>> {
  var lists = Map<Text, List<Text>>()
  for at, identifier in namer.identifiers(names) {
    lists.get_or_insert(names[at], []).push(identifier)
  }

  lists
}

test "a name gets the same identifiers in any order of its batch" (
  drawn: Drawn,
  pins: FewPins,
  batch: Batch,
  seed: u64,
) {
  namer = namer_of(drawn.with_pins(pins))
  var shuffled = names_of(batch), rng = random.new(seed)
  rng.shuffle(edit shuffled)
  expect by_name(namer, shuffled) == by_name(namer, names_of(batch))
}

test "with no pins, a batch's identifiers come back unchanged" (drawn: Drawn, batch: Batch) {
  namer = namer_of(drawn.settings())
  identifiers = namer.identifiers(names_of(batch))
  expect namer.identifiers(identifiers) == identifiers
}

test "pinning last time's identifiers keeps them when a batch grows" (
  drawn: Drawn,
  batch: Batch,
  more: Batch,
) {
  var settings = drawn.settings()
  names = names_of(batch)
  last_time = namer_of(settings).identifiers(names)
  for at, name in names { settings.pins.push(Pin { name, identifier: last_time[at] }) }
  expect namer_of(settings).identifiers(names + names_of(more))[..names.size] == last_time
}

// These bring a name close to the limit. The last has letters whose size changes with their case.
table Opening | spelling: Str {
  words       | "Estimated Delivery Date of "
  word        | "Donaudampfschifffahrtsgesell"
  digits      | "a123456789012345678901234567"
  letters     | "a f a2 fA 2f af3 a a f f a2 "
  caseless    | "今回のご宿泊におけ"
  accents     | "e\u{301}e\u{301}e\u{301}e\u{301}e\u{301}e\u{301}e\u{301}e\u{301}e\u{301}"
  resized     | "ȺⱥȺ ıİ ẞß Ⱥ ⱥ"
}

table Separator | spelling: Str {
  short         | "_"
  wide          | " — "
  long          | "____________________________"
  longest       | "________________________________________"
}

type Limit = Int where 30 <= it <= 34

data Limited { drawn: Drawn, separator: Separator, opening: Opening, limit: Limit }

fn Limited.lengthened(self, name: Str) -> Text { "{@opening.spelling}{name}" }

// One name comes often enough for its number to gain a digit.
fn Limited.names(self, batch: [Name]) -> List<Text> {
  names = names_of(batch)
  (names + List<Text>.filled(batch.size, "a")).map(name => @lengthened(name)) + names.first_items(2)
}

fn Limited.with_pins(self, pairs: [(Name, Name)]) -> Settings {
  var settings = Settings { ..@drawn.settings(@separator.spelling), limit: @limit }
  settings.reserved += settings.reserved.map(word => settings.converter.convert(@lengthened(word)))
  with_accepted_pins(settings, pins_of(pairs, settings.converter, @opening.spelling))
}

test "with a limit, a batch gets the identifiers that the model says" (
  limited: Limited,
  pins: FewPins,
  batch: Batch,
) {
  set_time_limit(120s)
  settings = limited.with_pins(pins)
  names = limited.names(batch)
  expect namer_of(settings).identifiers(names) == settings.identifiers(names)
}

test "with a limit, identifiers fit, are usable and differ, and only long ones change" (
  limited: Limited,
  pins: FewPins,
  batch: Batch,
  wild: Text,
) {
  set_time_limit(120s)
  settings = limited.with_pins(pins)
  names = limited.names(batch) + [wild, wild]
  identifiers = namer_of(settings).identifiers(names)
  unlimited = namer_of(Settings { ..settings, limit: none }).identifiers(names)
  expect identifiers.size == names.size
  for at, identifier in identifiers {
    expect identifier.size <= limited.limit and settings.is_usable(identifier)
    expect identifiers.count(other => settings.are_same(other, identifier)) == 1
    if unlimited[at].size <= limited.limit { expect identifier == unlimited[at] }
  }
}

test "with a limit, order doesn't matter, and identifiers come back unchanged" (
  limited: Limited,
  batch: Batch,
) {
  set_time_limit(120s)
  namer = namer_of(limited.with_pins([]))
  names = limited.names(batch)
  expect by_name(namer, names.reversed()) == by_name(namer, names)
  identifiers = namer.identifiers(names)
  expect namer.identifiers(identifiers) == identifiers
}
