// A slow, plain way to give identifiers, in the four steps of README.md. It uses the real
// converter, but shares no code with the real namer.

import name_case { Converter, Pin }
import unicode
import ./model

pub data Settings {
  converter: Converter,
  has_separator: Bool,
  reserved: List<Text>,
  filler: Text,
  ignore_case: Bool,
  pins: List<Pin>,
}

pub fn Settings.are_same(self, one: Str, other: Str) -> Bool {
  if @ignore_case { unicode.equals_no_case(one, other) } else { one == other }
}

fn begins_with_letter(text: Str) -> Bool { text.first_chars(1).chars.any(unicode.is_letter) }

pub fn Settings.is_usable(self, spelling: Str) -> Bool {
  begins_with_letter(spelling)
    and not @reserved.any(word => @are_same(word, spelling))
    and @converter.convert(spelling) == spelling
}

pub fn Settings.are_accepted(self) -> Bool {
  begins_with_letter(@converter.convert(@filler)) and @pins.all(pin => {
    @is_usable(pin.identifier)
      and @pins.count(other => @are_same(other.identifier, pin.identifier)) == 1
  })
}

fn Settings.join(self, parts: [Text]) -> Text { @converter.convert(parts.join(" ")) }

fn Settings.first_choice(self, name: Str) -> Text {
  conversion = @converter.convert(name)
  if @is_usable(conversion) { return conversion }
  if not begins_with_letter(conversion) { return @join([@filler, conversion]) }
  @join([conversion, @filler])
}

fn Settings.kind_of(self, name: Str) -> Int {
  choice = @first_choice(name)
  if choice == name { 0 } else if choice == @converter.convert(name) { 1 } else { 2 }
}

fn Settings.numbered(self, choice: Text, number: Int) -> Text {
  if not @has_separator and choice.chars.last() is some(last) and model.is_digit(last) {
    return @join([choice, @filler, "{number}"])
  }

  @join([choice, "{number}"])
}

fn Settings.can_take(self, spelling: Str, given: Map<Int, Text>) -> Bool {
  held = given.values() + @pins.map(pin => pin.identifier)
  not held.any(other => @are_same(other, spelling)) and @is_usable(spelling)
}

// Returns the identifiers of the pinned entries, by their positions.
pub fn Settings.pinned(self, names: [Text]) -> Map<Int, Text> {
  var given = Map<Int, Text>(), unused = copy @pins
  for at, name in names {
    if unused.find_where(pin => pin.name == name) is some(found) {
      given[at] = unused.remove(found).identifier
    }
  }

  given
}

pub fn Settings.identifiers(self, names: [Text]) -> List<Text> {
  var given = @pinned(names)
  positions = List<Int>.filled_by(names.size, at => at)
  unpinned = positions.filter(at => not given.has(at))
  order = unpinned.sorted_by(at => (@kind_of(names[at]), copy names[at].bytes, at))

  for at in order {
    choice = @first_choice(names[at])
    if @can_take(choice, given) { given[at] = choice }
  }

  for at in order.filter(at => not given.has(at)) {
    choice = @first_choice(names[at])
    var number = 2
    while not @can_take(@numbered(choice, number), given) { number += 1 }
    given[at] = @numbered(choice, number)
  }

  positions.map(at => given.get(at) else panic("an entry was left out"))
}
