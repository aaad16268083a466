// A slow, plain way to give identifiers, in the five steps of README.md. It uses the real
// converter, but shares no code with the real namer.

import name_case { Converter, Pin }
import unicode
import ./model

pub data Settings {
  converter: Converter,
  has_separator: Bool,
  reserved: List<Text>,
  filler: Text,
  ignore_case: Bool,
  pins: List<Pin>,
  limit: Int? = none,
}

pub fn Settings.are_same(self, one: Str, other: Str) -> Bool {
  if @ignore_case { unicode.equals_no_case(one, other) } else { one == other }
}

fn begins_with_letter(text: Str) -> Bool { text.first_chars(1).chars.any(unicode.is_letter) }

pub fn Settings.is_usable(self, spelling: Str) -> Bool {
  begins_with_letter(spelling)
    and not @reserved.any(word => @are_same(word, spelling))
    and @converter.convert(spelling) == spelling
}

pub fn Settings.fits(self, spelling: Str) -> Bool {
  if @limit is some(limit) { spelling.bytes.size <= limit } else { true }
}

pub fn Settings.are_accepted(self) -> Bool {
  if @limit is some(limit) and limit < 30 { return false }
  begins_with_letter(@converter.convert(@filler)) and @pins.all(pin => {
    @is_usable(pin.identifier)
      and @fits(pin.identifier)
      and @pins.count(other => @are_same(other.identifier, pin.identifier)) == 1
  })
}

fn Settings.join(self, parts: [Text]) -> Text { @converter.convert(parts.join(" ")) }

fn Settings.first_choice(self, name: Str) -> Text {
  conversion = @converter.convert(name)
  if @is_usable(conversion) { return conversion }
  if not begins_with_letter(conversion) { return @join([@filler, conversion]) }
  @join([conversion, @filler])
}

fn Settings.kind_of(self, name: Str) -> Int {
  choice = @first_choice(name)
  if choice == name { 0 } else if choice == @converter.convert(name) { 1 } else { 2 }
}

fn Settings.numbered(self, choice: Text, number: Int) -> Text {
  if not @has_separator and choice.chars.last() is some(last) and model.is_digit(last) {
    return @join([choice, @filler, "{number}"])
  }

  @join([choice, "{number}"])
}

fn is_word_char(char: Char) -> Bool { unicode.is_letter(char) or model.is_word_char(char) }

// Returns a spelling's words, each with the separator before it.
fn Settings.parts_of(self, spelling: Str) -> List<Text> {
  words = @converter.words(spelling)
  rest = spelling[words[0].size..]
  separator = rest.first_chars(rest.char_list().find_where(is_word_char) else 0)
  words[..1] + words[1..].map(word => separator + word)
}

fn count_numbers(parts: [Text]) -> Int {
  unmarked = parts.join("").chars.filter(char => char != '\u{301}')
  unmarked.split_where(char => not model.is_digit(char)).filter(run => run.size > 0).size
}

// Takes off the last word that the numbers can do without, or else the last word, or else the last
// character.
fn shorten(edit parts: List<Text>) {
  for at in reverse 1..parts.size {
    others = parts[..at] + parts[at + 1..]
    if not parts[at].chars.any(model.is_digit) and count_numbers(others) == count_numbers(parts) {
      parts = others
      return
    }
  }

  if parts.size > 1 { _ = parts.pop() } else { _ = parts[0].pop() }
}

fn Settings.shortened(self, identifier: Str) -> Text {
  var parts = @parts_of(identifier)
  while not (@fits(parts.join("")) and @fits(@converter.convert(parts.join("")))) {
    shorten(edit parts)
  }

  @converter.convert(parts.join(""))
}

fn Settings.renumbered(self, shortened: Str, given: Map<Int, Text>) -> Text {
  var parts = @parts_of(shortened), number = 2
  while not parts[0].is_empty() {
    spelling = @numbered(parts.join(""), number)
    if not @fits(spelling) {
      shorten(edit parts)
    } else if @can_take(spelling, given) {
      return spelling
    } else {
      number += 1
    }
  }

  number = 2
  while not @can_take(@lettered(number), given) { number += 1 }
  @lettered(number)
}

fn Settings.lettered(self, number: Int) -> Text {
  var latin = "{number}", hebrew = "{number}"
  for digit, letter in "abcdefghij".char_list() { latin = latin.replace("{digit}", "{letter}") }
  for digit, letter in "בגדהוזחטיך".char_list() { hebrew = hebrew.replace("{digit}", "{letter}") }
  if @fits(@converter.convert(latin)) { @converter.convert(latin) } else { hebrew }
}

fn Settings.can_take(self, spelling: Str, given: Map<Int, Text>) -> Bool {
  held = given.values() + @pins.map(pin => pin.identifier)
  not held.any(other => @are_same(other, spelling)) and @is_usable(spelling)
}

// Returns the identifiers of the pinned entries, by their positions.
pub fn Settings.pinned(self, names: [Text]) -> Map<Int, Text> {
  var given = Map<Int, Text>(), unused = copy @pins
  for at, name in names {
    if unused.find_where(pin => pin.name == name) is some(found) {
      given[at] = unused.remove(found).identifier
    }
  }

  given
}

pub fn Settings.identifiers(self, names: [Text]) -> List<Text> {
  var given = @pinned(names)
  positions = List<Int>.filled_by(names.size, at => at)
  unpinned = positions.filter(at => not given.has(at))
  order = unpinned.sorted_by(at => (@kind_of(names[at]), copy names[at].bytes, at))

  for at in order {
    choice = @first_choice(names[at])
    if @can_take(choice, given) { given[at] = choice }
  }

  for at in order.filter(at => not given.has(at)) {
    choice = @first_choice(names[at])
    var number = 2
    while not @can_take(@numbered(choice, number), given) { number += 1 }
    given[at] = @numbered(choice, number)
  }

  unlimited = positions.map(at => given.get(at) else panic("an entry was left out"))
  long = order.filter(at => not @fits(unlimited[at]))
  given.retain((at, _) => not long.has(at))
  for at in long {
    shortened = @shortened(unlimited[at])
    if @can_take(shortened, given) { given[at] = shortened }
  }

  for at in long.filter(at => not given.has(at)) {
    given[at] = @renumbered(@shortened(unlimited[at]), given)
  }

  positions.map(at => given.get(at) else panic("an entry was left out"))
}
