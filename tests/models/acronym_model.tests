// The model's rules for acronyms, from README.md and NOTES.md. It works on whole words, by trying
// every acronym in every form.

import name_case { Capitalization, DigitRule, Style }
import ./model

fn forms(acronym: Str) -> List<Text> {
  [
    "{acronym}",
    model.with_first_capital(acronym),
    model.recase(acronym, :lower),
    model.recase(acronym, :upper),
    model.recase(acronym, :capitalized),
  ]
}

// The plurals of acronyms with digits are kept apart, since they have to end a word.
// `after_capitals` has those of either kind that are found straight after other capitals too.
// `endings` has how many bytes are left of the name's part after each of its apostrophes.
data Forms {
  digits: DigitRule,
  endings: List<Int> = [],
  plain: List<Text> = [],
  plurals: List<Text> = [],
  after_capitals: List<Text> = [],
}

fn forms_of_all(known: [Text], digits: DigitRule) -> Forms {
  var all = Forms { digits }
  for acronym in known {
    has_digit = acronym.chars.any(model.is_digit)
    all.plain += forms(acronym)
    if not has_digit or digits is :inside_word { all.plain.push("{acronym}s") }
    if not has_digit {
      all.plain.push(model.with_first_capital("{acronym}s"))
      if is_fragile(acronym, digits) { all.plain += forms("{acronym}s") }
      continue
    }

    plurals = forms(acronym).map(form => "{form}s") + [model.recase("{acronym}s", :upper)]
    all.plurals += plurals
    if model.without_version(acronym).chars.any(model.is_digit) {
      all.after_capitals += (forms(acronym) + plurals).filter(model.starts_with_capital)
    }
  }

  all
}

// Takes `size` bytes off the front of some words, which may cut one of them in two.
fn after(words: [Text], size: Int) -> List<Text> {
  if size == 0 { return copy words }
  if size >= words[0].size { return after(words[1..], size - words[0].size) }
  rest: List<Text> = ["{words[0][size..]}"]
  rest + words[1..]
}

// Returns what's left of a word that's cut at `size` bytes, or "" if that's a word break.
fn rest_of_word(words: [Text], size: Int) -> Text {
  if size <= words[0].size { return "{words[0][size..]}" }
  rest_of_word(words[1..], size - words[0].size)
}

// Returns each acronym that some ordinary words begin with, without its version and with it.
fn leading_acronyms(words: [Text], all_forms: Forms) -> List<(Text, Text)> {
  text = words.join("")
  plain = all_forms.plain.filter(form => text.starts_with(form)).map(form => {
    version = if ends_in_digit(form) {
      ""
    } else {
      model.leading_digits(rest_of_word(words, form.size))
    }

    (form, form + version)
  })

  plurals = all_forms.plurals.filter(
    form => text.strip_prefix(form) is some(rest)
      and (all_forms.endings.has(rest.size)
        or ((rest_of_word(words, form.size) == "" or stands_out(words, form.size, all_forms))
          and model.leading_digits(rest) == ""))
  )
  plain + plurals.map(form => (form, form))
}

// Whether an acronym such as K8s is found at `cut`, straight after a capital.
fn stands_out(words: [Text], cut: Int, all_forms: Forms) -> Bool {
  text = words.join("")
  model.ends_in_capital(text[..cut])
    and all_forms.after_capitals.any(form => text[cut..].starts_with(form))
    and longest_acronym(after(words, cut), all_forms) is some(found)
    and all_forms.after_capitals.any(form => found.starts_with(form))
}

fn ends_in_digit(text: Str) -> Bool { model.without_version(text) != text }

fn is_start_of_number(text: Str, cut: Int) -> Bool {
  model.leading_digits(text[cut..]) != "" and not ends_in_digit(text[..cut])
}

fn is_end_of_number(text: Str, cut: Int) -> Bool {
  model.leading_digits(text[cut..]) == "" and ends_in_digit(text[..cut])
}

// An acronym ends at a word break or an ending, or at its last digit if that would go with the next
// word, or else where more of them lead up to such a place. Each of those begins with a capital or
// a number.
fn can_end_at(words: [Text], size: Int, all_forms: Forms) -> Bool {
  var cuts: List<Int> = [size], tried = 0
  while tried < cuts.size {
    cut = cuts[tried]
    tried += 1
    rest = rest_of_word(words, cut)
    if rest.is_empty() or all_forms.endings.has(words.join("").size - cut) { return true }
    if all_forms.digits is :with_next and is_end_of_number(words.join(""), cut) { return true }
    if not (model.starts_with_capital(rest) or is_start_of_number(words.join(""), cut)) { continue }
    for (bare, versioned) in leading_acronyms(after(words, cut), all_forms) {
      if bare == versioned or not has_ending(words, cut + bare.size, all_forms) {
        cuts.push_unique(cut + bare.size)
      }

      cuts.push_unique(cut + versioned.size)
    }
  }

  false
}

// An acronym takes its version only if those digits don't begin another. They're a version even
// after an apostrophe.
fn longest_acronym(words: [Text], all_forms: Forms) -> Text? {
  for (bare, versioned) in leading_acronyms(words, all_forms).sorted_by(found => -found.0.size) {
    if not has_ending(words, bare.size, all_forms) and can_end_at(words, bare.size, all_forms) {
      return bare
    }

    if can_end_at(words, versioned.size, all_forms) { return versioned }
  }

  none
}

// An ordinary word stops short where one of its numbers begins an acronym, or one stands out.
fn ordinary_word(words: [Text], all_forms: Forms) -> Text {
  word = words[0]
  for count in 1..word.char_count() {
    start = word.first_chars(count)
    if stands_out(words, start.size, all_forms) { return start }
    if is_start_of_number(word, start.size)
        and longest_acronym(after(words, start.size), all_forms) is not none {
      return start
    }
  }

  word
}

// Where a part's words start, and where each of its acronyms starts and ends, without any version.
data Reading { starts: Set<Int> = Set(), acronyms: List<(Int, Int)> = [] }

fn endings_of(part: Str) -> List<Int> {
  pieces = part.replace("’", "'").split('\'').map(piece => piece.size)
  List.filled_by(pieces.size - 1, at => pieces[at + 1..].sum())
}

fn reading_of(part: Str, known: [Text], digits: DigitRule) -> Reading {
  all_forms = Forms { ..forms_of_all(known, digits), endings: endings_of(part) }
  var reading = Reading {}, rest = model.words(part, digits), start = 0
  while not rest.is_empty() {
    reading.starts.add(start)
    acronym = longest_acronym(rest, all_forms)
    var size = (acronym else ordinary_word(rest, all_forms)).size
    if acronym is some(word) {
      bare = if all_forms.plain.has(word) { word[..] } else { model.without_version(word) }
      reading.acronyms.push((start, start + bare.size))
      if has_ending(rest, size, all_forms) {
        if stands_alone(word, digits) { reading.starts.add(start + size) }
        size += ordinary_word(after(rest, size), all_forms).size
      }
    }

    start += size
    rest = after(rest, size)
  }

  reading
}

// Whether a word goes on after an apostrophe at `cut`, with something other than an acronym.
fn has_ending(words: [Text], cut: Int, all_forms: Forms) -> Bool {
  text = words.join("")
  if rest_of_word(words, cut) == "" or not all_forms.endings.has(text.size - cut) { return false }
  not (model.starts_with_capital(text[cut..]) or is_start_of_number(text, cut))
    or longest_acronym(after(words, cut), all_forms) is none
}

fn stands_alone(acronym: Str, digits: DigitRule) -> Bool {
  is_fragile(acronym, digits) or (digits is :with_next | :own_word and ends_in_digit(acronym))
}

fn is_fragile(acronym: Str, digits: DigitRule) -> Bool {
  model.words(model.recase(acronym, :lower), digits).size > 1
}

// An acronym that the default rule finds is put back together if this rule cuts it.
fn words_of_part(part: Str, known: [Text], digits: DigitRule) -> List<Text> {
  text = model.words(part, digits).join("")
  var starts = reading_of(part, known, digits).starts
  usual = if digits is :with_previous {
    Reading {}
  } else {
    reading_of(part, known, :with_previous)
  }

  for (start, end) in usual.acronyms {
    if not starts.any(at => start < at < end) and not is_fragile(text[start..end], digits) {
      continue
    }

    starts.retain(at => not (start < at < end))
    if not ends_in_digit(text[..start]) or is_fragile(text[start..end], :inside_word) {
      starts.add(start)
    }

    may_go_on = if ends_in_digit(text[..end]) or model.leading_digits(text[end..]) != "" {
      digits is :inside_word
    } else {
      endings_of(part).has(text.size - end)
    }

    if not may_go_on or is_fragile(text[start..end], digits) { starts.add(end) }
  }

  starts.add(text.size)
  cuts = starts.keys().sorted()
  List.filled_by(cuts.size - 1, at => "{text[cuts[at]..cuts[at + 1]]}")
}

pub fn words(name: Str, known: [Text], digits: DigitRule) -> List<Text> {
  model.parts_between_punctuation(name).flat_map(part => words_of_part(part, known, digits))
}

fn spell(word: Str, capitalization: Capitalization, style: Style, known: [Text]) -> Text {
  plain = model.recase(word, capitalization)
  if capitalization is not :capitalized { return plain }
  for stem in [word, model.without_version(word)] {
    acronym = known.first_where(it => model.letters_of(it) == model.letters_of(stem)) else continue
    spelled = acronym + word[stem.size..]
    return if style.separator.is_empty() { model.with_first_capital(spelled) } else { spelled }
  }

  plain
}

fn spelled_words(name: Str, style: Style, known: [Text], digits: DigitRule) -> List<Text> {
  var spelled = words(name, known, digits)
  for at, edit word in spelled {
    word = spell(word, if at == 0 { style.first } else { style.later }, style, known)
  }

  spelled
}

// Returns the spelling with acronyms, unless it would blur a word break.
fn with_acronyms(name: Str, style: Style, known: [Text], digits: DigitRule) -> Text? {
  spelled = spelled_words(name, style, known, digits)
  written = spelled.join(style.separator)
  if spelled_words(written, style, known, digits) == spelled { written } else { none }
}

pub fn convert(name: Str, style: Style, known: [Text], digits: DigitRule) -> Text {
  var draft = "{name}"
  for _ in 0..3 {
    if with_acronyms(draft, style, known, digits) is some(written) { return written }

    // The same words are written as ordinary ones, and then taken as they read.
    ordinary = model.write(words(draft, known, digits), style)
    if draft == ordinary or draft == model.convert(draft, style, digits) { return draft }
    draft = ordinary
  }

  plain = model.convert(draft, style, digits)
  with_acronyms(plain, style, known, digits) else plain
}
