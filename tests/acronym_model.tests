// The model's rules for acronyms, from README.md and NOTES.md. It works on whole words, by trying
// every acronym in every form.

import name_case { Capitalization, DigitRule, Style }
import ./model

fn forms(acronym: Str) -> List<Text> {
  [
    "{acronym}",
    model.with_first_capital(acronym),
    model.recase(acronym, :lower),
    model.recase(acronym, :upper),
    model.recase(acronym, :capitalized),
  ]
}

// The plurals of acronyms with digits are kept apart, since they have to end a word.
// `after_capitals` has those of either kind that are found straight after other capitals too.
data Forms {
  digits: DigitRule,
  plain: List<Text> = [],
  plurals: List<Text> = [],
  after_capitals: List<Text> = [],
}

fn forms_of_all(known: [Text], digits: DigitRule) -> Forms {
  var all = Forms { digits }
  for acronym in known {
    has_digit = acronym.chars.any(model.is_digit)
    all.plain += forms(acronym)
    if not has_digit or digits is :inside_word { all.plain.push("{acronym}s") }
    if not has_digit { continue }

    plurals = forms(acronym).map(form => "{form}s") + [model.recase("{acronym}s", :upper)]
    all.plurals += plurals
    if model.without_version(acronym).chars.any(model.is_digit) {
      all.after_capitals += (forms(acronym) + plurals).filter(model.starts_with_capital)
    }
  }

  all
}

// Takes `size` bytes off the front of some words, which may cut one of them in two.
fn after(words: [Text], size: Int) -> List<Text> {
  if size == 0 { return copy words }
  if size >= words[0].size { return after(words[1..], size - words[0].size) }
  rest: List<Text> = ["{words[0][size..]}"]
  rest + words[1..]
}

// Returns what's left of a word that's cut at `size` bytes, or "" if that's a word break.
fn rest_of_word(words: [Text], size: Int) -> Text {
  if size <= words[0].size { return "{words[0][size..]}" }
  rest_of_word(words[1..], size - words[0].size)
}

// Returns each acronym that some ordinary words begin with, without its version and with it.
fn leading_acronyms(words: [Text], all_forms: Forms) -> List<(Text, Text)> {
  text = words.join("")
  plain = all_forms.plain.filter(form => text.starts_with(form)).map(form => {
    version = if ends_in_digit(form) {
      ""
    } else {
      model.leading_digits(rest_of_word(words, form.size))
    }

    (form, form + version)
  })

  plurals = all_forms.plurals.filter(
    form => text.strip_prefix(form) is some(rest)
      and (rest_of_word(words, form.size) == "" or stands_out(words, form.size, all_forms))
      and model.leading_digits(rest) == ""
  )
  plain + plurals.map(form => (form, form))
}

// Whether an acronym such as K8s is found at `cut`, straight after a capital.
fn stands_out(words: [Text], cut: Int, all_forms: Forms) -> Bool {
  text = words.join("")
  model.ends_in_capital(text[..cut])
    and all_forms.after_capitals.any(form => text[cut..].starts_with(form))
    and longest_acronym(after(words, cut), all_forms) is some(found)
    and all_forms.after_capitals.any(form => found.starts_with(form))
}

fn ends_in_digit(text: Str) -> Bool { model.without_version(text) != text }

fn is_start_of_number(text: Str, cut: Int) -> Bool {
  model.leading_digits(text[cut..]) != "" and not ends_in_digit(text[..cut])
}

fn is_end_of_number(text: Str, cut: Int) -> Bool {
  model.leading_digits(text[cut..]) == "" and ends_in_digit(text[..cut])
}

// An acronym ends at a word break, or at its last digit if that would go with the next word, or
// else where more of them lead up to such a place. Each of those begins with a capital or a number.
fn can_end_at(words: [Text], size: Int, all_forms: Forms) -> Bool {
  var cuts: List<Int> = [size], tried = 0
  while tried < cuts.size {
    cut = cuts[tried]
    tried += 1
    rest = rest_of_word(words, cut)
    if rest.is_empty() { return true }
    if all_forms.digits is :with_next and is_end_of_number(words.join(""), cut) { return true }
    if not (model.starts_with_capital(rest) or is_start_of_number(words.join(""), cut)) { continue }
    for (bare, versioned) in leading_acronyms(after(words, cut), all_forms) {
      cuts.push_unique(cut + bare.size)
      cuts.push_unique(cut + versioned.size)
    }
  }

  false
}

// An acronym takes its version only if those digits don't begin another.
fn longest_acronym(words: [Text], all_forms: Forms) -> Text? {
  found = leading_acronyms(words, all_forms).filter_map(((bare, versioned)) => {
    [bare, versioned].first_where(it => can_end_at(words, it.size, all_forms)).map(it => "{it}")
  })

  found.max_by(it => it.size).map(it => "{it}")
}

// An ordinary word stops short where one of its numbers begins an acronym, or one stands out.
fn ordinary_word(words: [Text], all_forms: Forms) -> Text {
  word = words[0]
  for count in 1..word.char_count() {
    start = word.first_chars(count)
    if stands_out(words, start.size, all_forms) { return start }
    if is_start_of_number(word, start.size)
        and longest_acronym(after(words, start.size), all_forms) is not none {
      return start
    }
  }

  word
}

// Where a part's words start, and where each of its acronyms starts and ends, without any version.
data Reading { starts: Set<Int> = Set(), acronyms: List<(Int, Int)> = [] }

fn reading_of(part: Str, known: [Text], digits: DigitRule) -> Reading {
  all_forms = forms_of_all(known, digits)
  var reading = Reading {}, rest = model.words(part, digits), start = 0
  while not rest.is_empty() {
    acronym = longest_acronym(rest, all_forms)
    word = acronym else ordinary_word(rest, all_forms)
    reading.starts.add(start)
    if acronym is not none {
      bare = if all_forms.plain.has(word) { word[..] } else { model.without_version(word) }
      reading.acronyms.push((start, start + bare.size))
    }

    start += word.size
    rest = after(rest, word.size)
  }

  reading
}

fn is_fragile(acronym: Str, digits: DigitRule) -> Bool {
  model.words(model.recase(acronym, :lower), digits).size > 1
}

// An acronym that the default rule finds is put back together if this rule cuts it.
fn words_of_part(part: Str, known: [Text], digits: DigitRule) -> List<Text> {
  text = model.words(part, digits).join("")
  reading = reading_of(part, known, digits)
  var starts = copy reading.starts
  usual = if digits is :with_previous { reading } else { reading_of(part, known, :with_previous) }
  for (start, end) in usual.acronyms {
    if not starts.any(at => start < at < end) and not is_fragile(text[start..end], digits) {
      continue
    }

    starts.retain(at => not (start < at < end))
    if not ends_in_digit(text[..start]) { starts.add(start) }
    if model.leading_digits(text[end..]) != "" { continue }
    if digits is :with_next or not ends_in_digit(text[..end]) { starts.add(end) }
  }

  starts.add(text.size)
  cuts = starts.keys().sorted()
  List.filled_by(cuts.size - 1, at => "{text[cuts[at]..cuts[at + 1]]}")
}

pub fn words(name: Str, known: [Text], digits: DigitRule) -> List<Text> {
  model.parts_between_punctuation(name).flat_map(part => words_of_part(part, known, digits))
}

fn spell(word: Str, capitalization: Capitalization, style: Style, known: [Text]) -> Text {
  plain = model.recase(word, capitalization)
  if capitalization is not :capitalized { return plain }
  for stem in [word, model.without_version(word)] {
    acronym = known.first_where(it => model.letters_of(it) == model.letters_of(stem)) else continue
    spelled = acronym + word[stem.size..]
    return if style.separator.is_empty() { model.with_first_capital(spelled) } else { spelled }
  }

  plain
}

fn spelled_words(name: Str, style: Style, known: [Text], digits: DigitRule) -> List<Text> {
  var spelled = words(name, known, digits)
  for at, edit word in spelled {
    word = spell(word, if at == 0 { style.first } else { style.later }, style, known)
  }

  spelled
}

// Returns the spelling with acronyms, unless it would blur a word break.
fn with_acronyms(name: Str, style: Style, known: [Text], digits: DigitRule) -> Text? {
  spelled = spelled_words(name, style, known, digits)
  written = spelled.join(style.separator)
  if spelled_words(written, style, known, digits) == spelled { written } else { none }
}

pub fn convert(name: Str, style: Style, known: [Text], digits: DigitRule) -> Text {
  var draft = "{name}"
  for _ in 0..3 {
    if with_acronyms(draft, style, known, digits) is some(written) { return written }

    // The same words are written as ordinary ones, and then taken as they read.
    ordinary = model.write(words(draft, known, digits), style)
    if draft == ordinary or draft == model.convert(draft, style, digits) { return draft }
    draft = ordinary
  }

  plain = model.convert(draft, style, digits)
  with_acronyms(plain, style, known, digits) else plain
}
