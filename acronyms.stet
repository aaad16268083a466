// Keeps the user's acronyms, finds them in names, and spells them.

part proofs/acronyms

import unicode
import ./acronyms/forms { Form, Forms }
import ./characters {
  is_capital, is_digit, is_letter_or_digit, is_mark, kind_of, to_capital, to_lower, to_upper,
  without_case,
}
import ./style { Style }
import ./words {
  DigitRule, Letter, are_same_letters, chunks_of, end_of_word, follows_digit, have_same_breaks,
  is_word_at, keeps_breaks, kind_before,
}

pub type AcronymError = not_a_word(Text) | two_spellings(Text, Text)

AcronymError is Shown {
  fn text(self) -> Text {
    match self {
      :not_a_word(acronym) => "the acronym \"{acronym}\" isn't one word of letters and digits"
      :two_spellings(one, other) => "one acronym is spelled both \"{one}\" and \"{other}\""
    }
  }
}

pub type Acronyms {
  // The user's spelling of each acronym, by its letters without their case.
  spellings: Map<List<Char>, List<Char>> = Map(),
  forms: Forms = Forms(),
}
  claim every key, spelling in @spellings {
    is_one_word(spelling) and key == spelling.map(without_case)
  }

pub fn Acronyms.new(spellings: [Text]) -> Acronyms fails AcronymError {
  claim succeeds == are_good_acronyms(spellings)
  claim if succeeds { result.are_exactly(spellings) }

  var acronyms = Acronyms {}
  for at, spelling in spellings {
    invariant are_good_acronyms(spellings[..at]) and acronyms.are_exactly(spellings[..at])

    acronyms.add(spelling)
  }

  acronyms
}

fn Acronyms.add(edit self, text: Str) fails AcronymError {
  spec chars = text.chars.remaining()

  claim succeeds
    == (is_one_word(chars) and ((old @spellings).get(key_of(text)) else chars) == chars)
  claim if succeeds { @spellings.get(key_of(text)) == chars }
  claim every other: List<Char> {
    other == key_of(text) or @spellings.get(other) == (old @spellings).get(other)
  }

  spelling = text.char_list()

  // Punctuation never survives a conversion, so an acronym such as R&D could never be written.
  if spelling.is_empty() or not spelling.all(char => kind_of(char).is_kept()) {
    fail :not_a_word(text)
  }

  key = spelling.map(without_case)
  if @spellings.get(key) is some(known) and known != spelling {
    fail :two_spellings(Text.from_chars(known), text)
  }

  @spellings[key] = spelling
  @forms.add(spelling)
}

// Where an acronym's word is in a name's letters.
type Span { start: Size, end: Size }

// Splits a name as `words.split` does, except that an acronym is never cut, and is usually a word
// of its own. That both joins words, as in OAuth, and parts them, as in XMLHTTP.
pub fn Acronyms.split(self, name: [Char], digits: DigitRule) -> List<Letter> {
  claim are_same_letters(result, chunks_of(name))
  claim every at, letter in result { letter.char == chunks_of(name)[at].char }
  claim every letter in result { not letter.follows_apostrophe }
  claim result.is_empty() or result[0].starts_word
  claim keeps_breaks(result, chunks_of(name))

  chunks = words.split_at_punctuation(name)
  var letters = words.split_chunks(chunks, digits)
  _ = @make_words(chunks, edit letters, digits)
  if digits.breaks_after or @forms.is_empty() or not runs_on_after_number(chunks) { return letters }

  // Digits that join what follows can hide an acronym on either side, as in v2OAuth and OAuth2URL.
  // As words of their own they hide none, and none is taken for a version.
  var parted = words.split_chunks(chunks, :own_word)
  for span in @make_words(chunks, edit parted, :own_word) {
    mend(chunks, edit letters, span, digits)
  }

  letters
}

fn runs_on_after_number(chunks: [Letter]) -> Bool {
  for at in 1..chunks.size {
    if not chunks[at].starts_word and follows_number(chunks, at) { return true }
  }

  false
}

// Makes a word of each acronym that's found, and returns where they are.
fn Acronyms.make_words(
  self,
  chunks: [Letter],
  edit letters: [Letter],
  digits: DigitRule,
) -> List<Span> {
  proved require keeps_breaks(letters, chunks)
  claim keeps_breaks(letters, chunks) and differ_only_in_breaks(letters, old letters)
  claim if letters.size > 0 and (old letters)[0].starts_word { letters[0].starts_word }
  claim every span in result { span.is_within(chunks) }

  ends = @find_ends(chunks, edit letters, digits)
  var spans = List<Span>(), next: Size = 0
  for start in 0..letters.size {
    if start < next { continue }
    end = ends[start] else continue

    // Digits have no capital to mark a break, and the digit rule may not make one: enable2FA.
    if not letters[start].starts_word and not is_digit(letters[start].char) { continue }
    span = Span { start, end }
    join(chunks, edit letters, span)
    letters[start].starts_word = true
    if end < letters.size and (ends[end] is not none or ends_word(chunks, span, digits)) {
      letters[end].starts_word = true
    }

    spans.push(span)
    next = end
  }

  spans
}

// Joins an acronym that was cut, or would be once it's written, and parts it from the letters
// beside it. Whether it's parted from a digit is still up to the digit rule, unless it's in two
// scripts.
fn mend(chunks: [Letter], edit letters: [Letter], span: Span, digits: DigitRule) {
  proved require keeps_breaks(letters, chunks) and span.is_within(chunks)
  claim keeps_breaks(letters, chunks) and differ_only_in_breaks(letters, old letters)
  claim if (old letters)[0].starts_word { letters[0].starts_word }

  Span { start, end } = span
  is_cut = letters[start + 1..end].any(letter => letter.starts_word)
  if not is_cut and not words.is_cut_in_any_case(chunks[start..end], digits) { return }
  join(chunks, edit letters, span)
  if start > 0
      and (not follows_digit(chunks, start) or words.is_in_two_scripts(chunks[start..end])) {
    letters[start].starts_word = true
  }

  if end < letters.size and ends_word(chunks, span, digits) { letters[end].starts_word = true }
}

// Whether a word has to end with this acronym. An ending may join it, and so may whatever a digit
// links to it, but not if the joined word would be cut once it's written: B2B'de can't be b2bde.
fn ends_word(chunks: [Letter], span: Span, digits: DigitRule) -> Bool {
  require span.start < span.end < chunks.size

  is_at_digit = follows_digit(chunks, span.end) or is_digit(chunks[span.end].char)
  may_go_on = if is_at_digit { not digits.breaks_before } else { starts_ending(chunks, span.end) }
  not may_go_on or words.is_cut_in_any_case(chunks[span.start..span.end], digits)
}

// A mark after an apostrophe is still on the letter before.
fn starts_ending(chunks: [Letter], at: Size) -> Bool {
  require at < chunks.size

  chunks[at].follows_apostrophe and not is_mark(chunks[at].char)
}

fn join(chunks: [Letter], edit letters: [Letter], span: Span) {
  proved require keeps_breaks(letters, chunks) and span.is_within(chunks)
  claim keeps_breaks(letters, chunks) and differ_only_in_breaks(letters, old letters)
  claim letters[0] == (old letters)[0]

  for at in span.start + 1..span.end { letters[at].starts_word = false }
}

// Returns, for each position, the end of the longest acronym that can start there. One counts only
// if it's followed by a word break, an ending or another that counts, so that ID isn't found in
// IDEA. This also adds the break before one that stands out from the capitals before it.
fn Acronyms.find_ends(
  self,
  chunks: [Letter],
  edit letters: [Letter],
  digits: DigitRule,
) -> List<Size?> {
  proved require keeps_breaks(letters, chunks)
  claim keeps_breaks(letters, old letters) and differ_only_in_breaks(letters, old letters)
  claim result.size == letters.size
  claim every start, found in result {
    if found is some(end) {
      start < end <= chunks.size and has_no_break(chunks, start + 1, end)
    }
  }

  var ends = List<Size?>.filled(letters.size, none), chars = List<Char>()
  for start in reverse 0..letters.size {
    if not can_start_acronym(letters, start, digits) { continue }

    chars.clear()
    for at in start..min(start + @forms.longest, letters.size) {
      invariant has_no_break(chunks, start + 1, at)

      if at > start and chunks[at].starts_word { break }
      chars.push(letters[at].char)
      form = @forms.get(chars) else continue
      end = if must_end_word(form, chars.any(is_digit), digits) {
        end_of_plural(chunks, letters, at + 1)
      } else {
        end_of_acronym(chunks, letters, ends, at + 1, digits)
      }

      if end is none { continue }
      ends[start] = end
      if stands_out(letters, start, if form is :singular { at + 1 } else { at }) {
        letters[start].starts_word = true
      }
    }
  }

  ends
}

// An s after an acronym with a digit could begin another word, as in EC2S3, so it makes a plural
// only if it ends its own. Under :inside_word nothing can cut EC2s, so digits may follow it as they
// do IDs.
table must_end_word(form: Form, has_digit: Bool, digits: DigitRule) -> Bool {
  :singular      | _     | _            => false
  _              | false | _            => false
  :listed_plural | true  | :inside_word => false
  _              | true  | _            => true
}

// Returns where an acronym's word ends, after any version, or none if it can't end there.
fn end_of_acronym(
  chunks: [Letter],
  letters: [Letter],
  ends: [Size?],
  after: Size,
  digits: DigitRule,
) -> Size? {
  require 0 < after <= letters.size and ends.size == letters.size and chunks.size == letters.size

  // Digits that begin another acronym aren't a version of this one, as in ID2FA.
  is_followed = after < letters.size and ends[after] is not none
  end = if is_followed { after } else { after_version(letters, after) }
  if end == letters.size or letters[end].starts_word or ends[end] is not none { return end }
  if starts_ending(chunks, end) { return end }

  // Digits that are the acronym's own can't go with the next word, as in EC2ARN.
  if digits.breaks_before and follows_number(letters, end) { end } else { none }
}

fn follows_number(letters: [Letter], at: Size) -> Bool {
  require 0 < at < letters.size

  // Marks are ruled out first, since looking back from each of a long run would take quadratic
  // time.
  not is_mark(letters[at].char) and not is_digit(letters[at].char) and follows_digit(letters, at)
}

// An s makes a plural only if it ends its word, apart from any ending, and no digit follows. So
// EC2S3 is EC2 and S3.
fn end_of_plural(chunks: [Letter], letters: [Letter], after: Size) -> Size? {
  require after <= letters.size and letters.size == chunks.size

  if after == letters.size or chunks[after].starts_word or starts_ending(chunks, after) {
    return after
  }

  if letters[after].starts_word and not is_digit(letters[after].char) { after } else { none }
}

// Whether the acronym `letters[start..end]` starts a word after another capital. It takes a letter
// after a digit to be sure that it's no accident, so K8s is found in AK8s, but S3 isn't in CSS3.
fn stands_out(letters: [Letter], start: Size, end: Size) -> Bool {
  require start <= end <= letters.size and start < letters.size

  if start == 0
      or not is_capital(letters[start].char)
      or kind_before(letters, start) is not :capital {
    return false
  }

  acronym = letters[start..end]
  first_digit = acronym.find_where(letter => is_digit(letter.char)) else return false
  acronym[first_digit..].any(letter => unicode.is_letter(letter.char))
}

// An acronym starts at a word break, at a capital, at the first digit of a number, or where
// another's last digit may end a word.
fn can_start_acronym(letters: [Letter], at: Size, digits: DigitRule) -> Bool {
  require at < letters.size

  if at == 0 or letters[at].starts_word or is_capital(letters[at].char) { return true }
  if digits.breaks_before and follows_number(letters, at) { return true }
  is_digit(letters[at].char) and not follows_digit(letters, at)
}

// Skips the digits that the digit rule attaches to an acronym, such as the 2 of OAuth2. One that
// ends in a digit takes no more, since S300 isn't a version of S3.
fn after_version(letters: [Letter], acronym_end: Size) -> Size {
  require 0 < acronym_end <= letters.size
  claim acronym_end <= result <= letters.size and has_no_break(letters, acronym_end, result)

  if is_digit(letters[acronym_end - 1].char) { return acronym_end }
  for at in acronym_end..letters.size {
    is_marking_digit = at > acronym_end and is_mark(letters[at].char)
    if letters[at].starts_word or not (is_digit(letters[at].char) or is_marking_digit) { return at }
  }

  letters.size
}

// Gives each letter its case in a style, with a capitalized acronym spelled as the user spelled it.
pub fn Acronyms.recase(self, letters: [Letter], style: Style) -> List<Letter> {
  proved require every letter in letters { kind_of(letter.char).is_kept() }
  claim are_same_letters(result, letters) and have_same_breaks(result, letters)
  claim @are_in_style(result, style)

  var recased = style.recase(letters)
  for start, letter in letters {
    invariant are_same_letters(recased, letters) and have_same_breaks(recased, letters)
    invariant @are_in_style(recased, style)

    if not letter.starts_word { continue }
    if (if start == 0 { style.first } else { style.later }) is not :capitalized { continue }

    end = end_of_word(letters, start)
    spelling = @spelling_of(letters[start..end]) else continue
    spec before = recased
    write_spelling(edit recased, start, spelling, style)
    prove every at in start + spelling.size..end {
      is_digit(letters[at].char) and is_digit(recased[at].char)
    }

    prove is_spelled_at(recased, start, end, spelling, style)
    proof spelling_a_word_keeps_style(self, before, recased, start, end, style)
  }

  recased
}

fn write_spelling(edit letters: [Letter], start: Size, spelling: [Char], style: Style) {
  require start + spelling.size <= letters.size
  claim have_same_breaks(letters, old letters)
  claim every at, letter in letters {
    if start <= at < start + spelling.size {
      letter.char == char_of(spelling, at - start, style)
    } else {
      letter == (old letters)[at]
    }
  }

  for at, char in spelling {
    // With no separator, only its first capital shows where the word starts, as in myIOSApp.
    needs_capital = at == 0 and style.separator.is_empty()
    letters[start + at].char = if needs_capital { to_capital(char) } else { char }
  }
}

// Returns the spelling of the acronym that a word is, or is a version of.
fn Acronyms.spelling_of(self, word: [Letter]) -> List<Char>? {
  claim if result is some(spelling) {
    spelling.size <= word.size and every at, char in spelling {
      kind_of(char).is_kept() and without_case(char) == without_case(word[at].char)
    }
  }

  claim if result is some(spelling) {
    (any _, known in @spellings { known == spelling })
      and every at in spelling.size..word.size { is_digit(word[at].char) }
  }

  if @spellings.is_empty() { return none }
  key = word.map(letter => without_case(letter.char))
  if @spellings.get(key) is some(spelling) { return spelling }
  last_letter = try word.find_last_where(letter => not is_digit(letter.char))
  try @spellings.get(key[..=last_letter])
}

// The claims are written in terms of these definitions, which are never compiled.

spec fn has_no_break(letters: [Letter], from: Int, to: Int) -> Bool {
  every at, letter in letters { not (from <= at < to and letter.starts_word) }
}

// The span has a letter, and no punctuation.
spec fn Span.is_within(self, chunks: [Letter]) -> Bool {
  @start < @end <= chunks.size and has_no_break(chunks, @start + 1, @end)
}

spec fn differ_only_in_breaks(letters: [Letter], others: [Letter]) -> Bool {
  letters.size == others.size and every at, letter in letters {
    letter == Letter { ..others[at], starts_word: letter.starts_word }
  }
}

spec fn is_one_word(spelling: [Char]) -> Bool {
  spelling.size > 0 and every char in spelling { is_letter_or_digit(char) }
}

// Each is one word of letters and digits, and no two differ only in their case.
pub spec fn are_good_acronyms(listed: [Text]) -> Bool {
  every one in listed {
    is_one_word(one.chars.remaining()) and every other in listed {
      if key_of(one) == key_of(other) { one.chars.remaining() == other.chars.remaining() }
    }
  }
}

// Every acronym that was listed is known, in that spelling, and no other is.
pub spec fn Acronyms.are_exactly(self, listed: [Text]) -> Bool {
  (every text in listed { @spellings.get(key_of(text)) == text.chars.remaining() })
    and every _, spelling in @spellings {
      any text in listed { spelling == text.chars.remaining() }
    }
}

spec fn key_of(text: Str) -> [Char] { text.chars.remaining().map(without_case) }

// Each word has the style's case, or else is a known acronym where the style says `:capitalized`.
pub spec fn Acronyms.are_in_style(self, letters: [Letter], style: Style) -> Bool {
  every start in 0..letters.size {
    every end in start + 1..=letters.size {
      if is_word_at(letters, start, end) { @is_word_in_style(letters, start, end, style) }
    }
  }
}

spec fn Acronyms.is_word_in_style(
  self,
  letters: [Letter],
  start: Int,
  end: Int,
  style: Style,
) -> Bool {
  capitalization = if start == 0 { style.first } else { style.later }
  if start < 0 or end > letters.size { return false }
  if every at in start..end { capitalization.suits(letters[at]) } { return true }
  capitalization is :capitalized
    and any _, spelling in @spellings { is_spelled_at(letters, start, end, spelling, style) }
}

// Whether `letters[start..end]` is that spelling, and then nothing but digits.
spec fn is_spelled_at(
  letters: [Letter],
  start: Int,
  end: Int,
  spelling: [Char],
  style: Style,
) -> Bool {
  0 <= start and start + spelling.size <= end <= letters.size and every at in start..end {
    if at - start < spelling.size {
      letters[at].char == char_of(spelling, at - start, style)
    } else {
      kind_of(letters[at].char) is :digit
    }
  }
}

spec fn char_of(spelling: [Char], at: Int, style: Style) -> Char {
  require 0 <= at < spelling.size

  if at == 0 and style.separator.is_empty() { to_capital(spelling[0]) } else { spelling[at] }
}
