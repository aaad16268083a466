// Finds where the acronyms are in a name. It changes no word break.

import unicode
import ../characters { is_capital, is_digit, is_mark }
import ../words {
  DigitRule, Letter, follows_digit, follows_number, keeps_breaks, kind_before, starts_ending,
}
import ./forms { Form, Forms }

// Where an acronym is in a name's letters, with its plural's s or its version.
pub data Span { start: Size, end: Size }

// The longest acronym that could start at some position. If it `stands_out`, it starts a word even
// after another capital.
type Match { end: Size, stands_out: Bool }

// `chunks` has just the word breaks that punctuation made, and `letters` has all that there would
// be with no acronyms.
type Reading { chunks: [Letter], letters: [Letter], digits: DigitRule }
  where chunks.size == letters.size

// Returns the acronyms in order. Of two that overlap, the one that begins earlier wins.
pub fn find_acronyms(
  forms: Forms,
  chunks: [Letter],
  letters: [Letter],
  digits: DigitRule,
) -> List<Span> {
  require chunks.size == letters.size
  proved require keeps_breaks(letters, chunks)
  claim every span in result { span.is_within(chunks) }

  matches = Reading { chunks, letters, digits }.longest_matches(forms)
  var spans = List<Span>(), last_end: Size = 0
  for start, letter in letters {
    if start < last_end { continue }
    found = matches[start] else continue

    // Digits have no capital to mark a break, and the digit rule may not make one: enable2FA.
    if letter.starts_word or start == last_end or found.stands_out or is_digit(letter.char) {
      spans.push(Span { start, end: found.end })
      last_end = found.end
    }
  }

  spans
}

// Returns the match at each position. This goes backward, since whether an acronym counts can
// depend on whether another follows it.
fn Reading.longest_matches(self, forms: Forms) -> List<Match?> {
  proved require keeps_breaks(@letters, @chunks)
  claim result.size == @letters.size
  claim every start, longest in result {
    if longest is some(found) { Span { start, end: found.end }.is_within(@chunks) }
  }

  var matches = List<Match?>.filled(@letters.size, none), chars = List<Char>()
  for start in reverse 0..@letters.size {
    if not @can_start_acronym(start) { continue }

    chars.clear()
    for at in start..min(start + forms.longest, @letters.size) {
      invariant has_no_break(@chunks, start + 1, at)

      if at > start and @chunks[at].starts_word { break }
      chars.push(@letters[at].char)
      form = forms.get(chars) else continue
      is_strict = must_end_word(form, chars.any(is_digit), @digits)
      end = @end_of_acronym(at + 1, is_strict, matches) else continue
      end_of_singular = if form is :singular { at + 1 } else { at }
      matches[start] = Match { end, stands_out: @stands_out(start, end_of_singular) }
    }
  }

  matches
}

// An acronym starts at a word break, at a capital, at the first digit of a number, or where
// another's last digit may end a word.
fn Reading.can_start_acronym(self, at: Size) -> Bool {
  require at < @letters.size

  letter = @letters[at]
  if at == 0 or letter.starts_word or is_capital(letter.char) { return true }
  if @digits.breaks_before and follows_number(@letters, at) { return true }
  is_digit(letter.char) and not follows_digit(@letters, at)
}

// Whether the acronym `letters[start..end]` starts a word after another capital. It takes a letter
// after a digit to be sure that it's no accident, so K8s is found in AK8s, but S3 isn't in CSS3.
fn Reading.stands_out(self, start: Size, end: Size) -> Bool {
  require start <= end <= @letters.size and start < @letters.size

  if start == 0
      or not is_capital(@letters[start].char)
      or kind_before(@letters, start) is not :capital {
    return false
  }

  acronym = @letters[start..end]
  first_digit = acronym.find_where(letter => is_digit(letter.char)) else return false
  acronym[first_digit..].any(letter => unicode.is_letter(letter.char))
}

// An s after an acronym with a digit could begin another word, as in EC2S3, so it makes a plural
// only if it ends its own. Under :inside_word nothing can cut EC2s, so digits may follow it as they
// do IDs.
table must_end_word(form: Form, has_digit: Bool, digits: DigitRule) -> Bool {
  :singular      | _     | _            => false
  _              | false | _            => false
  :listed_plural | true  | :inside_word => false
  _              | true  | _            => true
}

// Returns where an acronym ends, if one of its forms stops at `after`. It's none if what follows
// shows that the letters are part of some other word, as ID is of IDEA.
fn Reading.end_of_acronym(self, after: Size, must_end_word: Bool, matches: [Match?]) -> Size? {
  require 0 < after <= @letters.size and matches.size == @letters.size

  // Digits that begin another acronym aren't a version of this one, as in ID2FA.
  takes_version = not must_end_word and after < @letters.size and matches[after] is none
  end = if takes_version { after_version(@letters, after) } else { after }
  if end == @letters.size or @chunks[end].starts_word or starts_ending(@chunks, end) { return end }

  (next, next_acronym) = (@letters[end], matches[end])
  can_end = if must_end_word {
    next_stands_out = next_acronym is some(found) and found.stands_out
    (next.starts_word or next_stands_out) and not is_digit(next.char)
  } else {
    // Digits that are the acronym's own can't go with the next word, as in EC2ARN.
    next.starts_word
      or next_acronym is not none
      or (@digits.breaks_before and follows_number(@letters, end))
  }

  if can_end { end } else { none }
}

// Skips the digits that the digit rule attaches to an acronym, such as the 2 of OAuth2. One that
// ends in a digit takes no more, since S300 isn't a version of S3.
fn after_version(letters: [Letter], acronym_end: Size) -> Size {
  require 0 < acronym_end <= letters.size
  claim acronym_end <= result <= letters.size and has_no_break(letters, acronym_end, result)

  if is_digit(letters[acronym_end - 1].char) { return acronym_end }
  for at in acronym_end..letters.size {
    is_marking_digit = at > acronym_end and is_mark(letters[at].char)
    if letters[at].starts_word or not (is_digit(letters[at].char) or is_marking_digit) { return at }
  }

  letters.size
}

// The claims are written in terms of these definitions, which are never compiled.

spec fn has_no_break(letters: [Letter], from: Int, to: Int) -> Bool {
  every at, letter in letters { not (from <= at < to and letter.starts_word) }
}

// The span has a letter, and no punctuation.
pub spec fn Span.is_within(self, chunks: [Letter]) -> Bool {
  @start < @end <= chunks.size and has_no_break(chunks, @start + 1, @end)
}
