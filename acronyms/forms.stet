// Lists the ways of writing an acronym, or its plural, that are recognized in a name.

import ../characters { is_digit, to_capital, to_lower, to_upper }
import ../words

// With EC2 listed, EC2 and ec2 are singular, EC2s is the listed plural, and ec2s and EC2S are
// recased plurals.
pub type Form = singular | listed_plural | recased_plural

pub type Forms {
  by_chars: Map<List<Char>, Form> = Map(),
  // No form has more characters than this.
  pub readonly longest: Size = 0,
}

pub fn Forms.new() -> Forms { Forms {} }

pub fn Forms.is_empty(self) -> Bool { @by_chars.is_empty() }

// This is asked at most of a name's letters.
pub inline fn Forms.get(self, chars: [Char]) -> Form? { try @by_chars.get(chars) }

pub fn Forms.add(edit self, spelling: [Char]) {
  @put(spelling + ['s'], :listed_plural)
  if spelling.any(is_digit) { @add_with_digit(spelling) } else { @add_without_digit(spelling) }
}

// The digit rule would cut any form that's missing, so the acronym and its plural have one in every
// case. Some letters take two changes of case to settle, as İ becomes i and then I.
fn Forms.add_with_digit(edit self, spelling: [Char]) {
  for singular in with_recasings(with_recasings(Set.of(usual_cases_of(spelling)))) {
    @put(singular, :singular)
    @put(singular + ['s'], :recased_plural)
    @put(singular.map(to_upper) + ['S'], :recased_plural)
  }
}

// Nothing would cut ioss, Ioss or IOSS, so the only recased plural that iOS needs is IOSs. But a
// change of script would cut a plural in any case.
fn Forms.add_without_digit(edit self, spelling: [Char]) {
  for singular in usual_cases_of(spelling) { @put(singular, :singular) }

  plural = spelling + ['s']
  if words.is_in_two_scripts(words.split_at_punctuation(spelling)) {
    for recased in usual_cases_of(plural) { @put(recased, :recased_plural) }
  } else {
    @put(with_first_capital(plural), :recased_plural)
  }
}

// A plural that's listed too is an acronym like any other, whichever of the two came first. One
// that recasing doesn't change stays the listed plural.
fn Forms.put(edit self, chars: [Char], form: Form) {
  @longest = max(@longest, chars.size)
  if form is :singular { @by_chars[chars] = form } else { _ = @by_chars.get_or_insert(chars, form) }
}

// For iOS, these are iOS, IOS, ios and Ios. Any other mix of cases is taken to be several words,
// so that aId isn't mistaken for AID.
fn usual_cases_of(spelling: [Char]) -> List<List<Char>> {
  lower = spelling.map(to_lower)
  [
    copy spelling,
    with_first_capital(spelling),
    lower,
    with_first_capital(lower),
    spelling.map(to_upper),
  ]
}

// Adds each way in which a style could write one of these as an ordinary word.
fn with_recasings(forms: Set<List<Char>>) -> Set<List<Char>> {
  var all = copy forms
  for form in forms {
    all.add(form.map(to_lower))
    all.add(form.map(to_upper))
    all.add(capitalized(form))
  }

  all
}

fn capitalized(word: [Char]) -> List<Char> {
  List.filled_by(word.size, at => if at == 0 { to_capital(word[at]) } else { to_lower(word[at]) })
}

fn with_first_capital(word: [Char]) -> List<Char> {
  List.filled_by(word.size, at => if at == 0 { to_capital(word[at]) } else { word[at] })
}
