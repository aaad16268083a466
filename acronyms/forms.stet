// Lists the ways of writing an acronym, or its plural, that are recognized in a name.

import ../characters { is_digit, to_capital, to_lower, to_upper }
import ../words

// With EC2 listed, EC2 and ec2 are singular, EC2s is the listed plural, and ec2s and EC2S are
// recased plurals.
pub type Form = singular | listed_plural | recased_plural

pub type Forms {
  by_chars: Map<List<Char>, Form> = Map(),
  // No form has more characters than this.
  pub readonly longest: Size = 0,
}

pub fn Forms.new() -> Forms { Forms {} }

pub fn Forms.is_empty(self) -> Bool { @by_chars.is_empty() }

pub fn Forms.get(self, chars: [Char]) -> Form? { try @by_chars.get(chars) }

pub fn Forms.add(edit self, spelling: [Char]) {
  singulars = singulars_of(spelling)
  @put(spelling + ['s'], :listed_plural)
  for plural in recased_plurals_of(spelling, singulars) { @put(plural, :recased_plural) }
  for singular in take singulars { @put(singular, :singular) }
}

// A plural that's listed too is an acronym like any other, whichever of the two came first. One
// that recasing doesn't change stays the listed plural.
fn Forms.put(edit self, take chars: List<Char>, form: Form) {
  @longest = max(@longest, chars.size)
  if form is :singular { @by_chars[chars] = form } else { _ = @by_chars.get_or_insert(chars, form) }
}

fn singulars_of(spelling: [Char]) -> List<List<Char>> {
  if not spelling.any(is_digit) { return usual_cases_of(spelling) }

  // The digit rule would cut any form that's missing. Some letters take two changes of case to
  // settle, as İ becomes i and then I.
  with_recasings(with_recasings(Set.of(usual_cases_of(spelling)))).keys()
}

// A digit or a change of script would cut a plural in any case, so such an acronym has one in each.
// For any other, such as iOS, only IOSs needs adding, since nothing cuts ioss, Ioss or IOSS.
fn recased_plurals_of(spelling: [Char], singulars: [List<Char>]) -> List<List<Char>> {
  if spelling.any(is_digit) {
    return singulars.map(form => form + ['s']) + singulars.map(form => form.map(to_upper) + ['S'])
  }

  plural = spelling + ['s']
  if words.is_in_two_scripts(words.split_at_punctuation(spelling)) { return usual_cases_of(plural) }
  [with_first_capital(plural)]
}

// For iOS, these are iOS, IOS, ios and Ios. Any other mix of cases is taken to be several words,
// so that aId isn't mistaken for AID.
fn usual_cases_of(spelling: [Char]) -> List<List<Char>> {
  lower = spelling.map(to_lower)
  [
    copy spelling,
    with_first_capital(spelling),
    lower,
    with_first_capital(lower),
    spelling.map(to_upper),
  ]
}

// Adds each way in which a style could write one of these as an ordinary word.
fn with_recasings(forms: Set<List<Char>>) -> Set<List<Char>> {
  var all = copy forms
  for form in forms {
    all.add(form.map(to_lower))
    all.add(form.map(to_upper))
    all.add(capitalized(form))
  }

  all
}

fn capitalized(word: [Char]) -> List<Char> {
  List.filled_by(word.size, at => if at == 0 { to_capital(word[at]) } else { to_lower(word[at]) })
}

fn with_first_capital(word: [Char]) -> List<Char> {
  List.filled_by(word.size, at => if at == 0 { to_capital(word[at]) } else { word[at] })
}
