// Finds a spelling that reads back as itself, with every acronym treated as an ordinary word.

import ./style { Style }
import ./words { DigitRule, split }

// Rewrites a name in a style until that changes nothing. Words can run together when there's no
// separator, and they're then taken as they read: a_b_c is written ABC, which settles as Abc.
pub fn settle(name: [Char], style: Style, digits: DigitRule) -> List<Char> {
  var letters = style.recase(split(name, digits))
  loop {
    written = style.join(letters)
    read_back = style.recase(split(written, digits))
    if read_back == letters { return written }
    letters = read_back
  }
}

pub fn is_settled(name: [Char], style: Style, digits: DigitRule) -> Bool {
  style.join(style.recase(split(name, digits))) == name
}
