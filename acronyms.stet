// Keeps the acronyms that the user listed. Each job that's done with them has a file in acronyms/:
// - forms.stet lists the ways of writing one that are recognized.
// - finding.stet finds those in a name.
// - splitting.stet makes words of what was found.
// - spelling.stet gives those words the listed spelling.

part acronyms/spelling, proofs/acronyms

import ./acronyms/forms { Forms }
import ./acronyms/splitting { split_with_acronyms }
import ./characters { is_letter_or_digit, kind_of, without_case }
import ./words { DigitRule, Letter }

pub type AcronymError = not_a_word(Text) | two_spellings(Text, Text)

AcronymError is Shown {
  fn text(self) -> Text {
    match self {
      :not_a_word(acronym) => "the acronym \"{acronym}\" isn't one word of letters and digits"
      :two_spellings(one, other) => "one acronym is spelled both \"{one}\" and \"{other}\""
    }
  }
}

pub type Acronyms {
  // The user's spelling of each acronym, by its letters without their case.
  spellings: Map<List<Char>, List<Char>> = Map(),
  forms: Forms = Forms(),
}
  claim every key, spelling in @spellings {
    is_one_word(spelling) and key == spelling.map(without_case)
  }

pub fn Acronyms.new(spellings: [Text]) -> Acronyms fails AcronymError {
  claim succeeds == are_good_acronyms(spellings)
  claim if succeeds { result.are_exactly(spellings) }

  var acronyms = Acronyms {}
  for at, spelling in spellings {
    invariant are_good_acronyms(spellings[..at]) and acronyms.are_exactly(spellings[..at])

    acronyms.add(spelling)
  }

  acronyms
}

fn Acronyms.add(edit self, text: Str) fails AcronymError {
  spec chars = text.chars.remaining()

  claim succeeds
    == (is_one_word(chars) and ((old @spellings).get(key_of(text)) else chars) == chars)
  claim if succeeds { @spellings.get(key_of(text)) == chars }
  claim every other: List<Char> {
    other == key_of(text) or @spellings.get(other) == (old @spellings).get(other)
  }

  spelling = text.char_list()

  // Punctuation never survives a conversion, so an acronym such as R&D could never be written.
  if spelling.is_empty() or not spelling.all(char => kind_of(char).is_kept()) {
    fail :not_a_word(text)
  }

  key = spelling.map(without_case)
  if @spellings.get(key) is some(known) and known != spelling {
    fail :two_spellings(Text.from_chars(known), text)
  }

  @spellings[key] = spelling
  @forms.add(spelling)
}

pub fn Acronyms.split(self, name: [Char], digits: DigitRule) -> List<Letter> {
  split_with_acronyms(name, @forms, digits)
}

// The claims are written in terms of these definitions, which are never compiled.

spec fn is_one_word(spelling: [Char]) -> Bool {
  spelling.size > 0 and every char in spelling { is_letter_or_digit(char) }
}

// Each is one word of letters and digits, and no two differ only in their case.
pub spec fn are_good_acronyms(listed: [Text]) -> Bool {
  every one in listed {
    is_one_word(one.chars.remaining()) and every other in listed {
      if key_of(one) == key_of(other) { one.chars.remaining() == other.chars.remaining() }
    }
  }
}

// Every acronym that was listed is known, in that spelling, and no other is.
pub spec fn Acronyms.are_exactly(self, listed: [Text]) -> Bool {
  (every text in listed { @spellings.get(key_of(text)) == text.chars.remaining() })
    and every _, spelling in @spellings {
      any text in listed { spelling == text.chars.remaining() }
    }
}

spec fn key_of(text: Str) -> [Char] { text.chars.remaining().map(without_case) }
