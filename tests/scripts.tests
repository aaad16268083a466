// Tries every letter in Unicode beside letters with case. This knows its answers without a model.

import name_case { Converter }
import unicode

fn chars_with(property: Str) -> List<Char> {
  ranges = unicode.property_ranges(property) else panic("Unicode has no {property}")
  var chars = List<Char>()
  for range in ranges.chunks(2) {
    for code in range[0]..=range[1] {
      if Char.of(u32(code)) is some(char) { chars.push(char) }
    }
  }

  chars
}

// Unicode gives these no script, since several share each, but they're letters of Arabic,
// Javanese, Japanese or the scripts of India.
const shared_letters = "ـꧏ〆〱〲〳〴〵〼ーｰﾞﾟᳩᳪᳫᳬᳮᳯᳰᳱᳲᳳᳵᳶᳺ"

test "just the letters of scripts with no case are parted from letters with case" {
  set_time_limit(120s)
  converter = Converter(name_case.snake)
  scripts_with_case = Set.of(chars_with("LC").map(unicode.script))
  for char in chars_with(each("Lo", "Lm", "Nl", "No")) {
    if unicode.is_default_ignorable(char) { continue }
    is_parted = unicode.category(char) is not :other_number
      and (not scripts_with_case.has(unicode.script(char)) or shared_letters.chars.has(char))
    gap = if is_parted { " " } else { "" }
    expect converter.words("a{char}B{char}c").join(" ") == "a{gap}{char}{gap}B{gap}{char}{gap}c"
  }
}

test "no letter of a script with case is parted from another for its script" {
  converter = Converter(name_case.snake)
  for char in chars_with("LC") { expect converter.words("{char}a").size == 1 }
}
