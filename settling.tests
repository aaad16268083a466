import ./style { Capitalization }

// The slow way to settle, which takes a round for each word that a word in capitals swallows.
fn rewrite_until_stable(name: [Char], style: Style, digits: DigitRule) -> List<Char> {
  written = style.join(style.recase(split(name, digits)))
  if written == name { written } else { rewrite_until_stable(written, style, digits) }
}

// A first word in capitals can swallow a whole row of the last piece, one at a time.
const pieces: [Str] = ["a", "B", "1", "名", "²", "e\u{301}", "_", "_b²c"]

fn names_of(piece_count: Int) -> List<Text> {
  if piece_count == 0 { return [""] }
  names_of(piece_count - 1).flat_map(name => pieces.map(piece => name + piece))
}

test "settling gives what rewriting a name again and again would" {
  set_time_limit(120s)
  style = Style {
    separator: each("", "_"),
    first: each(Capitalization.all),
    later: each(Capitalization.all),
  }

  if style.refusal() is not none { return }
  digits = each(DigitRule.all)
  for name in names_of(4) {
    chars = "a{name}".char_list()
    expect settle(chars, style, digits) == rewrite_until_stable(chars, style, digits)
  }
}
