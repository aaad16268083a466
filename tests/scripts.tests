// Where a change of script breaks a word. After the examples, this tries every letter in Unicode
// beside letters with case, and knows its answers without a model.

import name_case { Converter, camel, snake, title }
import unicode
import ./support/names { common_acronyms }

test "a word breaks where a script with no case meets a letter with case" {
  expect Converter(snake, common_acronyms).convert("顧客ID") == "顧客_id"
  expect Converter(title, common_acronyms).convert("顧客ID") == "顧客 ID"
  expect Converter(camel, common_acronyms).convert("顧客ID") == "顧客ID"
  expect Converter(snake, common_acronyms).convert("ユーザーID") == "ユーザー_id"
  expect Converter(snake, common_acronyms).convert("商品URL一覧") == "商品_url_一覧"
  expect Converter(snake, common_acronyms).convert("顧客id") == "顧客_id"
  expect Converter(snake).convert("Tシャツ") == "t_シャツ"
  expect Converter(snake).convert("고객ID_ที่ID_الـAPI_ﾕｰｻﾞID_人々ID")
    == "고객_id_ที่_id_الـ_api_ﾕｰｻﾞ_id_人々_id"
}

test "a sign, or a letter with no partner, makes no break" {
  expect Converter(snake).convert("Hawaiʻi") == "hawaiʻi"
  expect Converter(snake).convert("CO₂") == "co₂"
  expect Converter(snake).convert("Nº Factura") == "nº_factura"
  expect Converter(snake).convert("ﬁle") == "ﬁle"
  expect Converter(snake).convert("商品一覧") == "商品一覧"
  expect Converter(snake).convert("ᾳδω_aǃb_ℵa_Ⅷa_名ﬁ_名²a") == "ᾳδω_aǃb_ℵa_Ⅷa_名ﬁ_名²a"
}

fn chars_with(property: Str) -> List<Char> {
  ranges = unicode.property_ranges(property) else panic("Unicode has no {property}")
  var chars = List<Char>()
  for range in ranges.chunks(2) {
    for code in range[0]..=range[1] {
      if Char.of(u32(code)) is some(char) { chars.push(char) }
    }
  }

  chars
}

// Unicode gives these no script, since several share each, but they're letters of Arabic,
// Javanese, Japanese or the scripts of India.
const shared_letters = "ـꧏ〆〱〲〳〴〵〼ーｰﾞﾟᳩᳪᳫᳬᳮᳯᳰᳱᳲᳳᳵᳶᳺ"

test "just the letters of scripts with no case are parted from letters with case" {
  set_time_limit(120s)
  converter = Converter(name_case.snake)
  scripts_with_case = Set.of(chars_with("LC").map(unicode.script))
  for char in chars_with(each("Lo", "Lm", "Nl", "No")) {
    if unicode.is_default_ignorable(char) { continue }
    is_parted = unicode.category(char) is not :other_number
      and (not scripts_with_case.has(unicode.script(char)) or shared_letters.chars.has(char))
    gap = if is_parted { " " } else { "" }
    expect converter.words("a{char}B{char}c").join(" ") == "a{gap}{char}{gap}B{gap}{char}{gap}c"
  }
}

test "no letter of a script with case is parted from another for its script" {
  converter = Converter(name_case.snake)
  for char in chars_with("LC") { expect converter.words("{char}a").size == 1 }
}
