// The names, acronyms and styles that several files of tests share.

import name_case { Capitalization, Style, camel, pascal, snake, title, upper_snake }

// Names are built from a few pieces, so that single letters and acronyms often touch.
pub table Piece | spelling: Str {
  a             | "a"
  b             | "b"
  big_a         | "A"
  big_b         | "B"
  big_ab        | "AB"
  word          | "Bas"
  s             | "s"
  big_s         | "S"
  one           | "1"
  gap           | "_"
  dot           | "."
  apostrophe    | "'"
  caseless      | "名"
  sign          | "²"
}

// Checking a name's style takes cubic time.
pub type FewPieces = List<Piece> where it.size <= 64

pub fn name_of(pieces: [Piece]) -> Text { pieces.map(piece => piece.spelling).join("") }

// These are kept apart from the pieces above, which would otherwise seldom make an acronym.
pub table ForeignPiece | spelling: Str {
  a                    | "a"
  big_b                | "B"
  e_acute              | "é"
  big_e_acute          | "É"
  zhe                  | "ж"
  big_zhe              | "Ж"
  final_sigma          | "ς"
  big_sigma            | "Σ"
  sharp_s              | "ß"
  accent               | "\u{301}"
  long_vowel           | "ー"
  three                | "٣"
  apostrophe           | "'"
  curly                | "’"
  soft_hyphen          | "\u{ad}"
  dash                 | "—"
}

// This keeps a test quick if it tries each name in many ways.
pub type FewForeignPieces = List<ForeignPiece> where it.size <= 24

pub fn foreign_name_of(pieces: [ForeignPiece]) -> Text {
  pieces.map(piece => piece.spelling).join("")
}

pub fn names_up_to(size: Int, alphabet: Str) -> List<Text> {
  if size == 0 { return [""] }
  var names: List<Text> = [""]
  for shorter in names_up_to(size - 1, alphabet) {
    for char in alphabet.chars { names.push("{shorter}{char}") }
  }

  names
}

pub const common_acronyms: [Text] = ["API", "HTTP", "ID", "URL", "XML", "iOS", "OAuth", "UTF8"]

// These overlap with each other and with the pieces, far more than real acronyms do.
pub table Acronym | spelling: Str {
  a               | "A"
  ab              | "AB"
  ba              | "bA"
  aba             | "ABa"
  bab             | "BaB"
  abab            | "ABAB"
  a1              | "A1"
  one_b           | "1b"
  b1b             | "B1b"
}

pub const main_styles: List<Style> = [camel, pascal, snake, upper_snake, title]

pub fn all_styles() -> List<Style> {
  var styles = List<Style>()
  for separator in ["", "_", ", "] {
    for first in Capitalization.all {
      for later in Capitalization.all {
        if separator == "" and first is :upper and later is :lower { continue }
        styles.push(Style { separator, first, later })
      }
    }
  }

  styles
}
