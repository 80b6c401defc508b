// What the next token of a text is. `Tokens` is proved to agree with this.

import ../geometry { Kind }
import ../points { Coordinate, Dimensions, coordinate_in }

const blank = ascii_set(" \t\n\x0c\r")

pub spec fn is_word_byte(byte: u8) -> Bool {
  byte is 'A'..='Z' | 'a'..='z' | '0'..='9' | '+' | '-' | '.' | '_'
}

// The size of the word that a text starts with.
pub spec fn word_size(text: [u8]) -> Int {
  text.find_where(byte => not is_word_byte(byte)) else text.size
}

pub spec fn trimmed(text: [u8]) -> [u8] { text[text.skip(0, blank)..] }

// The first byte that isn't blank.
pub spec fn next_byte(text: [u8]) -> u8? {
  opaque
  trimmed(text).first()
}

pub spec fn after_byte(text: [u8]) -> [u8] {
  opaque

  claim if next_byte(text) is not none { result.size < text.size }

  if trimmed(text).is_empty() { [] } else { trimmed(text)[1..] }
}

// It's empty if the next token isn't a word.
pub spec fn next_word(text: [u8]) -> [u8] {
  opaque

  claim if result.size > 0 { next_byte(text) == result[0] and is_word_byte(result[0]) }

  trimmed(text)[..word_size(trimmed(text))]
}

pub spec fn after_word(text: [u8]) -> [u8] {
  opaque

  claim result.size + next_word(text).size <= text.size

  trimmed(text)[next_word(text).size..]
}

pub spec fn number_named(word: [u8]) -> Coordinate? {
  opaque

  claim if result is not none { word.size > 0 and word[0] is '0'..='9' | '+' | '-' | '.' }
  claim if result is not none {
    every byte in word { is_word_byte(byte) }
  }

  if word.size > 1 << 48 { return none }
  coordinate_in(try word.utf8())
}

pub spec fn is_empty_next(text: [u8]) -> Bool { next_word(text).equals_no_case_ascii("EMPTY") }

pub spec fn label_named(word: [u8]) -> Dimensions? {
  opaque

  if word.equals_no_case_ascii("Z") { return :xyz }
  if word.equals_no_case_ascii("M") { return :xym }
  if word.equals_no_case_ascii("ZM") { return :xyzm }
  none
}

// A keyword, and any label that's joined to it.
pub spec fn keyword_named(word: [u8]) -> (Kind, Dimensions?)? {
  opaque

  claim if result is not none {
    word.size > 0 and word[0] is 'A'..='Z' | 'a'..='z' and not word.equals_no_case_ascii("EMPTY")
  }

  keyword_if(word, "POINT", :point)
    else keyword_if(word, "LINESTRING", :line_string)
    else keyword_if(word, "POLYGON", :polygon)
    else keyword_if(word, "MULTIPOINT", :multi_point)
    else keyword_if(word, "MULTILINESTRING", :multi_line_string)
    else keyword_if(word, "MULTIPOLYGON", :multi_polygon)
    else keyword_if(word, "GEOMETRYCOLLECTION", :collection)
    else keyword_if(word, "CIRCULARSTRING", :circular_string)
    else keyword_if(word, "COMPOUNDCURVE", :compound_curve)
    else keyword_if(word, "CURVEPOLYGON", :curve_polygon)
    else keyword_if(word, "MULTICURVE", :multi_curve)
    else keyword_if(word, "MULTISURFACE", :multi_surface)
}

spec fn keyword_if(word: [u8], keyword: [u8], kind: Kind) -> (Kind, Dimensions?)? {
  if not word.starts_with_no_case_ascii(keyword) { return none }
  if word.size == keyword.size { return (kind, none) }
  (kind, try label_named(word[keyword.size..]))
}
