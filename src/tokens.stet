// Splits a text into words and punctuation, and reports what's out of place.

import decimal { Unbounded }
import scan

import ./errors { Error, Expected, Problem }
import ./points { Coordinate }

// Keywords and numbers share one set, so that 1-2 or 3x is refused whole and not read as two
// things.
const word_bytes =
  ascii_set_where(byte => byte.is_letter() or byte.is_digit() or byte is '+' | '-' | '.' | '_')

// How much of a word an error quotes.
const max_quoted_bytes = 40

pub type Tokens { input: scan.Scanner }

pub fn Tokens.new(text: Str) -> Tokens { Tokens { input: scan.new(text) } }

pub fn Tokens.remaining(self) -> Size { @input.remaining() }

// Returns the first byte of the next token, or none at the end of the text.
pub fn Tokens.peek(self) -> u8? {
  var ahead = @input
  ahead.skip_to_token()
}

// Returns the next token if it's a word, and otherwise "".
pub fn Tokens.peek_word(self) -> Str {
  var ahead = @input
  ahead.eat_word(word_bytes)
}

// Whether the next token starts as a number would.
pub fn Tokens.is_at_number(self) -> Bool { @peek() is some('0'..='9' | '+' | '-' | '.') }

pub fn Tokens.skip_word(edit self) { _ = @input.eat_word(word_bytes) }

pub fn Tokens.eat(edit self, punctuation: Str) -> Bool { @input.eat_token(punctuation) }

// Consumes the next token if it's this word, in upper or lower case.
pub fn Tokens.eat_keyword(edit self, keyword: Str) -> Bool {
  if not @peek_word().equals_no_case_ascii(keyword) { return false }
  @skip_word()
  true
}

pub fn Tokens.coordinate(edit self) -> Coordinate fails Error {
  claim if succeeds { @remaining() < old @remaining() }

  word = @peek_word()
  number = Unbounded.read(word) else fail @unexpected(:number)
  coordinate = Coordinate.of(number) else fail @error(:out_of_range(shortened(word)))
  @skip_word()
  coordinate
}

// Returns an error at the start of the next token.
pub fn Tokens.error(self, take problem: Problem) -> Error {
  var ahead = @input
  _ = ahead.skip_to_token()
  Error { problem, position: scan.position(ahead.text, ahead.offset()) }
}

pub fn Tokens.unexpected(self, expected: Expected) -> Error {
  @error(:unexpected(expected, @quote_next()))
}

// A character outside printable ASCII is given by its code, since it may be invisible, look like
// one that's allowed, or control a terminal.
fn Tokens.quote_next(self) -> Text? {
  var ahead = @input
  word = ahead.eat_word(word_bytes)
  if not word.is_empty() { return shortened(word) }

  char = try ahead.peek()
  if char is '!'..='~' { "{char}" } else { "U+{Int(char).hex(4).upper_ascii()}" }
}

fn shortened(word: Str) -> Text {
  if word.size <= max_quoted_bytes { word } else { "{word.first_bytes(max_quoted_bytes)}..." }
}
