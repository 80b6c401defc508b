// Splits a text into words and punctuation, and reports what's out of place.

import decimal { Unbounded }
import scan

import ./errors { Error, Expected, Problem }
import ./points { Coordinate, coordinate_in }
import ./quoting { quoted_word }
import ./rules/next_token {
  after_byte, after_word, next_byte, next_word, number_named, trimmed, word_size,
}

// Keywords and numbers share one set, so that 1-2 or 3x is refused whole and not read as two
// things.
const word_bytes =
  ascii_set_where(byte => byte.is_letter() or byte.is_digit() or byte is '+' | '-' | '.' | '_')

const blank = ascii_set(" \t\n\x0c\r")

// The scanner's own calls for tokens would also skip comments, and a proof can't tell that it has
// none. So the methods that have claims skip blanks for themselves.
pub type Tokens { input: scan.Scanner }

pub fn Tokens.new(text: Str) -> Tokens {
  claim result.rest() == text

  Tokens { input: scan.new(text) }
}

pub fn Tokens.remaining(self) -> Size { @input.remaining() }

pub spec fn Tokens.rest(self) -> [u8] { @input.rest }

// Returns the first byte of the next token, or none at the end of the text.
pub fn Tokens.peek(self) -> u8? {
  claim result == next_byte(@rest())

  var ahead = @input
  ahead.skip_while(blank)
  ahead.peek_byte()
}

// Returns the next token if it's a word, and otherwise "".
pub fn Tokens.peek_word(self) -> Str {
  claim result == next_word(@rest())

  var ahead = @input
  ahead.skip_while(blank)
  prove ahead.rest == trimmed(@rest())
  ahead.eat_while(word_bytes)
}

// A quick test, which a word such as 3D passes too. It's not enough to explain an error by.
pub fn Tokens.may_be_at_number(self) -> Bool { @peek() is some('0'..='9' | '+' | '-' | '.') }

// Whether the next token is a number, in range or not.
pub fn Tokens.is_at_number(self) -> Bool { Unbounded.read(@peek_word()) is not none }

pub fn Tokens.skip_word(edit self) {
  claim @rest() == after_word(old @rest())

  @input.skip_while(blank)
  spec start = @input.rest
  prove start == trimmed(old @rest())
  proof words_agree(@input.rest)
  @input.skip_while(word_bytes)
  prove @input.rest == start[start.skip(0, word_bytes)..]
}

pub fn Tokens.eat(edit self, punctuation: Str) -> Bool {
  proved require punctuation.size == 1
  claim result == (next_byte(old @rest()) == punctuation[0])
  claim @rest() == if result { after_byte(old @rest()) } else { old @rest() }

  var ahead = @input
  ahead.skip_while(blank)
  if not ahead.eat(punctuation) { return false }
  @input = ahead
  true
}

// Consumes the next token if it's this word, in upper or lower case.
pub fn Tokens.eat_keyword(edit self, keyword: Str) -> Bool {
  if not @peek_word().equals_no_case_ascii(keyword) { return false }
  @skip_word()
  true
}

pub fn Tokens.coordinate(edit self) -> Coordinate fails Error {
  claim if succeeds { @remaining() < old @remaining() }
  claim succeeds == (number_named(next_word(old @rest())) is not none)
  claim if succeeds {
    number_named(next_word(old @rest())) == result and @rest() == after_word(old @rest())
  }

  word = @peek_word()
  coordinate = coordinate_in(word) else {
    if not @is_at_number() { fail @unexpected(:number) }
    fail @error(:out_of_range(quoted_word(word)))
  }

  @skip_word()
  coordinate
}

// Returns an error at the start of the next token.
pub fn Tokens.error(self, take problem: Problem) -> Error {
  var ahead = @input
  _ = ahead.skip_to_token()
  Error { problem, position: scan.position(ahead.text, ahead.offset()) }
}

pub fn Tokens.unexpected(self, expected: Expected) -> Error {
  @error(:unexpected(expected, @quote_next()))
}

// A character outside printable ASCII is given by its code, since it may be invisible, look like
// one that's allowed, or control a terminal.
fn Tokens.quote_next(self) -> Text? {
  var ahead = @input
  word = ahead.eat_word(word_bytes)
  if not word.is_empty() { return quoted_word(word) }

  char = try ahead.peek()
  if char is '!'..='~' { "{char}" } else { "U+{Int(char).hex(4).upper_ascii()}" }
}

proof fn words_agree(text: [u8]) { claim text.skip(0, word_bytes) == word_size(text) }
