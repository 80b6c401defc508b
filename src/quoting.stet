// Keeps errors and reports short, however long the words and numbers that they quote.

import ./points { Coordinate, Point }

// How much of a word or a coordinate is shown. Both are ASCII, so a byte is a character.
const max_shown = 40

// A long word loses its end.
pub fn quoted_word(word: Str) -> Text {
  claim result.size <= max_quote_bytes

  if word.size <= max_shown { word } else { "{word.first_bytes(max_shown)}..." }
}

// A long coordinate loses its middle, so that its sign and any exponent still show.
fn quoted_coordinate(number: Coordinate) -> Text {
  claim result.size <= max_quote_bytes

  text = "{number}"
  if text.size <= max_shown { return text }
  "{text.first_bytes(max_shown / 2)}...{text.last_bytes(max_shown / 2)}"
}

// A point's text, with each long coordinate shortened.
pub fn quoted(point: Point) -> Text {
  claim result.size <= max_point_bytes

  point.text_by(quoted_coordinate)
}

// ## The bounds that are claimed
// They don't use `max_shown`, so that raising it breaks a claim. README.md gives the last two.

// 40 characters and three dots.
const max_quote_bytes = 43

// Four coordinates, and the spaces between them.
const max_point_bytes = 4 * max_quote_bytes + 3

// Room for the wording around one point. A report has 28 bytes around its point, and a gap has 54
// around its two. If you reword one to need more, raise this.
const max_wording_bytes = 35

// A report quotes one point, so this is 210.
pub const max_report_bytes = max_point_bytes + max_wording_bytes

// The longest problems quote two, so this is 420. One that quotes no point has all of it for words.
pub const max_problem_bytes = 2 * (max_point_bytes + max_wording_bytes)

expect (max_report_bytes, max_problem_bytes) == (210, 420)
