// What many tests ask about a text.

import wkt { Error, Kind, Shape, parse, parse_repairing, write }

// Returns the shape as it's written back, or else the error's message.
pub fn outcome(text: Str) -> Text {
  write(parse(text)) catch error { "{error}" }
}

// Returns the error for a text that `parse` has to refuse.
pub fn refusal(text: Str) -> Error {
  _ = parse(text) catch error { return error }
  panic("accepted")
}

// Returns the message for a text that has to be refused in the same way with repair and without.
pub fn refusal_message(text: Str) -> Text {
  error = refusal(text)
  expect parse_repairing(text) fails repairing and repairing == error
  "{error}"
}

pub fn tokens_of(shape: Shape) -> List<Text> {
  spaced = write(shape).replace("(", " ( ").replace(")", " ) ").replace(",", " , ")
  spaced.words().map(token => Text(token))
}

pub fn has_keywords_inside(kind: Kind) -> Bool {
  kind is :collection | :compound_curve | :curve_polygon | :multi_curve | :multi_surface
}
