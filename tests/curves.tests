// Examples of the kinds that have arcs.

import wkt { Error, Geometry, Place, Shape, parse, parse_repairing, write }

import /src/samples { xy }

// Returns the shape as it's written back, or else the error's message.
fn outcome(text: Str) -> Text {
  write(parse(text)) catch error { "{error}" }
}

// Returns the message for a text that's refused in the same way with repair and without.
fn refusal(text: Str) -> Text {
  _ = parse_repairing(text) catch error {
    expect outcome(text) == "{error}"
    return "{error}"
  }

  "accepted"
}

// ## CIRCULARSTRING

test "arcs are read as they are, even in a straight line" {
  text = "CIRCULARSTRING (0 0, 2 2, 4 0, 5 0, 6 0)"
  expect parse(text).geometry
    == :circular_string([xy(0, 0), xy(2, 2), xy(4, 0), xy(5, 0), xy(6, 0)])
  expect outcome(text) == text
}

test "a CIRCULARSTRING has an odd number of points, at least 3" {
  count = each(0..9)
  text = "CIRCULARSTRING ({List.filled(count, "1 2").join(", ")})"
  expect refusal(text)
    == if count is 0 | 3 | 5 | 7 {
      "accepted"
    } else {
      "a CIRCULARSTRING needs an odd number of points, at least 3, but this has {count}"
    }
}

test "a point with other dimensions comes before the count of points" {
  expect refusal("CIRCULARSTRING (0 0, 1 1 1)") == "point 2: this is XYZ, but the shape is XY"
}
