// Tests that errors and reports stay short, and that the points behind them stay whole.

import sim { Sim, one_of }
import wkt { Dimensions, Kind, Shape, parse, parse_repairing, write, write_unlabeled }

import ./helpers { refusal, tokens_of }
import ./sketches { Sketch, geometry_of }

// The exact value of the float that's nearest to 0.1.
const tenth = "0.1000000000000000055511151231257827021181583404541015625"

test "a word of 40 letters is quoted whole, and one of 41 loses its end" {
  forty = "x".repeat(40)
  expect "{refusal("POINT (1 {forty})")}"
    == "point 1: expected a number, but found '{forty}' (line 1, column 10)"
  expect "{refusal("POINT (1 {forty}x)")}"
    == "point 1: expected a number, but found '{forty}...' (line 1, column 10)"
}

test "a number that's out of range is shortened as a word is" {
  expect "{refusal("POINT (1e{"9".repeat(50)} 0)")}"
    == "point 1: 1e99999999999999999999999999999999999999... has over 10,000,000,000,000,000"
      + " digits when written out (line 1, column 8)"
}

test "a coordinate is measured as it's written out, and not as it was spelled" {
  expect "{refusal("POLYGON ((1.{"0".repeat(50)} 0, 4 0, 4 3))")}"
    == "ring 1, point 3: the ring starts at (1 0), but ends at (4 3)"
}

test "an unclosed ring's long coordinate is shortened, and the error holds all of it" {
  error = refusal("POLYGON (({tenth} 0, 4 0, 4 3, 0.1 0))")
  expect "{error}"
    == "ring 1, point 4: the ring starts at"
      + " (0.100000000000000005...21181583404541015625 0), but ends at (0.1 0)"
  expect error.problem is :unclosed_ring(first, _) and "{first}" == "{tenth} 0"
}

test "a gap keeps a long coordinate's exponent, and all of one with 40 characters" {
  long = "112345678901234567890123456789012345678901e-341"
  forty = "0.12345678901234567890123456789012345678"
  error = refusal("COMPOUNDCURVE ((0 0, {long} 0), ({forty} 0, 2 0))")
  expect "{error}"
    == "piece 2, point 1: the piece before ends at"
      + " (11234567890123456789...789012345678901e-341 0), but this one starts at ({forty} 0)"
  expect error.problem is :gap(end, _) and "{end.x}" == long
}

test "a report counts a coordinate's sign, and the repaired ring keeps every digit" {
  repaired = parse_repairing("POLYGON ((-{tenth} 0, 4 0, 4 3))")
  expect repaired.repairs.map(repair => "{repair}")
    == ["ring 1, point 4: added (-0.10000000000000000...21181583404541015625 0) to close the ring"]
  expect "{repaired.repairs[0].added}" == "-{tenth} 0"

  closed = "POLYGON ((-{tenth} 0, 4 0, 4 3, -{tenth} 0))"
  expect write(repaired.shape) == closed and write_unlabeled(repaired.shape) == closed
}

// Returns a number of `size` characters as it's written out, and then as a message should show it.
fn number_of(size: Int, start: Str, end: Str) -> (Text, Text) {
  whole = start + "123456789".repeat(size).first_bytes(size - start.size - end.size) + end
  (whole, if size > 40 { "{whole[..20]}...{whole[size - 20..]}" } else { whole })
}

test "each of a point's numbers is shortened once it has over 40 characters" {
  dimensions = each(Dimensions.all)
  axis = each(0..dimensions.count)
  (start, end) = each(("", ""), ("-", ""), ("0.", ""), ("-", "e-9999999999999999"))
  (whole, shown) = number_of(each(39, 40, 41, 42, 43, 44, 99), start, end)

  // The point, with # for that number.
  form = List.filled_by(dimensions.count, at => if at == axis { "#" } else { "1" }).join(" ")
  (point, quoted) = (form.replace("#", whole), form.replace("#", shown))
  far_form = form.replace("1", "2")
  (far, far_quoted) = (far_form.replace("#", whole), far_form.replace("#", shown))

  ring = "POLYGON {dimensions.label} (({point}, {far}, {far}))"
  curve = "COMPOUNDCURVE {dimensions.label} (({far}, {point}), ({far}, {point}))"
  expect "{refusal(ring).problem}" == "the ring starts at ({quoted}), but ends at ({far_quoted})"
  expect "{refusal(curve).problem}"
    == "the piece before ends at ({quoted}), but this one starts at ({far_quoted})"

  repaired = parse_repairing(ring)
  expect "{repaired.repairs[0]}" == "ring 1, point 4: added ({quoted}) to close the ring"
  expect "{repaired.repairs[0].added}" == point
  expect write(repaired.shape).ends_with(" (({point}, {far}, {far}, {point}))")
}

// ## Any token can be long

// Each sort of number and word. The # is where it's stretched.
const elastic: List<Text> = ["#", "-0.#", "#e-999999", "1e#", "#x", "x#", "POINT#"]

// All that a caller could be told about a text, with repair and without.
fn said_about(text: Str) -> List<Text> {
  var said = parse_repairing(text).repairs.map(repair => "{repair}") catch error { ["{error}"] }
  _ = parse(text) catch error { return said + ["{error}"] }
  said
}

// Each token gets a line of its own, so that a long one doesn't move an error's column.
fn expect_no_growth(tokens: [Text], at: Size, form: Str) {
  sizes = [100, 300].map(length => {
    text = (tokens[..at] + [form.replace("#", "7".repeat(length))] + tokens[at + 1..]).join("\n")
    said_about(text).map(message => message.size)
  })

  expect sizes[0] == sizes[1]
}

test "nothing that's said grows with a token of a generated shape" (
  sketch: Sketch,
  dimensions: Dimensions,
) {
  tokens = tokens_of(Shape.new(dimensions, geometry_of(sketch, dimensions)))
  for _ in 0..8 {
    expect_no_growth(tokens, Sim.below(tokens.size), one_of(elastic))
  }
}

test "nothing that's said grows with any token of any kind's example" {
  kind = each(Kind.all)
  tokens = tokens_of(parse("{kind.keyword} {kind.example}"))
  for at in 0..tokens.size {
    for form in elastic { expect_no_growth(tokens, at, form) }
  }
}
