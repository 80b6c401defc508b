// Tests that errors and reports stay short, and that the points behind them stay whole.

import sim { Sim, one_of }
import wkt { Dimensions, Error, Kind, Shape, parse, parse_repairing, write, write_unlabeled }

import ./sketches { Sketch, geometry_of, tokens_of }

// The exact value of the float that's nearest to 0.1.
const tenth = "0.1000000000000000055511151231257827021181583404541015625"

fn refusal(text: Str) -> Error {
  _ = parse(text) catch error { return error }
  panic("accepted")
}

test "an unclosed ring's long coordinate is shortened, and the error holds all of it" {
  error = refusal("POLYGON (({tenth} 0, 4 0, 4 3, 0.1 0))")
  expect "{error}"
    == "ring 1, point 4: the ring starts at"
      + " (0.100000000000000005...21181583404541015625 0), but ends at (0.1 0)"
  expect error.problem is :unclosed_ring(first, _) and "{first}" == "{tenth} 0"
}

test "a gap keeps a long coordinate's exponent, and all of one with 40 characters" {
  long = "112345678901234567890123456789012345678901e-341"
  forty = "0.12345678901234567890123456789012345678"
  error = refusal("COMPOUNDCURVE ((0 0, {long} 0), ({forty} 0, 2 0))")
  expect "{error}"
    == "piece 2, point 1: the piece before ends at"
      + " (11234567890123456789...789012345678901e-341 0), but this one starts at ({forty} 0)"
  expect error.problem is :gap(end, _) and "{end.x}" == long
}

test "a report counts a coordinate's sign, and the repaired ring keeps every digit" {
  repaired = parse_repairing("POLYGON ((-{tenth} 0, 4 0, 4 3))")
  expect repaired.repairs.map(repair => "{repair}")
    == ["ring 1, point 4: added (-0.10000000000000000...21181583404541015625 0) to close the ring"]
  expect "{repaired.repairs[0].added}" == "-{tenth} 0"

  closed = "POLYGON ((-{tenth} 0, 4 0, 4 3, -{tenth} 0))"
  expect write(repaired.shape) == closed and write_unlabeled(repaired.shape) == closed
}

// ## Any token can be long

// Each sort of number and word. The # is where it's stretched.
const elastic: List<Text> = ["#", "-0.#", "#e-999999", "1e#", "#x", "x#", "POINT#"]

// All that a caller could be told about a text, with repair and without.
fn said_about(text: Str) -> List<Text> {
  var said = parse_repairing(text).repairs.map(repair => "{repair}") catch error { ["{error}"] }
  _ = parse(text) catch error { return said + ["{error}"] }
  said
}

// Each token gets a line of its own, so that a long one doesn't move an error's column.
fn expect_no_growth(tokens: [Text], at: Size, form: Str) {
  sizes = [100, 300].map(length => {
    text = (tokens[..at] + [form.replace("#", "7".repeat(length))] + tokens[at + 1..]).join("\n")
    said_about(text).map(message => message.size)
  })

  expect sizes[0] == sizes[1]
}

test "nothing that's said grows with a token of a generated shape" (
  sketch: Sketch,
  dimensions: Dimensions,
) {
  tokens = tokens_of(Shape.new(dimensions, geometry_of(sketch, dimensions)))
  for _ in 0..8 {
    expect_no_growth(tokens, Sim.below(tokens.size), one_of(elastic))
  }
}

test "nothing that's said grows with any token of any kind's example" {
  kind = each(Kind.all)
  tokens = tokens_of(parse("{kind.keyword} {kind.example}"))
  for at in 0..tokens.size {
    for form in elastic { expect_no_growth(tokens, at, form) }
  }
}
