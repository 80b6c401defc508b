// Tests that what an error says about malformed text is true. The text of a generated shape is
// damaged a token at a time, and the error is checked against the tokens around its position.

import decimal { Unbounded }
import sim { Sim, one_of }
import wkt { Coordinate, Dimensions, Error, Kind, Problem, Shape }

import ./helpers { has_keywords_inside, tokens_of }
import ./sketches { Sketch, geometry_of }

// What can be put into a text: each sort of token, and words that only start like one.
const strays: List<Text> = [
  "(", ")", ",", "7", "-.5", "1e99999999999999999999", "EMPTY", "POINT", "MULTIPOLYGON", "Z", "M",
  "3D", "-", "+x", "...", "POINTS", "?", "LINESTRING", "CIRCULARSTRING", "COMPOUNDCURVE", "POLYGON",
  "CURVEPOLYGON",
]

// Each token gets a line of its own, so that an error's line says which token it's at.
fn expect_true_error(tokens: [Text]) {
  _ = wkt.parse(tokens.map(token => "{token}\n").join("")) catch error {
    position = error.position else return
    at = position.line - 1
    expect position.column == 1
    expect is_true(error.problem, tokens[..at], tokens[at..])
    expect_fitting_advice("{error.problem}", tokens[..at])
    return
  }
}

// Whatever the problem is, an example has to be of the innermost keyword around the fault.
fn expect_fitting_advice(message: Str, before: [Text]) {
  (_, some(example)) = message.cut_text("Write it like ") else return
  kind = open_kind(before) else panic("not a keyword")
  expect example == "{kind.keyword} {kind.example}"
}

fn is_true(problem: Problem, before: [Text], after: [Text]) -> Bool {
  match problem {
    :unexpected(_, found) => found == after.first().map(quoted)
    :out_of_range(word) =>
      word == after[0] and Unbounded.read(word) is some(number) and Coordinate.of(number) is none
    :wrong_count(count, label) => count == run_size(after, is_number)
      and if label is some(declared) { count != declared.count } else { count < 2 or count > 4 }
    :wrong_depth(kind, depth) => kind == open_kind(before)
      and depth != kind.depth
      and (after[0] == "(" or is_number(after[0]))
      and depth == open_since_keyword(before) + run_size(after, token => token == "(")
    :misplaced_keyword(kind) => kind == open_kind(before)
      and not has_keywords_inside(kind)
      and open_since_keyword(before) > 0
      and kind_named(after[0]) is not none
    :wrong_keyword_depth(kind, depth) => kind == open_kind(before)
      and has_keywords_inside(kind)
      and depth > 1
      and depth == open_since_keyword(before)
      and kind_named(after[0]) is not none
    :extra_point => after[0] == "," and run_size(after[1..], is_number) > 0
    :mixed_dimensions(shape, odd) =>
      shape != odd and before.has(shape.label) and after[1] == odd.label

    // No generated shape is that deep, and a fault in a line or a ring has no position.
    :too_many_collections | :short_line(_) | :short_ring(_) | :unclosed_ring(_, _) => false
    :wrong_arc_count(_) | :gap(_, _) => false
  }
}

// An error quotes only the start of a long word.
fn quoted(token: Text) -> Text {
  if token.size > 40 { "{token.first_bytes(40)}..." } else { token }
}

fn is_number(token: Text) -> Bool { Unbounded.read(token) is not none }

fn kind_named(token: Text) -> Kind? { Kind.all.first_where(kind => kind.keyword == token) }

// Finds the innermost keyword whose shape hasn't ended.
fn open_keyword(tokens: [Text]) -> Size {
  var open = List<Size>()
  for at, token in tokens {
    if kind_named(token) is not none { open.push(at) }
    if token is ")" | "EMPTY"
        and open.last() is some(start)
        and open_count(tokens[start..=at]) == 0 {
      _ = open.pop()
    }
  }

  open.last() else panic("no keyword")
}

fn open_kind(tokens: [Text]) -> Kind? { kind_named(tokens[open_keyword(tokens)]) }

fn run_size(tokens: [Text], is_in_run: fn(Text) -> Bool) -> Int {
  tokens.find_where(token => not is_in_run(token)) else tokens.size
}

fn open_since_keyword(tokens: [Text]) -> Int { open_count(tokens[open_keyword(tokens)..]) }

fn open_count(tokens: [Text]) -> Int {
  tokens.count(token => token == "(") - tokens.count(token => token == ")")
}

test "an error is true of a generated shape's damaged text" (
  sketch: Sketch,
  dimensions: Dimensions,
) {
  tokens = tokens_of(Shape.new(dimensions, geometry_of(sketch, dimensions)))
  for _ in 0..8 {
    start = Sim.below(tokens.size + 1)
    end = min(start + Sim.below(3), tokens.size)
    added = List.filled(one_of([0, 1, 1, 1, 2, 9]), one_of(strays))
    expect_true_error(tokens[..start] + added + tokens[end..])
  }
}

test "an error is true wherever one token is lost, added or replaced, or the text ends" {
  kind = each(Kind.all)
  tokens = tokens_of(wkt.parse("{kind.keyword} {kind.example}"))
  for at in 0..tokens.size {
    expect_true_error(tokens[..at])
    expect_true_error(tokens[..at] + tokens[at + 1..])
    for stray in strays {
      expect_true_error(tokens[..at] + [stray] + tokens[at..])
      expect_true_error(tokens[..at] + [stray] + tokens[at + 1..])
    }
  }
}
