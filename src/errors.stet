// Why a shape was refused, and where.

import scan

import ./geometry { Kind, max_nesting, min_arc_points, min_line_points, min_ring_points }
import ./points { Dimensions, Point, max_digits }
import ./quoting { max_problem_bytes, quoted }

pub data Error {
  problem: Problem,
  place: Place = Place {},

  // The line and column where reading stopped. It's none if the text could be read to its end, and
  // the fault is in the shape that it describes.
  position: scan.Position? = none,
}

pub type Problem =
  | unexpected(Expected, Text?)  // What was found instead, or none at the end of the text.
  | out_of_range(Text)
  | wrong_count(Size, Dimensions?)  // How many numbers a point has, and the label that it's under.
  | wrong_depth(Kind, Size)         // How many parentheses are open, since that kind's keyword.
  | misplaced_keyword(Kind)         // The kind that has a keyword inside it.
  | extra_point
  | mixed_dimensions(Dimensions, Dimensions)  // The shape's, and then the odd one.
  | short_line(Size)                          // How many points it has.
  | short_ring(Size)
  | unclosed_ring(Point, Point)  // Its first point and its last.
  | too_many_collections
  | wrong_arc_count(Size)            // How many points a CIRCULARSTRING has.
  | gap(Point, Point)                // Where one piece ends, and where the next starts.
  | wrong_keyword_depth(Kind, Size)  // Like `wrong_depth`, but around a keyword in a curved kind.

pub table Expected | description: Str {
  keyword          | "a keyword such as POINT, LINESTRING or POLYGON"
  opening          | "'(' or EMPTY"
  number           | "a number"
  separator        | "',' or ')'"
  closing          | "')'"
  end              | "the end of the text"
  piece            | "a piece, which may be a line or a CIRCULARSTRING"
  curve_ring       | "a ring, which may be a line, a CIRCULARSTRING or a COMPOUNDCURVE"
  curve_part       | "a part, which may be a line, a CIRCULARSTRING or a COMPOUNDCURVE"
  surface_part     | "a part, which may be a polygon or a CURVEPOLYGON"
}

// A part, a ring, a piece or a point of a shape. Each is counted from 1, and ring 1 is the outline.
pub data Place {
  // A part is a member of a collection or of a MULTI shape. They can nest, so [2, 1] is the first
  // part of the second.
  parts: List<Int> = [],
  ring: Int? = none,
  piece: Int? = none,  // A piece of a COMPOUNDCURVE. Its points are counted within it.
  point: Int? = none,
}

// What the items of a list are.
internal type Level = part | ring | piece | point

// Turns a place in an item into the same place in the list that has it at `index`.
internal fn Place.inside(take self, level: Level, index: Size) -> Place {
  match level {
    :part => Place { ..self, parts: [index + 1] + @parts }
    :ring => Place { ..self, ring: index + 1 }
    :piece => Place { ..self, piece: index + 1 }
    :point => Place { ..self, point: index + 1 }
  }
}

internal fn Error.inside(take self, level: Level, index: Size) -> Error {
  Error { ..self, place: @place.inside(level, index) }
}

Error is Shown {
  fn text(self) -> Text {
    var text = if @place == Place {} { "{@problem}" } else { "{@place}: {@problem}" }
    if @position is some(at) { text.add(" (line {at.line}, column {at.column})") }
    text
  }
}

Place is Shown {
  fn text(self) -> Text {
    var names = List<Text>()
    if not @parts.is_empty() { names.push("part {@parts.map(part => "{part}").join(".")}") }
    if @ring is some(ring) { names.push("ring {ring}") }
    if @piece is some(piece) { names.push("piece {piece}") }
    if @point is some(point) { names.push("point {point}") }
    names.join(", ")
  }
}

Problem is Shown {
  fn text(self) -> Text {
    // A message can't flood a log. A word is shortened before it's put in a problem.
    claim result.size
      <= max_problem_bytes + match self {
        :unexpected(_, some(word)) | :out_of_range(word) => word.size
        else => 0
      }

    match self {
      :unexpected(expected, some(found)) => "expected {expected.description}, but found '{found}'"
      :unexpected(expected, none) => "expected {expected.description}, but the text ended"
      :out_of_range(number) =>
        "{number} has over {max_digits.with_commas()} digits when written out"
      :wrong_count(count, some(label)) =>
        "a point labeled {label.label} has {label.count} numbers, but this has {count}"
      :wrong_count(count, none) =>
        "a point has 2 to 4 numbers with spaces between them, but this has {count}"
      :wrong_depth(kind, depth) => {
        needed = kind.depth.with_noun("pair", "pairs")
        "a {kind.keyword} needs {needed} of parentheses here, but has {depth}. {advice(kind)}"
      }
      :misplaced_keyword(kind) => "a {kind.keyword} can't have a keyword inside it. {advice(kind)}"
      :extra_point => "a second point isn't allowed inside a single point's parentheses"
      :mixed_dimensions(shape, odd) => "this is XY{odd.label}, but the shape is XY{shape.label}"
      :short_line(count) => "a line needs at least {min_line_points} points, but this has {count}"
      :short_ring(count) => "a ring needs at least {min_ring_points} points, but this has {count}"
      :unclosed_ring(first, last) =>
        "the ring starts at ({quoted(first)}), but ends at ({quoted(last)})"
      :too_many_collections => "collections are nested more than {max_nesting} deep"
      :wrong_arc_count(count) => "a CIRCULARSTRING needs an odd number of points,"
        + " at least {min_arc_points}, but this has {count}"
      :gap(end, start) =>
        "the piece before ends at ({quoted(end)}), but this one starts at ({quoted(start)})"
      :wrong_keyword_depth(kind, depth) => "a {kind.keyword} needs 1 pair of parentheses"
        + " around a keyword, but has {depth}. {advice(kind)}"
    }
  }
}

fn advice(kind: Kind) -> Text { "Write it like {kind.keyword} {kind.example}" }
