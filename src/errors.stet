// Why a shape was refused, and where.

import ./geometry { max_nesting, min_line_points, min_ring_points }
import ./points { Dimensions, Point }

pub data Error { problem: Problem, place: Place = Place {} }

pub type Problem =
  | mixed_dimensions(Dimensions, Dimensions)  // The shape's, and then the odd one.
  | short_line(Size)                          // How many points it has.
  | short_ring(Size)
  | unclosed_ring(Point, Point)  // Its first point and its last.
  | too_many_collections

// A part, a ring or a point of a shape. Each is counted from 1, and ring 1 is the outline.
pub data Place {
  // A part is a member of a collection or of a MULTI shape. They can nest, so [2, 1] is the first
  // part of the second.
  parts: List<Int> = [],
  ring: Int? = none,
  point: Int? = none,
}

// What the items of a list are.
internal type Level = part | ring | point

// Turns a place in an item into the same place in the list that has it at `index`.
internal fn Place.inside(take self, level: Level, index: Size) -> Place {
  match level {
    :part => Place { ..self, parts: [index + 1] + @parts }
    :ring => Place { ..self, ring: index + 1 }
    :point => Place { ..self, point: index + 1 }
  }
}

internal fn Error.inside(take self, level: Level, index: Size) -> Error {
  Error { ..self, place: @place.inside(level, index) }
}

Error is Shown {
  fn text(self) -> Text {
    if @place == Place {} { "{@problem}" } else { "{@place}: {@problem}" }
  }
}

Place is Shown {
  fn text(self) -> Text {
    var names = List<Text>()
    if not @parts.is_empty() { names.push("part {@parts.map(part => "{part}").join(".")}") }
    if @ring is some(ring) { names.push("ring {ring}") }
    if @point is some(point) { names.push("point {point}") }
    names.join(", ")
  }
}

Problem is Shown {
  fn text(self) -> Text {
    match self {
      :mixed_dimensions(shape, odd) => "this is XY{odd.label}, but the shape is XY{shape.label}"
      :short_line(count) => "a line needs at least {min_line_points} points, but this has {count}"
      :short_ring(count) => "a ring needs at least {min_ring_points} points, but this has {count}"
      :unclosed_ring(first, last) => "the ring starts at ({first}), but ends at ({last})"
      :too_many_collections => "collections are nested more than {max_nesting} deep"
    }
  }
}
