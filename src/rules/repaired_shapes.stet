// What a repair has to make of a geometry.

import ../geometry { Curve, Geometry, Piece, Ring, Surface }
import ../points { Dimensions, Point }
import ./valid_shapes { is_open, is_open_curve, points_of }

// Whether `after` is `before` with its open rings closed, and no other change.
pub spec fn is_repaired(before: Geometry, after: Geometry, dimensions: Dimensions) -> Bool {
  match before {
    :polygon(rings) => after is :polygon(closed) and is_repaired_polygon(rings, closed)
    :multi_polygon(parts) => after is :multi_polygon(closed)
      and closed.size == parts.size
      and every index in 0..parts.size { is_repaired_polygon(parts[index], closed[index]) }
    :collection(members) => after is :collection(closed)
      and closed.size == members.size
      and every index in 0..members.size { is_repaired(members[index], closed[index], dimensions) }
    :curve_polygon(rings) =>
      after is :curve_polygon(closed) and is_repaired_curve_polygon(rings, closed, dimensions)
    :multi_surface(parts) => after is :multi_surface(closed)
      and closed.size == parts.size
      and every index in 0..parts.size {
        is_repaired_surface(parts[index], closed[index], dimensions)
      }
    else => after == before
  }
}

pub spec fn is_repaired_surface(before: Surface, after: Surface, dimensions: Dimensions) -> Bool {
  match before {
    :polygon(rings) => after is :polygon(closed) and is_repaired_polygon(rings, closed)
    :curve_polygon(rings) =>
      after is :curve_polygon(closed) and is_repaired_curve_polygon(rings, closed, dimensions)
  }
}

pub spec fn is_repaired_polygon(before: [Ring], after: [Ring]) -> Bool {
  after.size == before.size
    and every index in 0..before.size { is_repaired_ring(before[index], after[index]) }
}

pub spec fn is_repaired_ring(before: [Point], after: [Point]) -> Bool {
  after == if is_open(before) { before + [before[0]] } else { before }
}

pub spec fn is_repaired_curve_polygon(
  before: [Curve],
  after: [Curve],
  dimensions: Dimensions,
) -> Bool {
  after.size == before.size
    and every index in 0..before.size { is_repaired_curve(before[index], after[index], dimensions) }
}

pub spec fn is_repaired_curve(before: Curve, after: Curve, dimensions: Dimensions) -> Bool {
  if not is_open_curve(before, dimensions) { return after == before }
  match before {
    :line_string(line) => after is :line_string(closed) and closed == line + [line[0]]
    :circular_string(arcs) => after is :compound_curve([:circular_string(kept), :line_string(line)])
      and kept == arcs
      and line == [arcs[arcs.size - 1], arcs[0]]
    :compound_curve(pieces) =>
      after is :compound_curve(closed) and is_closed_compound(pieces, closed)
  }
}

// The first point goes on the end of a last line, or of a new line from the end of a last arc.
spec fn is_closed_compound(before: [Piece], after: [Piece]) -> Bool {
  start = start_of(before) else return false
  some(:line_string(line)) = after.last() else return false
  kept = after[..after.size - 1]
  match before[before.size - 1] {
    :line_string(open) => kept == before[..before.size - 1] and line == open + [start]
    :circular_string(arcs) => kept == before and arcs.last() is some(end) and line == [end, start]
  }
}

pub spec fn start_of(pieces: [Piece]) -> Point? { points_of(try pieces.first()).first() }
