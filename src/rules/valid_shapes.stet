// Which geometries are valid. These rules share no helper or limit with the checks in `Shape.new`.

import ../geometry { Curve, Geometry, Piece, Surface }
import ../points { Dimensions, Point }

pub spec fn is_valid(geometry: Geometry, dimensions: Dimensions, nesting: Int) -> Bool {
  match geometry {
    :point(point) => is_lone_point(point, dimensions)
    :line_string(line) => is_line(line, dimensions)
    :polygon(rings) => is_polygon(rings, dimensions)
    :multi_point(points) => every point in points { is_lone_point(point, dimensions) }
    :multi_line_string(lines) => every line in lines { is_line(line, dimensions) }
    :multi_polygon(parts) => every rings in parts { is_polygon(rings, dimensions) }
    :collection(members) => nesting < 100
      and every member in members { is_valid(member, dimensions, nesting + 1) }
    :circular_string(arcs) => is_arcs(arcs, dimensions)
    :compound_curve(pieces) => is_compound(pieces, dimensions)
    :curve_polygon(rings) => is_curve_polygon(rings, dimensions)
    :multi_curve(curves) => every curve in curves { is_curve(curve, dimensions) }
    :multi_surface(parts) => every part in parts { is_surface(part, dimensions) }
  }
}

pub spec fn is_surface(surface: Surface, dimensions: Dimensions) -> Bool {
  match surface {
    :polygon(rings) => is_polygon(rings, dimensions)
    :curve_polygon(rings) => is_curve_polygon(rings, dimensions)
  }
}

pub spec fn is_polygon(rings: [List<Point>], dimensions: Dimensions) -> Bool {
  every ring in rings { is_ring(ring, dimensions) }
}

pub spec fn is_ring(ring: [Point], dimensions: Dimensions) -> Bool {
  ring.size >= 4 and is_same_spot(ring[0], ring[ring.size - 1]) and all_have(ring, dimensions)
}

pub spec fn is_curve_polygon(rings: [Curve], dimensions: Dimensions) -> Bool {
  every ring in rings { is_curve_ring(ring, dimensions) }
}

pub spec fn is_curve_ring(ring: Curve, dimensions: Dimensions) -> Bool {
  match ring {
    :line_string(line) => is_ring(line, dimensions)
    :circular_string(arcs) =>
      is_arcs(arcs, dimensions) and arcs.size > 0 and is_same_spot(arcs[0], arcs[arcs.size - 1])
    :compound_curve(pieces) => is_compound(pieces, dimensions)
      and is_loop(pieces)
      and (has_arc(pieces) or point_count(pieces) >= 4)
  }
}

// Whether a ring has 3 or more points, and doesn't end where it starts.
pub spec fn is_open(ring: [Point]) -> Bool {
  ring.size >= 3 and not is_same_spot(ring[0], ring[ring.size - 1])
}

// Whether a curve is valid, has 3 or more points, and doesn't end where it starts.
pub spec fn is_open_curve(ring: Curve, dimensions: Dimensions) -> Bool {
  is_curve(ring, dimensions) and match ring {
    :line_string(points) | :circular_string(points) =>
      points.size >= 3 and not is_same_spot(points[0], points[points.size - 1])
    :compound_curve(pieces) => point_count(pieces) >= 3 and not is_loop(pieces)
  }
}

pub spec fn is_loop(pieces: [Piece]) -> Bool {
  pieces.size > 0 and is_joined(pieces[pieces.size - 1], pieces[0])
}

pub spec fn has_arc(pieces: [Piece]) -> Bool { pieces.any(piece => piece is :circular_string(_)) }

// Each joint is counted once.
pub spec fn point_count(pieces: [Piece]) -> Int {
  if pieces.is_empty() { 0 } else { 1 + pieces.sum(piece => points_of(piece).size - 1) }
}

pub spec fn is_curve(curve: Curve, dimensions: Dimensions) -> Bool {
  match curve {
    :line_string(line) => is_line(line, dimensions)
    :circular_string(arcs) => is_arcs(arcs, dimensions)
    :compound_curve(pieces) => is_compound(pieces, dimensions)
  }
}

pub spec fn is_compound(pieces: [Piece], dimensions: Dimensions) -> Bool {
  (every piece in pieces { is_piece(piece, dimensions) })
    and every index in 1..pieces.size { is_joined(pieces[index - 1], pieces[index]) }
}

pub spec fn is_piece(piece: Piece, dimensions: Dimensions) -> Bool {
  match piece {
    :line_string(line) => line.size > 0 and is_line(line, dimensions)
    :circular_string(arcs) => arcs.size > 0 and is_arcs(arcs, dimensions)
  }
}

pub spec fn is_joined(before: Piece, after: Piece) -> Bool {
  points_of(before).last() is some(end)
    and points_of(after).first() is some(start)
    and is_same_spot(end, start)
}

pub spec fn points_of(piece: Piece) -> [Point] {
  match piece {
    :line_string(line) => line
    :circular_string(arcs) => arcs
  }
}

pub spec fn is_line(line: [Point], dimensions: Dimensions) -> Bool {
  line.size != 1 and all_have(line, dimensions)
}

pub spec fn is_arcs(arcs: [Point], dimensions: Dimensions) -> Bool {
  (arcs.is_empty() or (arcs.size >= 3 and arcs.size % 2 == 1)) and all_have(arcs, dimensions)
}

pub spec fn is_lone_point(lone: Point?, dimensions: Dimensions) -> Bool {
  if lone is some(point) { has_dimensions(point, dimensions) } else { true }
}

pub spec fn all_have(points: [Point], dimensions: Dimensions) -> Bool {
  every point in points { has_dimensions(point, dimensions) }
}

spec fn has_dimensions(point: Point, dimensions: Dimensions) -> Bool {
  (point.z is not none) == (dimensions is :xyz | :xyzm)
    and (point.m is not none) == (dimensions is :xym | :xyzm)
}

pub spec fn is_same_spot(a: Point, b: Point) -> Bool { a.x == b.x and a.y == b.y and a.z == b.z }
