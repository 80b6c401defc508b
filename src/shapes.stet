// A geometry that's known to keep the rules. Every Shape comes from `Shape.new`.

import ./errors { Error, Level }
import ./geometry {
  Curve, Geometry, Piece, Surface, max_nesting, meets, min_arc_points, min_line_points,
  min_ring_points, needs_closing,
}
import ./points { Dimensions, Point }
import ./rules/first_fault
import ./rules/valid_shapes {
  all_have, is_arcs, is_compound, is_curve, is_curve_polygon, is_curve_ring, is_line, is_lone_point,
  is_open_curve, is_piece, is_polygon, is_ring, is_surface, is_valid,
}

// The dimensions are kept beside the geometry because an empty shape has them too.
pub type Shape { pub readonly dimensions: Dimensions, pub readonly geometry: Geometry }
  claim is_valid(@geometry, @dimensions, 0)

// Checks a geometry, and fails at the first point, line, piece or ring that breaks a rule.
pub fn Shape.new(dimensions: Dimensions, take geometry: Geometry) -> Shape fails Error {
  claim succeeds == is_valid(old geometry, dimensions, 0)
  claim if succeeds {
    result.dimensions == dimensions and result.geometry == old geometry
  }

  claim if fails error {
    first_fault.is_geometry_fault(old geometry, dimensions, 0, error)
  }

  check_geometry(geometry, dimensions, 0)
  Shape { dimensions, geometry }
}

// Whether the first fault of a ring is that it's unclosed, so that its pieces have none.
pub fn is_only_unclosed(ring: Curve, dimensions: Dimensions) -> Bool {
  claim result == is_open_curve(ring, dimensions)

  check_curve_ring(ring, dimensions) catch error { return error.problem is :unclosed_ring(_, _) }
  false
}

// `nesting` is the number of collections around this geometry.
fn check_geometry(geometry: Geometry, dimensions: Dimensions, nesting: Size) fails Error {
  claim succeeds == is_valid(geometry, dimensions, nesting)
  claim if fails error {
    first_fault.is_geometry_fault(geometry, dimensions, nesting, error)
  }

  match geometry {
    :point(point) => check_lone_point(point, dimensions)
    :line_string(line) => check_line(line, dimensions)
    :polygon(rings) => check_polygon(rings, dimensions)
    :multi_point(points) => check_each(points, :part, point => check_lone_point(point, dimensions))
    :multi_line_string(lines) => check_each(lines, :part, line => check_line(line, dimensions))
    :multi_polygon(parts) => check_each(parts, :part, rings => check_polygon(rings, dimensions))
    :collection(members) => {
      if nesting >= max_nesting { fail Error { problem: :too_many_collections } }
      check_each(members, :part, member => check_geometry(member, dimensions, nesting + 1))
    }
    :circular_string(arcs) => check_arcs(arcs, dimensions)
    :compound_curve(pieces) => check_pieces(pieces, dimensions)
    :curve_polygon(rings) => check_curve_polygon(rings, dimensions)
    :multi_curve(curves) => check_each(curves, :part, curve => check_curve(curve, dimensions))
    :multi_surface(parts) => check_each(parts, :part, part => check_surface(part, dimensions))
  }
}

fn check_surface(surface: Surface, dimensions: Dimensions) fails Error {
  claim succeeds == is_surface(surface, dimensions)
  claim if fails error { first_fault.is_surface_fault(surface, dimensions, error) }

  match surface {
    :polygon(rings) => check_polygon(rings, dimensions)
    :curve_polygon(rings) => check_curve_polygon(rings, dimensions)
  }
}

fn check_polygon(rings: [List<Point>], dimensions: Dimensions) fails Error {
  claim succeeds == is_polygon(rings, dimensions)
  claim if fails error { first_fault.is_polygon_fault(rings, dimensions, error) }

  check_each(rings, :ring, ring => check_ring(ring, dimensions))
}

fn check_ring(ring: [Point], dimensions: Dimensions) fails Error {
  claim succeeds == is_ring(ring, dimensions)
  claim if fails error { first_fault.is_ring_fault(ring, dimensions, error) }

  check_points(ring, dimensions)
  if needs_closing(ring) { fail unclosed(ring[0], ring) }
  if ring.size < min_ring_points { fail Error { problem: :short_ring(ring.size) } }
}

fn check_curve_polygon(rings: [Curve], dimensions: Dimensions) fails Error {
  claim succeeds == is_curve_polygon(rings, dimensions)
  claim if fails error { first_fault.is_curve_polygon_fault(rings, dimensions, error) }

  check_each(rings, :ring, ring => check_curve_ring(ring, dimensions))
}

fn check_curve_ring(ring: Curve, dimensions: Dimensions) fails Error {
  claim succeeds == is_curve_ring(ring, dimensions)
  claim if fails error { first_fault.is_curve_ring_fault(ring, dimensions, error) }

  match ring {
    :line_string(line) => check_ring(line, dimensions)
    :circular_string([]) | :compound_curve([]) => fail Error { problem: :short_ring(0) }
    :circular_string(arcs) => {
      check_arcs(arcs, dimensions)
      if needs_closing(arcs) { fail unclosed(arcs[0], arcs) }
    }
    :compound_curve(pieces) => check_compound_ring(pieces, dimensions)
  }
}

fn check_compound_ring(pieces: [Piece], dimensions: Dimensions) fails Error {
  proved require pieces.size > 0

  check_pieces(pieces, dimensions)

  // Each joint is counted once.
  count = 1 + pieces.sum(piece => i128(piece.points().size - 1))
  start = pieces[0].points()[0]
  last = pieces[pieces.size - 1].points()
  if count + 1 >= min_ring_points and not meets(last[last.size - 1], start) {
    fail unclosed(start, last).inside(:piece, pieces.size - 1)
  }

  if count < min_ring_points and pieces.all(piece => piece is :line_string(_)) {
    fail Error { problem: :short_ring(Size(count)) }
  }
}

// `ending` is the ring's last piece, or all of it.
fn unclosed(start: Point, ending: [Point]) -> Error {
  proved require ending.size > 0

  last = ending.size - 1
  Error { problem: :unclosed_ring(start, ending[last]) }.inside(:point, last)
}

fn check_curve(curve: Curve, dimensions: Dimensions) fails Error {
  claim succeeds == is_curve(curve, dimensions)
  claim if fails error { first_fault.is_curve_fault(curve, dimensions, error) }

  match curve {
    :line_string(line) => check_line(line, dimensions)
    :circular_string(arcs) => check_arcs(arcs, dimensions)
    :compound_curve(pieces) => check_pieces(pieces, dimensions)
  }
}

fn check_pieces(pieces: [Piece], dimensions: Dimensions) fails Error {
  claim succeeds == is_compound(pieces, dimensions)
  claim if fails error { first_fault.is_compound_fault(pieces, dimensions, error) }

  for index, piece in pieces {
    invariant is_compound(pieces[..index], dimensions)

    {
      check_piece(piece, dimensions)
      if index > 0 { check_joint(pieces[index - 1].points(), piece.points()) }
    } catch error {
      fail error.inside(:piece, index)
    }
  }
}

fn check_piece(piece: Piece, dimensions: Dimensions) fails Error {
  claim succeeds == is_piece(piece, dimensions)
  claim if fails error { first_fault.is_piece_fault(piece, dimensions, error) }

  match piece {
    :line_string([]) => fail Error { problem: :short_line(0) }
    :circular_string([]) => fail Error { problem: :wrong_arc_count(0) }
    :line_string(line) => check_line(line, dimensions)
    :circular_string(arcs) => check_arcs(arcs, dimensions)
  }
}

fn check_joint(before: [Point], after: [Point]) fails Error {
  proved require before.size > 0, after.size > 0

  end = before[before.size - 1]
  if not meets(end, after[0]) {
    fail Error { problem: :gap(end, after[0]) }.inside(:point, 0)
  }
}

fn check_line(line: [Point], dimensions: Dimensions) fails Error {
  claim succeeds == is_line(line, dimensions)
  claim if fails error { first_fault.is_line_fault(line, dimensions, error) }

  check_points(line, dimensions)
  if 0 < line.size < min_line_points { fail Error { problem: :short_line(line.size) } }
}

fn check_arcs(arcs: [Point], dimensions: Dimensions) fails Error {
  claim succeeds == is_arcs(arcs, dimensions)
  claim if fails error { first_fault.is_arcs_fault(arcs, dimensions, error) }

  if arcs.is_empty() { return }
  check_points(arcs, dimensions)
  if arcs.size < min_arc_points or arcs.size % 2 == 0 {
    fail Error { problem: :wrong_arc_count(arcs.size) }
  }
}

fn check_lone_point(lone: Point?, dimensions: Dimensions) fails Error {
  claim succeeds == is_lone_point(lone, dimensions)
  claim if fails error { first_fault.is_lone_point_fault(lone, dimensions, error) }

  if lone is some(point) { check_points([point], dimensions) }
}

fn check_points(points: [Point], dimensions: Dimensions) fails Error {
  claim succeeds == all_have(points, dimensions)
  claim if fails error { first_fault.is_dimensions_fault(points, dimensions, error) }

  check_each(points, :point, point => {
    if point.dimensions() != dimensions {
      fail Error { problem: :mixed_dimensions(dimensions, point.dimensions()) }
    }
  })
}

// Checks each item, and adds its number to the place of an error.
inline fn check_each<T>(items: [T], level: Level, check: fn(T) fails Error) fails Error {
  for index, item in items {
    check(item) catch error { fail error.inside(level, index) }
  }
}
