// What an error from `Shape.new` has to say. `is_ring_fault` and the like ask whether an error is
// the first fault of that ring. Each follows the error's place down into the geometry, and asks
// that its problem is really there and that all before it is valid.

import ../errors { Error, Place }
import ../geometry { Curve, Geometry, Piece, Ring, Surface }
import ../points { Dimensions, Point }
import ./valid_shapes {
  all_have, has_arc, is_arcs, is_compound, is_curve, is_curve_ring, is_line, is_lone_point, is_loop,
  is_piece, is_polygon, is_ring, is_same_spot, is_surface, is_valid, point_count, points_of,
}

pub spec fn is_geometry_fault(
  geometry: Geometry,
  dimensions: Dimensions,
  nesting: Int,
  error: Error,
) -> Bool {
  match geometry {
    :point(point) => is_lone_point_fault(point, dimensions, error)
    :line_string(line) => is_line_fault(line, dimensions, error)
    :polygon(rings) => is_polygon_fault(rings, dimensions, error)
    :multi_point(points) => part_index(error, points.size) is some(index)
      and is_lone_point_fault(points[index], dimensions, without_part(error))
      and every point in points[..index] { is_lone_point(point, dimensions) }
    :multi_line_string(lines) => part_index(error, lines.size) is some(index)
      and is_line_fault(lines[index], dimensions, without_part(error))
      and every line in lines[..index] { is_line(line, dimensions) }
    :multi_polygon(parts) => part_index(error, parts.size) is some(index)
      and is_polygon_fault(parts[index], dimensions, without_part(error))
      and every rings in parts[..index] { is_polygon(rings, dimensions) }
    :collection(_) if nesting >= 100 => error == Error { problem: :too_many_collections }
    :collection(members) => part_index(error, members.size) is some(index)
      and is_geometry_fault(members[index], dimensions, nesting + 1, without_part(error))
      and every member in members[..index] { is_valid(member, dimensions, nesting + 1) }
    :circular_string(arcs) => is_arcs_fault(arcs, dimensions, error)
    :compound_curve(pieces) => is_compound_fault(pieces, dimensions, error)
    :curve_polygon(rings) => is_curve_polygon_fault(rings, dimensions, error)
    :multi_curve(curves) => part_index(error, curves.size) is some(index)
      and is_curve_fault(curves[index], dimensions, without_part(error))
      and every curve in curves[..index] { is_curve(curve, dimensions) }
    :multi_surface(parts) => part_index(error, parts.size) is some(index)
      and is_surface_fault(parts[index], dimensions, without_part(error))
      and every part in parts[..index] { is_surface(part, dimensions) }
  }
}

pub spec fn is_surface_fault(surface: Surface, dimensions: Dimensions, error: Error) -> Bool {
  match surface {
    :polygon(rings) => is_polygon_fault(rings, dimensions, error)
    :curve_polygon(rings) => is_curve_polygon_fault(rings, dimensions, error)
  }
}

pub spec fn is_polygon_fault(rings: [Ring], dimensions: Dimensions, error: Error) -> Bool {
  index_of(error.place.ring, rings.size) is some(index)
    and is_ring_fault(rings[index], dimensions, without_ring(error))
    and every ring in rings[..index] { is_ring(ring, dimensions) }
}

pub spec fn is_ring_fault(ring: [Point], dimensions: Dimensions, error: Error) -> Bool {
  if not all_have(ring, dimensions) { return is_dimensions_fault(ring, dimensions, error) }
  if ring.size >= 3 and not is_same_spot(ring[0], ring[ring.size - 1]) {
    return error.problem == :unclosed_ring(ring[0], ring[ring.size - 1])
      and names_point(error, ring.size)
  }

  error.problem is :short_ring(count)
    and count == ring.size
    and count < 4
    and names_point(error, none)
}

pub spec fn is_curve_polygon_fault(rings: [Curve], dimensions: Dimensions, error: Error) -> Bool {
  index_of(error.place.ring, rings.size) is some(index)
    and is_curve_ring_fault(rings[index], dimensions, without_ring(error))
    and every ring in rings[..index] { is_curve_ring(ring, dimensions) }
}

pub spec fn is_curve_ring_fault(ring: Curve, dimensions: Dimensions, error: Error) -> Bool {
  match ring {
    :line_string(line) => is_ring_fault(line, dimensions, error)
    :circular_string(arcs) if not is_arcs(arcs, dimensions) =>
      is_arcs_fault(arcs, dimensions, error)
    :circular_string(arcs) => is_ring_fault(arcs, dimensions, error)
      and (arcs.is_empty() or error.problem is :unclosed_ring(_, _))
    :compound_curve(pieces) => is_compound_ring_fault(pieces, dimensions, error)
  }
}

spec fn is_compound_ring_fault(pieces: [Piece], dimensions: Dimensions, error: Error) -> Bool {
  if not is_compound(pieces, dimensions) { return is_compound_fault(pieces, dimensions, error) }
  if point_count(pieces) >= 3 and not is_loop(pieces) {
    ending = points_of(pieces[pieces.size - 1])
    return error.problem is :unclosed_ring(first, last)
      and points_of(pieces[0]).first() == first
      and ending.last() == last
      and error.place.piece == pieces.size
      and names_point(without_piece(error), ending.size)
  }

  error.problem is :short_ring(count)
    and count == point_count(pieces)
    and count < 4
    and not has_arc(pieces)
    and names_point(error, none)
}

pub spec fn is_curve_fault(curve: Curve, dimensions: Dimensions, error: Error) -> Bool {
  match curve {
    :line_string(line) => is_line_fault(line, dimensions, error)
    :circular_string(arcs) => is_arcs_fault(arcs, dimensions, error)
    :compound_curve(pieces) => is_compound_fault(pieces, dimensions, error)
  }
}

pub spec fn is_compound_fault(pieces: [Piece], dimensions: Dimensions, error: Error) -> Bool {
  index = index_of(error.place.piece, pieces.size) else return false
  is_compound(pieces[..index], dimensions)
    and if is_piece(pieces[index], dimensions) {
      index > 0 and is_gap_fault(pieces[index - 1], pieces[index], without_piece(error))
    } else {
      is_piece_fault(pieces[index], dimensions, without_piece(error))
    }
}

spec fn is_gap_fault(before: Piece, after: Piece, error: Error) -> Bool {
  error.problem is :gap(end, start)
    and points_of(before).last() == end
    and points_of(after).first() == start
    and not is_same_spot(end, start)
    and names_point(error, 1)
}

pub spec fn is_piece_fault(piece: Piece, dimensions: Dimensions, error: Error) -> Bool {
  match piece {
    :line_string([]) => error == Error { problem: :short_line(0) }
    :circular_string([]) => error == Error { problem: :wrong_arc_count(0) }
    :line_string(line) => is_line_fault(line, dimensions, error)
    :circular_string(arcs) => is_arcs_fault(arcs, dimensions, error)
  }
}

pub spec fn is_line_fault(line: [Point], dimensions: Dimensions, error: Error) -> Bool {
  if not all_have(line, dimensions) { return is_dimensions_fault(line, dimensions, error) }
  line.size == 1 and error == Error { problem: :short_line(1) }
}

pub spec fn is_arcs_fault(arcs: [Point], dimensions: Dimensions, error: Error) -> Bool {
  if not all_have(arcs, dimensions) { return is_dimensions_fault(arcs, dimensions, error) }
  error.problem is :wrong_arc_count(count)
    and count == arcs.size
    and (count == 1 or (count > 0 and count % 2 == 0))
    and names_point(error, none)
}

pub spec fn is_lone_point_fault(lone: Point?, dimensions: Dimensions, error: Error) -> Bool {
  lone is some(point) and is_dimensions_fault([point], dimensions, error)
}

// Whether the error names the first of the points that has other dimensions.
pub spec fn is_dimensions_fault(points: [Point], dimensions: Dimensions, error: Error) -> Bool {
  index_of(error.place.point, points.size) is some(index)
    and names_point(error, index + 1)
    and error.problem == :mixed_dimensions(dimensions, points[index].dimensions())
    and points[index].dimensions() != dimensions
    and all_have(points[..index], dimensions)
}

// Whether the error has this point, and no other place or position that hasn't been accounted for.
spec fn names_point(error: Error, point: Int?) -> Bool {
  error.place.point == point
    and error.place.ring is none
    and error.place.piece is none
    and error.place.parts.is_empty()
    and error.position is none
}

spec fn part_index(error: Error, count: Int) -> Int? { index_of(error.place.parts.first(), count) }

// Places are counted from 1.
spec fn index_of(number: Int?, count: Int) -> Int? {
  if number is some(item) and 1 <= item <= count { item - 1 } else { none }
}

spec fn without_part(error: Error) -> Error {
  if error.place.parts.is_empty() { return error }
  Error { ..error, place: Place { ..error.place, parts: error.place.parts[1..] } }
}

spec fn without_ring(error: Error) -> Error {
  Error { ..error, place: Place { ..error.place, ring: none } }
}

spec fn without_piece(error: Error) -> Error {
  Error { ..error, place: Place { ..error.place, piece: none } }
}
