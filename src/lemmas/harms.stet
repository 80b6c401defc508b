// What must never happen to a curve, for claims. These terms share nothing with the rules of a
// shape or of a repair, so that a mistake in those would show up here.

import ../geometry { Curve, Geometry, Piece, Surface }
import ../points { Dimensions, Point }
import ../repairs { is_repaired, is_repaired_curve, is_repaired_surface }
import ../rules/grammar { Item, Node, is_geometry, points_in }
import ../shapes { is_curve, is_surface, is_valid }

// ## Gaps

pub spec fn is_gapless(geometry: Geometry) -> Bool {
  match geometry {
    :compound_curve(pieces) => are_connected(pieces)
    :curve_polygon(curves) | :multi_curve(curves) => are_gapless(curves)
    :multi_surface(parts) => every part in parts {
      if part is :curve_polygon(rings) { are_gapless(rings) }
    }
    :collection(members) => every member in members { is_gapless(member) }
    :point(_) | :line_string(_) | :polygon(_) | :circular_string(_) => true
    :multi_point(_) | :multi_line_string(_) | :multi_polygon(_) => true
  }
}

spec fn are_gapless(curves: [Curve]) -> Bool {
  every curve in curves {
    if curve is :compound_curve(pieces) { are_connected(pieces) }
  }
}

spec fn are_connected(pieces: [Piece]) -> Bool {
  every index in 1..pieces.size {
    pieces[index - 1] is :line_string([.., end]) | :circular_string([.., end])
      and pieces[index] is :line_string([start, ..]) | :circular_string([start, ..])
      and (start.x, start.y, start.z) == (end.x, end.y, end.z)
  }
}

pub proof fn valid_is_gapless(geometry: Geometry, dimensions: Dimensions, nesting: Int) {
  require is_valid(geometry, dimensions, nesting)
  claim is_gapless(geometry)

  if geometry is :collection(members) {
    prove every member in members { is_gapless(member) } by {
      valid_is_gapless(member, dimensions, nesting + 1)
    }
  }
}

// ## Arcs

// The points of each CIRCULARSTRING in a text's tree, in order.
pub spec fn arcs_spelled(node: Node) -> List<List<Point>> {
  match node {
    :point(_) => []
    :list(items) => items.flat_map(item => arcs_spelled(item))
    :shape(:circular_string, _, body) => [points_in(body)]
    :shape(_, _, body) => arcs_spelled(body)
  }
}

// The same, in a geometry.
pub spec fn arcs_in(geometry: Geometry) -> List<List<Point>> {
  match geometry {
    :circular_string(arcs) => [arcs]
    :compound_curve(pieces) => pieces.flat_map(piece => piece_arcs(piece))
    :curve_polygon(curves) | :multi_curve(curves) => curves.flat_map(curve => curve_arcs(curve))
    :multi_surface(parts) => parts.flat_map(part => surface_arcs(part))
    :collection(members) => members.flat_map(member => arcs_in(member))
    :point(_) | :line_string(_) | :polygon(_) => []
    :multi_point(_) | :multi_line_string(_) | :multi_polygon(_) => []
  }
}

spec fn surface_arcs(surface: Surface) -> List<List<Point>> {
  match surface {
    :polygon(_) => []
    :curve_polygon(rings) => rings.flat_map(curve => curve_arcs(curve))
  }
}

spec fn curve_arcs(curve: Curve) -> List<List<Point>> {
  match curve {
    :line_string(_) => []
    :circular_string(arcs) => [arcs]
    :compound_curve(pieces) => pieces.flat_map(piece => piece_arcs(piece))
  }
}

spec fn piece_arcs(piece: Piece) -> List<List<Point>> {
  if piece is :circular_string(arcs) { [arcs] } else { [] }
}

pub proof fn repair_keeps_arcs(before: Geometry, after: Geometry, dimensions: Dimensions) {
  require is_repaired(before, after, dimensions)
  claim arcs_in(after) == arcs_in(before)

  if before is :curve_polygon(rings) and after is :curve_polygon(closed) {
    rings_keep_arcs(rings, closed, dimensions)
  }

  if before is :multi_surface(parts) and after is :multi_surface(closed) {
    prove every index in 0..parts.size {
      surface_arcs(closed[index]) == surface_arcs(parts[index])
    } by {
      surface_keeps_arcs(parts[index], closed[index], dimensions)
    }
  }

  if before is :collection(members) and after is :collection(closed) {
    prove every index in 0..members.size { arcs_in(closed[index]) == arcs_in(members[index]) } by {
      repair_keeps_arcs(members[index], closed[index], dimensions)
    }
  }
}

proof fn surface_keeps_arcs(before: Surface, after: Surface, dimensions: Dimensions) {
  require is_repaired_surface(before, after, dimensions)
  claim surface_arcs(after) == surface_arcs(before)

  if before is :curve_polygon(rings) and after is :curve_polygon(closed) {
    rings_keep_arcs(rings, closed, dimensions)
  }
}

proof fn rings_keep_arcs(before: [Curve], after: [Curve], dimensions: Dimensions) {
  require repairs.is_repaired_curve_polygon(before, after, dimensions)
  claim after.flat_map(curve => curve_arcs(curve)) == before.flat_map(curve => curve_arcs(curve))

  prove every index in 0..before.size { curve_arcs(after[index]) == curve_arcs(before[index]) } by {
    ring_keeps_arcs(before[index], after[index], dimensions)
  }
}

proof fn ring_keeps_arcs(before: Curve, after: Curve, dimensions: Dimensions) {
  require is_repaired_curve(before, after, dimensions)
  claim curve_arcs(after) == curve_arcs(before)
}

pub proof fn tree_has_arcs(node: Node, geometry: Geometry) {
  require is_geometry(node, geometry)
  claim arcs_spelled(node) == arcs_in(geometry)

  :shape(_, _, body) = node else return
  :list(items) = body else return
  if geometry is :circular_string(arcs) { line_has_points(body, arcs) }
  if geometry is :compound_curve(pieces) { pieces_have_arcs(body, pieces) }
  if geometry is :curve_polygon(curves) | :multi_curve(curves) { curves_have_arcs(body, curves) }
  if geometry is :multi_surface(parts) {
    prove every index in 0..items.size {
      arcs_spelled(items[index]) == surface_arcs(parts[index])
    } by {
      surface_has_arcs(items[index], parts[index])
    }

    flat_map_same(items, item => arcs_spelled(item), parts, part => surface_arcs(part))
  }

  if geometry is :collection(members) {
    prove every index in 0..items.size {
      arcs_spelled(items[index]) == arcs_in(members[index])
    } by {
      tree_has_arcs(items[index], members[index])
    }

    flat_map_same(items, item => arcs_spelled(item), members, member => arcs_in(member))
  }
}

proof fn surface_has_arcs(node: Node, surface: Surface) {
  require surface.is_described_by(node)
  claim arcs_spelled(node) == surface_arcs(surface)

  if node is :shape(_, _, body) and surface is :curve_polygon(rings) {
    curves_have_arcs(body, rings)
  }
}

proof fn curves_have_arcs(node: Node, curves: List<Curve>) {
  require List<Curve>.is_described_by(curves, node)
  claim arcs_spelled(node) == curves.flat_map(curve => curve_arcs(curve))

  :list(items) = node else return
  prove every index in 0..items.size {
    arcs_spelled(items[index]) == curve_arcs(curves[index])
  } by {
    curve_has_arcs(items[index], curves[index])
  }

  flat_map_same(items, item => arcs_spelled(item), curves, curve => curve_arcs(curve))
}

proof fn curve_has_arcs(node: Node, curve: Curve) {
  require curve.is_described_by(node)
  claim arcs_spelled(node) == curve_arcs(curve)

  :shape(_, _, body) = node else return
  if curve is :compound_curve(pieces) { pieces_have_arcs(body, pieces) }
}

proof fn pieces_have_arcs(node: Node, pieces: List<Piece>) {
  require List<Piece>.is_described_by(pieces, node)
  claim arcs_spelled(node) == pieces.flat_map(piece => piece_arcs(piece))

  :list(items) = node else return
  flat_map_same(items, item => arcs_spelled(item), pieces, piece => piece_arcs(piece))
}

proof fn line_has_points(node: Node, points: List<Point>) {
  require List<Point>.is_described_by(points, node)
  claim points_in(node) == points
}
