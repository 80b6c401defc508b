// Proves that reading and repair leave a shape with just the arcs of its text.

import ../geometry { Curve, Geometry, Piece, Surface }
import ../points { Dimensions, Point }
import ../rules/arcs { arcs_in, arcs_spelled, curve_arcs, piece_arcs, surface_arcs }
import ../rules/grammar { Item, Node, is_geometry, points_in }
import ../rules/repaired_shapes {
  is_repaired, is_repaired_curve, is_repaired_curve_polygon, is_repaired_surface,
}

pub proof fn repair_keeps_arcs(before: Geometry, after: Geometry, dimensions: Dimensions) {
  require is_repaired(before, after, dimensions)
  claim arcs_in(after) == arcs_in(before)

  if before is :curve_polygon(rings) and after is :curve_polygon(closed) {
    rings_keep_arcs(rings, closed, dimensions)
  }

  if before is :multi_surface(parts) and after is :multi_surface(closed) {
    prove every index in 0..parts.size {
      surface_arcs(closed[index]) == surface_arcs(parts[index])
    } by {
      surface_keeps_arcs(parts[index], closed[index], dimensions)
    }
  }

  if before is :collection(members) and after is :collection(closed) {
    prove every index in 0..members.size { arcs_in(closed[index]) == arcs_in(members[index]) } by {
      repair_keeps_arcs(members[index], closed[index], dimensions)
    }
  }
}

proof fn surface_keeps_arcs(before: Surface, after: Surface, dimensions: Dimensions) {
  require is_repaired_surface(before, after, dimensions)
  claim surface_arcs(after) == surface_arcs(before)

  if before is :curve_polygon(rings) and after is :curve_polygon(closed) {
    rings_keep_arcs(rings, closed, dimensions)
  }
}

proof fn rings_keep_arcs(before: [Curve], after: [Curve], dimensions: Dimensions) {
  require is_repaired_curve_polygon(before, after, dimensions)
  claim after.flat_map(curve => curve_arcs(curve)) == before.flat_map(curve => curve_arcs(curve))

  prove every index in 0..before.size { curve_arcs(after[index]) == curve_arcs(before[index]) } by {
    ring_keeps_arcs(before[index], after[index], dimensions)
  }
}

proof fn ring_keeps_arcs(before: Curve, after: Curve, dimensions: Dimensions) {
  require is_repaired_curve(before, after, dimensions)
  claim curve_arcs(after) == curve_arcs(before)
}

pub proof fn tree_has_arcs(node: Node, geometry: Geometry) {
  require is_geometry(node, geometry)
  claim arcs_spelled(node) == arcs_in(geometry)

  :shape(_, _, body) = node else return
  :list(items) = body else return
  if geometry is :circular_string(arcs) { line_has_points(body, arcs) }
  if geometry is :compound_curve(pieces) { pieces_have_arcs(body, pieces) }
  if geometry is :curve_polygon(curves) | :multi_curve(curves) { curves_have_arcs(body, curves) }
  if geometry is :multi_surface(parts) {
    prove every index in 0..items.size {
      arcs_spelled(items[index]) == surface_arcs(parts[index])
    } by {
      surface_has_arcs(items[index], parts[index])
    }

    flat_map_same(items, item => arcs_spelled(item), parts, part => surface_arcs(part))
  }

  if geometry is :collection(members) {
    prove every index in 0..items.size {
      arcs_spelled(items[index]) == arcs_in(members[index])
    } by {
      tree_has_arcs(items[index], members[index])
    }

    flat_map_same(items, item => arcs_spelled(item), members, member => arcs_in(member))
  }
}

proof fn surface_has_arcs(node: Node, surface: Surface) {
  require surface.is_described_by(node)
  claim arcs_spelled(node) == surface_arcs(surface)

  if node is :shape(_, _, body) and surface is :curve_polygon(rings) {
    curves_have_arcs(body, rings)
  }
}

proof fn curves_have_arcs(node: Node, curves: List<Curve>) {
  require List<Curve>.is_described_by(curves, node)
  claim arcs_spelled(node) == curves.flat_map(curve => curve_arcs(curve))

  :list(items) = node else return
  prove every index in 0..items.size {
    arcs_spelled(items[index]) == curve_arcs(curves[index])
  } by {
    curve_has_arcs(items[index], curves[index])
  }

  flat_map_same(items, item => arcs_spelled(item), curves, curve => curve_arcs(curve))
}

proof fn curve_has_arcs(node: Node, curve: Curve) {
  require curve.is_described_by(node)
  claim arcs_spelled(node) == curve_arcs(curve)

  :shape(_, _, body) = node else return
  if curve is :compound_curve(pieces) { pieces_have_arcs(body, pieces) }
}

proof fn pieces_have_arcs(node: Node, pieces: List<Piece>) {
  require List<Piece>.is_described_by(pieces, node)
  claim arcs_spelled(node) == pieces.flat_map(piece => piece_arcs(piece))

  :list(items) = node else return
  flat_map_same(items, item => arcs_spelled(item), pieces, piece => piece_arcs(piece))
}

proof fn line_has_points(node: Node, points: List<Point>) {
  require List<Point>.is_described_by(points, node)
  claim points_in(node) == points
}
