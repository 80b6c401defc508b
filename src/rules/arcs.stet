// Which arcs a text has, and which a geometry has. This shares nothing with the rules of a valid
// shape or of a repair, so that a mistake in those would show up here.

import ../geometry { Curve, Geometry, Piece, Surface }
import ../points { Point }
import ./grammar { Node, points_in }

// The points of each CIRCULARSTRING in a text's tree, in order.
pub spec fn arcs_spelled(node: Node) -> List<List<Point>> {
  match node {
    :point(_) => []
    :list(items) => items.flat_map(item => arcs_spelled(item))
    :shape(:circular_string, _, body) => [points_in(body)]
    :shape(_, _, body) => arcs_spelled(body)
  }
}

// The same, in a geometry.
pub spec fn arcs_in(geometry: Geometry) -> List<List<Point>> {
  match geometry {
    :circular_string(arcs) => [arcs]
    :compound_curve(pieces) => pieces.flat_map(piece => piece_arcs(piece))
    :curve_polygon(curves) | :multi_curve(curves) => curves.flat_map(curve => curve_arcs(curve))
    :multi_surface(parts) => parts.flat_map(part => surface_arcs(part))
    :collection(members) => members.flat_map(member => arcs_in(member))
    :point(_) | :line_string(_) | :polygon(_) => []
    :multi_point(_) | :multi_line_string(_) | :multi_polygon(_) => []
  }
}

pub spec fn surface_arcs(surface: Surface) -> List<List<Point>> {
  match surface {
    :polygon(_) => []
    :curve_polygon(rings) => rings.flat_map(curve => curve_arcs(curve))
  }
}

pub spec fn curve_arcs(curve: Curve) -> List<List<Point>> {
  match curve {
    :line_string(_) => []
    :circular_string(arcs) => [arcs]
    :compound_curve(pieces) => pieces.flat_map(piece => piece_arcs(piece))
  }
}

pub spec fn piece_arcs(piece: Piece) -> List<List<Point>> {
  if piece is :circular_string(arcs) { [arcs] } else { [] }
}
