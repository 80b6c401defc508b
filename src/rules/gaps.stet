// What it means for a curve to have no gap between its pieces. This shares nothing with the rules
// of a valid shape, so that a mistake in those would show up here.

import ../geometry { Curve, Geometry, Piece }

pub spec fn is_gapless(geometry: Geometry) -> Bool {
  match geometry {
    :compound_curve(pieces) => are_connected(pieces)
    :curve_polygon(curves) | :multi_curve(curves) => are_gapless(curves)
    :multi_surface(parts) => every part in parts {
      if part is :curve_polygon(rings) { are_gapless(rings) }
    }
    :collection(members) => every member in members { is_gapless(member) }
    :point(_) | :line_string(_) | :polygon(_) | :circular_string(_) => true
    :multi_point(_) | :multi_line_string(_) | :multi_polygon(_) => true
  }
}

spec fn are_gapless(curves: [Curve]) -> Bool {
  every curve in curves {
    if curve is :compound_curve(pieces) { are_connected(pieces) }
  }
}

spec fn are_connected(pieces: [Piece]) -> Bool {
  every index in 1..pieces.size {
    pieces[index - 1] is :line_string([.., end]) | :circular_string([.., end])
      and pieces[index] is :line_string([start, ..]) | :circular_string([start, ..])
      and (start.x, start.y, start.z) == (end.x, end.y, end.z)
  }
}
