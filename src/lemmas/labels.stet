// Proves that `write_unlabeled` leaves out the labels just when it should, and nothing else.

import ../geometry { Curve, Geometry, Surface, has_point }
import ../points { Dimensions }
import ../rules/written_text { Written, holds_point, tree_for, without_labels }

// Labeling a geometry as XY leaves out its labels, and changes nothing else.
pub proof fn xy_has_no_labels(geometry: Geometry, dimensions: Dimensions) {
  claim tree_for(geometry, :xy) == without_labels(tree_for(geometry, dimensions))

  if geometry is :collection(members) {
    prove every member in members {
      tree_for(member, :xy) == without_labels(tree_for(member, dimensions))
    } by {
      xy_has_no_labels(member, dimensions)
    }
  }

  if geometry is :curve_polygon(curves) | :multi_curve(curves) {
    curves_have_no_labels(curves, dimensions)
  }

  if geometry is :multi_surface(parts) {
    prove every part in parts { part.tree(:xy) == without_labels(part.tree(dimensions)) } by {
      surface_has_no_labels(part, dimensions)
    }
  }
}

proof fn surface_has_no_labels(surface: Surface, dimensions: Dimensions) {
  claim surface.tree(:xy) == without_labels(surface.tree(dimensions))

  if surface is :curve_polygon(rings) { curves_have_no_labels(rings, dimensions) }
}

proof fn curves_have_no_labels(curves: List<Curve>, dimensions: Dimensions) {
  claim List<Curve>.tree(curves, :xy) == without_labels(List<Curve>.tree(curves, dimensions))

  prove every curve in curves { curve.tree(:xy) == without_labels(curve.tree(dimensions)) }
}

pub proof fn has_point_finds_any(geometry: Geometry, dimensions: Dimensions) {
  claim has_point(geometry) == holds_point(tree_for(geometry, dimensions))

  if geometry is :collection(members) {
    prove every member in members {
      has_point(member) == holds_point(tree_for(member, dimensions))
    } by {
      has_point_finds_any(member, dimensions)
    }
  }
}
