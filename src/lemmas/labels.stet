// Proves that `write_unlabeled` leaves out the labels just when it should, and nothing else.

import ../geometry { Curve, Geometry, Surface, has_point }
import ../points { Dimensions }
import ../rules/written_text { Written, holds_point, tree_for, without_labels }

// A geometry's tree with no label is its labeled tree, less the labels.
pub proof fn only_labels_are_left_out(geometry: Geometry, label: Dimensions?) {
  claim tree_for(geometry, none) == without_labels(tree_for(geometry, label))

  if geometry is :collection(members) {
    prove every member in members {
      tree_for(member, none) == without_labels(tree_for(member, label))
    } by {
      only_labels_are_left_out(member, label)
    }
  }

  if geometry is :curve_polygon(curves) | :multi_curve(curves) {
    curves_have_no_labels(curves, label)
  }

  if geometry is :multi_surface(parts) {
    prove every part in parts { part.tree(none) == without_labels(part.tree(label)) } by {
      surface_has_no_labels(part, label)
    }
  }
}

proof fn surface_has_no_labels(surface: Surface, label: Dimensions?) {
  claim surface.tree(none) == without_labels(surface.tree(label))

  if surface is :curve_polygon(rings) { curves_have_no_labels(rings, label) }
}

proof fn curves_have_no_labels(curves: List<Curve>, label: Dimensions?) {
  claim List<Curve>.tree(curves, none) == without_labels(List<Curve>.tree(curves, label))

  prove every curve in curves { curve.tree(none) == without_labels(curve.tree(label)) }
}

pub proof fn has_point_finds_any(geometry: Geometry, label: Dimensions?) {
  claim has_point(geometry) == holds_point(tree_for(geometry, label))

  if geometry is :collection(members) {
    prove every member in members { has_point(member) == holds_point(tree_for(member, label)) } by {
      has_point_finds_any(member, label)
    }
  }
}
