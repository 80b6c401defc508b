// What it means to leave out a text's labels, and when a text has a point, for claims.

import ../geometry { Curve, Geometry, Surface, has_point }
import ../points { Dimensions }
import ../rules/grammar { Node }
import ../rules/written_text { Written, tree_for }

// The same tree, with no label on any keyword.
pub spec fn without_labels(node: Node) -> Node {
  match node {
    :point(_) => node
    :list(items) => :list(items.map(item => without_labels(item)))
    :shape(kind, _, body) => :shape(kind, none, without_labels(body))
  }
}

// Labeling a geometry as XY leaves out its labels, and changes nothing else.
pub proof fn xy_has_no_labels(geometry: Geometry, dimensions: Dimensions) {
  claim tree_for(geometry, :xy) == without_labels(tree_for(geometry, dimensions))

  if geometry is :collection(members) {
    prove every member in members {
      tree_for(member, :xy) == without_labels(tree_for(member, dimensions))
    } by {
      xy_has_no_labels(member, dimensions)
    }
  }

  if geometry is :curve_polygon(curves) | :multi_curve(curves) {
    curves_have_no_labels(curves, dimensions)
  }

  if geometry is :multi_surface(parts) {
    prove every part in parts { part.tree(:xy) == without_labels(part.tree(dimensions)) } by {
      surface_has_no_labels(part, dimensions)
    }
  }
}

proof fn surface_has_no_labels(surface: Surface, dimensions: Dimensions) {
  claim surface.tree(:xy) == without_labels(surface.tree(dimensions))

  if surface is :curve_polygon(rings) { curves_have_no_labels(rings, dimensions) }
}

proof fn curves_have_no_labels(curves: List<Curve>, dimensions: Dimensions) {
  claim List<Curve>.tree(curves, :xy) == without_labels(List<Curve>.tree(curves, dimensions))

  prove every curve in curves { curve.tree(:xy) == without_labels(curve.tree(dimensions)) }
}

// ## Finding a point

pub spec fn holds_point(node: Node) -> Bool {
  match node {
    :point(_) => true
    :list(items) => items.any(item => holds_point(item))
    :shape(_, _, body) => holds_point(body)
  }
}

pub proof fn has_point_finds_any(geometry: Geometry, dimensions: Dimensions) {
  claim has_point(geometry) == holds_point(tree_for(geometry, dimensions))

  if geometry is :collection(members) {
    prove every member in members {
      has_point(member) == holds_point(tree_for(member, dimensions))
    } by {
      has_point_finds_any(member, dimensions)
    }
  }
}
