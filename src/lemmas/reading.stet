// Proves that a text means at most one geometry, and that the reader doesn't refuse a good one.

import ../geometry { Geometry }
import ../points { Dimensions }
import ../rules/grammar { Node, is_geometry, is_well_nested }
import ../rules/repairable_shapes { is_repairable }

// A tree describes at most one geometry.
pub proof fn is_unambiguous(node: Node, a: Geometry, b: Geometry) {
  require is_geometry(node, a), is_geometry(node, b)
  claim a == b

  if node is :shape(_, _, :list(items)) and a is :collection(left) and b is :collection(right) {
    prove every index in 0..items.size { left[index] == right[index] } by {
      is_unambiguous(items[index], left[index], right[index])
    }
  }
}

// A tree that describes an acceptable geometry is one that the reader accepts.
pub proof fn nests_well(node: Node, geometry: Geometry, dimensions: Dimensions, nesting: Int) {
  require is_geometry(node, geometry), is_repairable(geometry, dimensions, nesting)
  claim is_well_nested(node, nesting)

  if node is :shape(_, _, :list(items)) and geometry is :collection(members) {
    prove every index in 0..items.size { is_well_nested(items[index], nesting + 1) } by {
      nests_well(items[index], members[index], dimensions, nesting + 1)
    }
  }
}
