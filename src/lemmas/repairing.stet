// Proves that a repair makes just the repairable geometries valid, and leaves a valid one alone.

import ../geometry { Geometry }
import ../points { Dimensions }
import ../rules/repair_reports { reports_due }
import ../rules/repairable_shapes { is_repairable }
import ../rules/repaired_shapes { is_repaired }
import ../rules/valid_shapes { is_valid }

pub proof fn repair_makes_valid(
  before: Geometry,
  after: Geometry,
  dimensions: Dimensions,
  nesting: Int,
) {
  require is_repaired(before, after, dimensions)
  claim is_valid(after, dimensions, nesting) == is_repairable(before, dimensions, nesting)

  if before is :collection(members) and after is :collection(closed) {
    prove every index in 0..members.size {
      is_valid(closed[index], dimensions, nesting + 1)
        == is_repairable(members[index], dimensions, nesting + 1)
    } by {
      repair_makes_valid(members[index], closed[index], dimensions, nesting + 1)
    }
  }
}

pub proof fn valid_needs_no_repair(
  before: Geometry,
  after: Geometry,
  dimensions: Dimensions,
  nesting: Int,
) {
  require is_repaired(before, after, dimensions)
  claim if is_valid(before, dimensions, nesting) {
    after == before and reports_due(before, dimensions).is_empty()
  }

  if is_valid(before, dimensions, nesting)
      and before is :collection(members)
      and after is :collection(closed) {
    prove every index in 0..members.size {
      closed[index] == members[index] and reports_due(members[index], dimensions).is_empty()
    } by {
      valid_needs_no_repair(members[index], closed[index], dimensions, nesting + 1)
    }
  }
}

pub proof fn valid_is_repairable(geometry: Geometry, dimensions: Dimensions, nesting: Int) {
  require is_valid(geometry, dimensions, nesting)
  claim is_repairable(geometry, dimensions, nesting)

  if geometry is :collection(members) {
    prove every member in members { is_repairable(member, dimensions, nesting + 1) } by {
      valid_is_repairable(member, dimensions, nesting + 1)
    }
  }
}
