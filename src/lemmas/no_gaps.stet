// Proves that no curve in a valid shape has a gap.

import ../geometry { Geometry }
import ../points { Dimensions }
import ../rules/gaps { is_gapless }
import ../rules/valid_shapes { is_valid }

pub proof fn valid_is_gapless(geometry: Geometry, dimensions: Dimensions, nesting: Int) {
  require is_valid(geometry, dimensions, nesting)
  claim is_gapless(geometry)

  if geometry is :collection(members) {
    prove every member in members { is_gapless(member) } by {
      valid_is_gapless(member, dimensions, nesting + 1)
    }
  }
}
