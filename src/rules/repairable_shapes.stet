// Which geometries `parse_repairing` has to accept.

import ../geometry { Curve, Geometry, Ring, Surface }
import ../points { Dimensions }
import ./valid_shapes { all_have, is_curve_ring, is_open, is_open_curve, is_ring, is_valid }

// Whether a geometry has no fault but open rings.
pub spec fn is_repairable(geometry: Geometry, dimensions: Dimensions, nesting: Int) -> Bool {
  match geometry {
    :polygon(rings) => is_repairable_polygon(rings, dimensions)
    :multi_polygon(parts) => every rings in parts { is_repairable_polygon(rings, dimensions) }
    :collection(members) => nesting < 100
      and every member in members { is_repairable(member, dimensions, nesting + 1) }
    :curve_polygon(rings) => is_repairable_curve_polygon(rings, dimensions)
    :multi_surface(parts) => every part in parts { is_repairable_surface(part, dimensions) }
    else => is_valid(geometry, dimensions, nesting)
  }
}

spec fn is_repairable_surface(surface: Surface, dimensions: Dimensions) -> Bool {
  match surface {
    :polygon(rings) => is_repairable_polygon(rings, dimensions)
    :curve_polygon(rings) => is_repairable_curve_polygon(rings, dimensions)
  }
}

spec fn is_repairable_polygon(rings: [Ring], dimensions: Dimensions) -> Bool {
  every ring in rings {
    is_ring(ring, dimensions) or (is_open(ring) and all_have(ring, dimensions))
  }
}

spec fn is_repairable_curve_polygon(rings: [Curve], dimensions: Dimensions) -> Bool {
  every ring in rings {
    is_curve_ring(ring, dimensions) or is_open_curve(ring, dimensions)
  }
}
