// What the claims about reading a shape back suppose of its numbers. It's tested, and not proved.

import ../points { Coordinate, Point }
import ./grammar { Node, points_in }
import ./next_token { number_named }
import ./written_text { number_text }

// Whether `coordinate_in` reads this number back from what std's decimals print.
pub spec fn survives_printing(number: Coordinate) -> Bool {
  number_named(number_text(number)) == number
}

pub spec fn point_survives_printing(point: Point) -> Bool {
  survives_printing(point.x)
    and survives_printing(point.y)
    and every number in listed(point.z) + listed(point.m) { survives_printing(number) }
}

pub spec fn points_survive_printing(node: Node) -> Bool {
  every point in points_in(node) { point_survives_printing(point) }
}

pub spec fn listed(number: Coordinate?) -> List<Coordinate> {
  if number is some(present) { [present] } else { [] }
}
