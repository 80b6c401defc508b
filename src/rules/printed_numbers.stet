// What the claims about reading a shape back suppose of its numbers. It's tested, and not proved.

import ../points { Coordinate, Point }
import ./grammar { Node, points_in }
import ./next_token { number_named }
import ./written_text { number_text }

// Whether `coordinate_in` reads this number back from what std's decimals print.
pub spec fn is_kept(number: Coordinate) -> Bool { number_named(number_text(number)) == number }

pub spec fn has_kept_numbers(point: Point) -> Bool {
  is_kept(point.x)
    and is_kept(point.y)
    and every number in listed(point.z) + listed(point.m) { is_kept(number) }
}

pub spec fn has_kept_points(node: Node) -> Bool {
  every point in points_in(node) { has_kept_numbers(point) }
}

pub spec fn listed(number: Coordinate?) -> List<Coordinate> {
  if number is some(present) { [present] } else { [] }
}
