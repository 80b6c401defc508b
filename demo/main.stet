// A program that uses the package. It imports a few surveyed plots, and says what it made of each.

import wkt { Geometry }

const survey = """
  POLYGON((0 0, 4 0, 4 3, 0 0))
  polygon((0 0, 9 0, 9 9, 0 9, 0 0), (1 1, 2 1, 2 2))
  LINESTRING M (0 0 0, 3.10 4 5.25)
  GEOMETRYCOLLECTION(POINT(51.477811111111111111 -0.001475 46), MULTIPOINT EMPTY)
  MULTIPOLYGON((0 0, 4 0, 4 3, 0 0))
  MULTILINESTRING((0 0, 1 1), (2 2, 3 3 3))
  CURVEPOLYGON(CIRCULARSTRING(0 0, 2 2, 4 0))
  """

fn describe(geometry: Geometry) -> Text {
  match geometry {
    :point(some(point)) => "a point at x = {point.x}"
    :point(none) | :polygon([]) | :curve_polygon([]) => "nothing"
    :line_string(points) => "a line of {points.size} points"
    :polygon(rings) => "a plot with {(rings.size - 1).with_noun("hole", "holes")}"
    :multi_point(parts) => "{parts.size} points"
    :multi_line_string(parts) => "{parts.size} lines"
    :multi_polygon(parts) => "{parts.size} plots"
    :collection(members) => members.map(describe).join(" and ")
    :circular_string(points) => (points.size / 2).with_noun("arc", "arcs")
    :compound_curve(pieces) => "a curve of {pieces.size.with_noun("piece", "pieces")}"
    :curve_polygon(rings) => "a curved plot with {(rings.size - 1).with_noun("hole", "holes")}"
    :multi_curve(parts) => "{parts.size} curves"
    :multi_surface(parts) => "{parts.size} plots"
  }
}

fn main() {
  for text in survey.lines() {
    Console.print(text)

    // Use wkt.parse to refuse unclosed rings instead.
    repaired = wkt.parse_repairing(text) catch error {
      Console.print("  refused: {error}")
      continue
    }

    for repair in repaired.repairs { Console.print("  repaired: {repair}") }
    Console.print("  read: {describe(repaired.shape.geometry)}")
    Console.print("  written: {wkt.write(repaired.shape)}")
  }
}
