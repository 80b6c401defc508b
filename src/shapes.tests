import ./errors { Place }
import ./samples { open_triangle, triangle, xy, xym, xyz }

fn verdict(dimensions: Dimensions, geometry: Geometry) -> Text {
  _ = Shape.new(dimensions, geometry) catch error { return "{error}" }
  "accepted"
}

test "a shape keeps its geometry" {
  geometry = Geometry.collection([:point(none), :line_string([]), :polygon([triangle()])])
  expect Shape.new(:xy, geometry).geometry == geometry
}

test "a height isn't accepted for a measure" {
  expect verdict(:xym, :line_string([xym(0, 0, 1), xyz(1, 1, 2)]))
    == "point 2: this is XYZ, but the shape is XYM"
  expect verdict(:xyz, :multi_point([none, xym(0, 0, 1)]))
    == "part 2, point 1: this is XYM, but the shape is XYZ"
}

test "an unclosed ring is refused at its last point" {
  geometry = Geometry.collection([:point(none), :multi_polygon([[triangle(), open_triangle()]])])
  expect Shape.new(:xy, geometry) fails Error {
    problem: :unclosed_ring(xy(0, 0), xy(4, 3)),
    place: Place { parts: [2, 1], ring: 2, piece: none, point: 3 },
    position: none,
  }

  expect verdict(:xy, geometry)
    == "part 2.1, ring 2, point 3: the ring starts at (0 0), but ends at (4 3)"
}

test "a ring has to end at the same height, but not at the same measure" {
  expect verdict(:xym, :polygon([[xym(0, 0, 0), xym(4, 0, 4), xym(4, 3, 7), xym(0, 0, 12)]]))
    == "accepted"
  expect verdict(:xyz, :polygon([[xyz(0, 0, 0), xyz(4, 0, 4), xyz(4, 3, 7), xyz(0, 0, 12)]]))
    == "ring 1, point 4: the ring starts at (0 0 0), but ends at (0 0 12)"
}

test "lines and rings need enough points" {
  expect verdict(:xy, :line_string([xy(0, 0)])) == "a line needs at least 2 points, but this has 1"
  for ring in [List<Point>(), [xy(0, 0)], [xy(0, 0), xy(1, 1)], [xy(0, 0), xy(1, 1), xy(0, 0)]] {
    expect verdict(:xy, :polygon([ring]))
      == "ring 1: a ring needs at least 4 points, but this has {ring.size}"
  }
}

test "collections nest 100 deep, and no deeper" {
  var geometry = Geometry.point(xy(1, 2))
  for _ in 0..100 { geometry = :collection([geometry]) }
  expect verdict(:xy, geometry) == "accepted"
  expect Shape.new(:xy, :collection([geometry])) fails Error { problem: :too_many_collections, .. }
}
