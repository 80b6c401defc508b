import ./samples { triangle, whole, xy, xym, xyz }
import ./shapes { Shape }

fn written(dimensions: Dimensions, geometry: Geometry) -> Text {
  shape = Shape.new(dimensions, geometry)
  write(shape.geometry, label_of(shape.dimensions))
}

test "each kind is written in the standard form" {
  line: List<Point> = [xy(0, 0), xy(-1, 2)]
  expect written(:xy, :point(xy(1, 2))) == "POINT (1 2)"
  expect written(:xy, :line_string(line)) == "LINESTRING (0 0, -1 2)"
  expect written(:xy, :polygon([triangle(), triangle()]))
    == "POLYGON ((0 0, 4 0, 4 3, 0 0), (0 0, 4 0, 4 3, 0 0))"
  expect written(:xy, :multi_point([xy(1, 2), none])) == "MULTIPOINT ((1 2), EMPTY)"
  expect written(:xy, :multi_line_string([[], line])) == "MULTILINESTRING (EMPTY, (0 0, -1 2))"
  expect written(:xy, :multi_polygon([[triangle()], []]))
    == "MULTIPOLYGON (((0 0, 4 0, 4 3, 0 0)), EMPTY)"
  expect written(:xy, :collection([:point(none), :collection([:line_string(line)])]))
    == "GEOMETRYCOLLECTION (POINT EMPTY, GEOMETRYCOLLECTION (LINESTRING (0 0, -1 2)))"
}

test "heights and measures are labeled, even in members and empty shapes" {
  expect written(:xyz, :point(xyz(1, 2, 3))) == "POINT Z (1 2 3)"
  expect written(:xyzm, :point(Point { ..xyz(1, 2, 3), m: whole(4) })) == "POINT ZM (1 2 3 4)"
  expect written(:xym, :collection([:point(xym(1, 2, 3)), :polygon([])]))
    == "GEOMETRYCOLLECTION M (POINT M (1 2 3), POLYGON M EMPTY)"
}
