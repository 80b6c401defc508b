// The limits that README.md warns of, and what it tells a caller to do about each.

import decimal { Unbounded }
import wkt { parse, parse_repairing, write }

import ./helpers { refusal }

test "repair keeps a last point that's nearly right, and a refusal holds both ends" {
  (label, points, first, last) = each(
    ("", "0 0, 4 0, 4 3, 0 3", "0 0", "0.0000000000000001 0"),
    (" Z", "0 0 5, 4 0 5, 4 3 5", "0 0 5", "0 0 6"),
  )
  text = "POLYGON{label} (({points}, {last}))"
  expect parse_repairing(text).shape == parse("POLYGON{label} (({points}, {last}, {first}))")

  :unclosed_ring(start, end) = refusal(text).problem else panic("another problem")
  expect parse("MULTIPOINT ({start}, {end})") == parse("MULTIPOINT ({first}, {last})")
}

test "a lost comma can give a shape of other dimensions" {
  shape = parse("MULTIPOINT(1 2 3 4)")
  expect shape.dimensions == :xyzm and write(shape) == "MULTIPOINT ZM ((1 2 3 4))"
  expect parse("MULTIPOINT(1 2, 3 4)").dimensions == :xy
}

test "a coordinate that no float holds is kept exactly" {
  shape = parse("POINT(1e400 1e-400)")
  expect write(shape) == "POINT (1e400 1e-400)"

  :point(some(point)) = shape.geometry else panic("not a point")
  expect point.x.float() is none
  expect point.y.float() == 0.0 and point.y != Unbounded.of_int(0)
}

test "a ring may have no area or cross itself, and a hole may lie outside its outline" {
  text = each(
    "POLYGON ((0 0, 0 0, 0 0, 0 0))",
    "POLYGON ((0 0, 4 4, 4 0, 0 4, 0 0), (9 9, 9 8, 8 8, 9 9))",
  )
  expect write(parse(text)) == text
  expect parse_repairing(text) == wkt.Repaired { shape: parse(text), repairs: [] }
}

test "a repair can make measures run backward, and its report shows the point" {
  repaired = parse_repairing("POLYGON M((0 0 0,4 0 4,4 3 7))")
  expect write(repaired.shape) == "POLYGON M ((0 0 0, 4 0 4, 4 3 7, 0 0 0))"
  expect repaired.repairs.map(repair => "{repair}")
    == ["ring 1, point 4: added (0 0 0) to close the ring"]
}
