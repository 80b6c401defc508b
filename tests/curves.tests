// Examples of the kinds that have arcs. Those of wrong nesting are in nesting.tests.

import wkt { Error, Geometry, Place, Shape, parse, parse_repairing, write }

import ./helpers { outcome, refusal_message }
import /src/samples { triangle, xy }

// ## CIRCULARSTRING

test "arcs are read as they are, even in a straight line" {
  text = "CIRCULARSTRING (0 0, 2 2, 4 0, 5 0, 6 0)"
  expect parse(text).geometry
    == :circular_string([xy(0, 0), xy(2, 2), xy(4, 0), xy(5, 0), xy(6, 0)])
  expect outcome(text) == text
}

test "a CIRCULARSTRING has an odd number of points, at least 3" {
  count = each(0..9)
  text = "CIRCULARSTRING ({List.filled(count, "1 2").join(", ")})"
  if count is 0 | 3 | 5 | 7 {
    expect parse_repairing(text) succeeds
  } else {
    expect refusal_message(text)
      == "a CIRCULARSTRING needs an odd number of points, at least 3, but this has {count}"
  }
}

test "a point with other dimensions comes before the count of points" {
  expect refusal_message("CIRCULARSTRING (0 0, 1 1 1)")
    == "point 2: this is XYZ, but the shape is XY"
}

// ## COMPOUNDCURVE

test "pieces keep their kinds, and a line's keyword is optional" {
  line = each("(2 0, 5 0)", "LINESTRING (2 0, 5 0)")
  expect parse("COMPOUNDCURVE (CIRCULARSTRING (0 0, 1 1, 2 0), {line})").geometry
    == :compound_curve([
      :circular_string([xy(0, 0), xy(1, 1), xy(2, 0)]),
      :line_string([xy(2, 0), xy(5, 0)]),
    ])
}

test "pieces aren't merged, even with no arc among them" {
  text = each("COMPOUNDCURVE ((0 0, 1 1))", "COMPOUNDCURVE ((0 0, 1 1), (1 1, 2 2, 3 3))")
  expect outcome(text) == text
}

test "the measures at a joint may differ, but the heights may not" {
  pieces = "(circularstring(0 0 0,1 1 1.50,2 0 3),linestring(2 0 9,5 0 12))"
  expect parse("compoundcurvem{pieces}").dimensions == :xym
  expect outcome("compoundcurvem{pieces}")
    == "COMPOUNDCURVE M (CIRCULARSTRING M (0 0 0, 1 1 1.5, 2 0 3), (2 0 9, 5 0 12))"
  expect refusal_message("compoundcurvez{pieces}")
    == "piece 2, point 1: the piece before ends at (2 0 3), but this one starts at (2 0 9)"
}

test "a piece's label doesn't reach the next, and has to agree with the others" {
  expect refusal_message("COMPOUNDCURVE (CIRCULARSTRING M (0 0 0, 1 1 1, 2 0 2), (2 0 2, 3 0 3))")
    == "piece 2, point 1: this is XYZ, but the shape is XYM"
  expect refusal_message("COMPOUNDCURVE Z (LINESTRING M (0 0 0, 1 1 1))")
    == "piece 1: this is XYM, but the shape is XYZ (line 1, column 18)"
}

test "a piece can't be empty" {
  expect refusal_message("COMPOUNDCURVE ((0 0, 1 1), {each("EMPTY", "()", "LINESTRING EMPTY")})")
    == "piece 2: a line needs at least 2 points, but this has 0"
  expect refusal_message("COMPOUNDCURVE (CIRCULARSTRING EMPTY, (0 0, 1 1))")
    == "piece 1: a CIRCULARSTRING needs an odd number of points, at least 3, but this has 0"
}

test "faults are found piece by piece: dimensions, then the count, then a gap" {
  (piece, message_start) = each(
    ("CIRCULARSTRING (5 5, 6 6 6)", "piece 2, point 2: this is XYZ"),
    ("CIRCULARSTRING (5 5, 6 6)", "piece 2: a CIRCULARSTRING needs"),
    ("(5 5)", "piece 2: a line needs"),
    ("(5 5, 6 6)", "piece 2, point 1: the piece before ends at (1 1)"),
  )
  expect refusal_message("COMPOUNDCURVE ((0 0, 1 1), {piece}, (9 9 9))").starts_with(message_start)
}

test "any other piece is told what's allowed" {
  word = each("POINT", "POLYGON", "COMPOUNDCURVE", "GEOMETRYCOLLECTION", "CLOTHOID", "M")
  expect refusal_message("COMPOUNDCURVE ({word} (1 2))")
    == "piece 1: expected a piece, which may be a line or a CIRCULARSTRING,"
      + " but found '{word}' (line 1, column 16)"
}

// ## MULTICURVE

test "a part can be empty, and keeps its kind" {
  text = "MULTICURVE M (EMPTY, LINESTRING (), CIRCULARSTRING EMPTY, COMPOUNDCURVE EMPTY)"
  expect parse(text).geometry
    == :multi_curve([:line_string([]), :line_string([]), :circular_string([]), :compound_curve([])])
  expect outcome(text)
    == "MULTICURVE M (EMPTY, EMPTY, CIRCULARSTRING M EMPTY, COMPOUNDCURVE M EMPTY)"
}

test "a gap is refused in the same way in a text, with repair and when it's built by hand" {
  text = "MULTICURVE (EMPTY, COMPOUNDCURVE ((0 0, 2 0), CIRCULARSTRING (2 0.001, 3 1, 4 0)))"
  message =
    "part 2, piece 2, point 1: the piece before ends at (2 0), but this one starts at (2 0.001)"
  expect refusal_message(text) == message

  :point(some(start)) = parse("POINT (2 0.001)").geometry else panic("not a point")
  built = Geometry.multi_curve([
    :line_string([]),
    :compound_curve([
      :line_string([xy(0, 0), xy(2, 0)]),
      :circular_string([start, xy(3, 1), xy(4, 0)]),
    ]),
  ])
  gap = Error { problem: :gap(xy(2, 0), start), place: Place { parts: [2], piece: 2, point: 1 } }
  expect Shape.new(:xy, built) fails error and error == gap and "{error}" == message
}

test "any other part of a MULTICURVE is told what's allowed" {
  word = each("POINT", "POLYGON", "MULTILINESTRING", "MULTICURVE", "NURBSCURVE")
  expect refusal_message("MULTICURVE ({word} (1 2))")
    == "part 1: expected a part, which may be a line, a CIRCULARSTRING or a COMPOUNDCURVE,"
      + " but found '{word}' (line 1, column 13)"
}

// ## CURVEPOLYGON

test "a ring with an arc needs only 3 points" {
  ring = each("CIRCULARSTRING (0 0, 4 0, 0 0)", "COMPOUNDCURVE (CIRCULARSTRING (0 0, 4 0, 0 0))")
  expect outcome("CURVEPOLYGON ({ring})") == "CURVEPOLYGON ({ring})"
}

test "a ring without an arc needs 4, counting each joint once" {
  (ring, count) = each(
    ("COMPOUNDCURVE ((0 0, 4 0), (4 0, 0 0))", 3),
    ("COMPOUNDCURVE ((0 0, 4 0, 0 0))", 3),
    ("COMPOUNDCURVE ((0 0, 4 0))", 2),
    ("(0 0, 4 0, 0 0)", 3),
    ("LINESTRING (0 0, 4 0)", 2),
    ("(0 0)", 1),
    ("EMPTY", 0),
    ("CIRCULARSTRING EMPTY", 0),
    ("COMPOUNDCURVE EMPTY", 0),
  )
  expect refusal_message("CURVEPOLYGON ({ring})")
    == "ring 1: a ring needs at least 4 points, but this has {count}"
  expect parse_repairing(
    "CURVEPOLYGON (COMPOUNDCURVE ((0 0, 4 0), (4 0, 4 3), (4 3, 0 0)))"
  ) succeeds
}

test "a curved ring has to end at the same height, but not at the same measure" {
  ring = "COMPOUNDCURVE (CIRCULARSTRING (0 0 0, 2 2 1, 4 0 2), (4 0 2, 0 0 3))"
  expect parse("CURVEPOLYGON M ({ring})").dimensions == :xym
  expect outcome("CURVEPOLYGON Z ({ring})")
    == "ring 1, piece 2, point 2: the ring starts at (0 0 0), but ends at (0 0 3)"
}

test "an unclosed ring is blamed on its last point, even if it's also a point short" {
  expect outcome("CURVEPOLYGON (CIRCULARSTRING (0 0, 2 2, 4 0))")
    == "ring 1, point 3: the ring starts at (0 0), but ends at (4 0)"
  expect outcome("CURVEPOLYGON (COMPOUNDCURVE ((0 0, 4 0), (4 0, 4 3)))")
    == "ring 1, piece 2, point 2: the ring starts at (0 0), but ends at (4 3)"
}

test "the faults of an open ring's pieces come first, and are placed in the text as given" {
  (ring, message_start) = each(
    ("CIRCULARSTRING (0 0, 2 2, 4 0, 2 -2)", "ring 1: a CIRCULARSTRING needs an odd number"),
    ("CIRCULARSTRING (0 0, 2 2 2, 4 0)", "ring 1, point 2: this is XYZ"),
    ("CIRCULARSTRING (0 0 0, 2 2 2, 4 0 0), LINESTRING M EMPTY", "ring 1, point 1: this is XYZ"),
    ("COMPOUNDCURVE (CIRCULARSTRING (0 0, 2 2, 4 0), (4 0))", "ring 1, piece 2: a line needs"),
    ("COMPOUNDCURVE (CIRCULARSTRING (0 0, 2 2, 4 0), EMPTY)", "ring 1, piece 2: a line needs"),
    ("COMPOUNDCURVE ((0 0, 4 0), CIRCULARSTRING (4 0, 4 3))", "ring 1, piece 2: a CIRCULARSTRING"),
    ("COMPOUNDCURVE ((0 0, 4 0), (4 1, 4 3))", "ring 1, piece 2, point 1: the piece before"),
  )
  expect refusal_message("CURVEPOLYGON ({ring})").starts_with(message_start)
}

test "any other ring is told what's allowed" {
  expect refusal_message("CURVEPOLYGON (POLYGON ((0 0, 4 0, 4 3, 0 0)))")
    == "ring 1: expected a ring, which may be a line, a CIRCULARSTRING or a COMPOUNDCURVE,"
      + " but found 'POLYGON' (line 1, column 15)"
}

// ## MULTISURFACE

const parcels = "MULTISURFACE (CURVEPOLYGON (COMPOUNDCURVE ((0 0, 10 0),"
  + " CIRCULARSTRING (10 0, 14 4, 10 8), (10 8, 0 8, 0 0)), CIRCULARSTRING (4 4, 6 4, 4 4)),"
  + " ((20 0, 24 0, 24 3, 20 0)))"

test "parcels with arcs are read into typed parts, and written back as given" {
  outline = wkt.Curve.compound_curve([
    :line_string([xy(0, 0), xy(10, 0)]),
    :circular_string([xy(10, 0), xy(14, 4), xy(10, 8)]),
    :line_string([xy(10, 8), xy(0, 8), xy(0, 0)]),
  ])
  expect parse(parcels) == Shape.new(:xy, :multi_surface([
    :curve_polygon([outline, :circular_string([xy(4, 4), xy(6, 4), xy(4, 4)])]),
    :polygon([[xy(20, 0), xy(24, 0), xy(24, 3), xy(20, 0)]]),
  ]))
  expect outcome(parcels) == parcels
}

test "a polygon means the same with or without its keyword, and a CURVEPOLYGON stays one" {
  rings = "((0 0, 4 0, 4 3, 0 0))"
  text = "MULTISURFACE (POLYGON {rings}, POLYGON EMPTY, CURVEPOLYGON {rings}, CURVEPOLYGON ())"
  expect parse(text).geometry == :multi_surface([
    :polygon([triangle()]),
    :polygon([]),
    :curve_polygon([:line_string(triangle())]),
    :curve_polygon([]),
  ])
  expect outcome(text) == "MULTISURFACE ({rings}, EMPTY, CURVEPOLYGON {rings}, CURVEPOLYGON EMPTY)"
}

test "any other part of a MULTISURFACE is told what's allowed" {
  word = each("LINESTRING", "CIRCULARSTRING", "MULTIPOLYGON", "MULTISURFACE", "TRIANGLE")
  expect refusal_message("MULTISURFACE ({word} EMPTY)")
    == "part 1: expected a part, which may be a polygon or a CURVEPOLYGON,"
      + " but found '{word}' (line 1, column 15)"
}

test "triangles, other surfaces and the SRID prefix are refused" {
  start = each("TRIANGLE", "TIN", "POLYHEDRALSURFACE", "SURFACE", "SRID=4326;CURVEPOLYGON")
  expect parse("{start} EMPTY") fails Error { problem: :unexpected(:keyword, _), .. }
}

test "only collections count toward the limit on nesting" {
  text = "GEOMETRYCOLLECTION (".repeat(100) + parcels + ")".repeat(100)
  expect outcome(text) == text
  expect parse("GEOMETRYCOLLECTION ({text})") fails Error { problem: :too_many_collections, .. }
}

// ## Repair

// Returns the repaired shape's text, and then its reports.
fn repaired(text: Str) -> List<Text> {
  result = parse_repairing(text)
  [write(result.shape)] + result.repairs.map(repair => "{repair}")
}

test "a lone CIRCULARSTRING is closed by a straight piece" {
  expect repaired("CURVEPOLYGON (CIRCULARSTRING (0 0, 2 2, 4 0))") == [
    "CURVEPOLYGON (COMPOUNDCURVE (CIRCULARSTRING (0 0, 2 2, 4 0), (4 0, 0 0)))",
    "ring 1, piece 2, point 2: added (0 0) to close the ring",
  ]
}

test "so is a COMPOUNDCURVE that ends in an arc, and each end keeps its measure" {
  pieces = "(0 0 1, 4 0 2), CIRCULARSTRING M (4 0 3, 6 2 4, 4 4 5)"
  expect repaired("CURVEPOLYGON M (COMPOUNDCURVE ({pieces}))") == [
    "CURVEPOLYGON M (COMPOUNDCURVE M ({pieces}, (4 4 5, 0 0 1)))",
    "ring 1, piece 3, point 2: added (0 0 1) to close the ring",
  ]
}

test "a ring that ends in a line gets its first point added to that line" {
  text = "CURVEPOLYGON (COMPOUNDCURVE (CIRCULARSTRING (0 0, 2 2, 4 0), (4 0, 4 -3)))"
  expect outcome(text) == "ring 1, piece 2, point 2: the ring starts at (0 0), but ends at (4 -3)"
  expect repaired(text) == [
    "CURVEPOLYGON (COMPOUNDCURVE (CIRCULARSTRING (0 0, 2 2, 4 0), (4 0, 4 -3, 0 0)))",
    "ring 1, piece 2, point 3: added (0 0) to close the ring",
  ]
}

test "3 points without an arc are enough to repair" {
  expect repaired("CURVEPOLYGON ((0 0, 4 0, 4 3), COMPOUNDCURVE ((2 1, 3 1), (3 1, 3 2)))") == [
    "CURVEPOLYGON ((0 0, 4 0, 4 3, 0 0), COMPOUNDCURVE ((2 1, 3 1), (3 1, 3 2, 2 1)))",
    "ring 1, point 4: added (0 0) to close the ring",
    "ring 2, piece 2, point 3: added (2 1) to close the ring",
  ]
}

test "a curve that isn't a ring is left open" {
  arcs = "CIRCULARSTRING (0 0, 2 2, 4 0)"
  text = "GEOMETRYCOLLECTION ({arcs}, COMPOUNDCURVE ({arcs}), MULTICURVE ({arcs}))"
  expect repaired(text) == [text]
}

test "both kinds of part in a MULTISURFACE are repaired" {
  parts = "((0 0, 4 0, 4 3)), CURVEPOLYGON (CIRCULARSTRING (0 0, 2 2, 4 0))"
  expect repaired("GEOMETRYCOLLECTION (MULTISURFACE ({parts}))")[1..] == [
    "part 1.1, ring 1, point 4: added (0 0) to close the ring",
    "part 1.2, ring 1, piece 2, point 2: added (0 0) to close the ring",
  ]
}
