// Tests of writing a shape without its labels.

import wkt { Dimensions, Kind, Shape, parse, parse_repairing, write, write_unlabeled }

import ./sketches { Sketch, geometry_of }

fn unlabeled(text: Str) -> Text { write_unlabeled(parse(text)) }

test "a label is left out, but only if the caller chooses" {
  expect unlabeled("POINT Z (1 2 3)") == "POINT (1 2 3)"
  expect write(parse("POINT Z (1 2 3)")) == "POINT Z (1 2 3)"
}

test "keywords, commas and numbers are written as they are with labels" {
  expect unlabeled("linestringzm(0 0 10 0,3.10 4 12 5.25)")
    == "LINESTRING (0 0 10 0, 3.1 4 12 5.25)"
}

test "an XY shape is the same both ways" {
  shape = parse("POLYGON((0 0, 4 0, 4 3, 0 0))")
  expect write_unlabeled(shape) == "POLYGON ((0 0, 4 0, 4 3, 0 0))"
  expect write(shape) == "POLYGON ((0 0, 4 0, 4 3, 0 0))"
}

test "every keyword in a collection loses its label" {
  text = "GEOMETRYCOLLECTION Z (POINT Z (1 2 3), MULTIPOINT Z (EMPTY, (4 5 6)),"
    + " GEOMETRYCOLLECTION Z (LINESTRING Z EMPTY))"
  expect unlabeled(text)
    == "GEOMETRYCOLLECTION (POINT (1 2 3), MULTIPOINT (EMPTY, (4 5 6)),"
      + " GEOMETRYCOLLECTION (LINESTRING EMPTY))"
}

test "so does every keyword in a repaired shape with arcs" {
  repaired =
    parse_repairing("MULTISURFACE Z (CURVEPOLYGON Z (CIRCULARSTRING Z (0 0 7, 2 2 7, 4 0 7)))")
  expect write_unlabeled(repaired.shape)
    == "MULTISURFACE (CURVEPOLYGON (COMPOUNDCURVE (CIRCULARSTRING (0 0 7, 2 2 7, 4 0 7), (4 0 7, 0 0 7))))"
}

test "an empty shape loses its label" {
  expect unlabeled("POLYGON Z EMPTY") == "POLYGON EMPTY"

  keyword = each(Kind.all).keyword
  expect unlabeled("{keyword} {each(Dimensions.all).label} EMPTY") == "{keyword} EMPTY"
}

// ## Measures without heights

test "an XYM shape with a point keeps its labels, so that no measure becomes a height" {
  ring = "(0 0 1, 4 0 2, 4 3 3, 0 0 4)"
  arc = "CIRCULARSTRING M (0 0 1, 4 0 2, 0 0 3)"
  text = each(
    "POINT M (1 2 3)",
    "LINESTRING M {ring}",
    "POLYGON M ({ring})",
    "MULTIPOINT M (EMPTY, (1 2 3))",
    "MULTILINESTRING M (EMPTY, {ring})",
    "MULTIPOLYGON M (EMPTY, ({ring}))",
    "GEOMETRYCOLLECTION M (POINT M EMPTY, GEOMETRYCOLLECTION M (POINT M (1 2 3)))",
    "{arc}",
    "COMPOUNDCURVE M ({arc})",
    "CURVEPOLYGON M ({arc})",
    "MULTICURVE M (CIRCULARSTRING M EMPTY, {ring})",
    "MULTICURVE M (EMPTY, COMPOUNDCURVE M ({ring}))",
    "MULTISURFACE M (CURVEPOLYGON M EMPTY, ({ring}))",
    "MULTISURFACE M (EMPTY, CURVEPOLYGON M ({arc}))",
  )
  expect unlabeled(text) == text
}

test "one whose parts are all empty has no measure, and loses them" {
  text = each(
    "MULTIPOINT M (EMPTY, EMPTY)",
    "MULTILINESTRING M (EMPTY)",
    "MULTIPOLYGON M (EMPTY)",
    "GEOMETRYCOLLECTION M (POINT M EMPTY, GEOMETRYCOLLECTION M (MULTIPOINT M (EMPTY)))",
    "MULTICURVE M (EMPTY, CIRCULARSTRING M EMPTY, COMPOUNDCURVE M EMPTY)",
    "MULTISURFACE M (EMPTY, CURVEPOLYGON M EMPTY)",
  )
  expect unlabeled(text) == text.replace(" M ", " ")
}

// ## Generated shapes

fn has_number(text: Str) -> Bool { text.bytes.any(byte => byte.is_digit()) }

test "a built shape's text is the labeled one, less its labels" (sketch: Sketch) {
  for dimensions in Dimensions.all {
    shape = Shape.new(dimensions, geometry_of(sketch, dimensions))
    labeled = write(shape)
    is_same = dimensions == :xy or (dimensions == :xym and has_number(labeled))
    expect write_unlabeled(shape)
      == if is_same { labeled } else { labeled.replace(" {dimensions.label} ", " ") }
  }
}

test "every height and measure is read back as what it was" (sketch: Sketch) {
  for dimensions in Dimensions.all {
    geometry = geometry_of(sketch, dimensions)
    text = write_unlabeled(Shape.new(dimensions, geometry))
    expect parse(text) == Shape.new(if has_number(text) { dimensions } else { :xy }, geometry)
  }
}
