import ./src/samples { triangle, whole, xy, xym, xyz }
import ./tests/helpers { outcome, refusal_message }

// ## Kinds of shape

test "points, lines and polygons are read into typed shapes" {
  expect parse("POINT(1 -2)").geometry == :point(xy(1, -2))
  expect parse("LINESTRING(0 0, 1 2)").geometry == :line_string([xy(0, 0), xy(1, 2)])
  expect parse("POLYGON((0 0, 4 0, 4 3, 0 0))").geometry == :polygon([triangle()])
  expect parse("POLYGON((0 0, 4 0, 4 3, 0 0), (2 1, 3 1, 3 2, 2 1))").geometry
    == :polygon([triangle(), [xy(2, 1), xy(3, 1), xy(3, 2), xy(2, 1)]])
}

test "their multiple forms are too" {
  expect parse("MULTILINESTRING((0 0, 1 2), EMPTY)").geometry
    == :multi_line_string([[xy(0, 0), xy(1, 2)], []])
  expect parse("MULTIPOLYGON(EMPTY, ((0 0, 4 0, 4 3, 0 0)))").geometry
    == :multi_polygon([[], [triangle()]])
}

test "a MULTIPOINT's parts don't need parentheses" {
  text = each(
    "MULTIPOINT((1 2), EMPTY, (3 4))",
    "MULTIPOINT(1 2, EMPTY, 3 4)",
    "MULTIPOINT(1 2, (), (3 4))",
  )
  expect parse(text).geometry == :multi_point([xy(1, 2), none, xy(3, 4)])
}

test "every kind can be empty, with any label" {
  keyword = each(Kind.all).keyword
  label = each("", " Z", " M", " ZM")
  expect outcome("{keyword}{label} {each("EMPTY", "empty", "( )")}") == "{keyword}{label} EMPTY"
}

test "case and spacing don't matter" {
  expect outcome("\r\n lineString\tzM(1 2  3 4,5\n6 7 8 ) \n") == "LINESTRING ZM (1 2 3 4, 5 6 7 8)"
}

test "only spaces, tabs, line breaks and form feeds are blank" {
  char = Char(u8(each(0..128)))
  expect (outcome("{char}POINT{char}({char}1{char}2{char}){char}") == "POINT (1 2)")
    == (char is ' ' | '\t' | '\n' | '\r' | '\x0c')
}

// ## Dimensions

test "dimensions are inferred when there's no label" {
  expect parse("POINT EMPTY").dimensions == :xy
  expect parse("POINT(1 2 3)") == Shape.new(:xyz, :point(xyz(1, 2, 3)))
  expect parse("MULTIPOINT(EMPTY, 1 2 3 4)")
    == Shape.new(:xyzm, :multi_point([none, Point { ..xyz(1, 2, 3), m: whole(4) }]))
}

test "a labeled measure isn't a height" {
  text = each("POINT M (1 2 3)", "POINTM(1 2 3)", "point m(1 2 3)")
  expect parse(text) == Shape.new(:xym, :point(xym(1, 2, 3)))
}

// Each way to write a point, with # for its numbers.
const bodies: List<(Kind, Text)> = [
  (:point, "(#)"),
  (:line_string, "(#, #)"),
  (:polygon, "((#, #, #, #))"),
  (:multi_point, "((#), (#))"),
  (:multi_point, "(#, #)"),
  (:multi_line_string, "((#, #))"),
  (:multi_polygon, "(((#, #, #, #)))"),
  (:circular_string, "(#, #, #)"),
  (:compound_curve, "((#, #), CIRCULARSTRING (#, #, #), LINESTRING (#, #))"),
  (:curve_polygon, "((#, #, #, #), COMPOUNDCURVE (CIRCULARSTRING (#, #, #), (#, #)))"),
  (:multi_curve, "((#, #), CIRCULARSTRING (#, #, #), COMPOUNDCURVE ((#, #)))"),
  (:multi_surface, "(((#, #, #, #)), CURVEPOLYGON (CIRCULARSTRING (#, #, #)))"),
]

test "a label reaches the points of every kind, from its keyword or from a collection" {
  (kind, body) = each(bodies)
  form = each(
    "{kind.keyword} M {body}",
    "GEOMETRYCOLLECTION M ({kind.keyword} {body})",
    "GEOMETRYCOLLECTION M (GEOMETRYCOLLECTION ({kind.keyword} {body}))",
    "GEOMETRYCOLLECTION (GEOMETRYCOLLECTION M ({kind.keyword} {body}))",
  )
  expect parse(form.replace("#", "1 2 3")).dimensions == :xym
  expect parse(form.replace("#", "1 2")) fails Error { problem: :wrong_count(2, some(:xym)), .. }
}

test "a label reaches a MULTIPOINT's bare part, and a collection's line" {
  expect parse("MULTIPOINT M (1 2 3)") == Shape.new(:xym, :multi_point([xym(1, 2, 3)]))
  expect parse("GEOMETRYCOLLECTION M (LINESTRING (0 0 1, 1 1 2))")
    == Shape.new(:xym, :collection([:line_string([xym(0, 0, 1), xym(1, 1, 2)])]))
}

test "a label doesn't reach a later member of any kind" {
  (kind, body) = each(bodies)
  member = "{kind.keyword} {body.replace("#", "1 2 3")}"
  expect parse("GEOMETRYCOLLECTION (POINT M EMPTY, {member})") fails Error {
    problem: :mixed_dimensions(:xym, :xyz),
    ..,
  }
}

test "a point with other dimensions is named" {
  expect outcome("MULTIPOLYGON(EMPTY, ((0 0, 4 0, 4 3 1, 0 0)))")
    == "part 2, ring 1, point 3: this is XYZ, but the shape is XY"
  expect outcome("LINESTRING M (0 0 1, 1 1)")
    == "point 2: a point labeled M has 3 numbers, but this has 2 (line 1, column 22)"
  expect parse("POINT Z (1 2 3 4)") fails Error { problem: :wrong_count(4, some(:xyz)), .. }
  expect parse("LINESTRING(0 0 1 1 2 2)") fails Error { problem: :wrong_count(6, none), .. }
}

test "the first point sets the dimensions, even if it's the odd one out" {
  expect outcome("LINESTRING (0 0 1, 1 1, 2 2)") == "point 2: this is XY, but the shape is XYZ"
}

// ## Collections

test "a collection holds any kinds, including other collections" {
  expect parse(
    "GEOMETRYCOLLECTION(POINT(1 2), GEOMETRYCOLLECTION(POLYGON EMPTY, MULTIPOINT(3 4)))"
  ).geometry
    == :collection([:point(xy(1, 2)), :collection([:polygon([]), :multi_point([xy(3, 4)])])])
}

test "a collection's label applies to everything inside it" {
  expect parse("GEOMETRYCOLLECTION M (GEOMETRYCOLLECTION(POINT(1 2 3)))")
    == Shape.new(:xym, :collection([:collection([:point(xym(1, 2, 3))])]))
}

test "a collection takes its dimensions from its members" {
  expect outcome("GEOMETRYCOLLECTION(POINT EMPTY, POINT M (1 2 3))")
    == "GEOMETRYCOLLECTION M (POINT M EMPTY, POINT M (1 2 3))"
  expect parse("GEOMETRYCOLLECTION(POINT(1 2 3), POINT Z (4 5 6))").dimensions == :xyz
  expect parse("GEOMETRYCOLLECTION(POINT ZM EMPTY)").dimensions == :xyzm
}

test "a member's label doesn't turn its neighbor's height into a measure, or the reverse" {
  expect outcome("GEOMETRYCOLLECTION(POINT M (1 2 3), POINT(4 5 6))")
    == "part 2, point 1: this is XYZ, but the shape is XYM"
  expect outcome("GEOMETRYCOLLECTION(POINT(4 5 6), POINT M (1 2 3))")
    == "part 1, point 1: this is XYZ, but the shape is XYM"
}

test "labels that disagree are refused, even on an empty member" {
  expect outcome("GEOMETRYCOLLECTION Z (POINT M {each("(1 2 3)", "EMPTY")})")
    == "part 1: this is XYM, but the shape is XYZ (line 1, column 23)"
}

test "an error names the part at each level" {
  expect outcome("GEOMETRYCOLLECTION(POINT EMPTY, MULTIPOLYGON(((0 0, 4 x))))")
    == "part 2.1, ring 1, point 2: expected a number, but found 'x' (line 1, column 55)"
}

fn nested(depth: Size) -> Text {
  "GEOMETRYCOLLECTION (".repeat(depth) + "POINT (1 2)" + ")".repeat(depth)
}

test "collections nest 100 deep, and a deeper text doesn't overflow the stack" {
  expect outcome(nested(100)) == nested(100)
  expect parse(nested(each(101, 100_000))) fails Error { problem: :too_many_collections, .. }
}

test "the collection that's too deep is named" {
  expect outcome(nested(101))
    == "part {List.filled(100, "1").join(".")}: collections are nested more than 100 deep (line 1, column 2001)"
}

// ## Coordinates

test "no coordinate is rounded" {
  text = "POINT ZM (0.1 9007199254740993 -0.1000000000000000000000000000000000000001 1e400)"
  expect outcome(text) == text
}

test "a coordinate is its value, however it's spelled" {
  expect outcome("LINESTRING(+1.50 -0, .5 5., 1E3 25e-3)")
    == "LINESTRING (1.5 0, 0.5 5, 1000 0.025)"
}

test "only a very large or small coordinate is written with an exponent" {
  expect outcome("POINT (1e20 1000000000000000000000)") == "POINT (100000000000000000000 1e21)"
  expect outcome("POINT (1e-21 1e-22)") == "POINT (0.000000000000000000001 1e-22)"
}

test "what isn't a decimal is refused" {
  word = each("NaN", "inf", "1-2", "1.2.3", "1e", "0x10", "1_000", "-", ".")
  expect outcome("POINT(1 {word})")
    == "point 1: expected a number, but found '{word}' (line 1, column 9)"
}

test "an exponent that can't be kept is refused" {
  expect outcome("POINT(1e99999999999999999999 0)")
    == "point 1: 1e99999999999999999999 has over 10,000,000,000,000,000 digits when written out"
      + " (line 1, column 7)"
}

// ## Repairs

test "an unclosed ring is refused, unless the caller allows repair" {
  text = "POLYGON((0 0, 4 0, 4 3))"
  expect outcome(text) == "ring 1, point 3: the ring starts at (0 0), but ends at (4 3)"
  expect parse_repairing(text) == Repaired {
    shape: Shape.new(:xy, :polygon([triangle()])),
    repairs: [Repair { place: Place { ring: 1, point: 4 }, added: xy(0, 0) }],
  }
}

test "each repair is reported, and lines are left open" {
  repaired = parse_repairing(
    "GEOMETRYCOLLECTION(LINESTRING(0 0, 4 0, 4 3), POLYGON((0 0, 9 0, 9 9, 0 9)),"
      + " MULTIPOLYGON(EMPTY, ((0 0, 4 0, 4 3, 0 0), (2 1, 3 1, 3 2))))"
  )
  expect repaired.repairs.map(repair => "{repair}") == [
    "part 2, ring 1, point 5: added (0 0) to close the ring",
    "part 3.2, ring 2, point 4: added (2 1) to close the ring",
  ]
  expect write(repaired.shape)
    == "GEOMETRYCOLLECTION (LINESTRING (0 0, 4 0, 4 3), POLYGON ((0 0, 9 0, 9 9, 0 9, 0 0)),"
      + " MULTIPOLYGON (EMPTY, ((0 0, 4 0, 4 3, 0 0), (2 1, 3 1, 3 2, 2 1))))"
}

test "a repair adds the whole first point, and reports all of it" {
  first = Point { ..xyz(0, 0, 1), m: whole(2) }
  repaired = parse_repairing("POLYGON ZM ((0 0 1 2, 4 0 1 3, 4 3 1 4))")
  expect write(repaired.shape) == "POLYGON ZM ((0 0 1 2, 4 0 1 3, 4 3 1 4, 0 0 1 2))"
  expect repaired.repairs == [Repair { place: Place { ring: 1, point: 4 }, added: first }]
  expect "{repaired.repairs[0]}" == "ring 1, point 4: added (0 0 1 2) to close the ring"
}

test "a ring is closed by value, exactly" {
  expect parse_repairing("POLYGON((0 1.5, 4 0, 4 3, -0.0 15e-1))").repairs.is_empty()
  expect parse_repairing("POLYGON((0 1.5, 4 0, 4 3, 0 1.50000000000000000000001))").repairs.size
    == 1
}

test "a different height needs a repair, and a different measure doesn't" {
  ring = "((0 0 1, 4 0 2, 4 3 3, 0 0 4))"
  expect write(parse_repairing("POLYGON Z {ring}").shape)
    == "POLYGON Z ((0 0 1, 4 0 2, 4 3 3, 0 0 4, 0 0 1))"
  expect parse_repairing("POLYGON M {ring}")
    == Repaired { shape: parse("POLYGON M {ring}"), repairs: [] }
}

test "repair doesn't hide other faults, or change how they're counted" {
  expect parse_repairing("POLYGON((0 0, 1 1))") fails Error { problem: :short_ring(2), .. }
  expect parse_repairing("POLYGON((0 0, 1 1, 0 0))") fails Error { problem: :short_ring(3), .. }
  expect parse_repairing("POLYGON(EMPTY)") fails Error { problem: :short_ring(0), .. }
  expect parse_repairing("POLYGON((0 0, 4 0, 4 3 1))") fails Error {
    problem: :mixed_dimensions(:xy, :xyz),
    ..,
  }
}

// ## Malformed text

test "an error says what was expected, and where" {
  expect outcome("POLYGON(\n  (0 0, 4 0, 4 3, 0 0),\n  (1 1, 2 1,)\n)")
    == "ring 2, point 3: expected a number, but found ')' (line 3, column 13)"
  expect outcome("LINESTRING(0 0, 1 1")
    == "point 2: expected ',' or ')', but the text ended (line 1, column 20)"
  expect outcome("POINT(1 2") == "point 1: expected ')', but the text ended (line 1, column 10)"
  expect outcome("POINT(1 2))") == "expected the end of the text, but found ')' (line 1, column 11)"
  expect outcome("POINTM Z (1 2 3)") == "expected '(' or EMPTY, but found 'Z' (line 1, column 8)"
  expect outcome("POINT(1, 2)")
    == "point 1: a point has 2 to 4 numbers with spaces between them, but this has 1 (line 1, column 7)"
  expect outcome("MULTIPOINT((1 2, 3 4))")
    == "part 1, point 2: a second point isn't allowed inside a single point's parentheses (line 1, column 16)"
}

test "a line ends at LF or CR LF, and not at a lone CR" {
  expect outcome("LINESTRING (0 0,\r1 1,\r\n2 2,\r3 x)")
    == "point 4: expected a number, but found 'x' (line 2, column 8)"
}

test "malformed text comes before an earlier ring that's unclosed, with repair and without" {
  expect refusal_message("POLYGON ((0 0, 4 0, 4 3), (1 1, 2 x))")
    == "ring 2, point 2: expected a number, but found 'x' (line 1, column 35)"
}

test "a comma after a single point isn't taken for a second point" {
  expect outcome("GEOMETRYCOLLECTION(POINT(1 2, LINESTRING(0 0, 1 1))")
    == "part 1, point 1: expected ')', but found ',' (line 1, column 29)"
  expect outcome("MULTIPOINT((1 2, (3 4))")
    == "part 1, point 1: expected ')', but found ',' (line 1, column 16)"
  expect outcome("POINT(1 2,)") == "point 1: expected ')', but found ',' (line 1, column 10)"
}

test "the lines of a MULTILINESTRING are parts, and not rings" {
  expect outcome("MULTILINESTRING ((0 0, 1 1), (2 x))")
    == "part 2, point 1: expected a number, but found 'x' (line 1, column 33)"
  expect outcome("MULTILINESTRING ((0 0, 1 1), (2 2))")
    == "part 2: a line needs at least 2 points, but this has 1"
}

test "a shape starts with a known keyword" {
  word = each("CIRCLE", "POINTS", "POINTMZ", "SRID", "EMPTY")
  expect outcome("{word} (1 2)")
    == "expected a keyword such as POINT, LINESTRING or POLYGON, but found '{word}' (line 1, column 1)"
  expect parse(" ") fails Error { problem: :unexpected(:keyword, none), .. }
}

test "an error doesn't repeat a long word or an odd character" {
  expect outcome("POINT(1 −2)")
    == "point 1: expected a number, but found 'U+2212' (line 1, column 9)"
  expect outcome("POINT(1 {"x".repeat(500)})")
    == "point 1: expected a number, but found '{"x".repeat(40)}...' (line 1, column 9)"
}
