// Examples of how wrong nesting is explained, in every kind of shape.

import wkt { Error, Kind, parse }

import ./helpers { outcome, refusal, refusal_message }

// ## Too few or too many parentheses around points

test "missing parentheses are explained" {
  expect outcome("POLYGON(0 0, 4 0, 4 3, 0 0)")
    == "ring 1: a POLYGON needs 2 pairs of parentheses here, but has 1."
      + " Write it like POLYGON ((0 0, 4 0, 4 3, 0 0)) (line 1, column 9)"
  expect outcome("MULTIPOLYGON(((0 0, 4 0, 4 3, 0 0)), (5 5, 6 5, 6 6, 5 5))")
    .starts_with("part 2, ring 1: a MULTIPOLYGON needs 3 pairs of parentheses here, but has 2.")
}

test "a ring's missing parentheses are explained" {
  expect refusal_message("CURVEPOLYGON (0 0, 4 0, 4 3, 0 0)")
    == "ring 1: a CURVEPOLYGON needs 2 pairs of parentheses here, but has 1. Write it like"
      + " CURVEPOLYGON ((0 0, 9 0, 9 9, 0 0), CIRCULARSTRING (5 2, 7 2, 5 2)) (line 1, column 15)"
}

test "extra parentheses are explained" {
  expect outcome("LINESTRING(0 0, (4 3))")
    == "point 2: a LINESTRING needs 1 pair of parentheses here, but has 2."
      + " Write it like LINESTRING (0 0, 4 3) (line 1, column 17)"
  expect outcome("GEOMETRYCOLLECTION(POINT EMPTY, POLYGON(( ((0 0, 4 0, 4 3, 0 0)) )))")
    .starts_with("part 2, ring 1, point 1: a POLYGON needs 2 pairs of parentheses here, but has 4.")
}

test "a piece's parentheses are counted from its own keyword, if it has one" {
  expect refusal_message("COMPOUNDCURVE (CIRCULARSTRING ((0 0, 1 1, 2 0)))")
    == "piece 1, point 1: a CIRCULARSTRING needs 1 pair of parentheses here, but has 2."
      + " Write it like CIRCULARSTRING (0 0, 2 2, 4 0) (line 1, column 32)"
  expect refusal_message("COMPOUNDCURVE (CIRCULARSTRING (0 0, 1 1, 2 0), 2 0, 3 0)")
    .starts_with("piece 2: a COMPOUNDCURVE needs 2 pairs of parentheses here, but has 1.")
}

test "every wrong depth is counted" {
  (keyword, points, right_depths) = each(
    ("POINT", "1 2", [1, 1]),
    ("LINESTRING", "0 0, 1 1", [1, 1]),
    ("POLYGON", "0 0, 4 0, 4 3, 0 0", [2, 2]),
    ("MULTIPOINT", "1 2", [1, 2]),
    ("MULTILINESTRING", "0 0, 1 1", [2, 2]),
    ("MULTIPOLYGON", "0 0, 4 0, 4 3, 0 0", [3, 3]),
    ("CIRCULARSTRING", "0 0, 2 2, 4 0", [1, 1]),
    ("COMPOUNDCURVE", "0 0, 1 1", [2, 2]),
    ("CURVEPOLYGON", "0 0, 4 0, 4 3, 0 0", [2, 2]),
    ("MULTICURVE", "0 0, 1 1", [2, 2]),
    ("MULTISURFACE", "0 0, 4 0, 4 3, 0 0", [3, 3]),
  )
  depth = each(0..6)
  text = "{keyword} {"(".repeat(depth)}{points}{")".repeat(depth)}"
  if right_depths.has(depth) {
    expect parse(text) succeeds
  } else {
    expect refusal(text).problem is :wrong_depth(kind, found)
      and kind.keyword == keyword
      and found == depth
  }
}

test "the parentheses aren't blamed for a word that only starts like a number" {
  expect outcome("POINT 3D (1 2 3)") == "expected '(' or EMPTY, but found '3D' (line 1, column 7)"
  expect outcome("POLYGON((0 0, 4 0, 4 3, 0 0), ...)")
    == "ring 2: expected '(' or EMPTY, but found '...' (line 1, column 31)"
}

test "the examples in the messages are right" {
  kind = each(Kind.all)
  text = "{kind.keyword} {kind.example}"
  expect outcome(text) == text
  expect kind.example.bytes.skip(0, "(") == kind.depth
}

// ## A keyword in a kind that has none inside it

test "a MULTIPOINT or a MULTIPOLYGON has no keywords inside it, and a collection needs them" {
  expect outcome("MULTIPOINT(1 2, POINT(3 4))")
    == "part 2, point 1: a MULTIPOINT can't have a keyword inside it."
      + " Write it like MULTIPOINT ((0 0), (4 3)) (line 1, column 17)"
  expect parse("MULTIPOLYGON(POLYGON EMPTY)") fails Error {
    problem: :misplaced_keyword(:multi_polygon),
    ..,
  }

  expect parse("GEOMETRYCOLLECTION((1 2))") fails Error { problem: :unexpected(:keyword, _), .. }
  expect parse("GEOMETRYCOLLECTION POINT(1 2)") fails Error {
    problem: :unexpected(:opening, _),
    ..,
  }
}

test "a MULTILINESTRING can't have arcs" {
  expect refusal_message("MULTILINESTRING (CIRCULARSTRING (0 0, 1 1, 2 0))")
    .starts_with("part 1: a MULTILINESTRING can't have a keyword inside it.")
}

test "a LINESTRING has no keywords inside it, even as a piece" {
  expect refusal_message("COMPOUNDCURVE (LINESTRING (0 0, CIRCULARSTRING (0 0, 1 1, 2 0)))")
    .starts_with("piece 1, point 2: a LINESTRING can't have a keyword inside it.")
}

test "a POLYGON has no keywords inside it, even as a part" {
  expect refusal_message("MULTISURFACE (POLYGON (CIRCULARSTRING (0 0, 4 0, 0 0)))")
    == "part 1, ring 1: a POLYGON can't have a keyword inside it."
      + " Write it like POLYGON ((0 0, 4 0, 4 3, 0 0)) (line 1, column 24)"
}

// ## A keyword inside a member that has none of its own

test "a keyword in a bare line is explained by the kind around that line" {
  keyword = each("COMPOUNDCURVE", "CURVEPOLYGON", "MULTICURVE")
  expect refusal_message("{keyword} ((0 0, CIRCULARSTRING (0 0, 1 1, 2 0)))").contains(
    " 1, point 2: a {keyword} needs 1 pair of parentheses around a keyword, but has 2."
      + " Write it like {keyword} ("
  )
}

test "an arc with a pair of parentheses too many is shown how to stay an arc" {
  expect refusal_message("CURVEPOLYGON ((CIRCULARSTRING (0 0, 4 0, 0 0)))")
    == "ring 1, point 1: a CURVEPOLYGON needs 1 pair of parentheses around a keyword, but has 2."
      + " Write it like CURVEPOLYGON ((0 0, 9 0, 9 9, 0 0), CIRCULARSTRING (5 2, 7 2, 5 2))"
      + " (line 1, column 16)"
}

test "a keyword in a bare polygon gets the count of the MULTISURFACE's open parentheses" {
  expect refusal_message("MULTISURFACE (((CIRCULARSTRING (0 0, 4 0, 0 0))))")
    == "part 1, ring 1, point 1: a MULTISURFACE needs 1 pair of parentheses around a keyword,"
      + " but has 3. Write it like MULTISURFACE (((0 0, 4 0, 4 3, 0 0)),"
      + " CURVEPOLYGON (CIRCULARSTRING (5 0, 7 0, 5 0))) (line 1, column 17)"
  expect refusal_message("MULTISURFACE ((CIRCULARSTRING (0 0, 4 0, 0 0)))").starts_with(
    "part 1, ring 1: a MULTISURFACE needs 1 pair of parentheses around a keyword, but has 2."
  )
}

test "the innermost keyword is named, and only its own parentheses are counted" {
  expect refusal_message(
    "CURVEPOLYGON (COMPOUNDCURVE ((0 0, 2 0, CIRCULARSTRING (2 0, 1 1, 0 0))))"
  )
    == "ring 1, piece 1, point 3: a COMPOUNDCURVE needs 1 pair of parentheses around a keyword,"
      + " but has 2. Write it like COMPOUNDCURVE ((0 0, 2 0), CIRCULARSTRING (2 0, 3 1, 4 0))"
      + " (line 1, column 41)"
}

test "a caller can match on that keyword and that count" {
  expect parse("GEOMETRYCOLLECTION (MULTISURFACE (((POINT (1 2)))))") fails Error {
    problem: :wrong_keyword_depth(:multi_surface, 3),
    ..,
  }
}
