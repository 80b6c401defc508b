// Reads, repairs and writes texts that are far larger than the other tests' inputs.

import wkt

const count = 1_000_000

fn round_trip(name: Str, text: Str, expected: Str, repair_count: Int) {
  start = Clock.monotonic()
  repaired = wkt.parse_repairing(text)
  read = Clock.monotonic()
  if repaired.repairs.size != repair_count { panic("a repair is missing, or extra") }
  if wkt.write(repaired.shape) != expected { panic("a shape changed") }
  Console.print(
    "{name}: {text.size} bytes, read in {read - start}, written in {Clock.monotonic() - read}"
  )
}

fn expect_unlabeled(name: Str, text: Str, expected: Str) {
  shape = wkt.parse(text)
  start = Clock.monotonic()
  if wkt.write_unlabeled(shape) != expected { panic("a text without labels is wrong") }
  Console.print("{name}: {text.size} bytes, written without labels in {Clock.monotonic() - start}")
}

fn expect_refusal(text: Str, message_start: Str) {
  _ = wkt.parse(text) catch error {
    if not "{error}".starts_with(message_start) { panic("a message is wrong") }
    return
  }

  panic("a bad shape was accepted")
}

fn repeated(item: Str, times: Size) -> Text { List.filled(times, item).join(", ") }

fn main() {
  points = List.filled_by(count, index => "{index}.1234567 -{index}.7654321").join(", ")
  closed = "POLYGON (({points}, 0.1234567 -0.7654321))"
  round_trip("one long ring", "POLYGON (({points}))", closed, 1)

  round_trip(
    "many repairs",
    "MULTIPOLYGON ({repeated("((0 0, 4 0, 4 3))", count / 4)})",
    "MULTIPOLYGON ({repeated("((0 0, 4 0, 4 3, 0 0))", count / 4)})",
    count / 4,
  )

  members = "GEOMETRYCOLLECTION ZM ({repeated("POINT ZM (1 2 3 4)", count)})"
  round_trip("many members", members, members, 0)

  digits = "POINT (0.{"123456789".repeat(count)} 1)"
  round_trip("one long number", digits, digits, 0)

  blanks = " ".repeat(count)
  round_trip(
    "long blanks",
    " MULTIPOINT M ( 1 2 3 , EMPTY ) ".replace(" ", blanks),
    "MULTIPOINT M ((1 2 3), EMPTY)",
    0,
  )

  arcs = "CIRCULARSTRING ({points}, 1 1)"
  round_trip(
    "one long ring of arcs",
    "CURVEPOLYGON ({arcs})",
    "CURVEPOLYGON (COMPOUNDCURVE ({arcs}, (1 1, 0.1234567 -0.7654321)))",
    1,
  )

  pieces = repeated("(0 0, 4 0), CIRCULARSTRING (4 0, 2 2, 0 0)", count / 4)
  round_trip(
    "many pieces",
    "CURVEPOLYGON (COMPOUNDCURVE ({pieces}, (0 0, 1 1)))",
    "CURVEPOLYGON (COMPOUNDCURVE ({pieces}, (0 0, 1 1, 0 0)))",
    1,
  )

  arc = "CIRCULARSTRING (0 0, 2 2, 4 0)"
  round_trip(
    "many repairs of arcs",
    "MULTISURFACE ({repeated("CURVEPOLYGON ({arc})", count / 4)})",
    "MULTISURFACE ({repeated("CURVEPOLYGON (COMPOUNDCURVE ({arc}, (4 0, 0 0)))", count / 4)})",
    count / 4,
  )

  expect_unlabeled("many members", members, members.replace(" ZM ", " "))

  // Only the last part decides whether the labels are needed.
  empties = "GEOMETRYCOLLECTION M (".repeat(100) + repeated("POINT M EMPTY", count)
  pointless = empties + ")".repeat(100)
  measured = empties + ", POINT M (1 2 3)" + ")".repeat(100)
  expect_unlabeled("deep empty members", pointless, pointless.replace(" M ", " "))
  expect_unlabeled("one measure after them", measured, measured)

  expect_refusal(
    "COMPOUNDCURVE ({pieces}, (1 1, 2 2))",
    "piece {count / 2 + 1}, point 1: the piece",
  )
  expect_refusal("COMPOUNDCURVE (".repeat(count), "piece 1: expected a piece")
  expect_refusal(
    "MULTISURFACE {"(".repeat(count)}",
    "part 1, ring 1, point 1: a MULTISURFACE needs",
  )
  expect_refusal("POINT ({"1 ".repeat(count)})", "point 1: a point has 2 to 4 numbers")
  expect_refusal("LINESTRING ({points}, 1 2 3)", "point {count + 1}: this is XYZ")
  expect_refusal("POINT {"(".repeat(count)}", "point 1: a POINT needs 1 pair")
  expect_refusal("GEOMETRYCOLLECTION (".repeat(count), "part 1.1.1")

  ones = "1".repeat(10 * count)
  expect_refusal(
    "POLYGON (({ones} 0, 4 0, 4 3, 0 0))",
    "ring 1, point 4: the ring starts at (11111111111111111111...11111111111111111111 0),"
      + " but ends at (0 0)",
  )
}
