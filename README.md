# wkt
A Stet package that reads shapes written as text (WKT), such as `POLYGON((0 0, 4 0, 4 3, 0 0))`, into
typed values with exact decimal coordinates, and writes them back.

Add it to a program with `stet add PATH/TO/THIS/FOLDER geo/wkt`.

```stet
import geo/wkt

fn main() {
  shape = wkt.parse("LINESTRING M (0 0 0, 3.10 4 5.25)")
  if shape.geometry is :line_string(points) {
    for point in points { Console.print("x is {point.x}") }  // x is 0, and then x is 3.1
  }

  Console.print(wkt.write(shape))  // LINESTRING M (0 0 0, 3.1 4 5.25)

  text = "POLYGON((0 0, 4 0, 4 3))"
  _ = wkt.parse(text) catch error {
    Console.print("{error}")  // ring 1, point 3: the ring starts at (0 0), but ends at (4 3)
  }

  for repair in wkt.parse_repairing(text).repairs {
    Console.print("{repair}")  // ring 1, point 4: added (0 0) to close the ring
  }
}
```
[demo/main.stet](demo/main.stet) is a longer program. `stet build demo/main.stet -o tmp/demo` builds it.

| Call | What it does |
|-|-|
| `parse(text)` | Returns a `Shape`, or fails with an `Error`. |
| `parse_repairing(text)` | Also closes unclosed rings, and returns the `shape` with its `repairs`. |
| `write(shape)` | Returns the text, with any heights and measures labeled. |
| `Shape.new(dimensions, geometry)` | Checks a geometry that you built, by the same rules. |

## Shapes
A `Shape` has `dimensions` (`:xy`, `:xyz`, `:xym` or `:xyzm`) and a `geometry`, which is one of these:

| Keyword | Case | When it's `EMPTY` |
|-|-|-|
| `POINT` | `:point(Point?)` | `none` |
| `LINESTRING` | `:line_string(List<Point>)` | `[]` |
| `POLYGON` | `:polygon(List<Ring>)`: the outline, and then the holes | `[]` |
| `MULTIPOINT` | `:multi_point(List<Point?>)` | `[]` |
| `MULTILINESTRING` | `:multi_line_string(List<Line>)` | `[]` |
| `MULTIPOLYGON` | `:multi_polygon(List<Polygon>)` | `[]` |
| `GEOMETRYCOLLECTION` | `:collection(List<Geometry>)` | `[]` |

- A `Point` has `x` and `y`, and may have a height `z` and a measure `m`. Each is a `Coordinate`: a
  `decimal.Unbounded`, which has `float()`, `to<D>()` and `compare`. To make one, pass an Unbounded
  to `Coordinate.of`.
- The labels `Z`, `M` and `ZM` declare the dimensions. Without one, three numbers are x, y and a
  height, and a fourth is a measure.
- A line has at least 2 points, unless it's empty. A ring has at least 4, and ends at the x, y and
  height that it started at. Nothing checks whether rings cross, or holes lie inside their outline.
- Collections nest up to 100 deep, to protect the stack. A number may have 10^16 digits on each side
  of its point, once its exponent is applied.
- Curves, surfaces and PostGIS's `SRID=…;` prefix aren't read.

## Errors
An `Error` has a `problem` to match on, and a `place` with the `parts`, `ring` and `point` at fault,
all counted from 1. "part 2.1" is the first part of the second. If the text itself is malformed, it
also has the `position` in it. `MULTIPOLYGON((0 0, 4 0, 4 3, 0 0))` gives:

    part 1, ring 1: a MULTIPOLYGON needs 3 pairs of parentheses here, but has 2. Write it like MULTIPOLYGON (((0 0, 4 0, 4 3, 0 0))) (line 1, column 15)

## What's proved
- In every `Shape`, however it was made, all the points have the shape's dimensions, and every ring
  is closed. `Shape.new` checks this on each call. It's proved to accept exactly the geometries that
  keep the rules above, and to leave them unchanged.
- Three numbers under the label `M` make a point with a measure and no height. Finding the label
  that applies to a point is only tested.
- `parse` returns the geometry that was read, with no repair. A shape from `parse_repairing` differs
  from what was read only by the first point added to the end of each unclosed ring, and there are
  as many reports as repairs. The places in those reports are only tested.
- Both end on every text, and don't panic, given enough memory and stack. That 100 nested
  collections fit on the stack is only tested.

## What's only tested
- That text is read as the right geometry, with exact coordinates, and that `parse_repairing` accepts
  all that it should.
- That writing a shape and reading it back gives an equal shape, on generated shapes of every kind.
- The places, positions and wording of errors.
- Large texts. A ring of a million points (32 MB) is read in about half a second, and takes about
  300 MB.
