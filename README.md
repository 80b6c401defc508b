# wkt
This Stet package reads and writes shapes as well-known text (WKT), the form in which databases and
map tools pass them around, such as `POLYGON((0 0, 4 0, 4 3, 0 0))`. You give it a text, and get
either a typed shape with exact decimal coordinates, or an error that says what's wrong and where.
It reads points, lines, polygons, curves with arcs, and collections of those.

## Reading and writing a shape
Add the package to your program with `stet add PATH/TO/THIS/FOLDER geo/wkt`. Then `parse` reads a
shape, and `write` turns it back into text. A ring, which is a polygon's outline or a hole in it, has
to end where it starts. `parse` refuses one that doesn't, and `parse_repairing` closes it.

```stet
import geo/wkt

fn main() {
  shape = wkt.parse("linestring(0 0, 3.10 4)")
  if shape.geometry is :line_string(points) {
    for point in points { Console.print("x is {point.x}") }
  }

  Console.print(wkt.write(shape))

  unclosed = "POLYGON((0 0, 4 0, 4 3))"
  _ = wkt.parse(unclosed) catch error { Console.print("{error}") }

  repaired = wkt.parse_repairing(unclosed)
  for repair in repaired.repairs { Console.print("{repair}") }
  Console.print(wkt.write(repaired.shape))
}
```
That program prints:

    x is 0
    x is 3.1
    LINESTRING (0 0, 3.1 4)
    ring 1, point 3: the ring starts at (0 0), but ends at (4 3)
    ring 1, point 4: added (0 0) to close the ring
    POLYGON ((0 0, 4 0, 4 3, 0 0))

| Call | What it does |
|-|-|
| `parse(text)` | Returns a `Shape`, or fails with an `Error`. |
| `parse_repairing(text)` | Also closes unclosed rings, and returns the `shape` with its `repairs`. |
| `write(shape)` | Returns the text, with any heights and measures labeled. |
| `write_unlabeled(shape)` | Leaves out the labels, unless that would turn measures into heights. |
| `Shape.new(dimensions, geometry)` | Checks a geometry that you built, by the same rules. |

[demo/main.stet](demo/main.stet) is a longer program, which `stet build demo/main.stet -o tmp/demo`
builds. Read the [limits](#limits) before you accept text from strangers, or compute with a shape.

## What you can rely on
These things are **proved** for every text and shape, given enough memory and stack:
- `parse` accepts a text exactly when it follows the package's grammar, its labels agree, and its
  shape keeps the rules under [Shapes](#shapes). You get the shape that the text spells.
- No shape has an unclosed ring, a gap in a curve, or points with different dimensions.
- A repair only closes a ring, never changes an arc, and is always reported.
- If a text can be read but its shape breaks a rule, `parse` names the first place at fault.
- A shape that `write` writes is read back the same, so long as each single number is.
- No text makes parsing crash or hang.

These are **only tested**:
- Each number keeps its exact value when it's read and written, so "no coordinate changes" rests on
  tests too.
- The grammar is the WKT that other tools write.
- An error in malformed text gives the right problem and place.
- Large texts are read and written quickly.

[The fine print](#the-fine-print) says just what each of these covers.

## Shapes
A `Shape` has `dimensions` and a `geometry`. Every point has an x and a y. It may also have a height,
which is called Z, and a measure such as a time or a distance along a route, which is called M. The
dimensions say which numbers all of a shape's points have, and a label after a keyword declares them.

| Name | `dimensions` | A point has | Example |
|-|-|-|-|
| XY | `:xy` | x and y | `POINT (1 2)` |
| XYZ | `:xyz` | x, y and a height | `POINT Z (1 2 3)` or `POINT (1 2 3)` |
| XYM | `:xym` | x, y and a measure | `POINT M (1 2 3)` |
| XYZM | `:xyzm` | x, y, a height and a measure | `POINT ZM (1 2 3 4)` or `POINT (1 2 3 4)` |

Any keyword may have a label, and all the labels must agree. A label reaches inward and never
sideways. So in `GEOMETRYCOLLECTION (POINT M (1 2 3), POINT (4 5 6))` the 6 is a height, and the shape
is refused.

The geometry is one of these cases:

| Keyword | Case | When it's `EMPTY` |
|-|-|-|
| `POINT` | `:point(Point?)` | `none` |
| `LINESTRING` | `:line_string(List<Point>)` | `[]` |
| `POLYGON` | `:polygon(List<Ring>)`: the outline, and then the holes | `[]` |
| `MULTIPOINT` | `:multi_point(List<Point?>)` | `[]` |
| `MULTILINESTRING` | `:multi_line_string(List<Line>)` | `[]` |
| `MULTIPOLYGON` | `:multi_polygon(List<Polygon>)` | `[]` |
| `GEOMETRYCOLLECTION` | `:collection(List<Geometry>)` | `[]` |
| `CIRCULARSTRING` | `:circular_string(List<Point>)` | `[]` |
| `COMPOUNDCURVE` | `:compound_curve(List<Piece>)` | `[]` |
| `CURVEPOLYGON` | `:curve_polygon(List<Curve>)`: the outline, and then the holes | `[]` |
| `MULTICURVE` | `:multi_curve(List<Curve>)` | `[]` |
| `MULTISURFACE` | `:multi_surface(List<Surface>)` | `[]` |

A `Point` has `x` and `y`, and may have `z` and `m`. Each is a `Coordinate`: a `decimal.Unbounded`,
which has `float()`, `to<D>()` and `compare`. To make one, pass an Unbounded to `Coordinate.of`.

A `Piece` is a `:line_string` or a `:circular_string`. A `Curve` is one of those or a
`:compound_curve`, and a `Surface` is a `:polygon` or a `:curve_polygon`.

Every shape keeps these rules:
- All its points have its dimensions, and its collections nest at most 100 deep.
- A line has at least 2 points, unless it's empty. A ring has at least 4, and ends at the x, y and
  height that it started at.
- An arc is a start, a point along it, and an end, which starts any next arc. So a CIRCULARSTRING
  has an odd number of points, at least 3, unless it's empty.
- Each piece starts at the x, y and height where the one before it ended, and none is empty. A
  ring's joints are counted once, and with an arc it needs only 3 points, as in a full circle.

## Writing without labels
Some databases and older map tools refuse `POINT Z (1 2 3)`, and tell the dimensions from how many
numbers a point has. Choose `write_unlabeled` for those, and `write` for everything else. A shape
with measures and no heights [keeps its labels](#limits).

```stet
import geo/wkt

fn main() {
  Console.print(wkt.write_unlabeled(wkt.parse("POINT Z (1 2 3)")))     // POINT (1 2 3)
  Console.print(wkt.write_unlabeled(wkt.parse("POINT ZM (1 2 3 4)")))  // POINT (1 2 3 4)
  Console.print(wkt.write_unlabeled(wkt.parse("POINT M (1 2 3)")))     // POINT M (1 2 3)
}
```

## Errors
An `Error` has a `problem` to match on, and a `place` with the `parts`, `ring`, `piece` and `point`
at fault, all counted from 1. "part 2.1" is the first part of the second, and points are counted
within their piece. The place is in the text as you gave it, even with repair. If the text itself is
malformed, the error also has the `position` in it. For example,
`MULTIPOLYGON((0 0, 4 0, 4 3, 0 0))` gives:

    part 1, ring 1: a MULTIPOLYGON needs 3 pairs of parentheses here, but has 2. Write it like MULTIPOLYGON (((0 0, 4 0, 4 3, 0 0))) (line 1, column 15)

An example is always of the innermost keyword that you wrote around the fault. So an arc with a pair
too many, as in `CURVEPOLYGON ((CIRCULARSTRING (0 0, 4 0, 0 0)))`, is shown a CURVEPOLYGON. Its problem
is `:wrong_keyword_depth(:curve_polygon, 2)`, with how many of that keyword's parentheses are open.

## Limits
### What's refused
- Triangles, other surfaces and PostGIS's `SRID=…;` prefix aren't read.
- Collections nest up to 100 deep, to protect the stack.
- A number may have up to 10^16 digits on each side of its point, once its exponent is applied.

### What you have to check yourself
- **A small text can take a lot of memory.** Nothing limits the size of a text or the number of
  repairs, so limit the size of any text that comes from a stranger. A ring of a million points
  (32 MB) is read in under half a second, and takes about 300 MB. Short numbers cost more for their
  size, so a text can take over 100 times its size. A POLYGON of 250,000 rings `(0 0,1 0,1 1)` is
  3.5 MB, and takes about 250 MB to repair. Inside 100 collections it takes about 500 MB, and seconds.
- **A shape may cross itself, or make no sense as geometry.** Nothing checks whether rings cross or
  have any area, whether holes lie inside their outline, or whether an arc's three points lie in a
  straight line. So `POLYGON ((0 0, 0 0, 0 0, 0 0))` is accepted, and so is
  `POLYGON ((0 0, 4 4, 4 0, 0 4, 0 0), (9 9, 9 8, 8 8, 9 9))`, whose outline crosses itself and whose
  hole is outside it. Check a shape before you work out its area.
- **A repair can make measures run backward.** It repeats the whole first point, so
  `POLYGON M((0 0 0,4 0 4,4 3 7))` is closed with `0 0 0`, and a time or a distance goes from 7 back
  to 0. If that matters, use the repair's `place` to find that point, and correct its measure.
- **Repair keeps a last point that's nearly right.** Ends are compared exactly, and no point is ever
  moved. So with repair, `POLYGON((0 0,4 0,4 3,0 3,0.0000000000000001 0))` gains a tiny edge, and
  `POLYGON Z((0 0 5,4 0 5,4 3 5,0 0 6))` a vertical one. If that matters, compare each repair's `added`
  point with the one before it, which you can find by its `place`. Or use `parse`, whose
  `:unclosed_ring(first, last)` holds both ends. If they're too close for your purpose, refuse the
  shape, or correct that last point yourself.
- **A lost comma can give another shape.** `MULTIPOINT(1 2 3 4)`, meant as two points, is one XYZM
  point. If you expect certain dimensions, you have to check them, as in `shape.dimensions == :xy`.
- **A coordinate may not fit a float.** `POINT(1e400 1e-400)` is read and written exactly. As floats,
  the first has no value, so `float()` returns none, and the second is 0. Keep coordinates as decimals
  where you can. Before you convert one, or send it to a tool that holds floats, check that `float()`
  isn't none, and that it's 0 only if the coordinate equals `Unbounded.of_int(0)`.
- **`write_unlabeled` can return labels.** An XYM shape that has a point anywhere keeps every `M`,
  even on its empty parts, since its measures would otherwise be read as heights. A tool that refuses
  labels will refuse it, so look for `shape.dimensions == :xym` before you send a shape to one.
- **Without labels, a shape with no points loses its dimensions.** `POLYGON Z EMPTY` gives
  `POLYGON EMPTY`, which is read back as XY.
- **A message shortens a long coordinate.** When an error or a repair is shown as text, a coordinate
  of over 40 characters appears as its first 20, then `...`, then its last 20, as in
  `0.100000000000000005...21181583404541015625`. So two ends that differ only in their middle digits
  look alike there. The points that an error or a repair holds are whole, and so is any point,
  coordinate or shape that you print or write yourself.

## The fine print
### What's proved
The main claims are in [wkt.stet](wkt.stet) and [proved.stet](proved.stet). They all suppose enough
memory and stack, and they don't cover how a single number is read or printed. A text is *well
formed* if it follows [the grammar](src/rules/grammar.stet), its labels agree, and it nests at most
100 collections. Any other is *malformed*, including one where a point has under 2 numbers, over 4,
or the wrong count for its label.

- **Shapes.** In every `Shape`, however it was made, all the points have the shape's dimensions,
  every ring is closed, and no curve has a gap between its pieces. Only measures may differ where
  ends meet. `Shape.new` checks this on each call. It's proved to accept exactly the geometries that
  keep the rules under [Shapes](#shapes), and to leave them unchanged.
- **Reading.** `parse` accepts exactly the well-formed texts whose shape keeps those rules, and
  returns that shape.
- **Labels.** A point is read under its keyword's label, or else under that of the nearest labeled
  keyword around it. Under `M`, its third number is a measure and it has no height. Labels that
  disagree are refused, and with no label the first point sets the dimensions.
- **Repairs.** `parse_repairing` accepts exactly the texts whose only faults, if any, are unclosed
  rings of 3 or more points. It adds each such ring's first point to its end, and changes nothing
  else. After an arc, the point goes in a new straight piece, so a ring that's one CIRCULARSTRING
  becomes a COMPOUNDCURVE. If `parse` accepts a text, this returns the same shape with no repairs.
- **Reports.** Each repair has one report, in the order of the text, with the whole point that was
  added and its place in the repaired shape.
- **Arcs.** With or without repair, a shape has exactly the CIRCULARSTRINGs of its text, in order
  and point for point.
- **Errors.** When a well-formed text or a geometry that you built is refused, the error names the
  first part, ring, piece and point at fault, and a problem that's really there. With repair, that's
  proved of the repaired shape, and it's only tested that the place is the same in your text.
  Malformed text is proved to be refused, but what its error says is only tested.
- **Short messages.** However long a coordinate is, a problem's text is at most 420 bytes besides any
  word that it quotes, and a report's is at most 210 besides its place. It's only tested that a quoted
  word is short, and that an error adds just its place and position to its problem.
- **Writing.** `write` labels every keyword, unless the shape is XY, and `parse` reads that text
  back as an equal shape. [src/rules/written_text.stet](src/rules/written_text.stet) defines the exact text.
- **Writing without labels.** `write_unlabeled` gives `write`'s text with the labels left out, and
  so the same numbers in the same order. The exception is an XYM shape with a point, which keeps all
  its labels. Either way, `parse` reads the text back as an equal geometry, so no measure becomes a
  height. The dimensions come back too, except that a shape with no points is read as XY.
- **No crash or hang.** Both ways of parsing end on every text, and don't panic. Both ways of
  writing end, and can only panic in the standard library's printing of a number. How long they take
  is only tested.

### What's only tested
- Which words count as numbers, and that each keeps its exact value when it's read and written, on
  generated digits with exponents up to the limits.
- That the grammar is the WKT that people write, on examples and on generated spellings of every
  kind. No other WKT reader was compared with it.
- The problem, place and position of an error in malformed text, including wrong nesting, a wrong
  count of numbers, a member that isn't allowed and labels that disagree. Tokens of generated shapes
  of every kind are damaged, and each error has to name the right place, and a problem that's really
  there. Any example that it gives has to be of the innermost keyword around the fault.
- That repair doesn't move an error, on small curved rings of up to three pieces, against a model.
- The wording of errors and reports, including which characters of a long coordinate they show. Tokens
  of every kind of shape are stretched, as numbers and as words, and no message or report may grow.
- The examples under [Limits](#limits), except that memory was only measured by hand.
- That 100 nested collections fit on the stack, and that texts of a million points are handled.

## Finding your way in the code
| Where | What's there |
|-|-|
| [wkt.stet](wkt.stet) | Everything that a caller can use. Start here. |
| [src/](src) | The code that runs. Text goes through `tokens` and `reader`, then `repairs` if that's allowed, and is checked in `shapes`. `writer` writes it back. |
| [src/rules/](src/rules) | The rules that the claims hold that code to. They never run. |
| [src/lemmas/](src/lemmas) | Steps that only help the prover. You needn't read them to trust a claim. |
| [proved.stet](proved.stet) | The claims about several calls, such as writing and reading back. |
| [wkt.tests](wkt.tests), [tests/](tests) | The tests of the package as a whole. [test/large.stet](test/large.stet) tries the largest texts. |

`stet prove` checks the claims, and `stet test --scripts` runs all the tests. [NOTES.md](NOTES.md) has
the rules that must always hold, and the smaller ones that aren't given here.
