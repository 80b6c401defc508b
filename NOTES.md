# Notes

## Open questions
None.

## Rules that must always hold
1. All the points in a shape have the same dimensions.
2. A number that's labeled as a measure never becomes a height.
3. I never get a ring that isn't closed. It's refused, unless I allowed repair.
4. A repair only adds a ring's first point to its end, by a new straight piece if the ring ends in
   an arc, and I'm told about each one.
5. No coordinate is rounded, and writing a shape and reading it back changes none.
6. An error names the part, ring, piece and point at fault.
7. No text crashes or hangs my program.
8. I never get a curve with a gap between its pieces, however it was made.
9. Reading, repair and writing never bend an arc, straighten it, or turn a line into one.
10. Both ways of writing give the same numbers, in the same order.
11. Unless I choose to write without labels, I get the labeled text, and it's no slower for that
    choice being there.
12. When an error says "Write it like", its example is of the innermost keyword that I wrote around
    the fault.
13. No message or report grows with the length of a number or a word in my text.
14. Shortening a message never changes a coordinate that I'm given, or one that's written.
15. Written without labels, an XYM shape that has a point keeps its `M` labels, and doesn't fail.

## Other rules
### Text
- Keywords and labels can be in any case, and a label can be joined to its keyword, as in `POINTM`.
- Spaces, tabs, line breaks and form feeds can go between tokens. Any other blank is refused.
- `()` means the same as `EMPTY`, and a MULTIPOINT's parts don't need their own parentheses.
- A number may have a sign and an exponent, and may leave out the digits on one side of its point.
  NaN and infinities are refused.
- A coordinate is its value and not its spelling: `1.50` is written back as `1.5`, and `-0` as `0`.
- A very large or small coordinate is written with an exponent, as in `1e21`.
- A line or a polygon in a COMPOUNDCURVE, CURVEPOLYGON, MULTICURVE or MULTISURFACE means the same
  with or without its keyword, and is written without it. Only those four and collections have
  keywords inside them.
- Every keyword is written with the shape's label, unless the caller chooses to write without labels.
  A shape keeps its kind and its pieces, even if it has no arc.
- Without labels, the text is otherwise the same, with one space after each keyword. An XYM shape
  with a point anywhere in it keeps all its labels, even on its empty parts. A shape with no points
  loses them, whatever its dimensions, and so is read back as XY.

### Dimensions
- Any keyword may have a label. It reaches inward and never sideways, and all must agree. So in
  `GEOMETRYCOLLECTION (POINT M (1 2 3), POINT (4 5 6))` the 6 is a height, and the shape is refused.
- An empty member without a label fits a shape of any dimensions. A shape with no points and no
  labels is XY.
- If a shape has a label anywhere, that sets its dimensions. Otherwise its first point does, and the
  first point that differs is the one at fault, even if it's the first that's the odd one out.

### Curves and rings
- The measures may differ at the two ends of a ring, and where two pieces meet.
- Any shape or part can be `EMPTY`. A ring or a piece can't, even with repair.
- A CURVEPOLYGON's ring that's `EMPTY`, whatever its keyword, or a line of one point, is a short
  ring, and is told that it needs 4 points. A piece of one point is a short line.
- Only GEOMETRYCOLLECTION counts toward the limit on nesting.

### Repair
- A ring with fewer than 3 points is refused as too short, and isn't repaired. Nor is a gap between
  pieces, or a wrong count of points.
- A repair repeats the whole first point, so a ring whose measures run 0, 4, 7 is closed with 0.
- The straight piece that closes a ring after an arc starts at the arc's whole last point, including
  its measure.
- There's no limit on the number of repairs. The caller limits the size of a stranger's text.

### Errors
- An error's place is in the text as given, even with repair.
- An error's line and column are counted from 1. A line ends at LF or CR LF, and not at a lone CR.
- An error quotes at most 40 bytes of a word.
- A coordinate in a message or a report is measured as it's written out, with its sign, and not as it
  was spelled in the text. One of 41 or 42 characters is shortened too, though that makes it 43.
- A gap is blamed on the later piece's first point, a wrong count on the whole line or
  CIRCULARSTRING, and an unclosed ring on its last point.
- Only one error is reported. Malformed text comes before any fault in the shape, and otherwise it's
  the first part, ring or piece at fault. In a line or a piece, a point with other dimensions comes
  first, then the count, and then a gap before the piece. A ring's own faults come after those, and
  an unclosed ring is called that even if it's also a point short.
- Too many or too few parentheses around points get a count and an example, for the innermost
  keyword around them. A collection's own only get what was expected, as in "expected a keyword …,
  but found '('".
- Anything else where a piece, or a ring or part of a curved kind, should be is refused with a list
  of what's allowed there.
- A keyword inside a line or a polygon that has none of its own is told that the innermost keyword
  around it needs 1 pair of parentheses there, and how many are open. The error doesn't guess
  whether a pair is extra or a keyword is missing.
