# Notes

## Rules that must always hold
1. All the points in a shape have the same dimensions.
2. A number that's labeled as a measure never becomes a height. So when it's written without labels,
   an XYM shape that has a point keeps its `M` labels, and doesn't fail.
3. No coordinate is rounded or changed. Both ways of writing give the same numbers in the same
   order, and they're read back as they were. Shortening a message never changes a coordinate that
   I'm given, or one that's written.
4. I never get a ring that isn't closed. It's refused, unless I allowed repair. A repair only adds
   the ring's first point to its end, by a new straight piece if the ring ends in an arc, and I'm
   told about each one.
5. I never get a curve with a gap between its pieces, however it was made.
6. Reading, repair and writing never bend an arc, straighten it, or turn a line into one.
7. An error names the part, ring, piece and point at fault. When it says "Write it like", its
   example is of the innermost keyword that I wrote around the fault.
8. No message or report grows with the length of a number or a word in my text.
9. No text crashes or hangs my program.

## Other rules
### Text
- Keywords and labels can be in any case, and a label can be joined to its keyword, as in `POINTM`.
- Spaces, tabs, line breaks and form feeds can go between tokens. Any other blank is refused.
- `()` means the same as `EMPTY`, and a MULTIPOINT's parts don't need their own parentheses.
- A number may have a sign and an exponent, and may leave out the digits on one side of its point.
  NaN and infinities are refused.
- A coordinate is its value and not its spelling: `1.50` is written back as `1.5`, and `-0` as `0`.
- A very large or small coordinate is written with an exponent, as in `1e21` and `1e-22`.
- A line or a polygon in a COMPOUNDCURVE, CURVEPOLYGON, MULTICURVE or MULTISURFACE means the same
  with or without its keyword, and is written without it. Only those four and collections have
  keywords inside them.
- A shape keeps its kind and its pieces, even if it has no arc.

### Dimensions
- An empty member without a label fits a shape of any dimensions. A shape with no points and no
  labels is XY.
- If a shape has a label anywhere, that sets its dimensions. Otherwise its first point does, and the
  first point that differs is the one at fault, even if it's the first that's the odd one out.

### Curves and rings
- Any shape or part can be `EMPTY`. A ring or a piece can't, even with repair.
- A CURVEPOLYGON's ring that's `EMPTY`, whatever its keyword, or a line of one point, is a short
  ring, and is told that it needs 4 points. A piece of one point is a short line.
- A ring with fewer than 3 points is refused as too short, and not as unclosed, even with repair.
- Only GEOMETRYCOLLECTION counts toward the limit on nesting.
- The straight piece that closes a ring after an arc starts at the arc's whole last point, including
  its measure.

### Errors
- An error's line and column are counted from 1. A line ends at LF or CR LF, and not at a lone CR.
- An error quotes at most the first 40 bytes of a word, and then `...` if there's more. A number
  that's out of range is quoted in the same way.
- A coordinate in a message or a report is measured as it's written out, with its sign, and not as it
  was spelled in the text. One of 41 or 42 characters is shortened too, though that makes it 43.
- A gap is blamed on the later piece's first point, a wrong count on the whole line or
  CIRCULARSTRING, and an unclosed ring on its last point.
- Only one error is reported. Malformed text comes before any fault in the shape, and otherwise it's
  the first part, ring or piece at fault. In a line or a piece, a point with other dimensions comes
  first, then the count, and then a gap before the piece. A ring's own faults come after those, and
  an unclosed ring is called that even if it's also a point short.
- Too many or too few parentheses around points get a count and an example, for the innermost
  keyword around them. A collection's own only get what was expected, as in "expected a keyword …,
  but found '('".
- Anything else where a piece, or a ring or part of a curved kind, should be is refused with a list
  of what's allowed there.
- A keyword inside a line or a polygon that has none of its own is told that the innermost keyword
  around it needs 1 pair of parentheses there, and how many are open. The error doesn't guess
  whether a pair is extra or a keyword is missing.
