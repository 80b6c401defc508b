# Notes

## Open questions
- **Does a ring's measure have to end as it began?** We say no: a ring is closed when its x, y and
  height match, since a measure such as the distance along the boundary grows all the way around.
- **Does a label on one member of a collection apply to the members beside it?** We say no. In
  `GEOMETRYCOLLECTION (POINT M (1 2 3), POINT (4 5 6))` the 6 would be a height on its own, so the
  shape is refused for mixing dimensions. A label on the collection itself does apply to them all.
- **Is a coordinate its value or its spelling?** We say its value: `1.50` is written back as `1.5`,
  and `-0` as `0`.
- **Which measure should a repair add?** We repeat the first point's, so a ring whose measures run
  0, 4, 7 is closed with 0. Repeating the last measure would keep them from going backward.
- **If only the first point is odd, which is at fault?** We say the second. With its first comma
  lost, `LINESTRING (0 0 1 1, 2 2, 3 3)` is taken for XYZM and refused at point 2. We could go by
  what most points have.
- **Should an empty ring be accepted?** We say no, so `POLYGON ((0 0, 4 0, 4 3, 0 0), EMPTY)` is
  refused, even with repair. An empty line or part is accepted.
- **Should a collection's own extra or missing parentheses be explained as wrong nesting?** We only
  say what was expected, so `GEOMETRYCOLLECTION ((POINT (1 2)))` gives "expected a keyword …, but
  found '('". The other kinds get a count of parentheses and an example.
- **Will strangers' texts be repaired?** We suppose that the caller limits their size. Each report
  lists all its parts, so 250,000 open rings (4 MB) take 3.5 s and 500 MB inside 100 collections,
  and 0.2 s and 270 MB outside any. A limit on repairs, or a lower one on nesting, would bound that.

## Rules that must always hold
1. All the points in a shape have the same dimensions.
2. A number that's labeled as a measure never becomes a height.
3. I never get a ring that isn't closed. It's refused, unless I allowed repair.
4. A repair only adds a ring's first point to its end, and I'm told about each one.
5. No coordinate is rounded, and writing a shape and reading it back changes none.
6. An error names the part, ring and point at fault.
7. No text crashes or hangs my program.

## Other rules
- Keywords and labels can be in any case, and a label can be joined to its keyword, as in `POINTM`.
- Spaces, tabs, line breaks and form feeds can go between tokens. Any other blank is refused.
- `()` means the same as `EMPTY`, and a MULTIPOINT's parts don't need their own parentheses.
- A number may have a sign and an exponent, and may leave out the digits on one side of its point.
  NaN and infinities are refused.
- A very large or small coordinate is written with an exponent, as in `1e21`.
- An empty member without a label fits a shape of any dimensions. A shape with no points and no
  labels is XY.
- If a shape has a label anywhere, that sets its dimensions. Otherwise its first point does, and the
  first point that differs is the one at fault.
- A ring can't be `EMPTY`. One with fewer than 3 points is refused as too short, and isn't repaired.
- A repair repeats the whole first point, including its measure.
- An error's line and column are counted from 1. A line ends at LF or CR LF, and not at a lone CR.
- An error quotes at most 40 bytes of a word, but gives an unclosed ring's two ends in full.
- Only one error is reported. Malformed text comes before any fault in the shape, and otherwise
  it's the first part or ring at fault. In a line or a ring, a point with other dimensions comes
  first, and an unclosed ring is called that even if it's also a point short.
