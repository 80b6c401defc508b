# Reviews

## 2027-01-09, at b6c86b1
**No bug was found.**

### What was tried
- 200,000 generated texts of all 12 kinds and all 4 dimensions, a quarter of them with a damaged
  token, against a separate reader written in Python from README.md and NOTES.md. With and without
  repair, the two agreed on what's accepted, on the keywords, labels and exact numbers that are
  written both ways, and on the place of each repair and of each fault in a shape. For malformed
  text, only the refusal was compared.
- About 110 texts by hand, with their messages read: wrong nesting, labels that meet empty parts,
  short and empty rings and pieces, odd blanks and characters, and exponents past 2^64.
- Texts with up to a million points or pieces, or 250,000 repairs, and words of 10 MB. Each was read
  in under half a second, apart from the case in 2 below.
- The package added to another program: README.md's examples, `float()`, `to<D>()` and `compare` on
  extreme coordinates, 100 nested collections in several tasks at once, and a built geometry nested
  a million deep, which is refused. Changing a `Shape` from outside doesn't compile.
- Not tried: a browser's smaller stack, or a real database or map tool.

### Known gaps, for the owner to decide
Each is as README.md or NOTES.md describes it, but could hurt a user.
1. **`write_unlabeled` can return labels, with no warning.** `POINT M (1 2 3)` gives
   `POINT M (1 2 3)`, though the ticket drops every label. That keeps the measure from becoming a
   height, but a caller who doesn't test `dimensions` only finds out when the other tool refuses the
   text. Should it fail instead? This is the open question in NOTES.md.
2. **A small text can take a lot of memory, and only the caller limits it.** A POLYGON of 250,000
   rings `(0 0,1 0,1 1)` is 3.5 MB, and takes 250 MB and 0.1 s to repair. Inside 100 collections it
   takes 500 MB and about 3 s. Should there be a limit that a caller can set?
3. **An accepted shape may make no sense as geometry.** `POLYGON((0 0,0 0,0 0,0 0))` is accepted, and
   so is `POLYGON((0 0,4 4,4 0,0 4,0 0),(9 9,9 8,8 8,9 9))`, whose outline crosses itself and whose
   hole is outside it. An area worked out from that would be wrong.
4. **A repair can make measures run backward.** `POLYGON M((0 0 0,4 0 4,4 3 7))` is closed with
   `0 0 0`, so a time or a distance goes from 7 back to 0. The report does show that point.

## 2027-01-09, second review, at 09fa5d4
**No bug was found.** This one looked where the review above didn't.

### What was tried
- **Errors in malformed text.** 120,000 generated texts of all 12 kinds, with tokens lost, added,
  repeated or cut off, and with mixed blanks and line ends. A separate Python program agreed on which
  84,235 were malformed, and on the part, ring, piece, point, line and column of every error. Each
  got the same error with repair. About 90 more were written by hand, and their messages read.
- **JavaScript and Wasm builds** of a caller, under Node. They gave the native build's answers on
  all those generated texts, on the numbers below, and on exponents around 2^31, 2^32, 2^53 and the
  limit. 100 nested collections were read, repaired, written and compared on a stack of only 120 KB.
- **What a caller does with a coordinate.** 40,000 pairs of numbers, including ties between two
  floats, over 1,000 digits, and the edges of an Int. Their text, `float()`, `int()`, `to<D>()`,
  `compare` and `==` all agreed with Python's exact decimals.
- **Time.** Twelve sorts of large text, each at two sizes, in all three builds. The time grew in step
  with the size. `write` ran as many instructions as it did before `write_unlabeled` was added, on a
  collection of 60,000 members.
- **Built shapes.** Editing a copy of a shape's geometry, joining shapes of different dimensions,
  calling measures heights, empty parts and pieces, and putting 100 collections inside one more.
  Each was accepted or refused as README.md says. `stet release --scripts` passes too.
- Not tried: a real browser, or a real database or map tool. PostGIS, GDAL and Shapely weren't at
  hand.

### More known gaps, for the owner to decide
The four above still stand. These also follow from README.md or NOTES.md, but could hurt a user.

5. **A lost comma can give a different shape, with no warning.** `MULTIPOINT(1 2 3 4)`, meant as
   `MULTIPOINT(1 2, 3 4)`, is read as one XYZM point. The spec asks for dimensions to be inferred, so
   a caller who expects XY has to test `dimensions`. Should `parse` take the expected ones?
6. **A coordinate can be far outside a float's range.** `POINT(1e400 1e-400)` is accepted and written
   back exactly, but `float()` gives none for the first number and 0 for the second. A tool that
   holds floats can't keep either. Should README.md warn of that?
7. **Repair treats a ring that nearly closes like any other.** In
   `POLYGON((0 0,4 0,4 3,0 3,0.0000000000000001 0))` it adds an edge 1e-16 long, and in
   `POLYGON Z((0 0 5,4 0 5,4 3 5,0 0 6))` a vertical one. Both are reported, but the likelier mistake
   is a wrong last point, which stays in the shape.
8. **An error's message can be as long as the text.** An unclosed ring whose first x has ten million
   digits gives a message of 10 MB, since a ring's ends are quoted in full. A server that logs errors
   would log all of it. Should the message shorten them, as it does a word?

## What the owner has decided since
Gap 1 stays as it's built, and is a rule in NOTES.md. Gaps 5, 6 and 7 stay too, and README.md warns of
them. Gap 8 is fixed. Gaps 2, 3 and 4 are still undecided.
