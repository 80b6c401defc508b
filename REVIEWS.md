# Reviews

## 2027-01-09, at b6c86b1
**No bug was found.**

### What was tried
- 200,000 generated texts of all 12 kinds and all 4 dimensions, a quarter of them with a damaged
  token, against a separate reader written in Python from README.md and NOTES.md. With and without
  repair, the two agreed on what's accepted, on the keywords, labels and exact numbers that are
  written both ways, and on the place of each repair and of each fault in a shape. For malformed
  text, only the refusal was compared.
- About 110 texts by hand, with their messages read: wrong nesting, labels that meet empty parts,
  short and empty rings and pieces, odd blanks and characters, and exponents past 2^64.
- Texts with up to a million points or pieces, or 250,000 repairs, and words of 10 MB. Each was read
  in under half a second, apart from the case in 2 below.
- The package added to another program: README.md's examples, `float()`, `to<D>()` and `compare` on
  extreme coordinates, 100 nested collections in several tasks at once, and a built geometry nested
  a million deep, which is refused. Changing a `Shape` from outside doesn't compile.
- Not tried: a browser's smaller stack, or a real database or map tool.

### Known gaps, for the owner to decide
Each is as README.md or NOTES.md describes it, but could hurt a user.
1. **`write_unlabeled` can return labels, with no warning.** `POINT M (1 2 3)` gives
   `POINT M (1 2 3)`, though the ticket drops every label. That keeps the measure from becoming a
   height, but a caller who doesn't test `dimensions` only finds out when the other tool refuses the
   text. Should it fail instead? This is the open question in NOTES.md.
2. **A small text can take a lot of memory, and only the caller limits it.** A POLYGON of 250,000
   rings `(0 0,1 0,1 1)` is 3.5 MB, and takes 250 MB and 0.1 s to repair. Inside 100 collections it
   takes 500 MB and about 3 s. Should there be a limit that a caller can set?
3. **An accepted shape may make no sense as geometry.** `POLYGON((0 0,0 0,0 0,0 0))` is accepted, and
   so is `POLYGON((0 0,4 4,4 0,0 4,0 0),(9 9,9 8,8 8,9 9))`, whose outline crosses itself and whose
   hole is outside it. An area worked out from that would be wrong.
4. **A repair can make measures run backward.** `POLYGON M((0 0 0,4 0 4,4 3 7))` is closed with
   `0 0 0`, so a time or a distance goes from 7 back to 0. The report does show that point.
