# Notes

## Open questions
- **Does a ring's measure have to end as it began?** We say no: a ring is closed when its x, y and
  height match, since a measure such as the distance along the boundary grows all the way around.
- **Does a label on one member of a collection apply to the members beside it?** We say no. In
  `GEOMETRYCOLLECTION (POINT M (1 2 3), POINT (4 5 6))` the 6 would be a height on its own, so the
  shape is refused for mixing dimensions. A label on the collection itself does apply to them all.
- **Is a coordinate its value or its spelling?** We say its value: `1.50` is written back as `1.5`,
  and `-0` as `0`.

## Rules that must always hold
1. All the points in a shape have the same dimensions.
2. A number that's labeled as a measure never becomes a height.
3. I never get a ring that isn't closed. It's refused, unless I allowed repair.
4. A repair only adds a ring's first point to its end, and I'm told about each one.
5. No coordinate is rounded, and writing a shape and reading it back changes none.
6. An error names the part, ring and point at fault.
7. No text crashes or hangs my program.
