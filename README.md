# wkt
A Stet package that reads and writes shapes as text, such as `POLYGON((0 0, 4 0, 4 3, 0 0))`.
