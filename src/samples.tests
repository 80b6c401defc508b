// Short ways for tests to build points, without going through the reader.

import decimal { Unbounded }

import ./points { Coordinate, Point }

pub fn whole(number: Int) -> Coordinate { Coordinate(Unbounded.of_int(number)) }

pub fn xy(x: Int, y: Int) -> Point { Point { x: whole(x), y: whole(y) } }

pub fn xyz(x: Int, y: Int, z: Int) -> Point { Point { ..xy(x, y), z: whole(z) } }

pub fn xym(x: Int, y: Int, m: Int) -> Point { Point { ..xy(x, y), m: whole(m) } }

pub fn triangle() -> List<Point> { [xy(0, 0), xy(4, 0), xy(4, 3), xy(0, 0)] }

pub fn open_triangle() -> List<Point> { [xy(0, 0), xy(4, 0), xy(4, 3)] }
