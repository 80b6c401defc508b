// The kinds of shape, as plain lists of points that haven't been checked.

import ./points { Point }

pub type Line = List<Point>

// A boundary. Its last point repeats its first.
pub type Ring = List<Point>

// The outline, and then any holes.
pub type Polygon = List<Ring>

// An arc is a start, a point along it, and an end, which starts any next arc.
pub type Arcs = List<Point>

// A stretch of a compound curve, which starts where the one before it ended.
pub type Piece = line_string(Line) | circular_string(Arcs)

pub type Curve = line_string(Line) | circular_string(Arcs) | compound_curve(List<Piece>)

// Each has its outline, and then any holes.
pub type Surface = polygon(Polygon) | curve_polygon(List<Curve>)

// EMPTY is an empty list, or none for a point.
pub type Geometry =
  | point(Point?)
  | line_string(Line)
  | polygon(Polygon)
  | multi_point(List<Point?>)
  | multi_line_string(List<Line>)
  | multi_polygon(List<Polygon>)
  | collection(List<Geometry>)
  | circular_string(Arcs)
  | compound_curve(List<Piece>)
  | curve_polygon(List<Curve>)  // The outline, and then any holes.
  | multi_curve(List<Curve>)
  | multi_surface(List<Surface>)

// Which case a Geometry is, and how it's written. `depth` is how many pairs of parentheses go
// around its points, or a collection's members. A member with a keyword counts its own.
pub table Kind      | keyword: Str         | depth: Int | example: Str {
  point             | "POINT"              | 1          | "(1 2)"
  line_string       | "LINESTRING"         | 1          | "(0 0, 4 3)"
  polygon           | "POLYGON"            | 2          | "((0 0, 4 0, 4 3, 0 0))"
  multi_point       | "MULTIPOINT"         | 2          | "((0 0), (4 3))"
  multi_line_string | "MULTILINESTRING"    | 2          | "((0 0, 4 0), (0 3, 4 3))"
  multi_polygon     | "MULTIPOLYGON"       | 3          | "(((0 0, 4 0, 4 3, 0 0)))"
  collection        | "GEOMETRYCOLLECTION" | 1          | "(POINT (1 2), LINESTRING (0 0, 4 3))"
  circular_string   | "CIRCULARSTRING"     | 1          | "(0 0, 2 2, 4 0)"
  compound_curve    | "COMPOUNDCURVE"      | 2          | "((0 0, 2 0), CIRCULARSTRING (2 0, 3 1, 4 0))"
  curve_polygon     | "CURVEPOLYGON"       | 2          | "((0 0, 9 0, 9 9, 0 0), CIRCULARSTRING (5 2, 7 2, 5 2))"
  multi_curve       | "MULTICURVE"         | 2          | "((0 0, 4 3), CIRCULARSTRING (0 0, 2 2, 4 0))"
  multi_surface     | "MULTISURFACE"       | 3          | "(((0 0, 4 0, 4 3, 0 0)), CURVEPOLYGON (CIRCULARSTRING (5 0, 7 0, 5 0)))"
}

// Whether a kind's members can have keywords, which go directly inside its own parentheses.
internal inline fn Kind.has_keywords_inside(self) -> Bool {
  match self {
    :collection | :compound_curve | :curve_polygon | :multi_curve | :multi_surface => true
    :point | :line_string | :polygon | :circular_string => false
    :multi_point | :multi_line_string | :multi_polygon => false
  }
}

pub fn Geometry.kind(self) -> Kind {
  match self {
    :point(_) => :point
    :line_string(_) => :line_string
    :polygon(_) => :polygon
    :multi_point(_) => :multi_point
    :multi_line_string(_) => :multi_line_string
    :multi_polygon(_) => :multi_polygon
    :collection(_) => :collection
    :circular_string(_) => :circular_string
    :compound_curve(_) => :compound_curve
    :curve_polygon(_) => :curve_polygon
    :multi_curve(_) => :multi_curve
    :multi_surface(_) => :multi_surface
  }
}

pub fn Piece.points(self) -> [Point] {
  match self {
    :line_string(points) | :circular_string(points) => points
  }
}

// Whether there's a point anywhere in a geometry. A list of empty parts has none.
pub fn has_point(geometry: Geometry) -> Bool {
  match geometry {
    :point(point) => point is not none
    :line_string(points) | :circular_string(points) => not points.is_empty()
    :polygon(lines) | :multi_line_string(lines) => lines_have_point(lines)
    :multi_point(points) => points.any(point => point is not none)
    :multi_polygon(parts) => parts.any(lines_have_point)
    :collection(members) => members.any(has_point)
    :compound_curve(pieces) => pieces_have_point(pieces)
    :curve_polygon(curves) | :multi_curve(curves) => curves.any(curve_has_point)
    :multi_surface(parts) => parts.any(surface_has_point)
  }
}

fn surface_has_point(surface: Surface) -> Bool {
  match surface {
    :polygon(rings) => lines_have_point(rings)
    :curve_polygon(rings) => rings.any(curve_has_point)
  }
}

fn curve_has_point(curve: Curve) -> Bool {
  match curve {
    :line_string(points) | :circular_string(points) => not points.is_empty()
    :compound_curve(pieces) => pieces_have_point(pieces)
  }
}

fn pieces_have_point(pieces: [Piece]) -> Bool { pieces.any(piece => not piece.points().is_empty()) }

fn lines_have_point(lines: [Line]) -> Bool { lines.any(line => not line.is_empty()) }

// How many collections can be inside one another. Each takes room on the stack, which would
// otherwise overflow on a long enough text.
pub const max_nesting = 100

pub const min_line_points = 2
pub const min_arc_points = 3

// A triangle's corners, and the first of them again.
pub const min_ring_points = 4

// Whether a ring doesn't end where it starts, and has enough points that closing it would help.
pub fn needs_closing(ring: [Point]) -> Bool {
  ring.size + 1 >= min_ring_points and not meets(ring[ring.size - 1], ring[0])
}

// Whether a path that ends at one point can go on from the other. The measures may differ, since
// they often grow along the way.
pub fn meets(end: Point, start: Point) -> Bool {
  end.x == start.x and end.y == start.y and end.z == start.z
}
