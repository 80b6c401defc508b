// A Shape can't be generated, so sketches are, and every one of them makes a valid shape.

import decimal { Unbounded }
import wkt { Coordinate, Curve, Dimensions, Geometry, Piece, Point, Surface }

// Up to 38 digits, which is more than a float or an Int holds.
pub data Number { high: Int, low: u64, exponent: Exponent }

pub type Exponent = near(i8) | far(i32)

pub data Spot { x: Number, y: Number, z: Number, m: Number }
pub data Path { first: Spot, second: Spot, rest: List<Spot> }
pub data Loop { start: Spot, path: Path }
pub data Arc { along: Spot, end: Spot }
pub data Bend { first: Arc, rest: List<Arc> }  // Arcs, without the point that they start from.

// A piece. It starts where the one before it ended, but with a measure of its own.
pub data Leg { measure: Number, way: Way }
pub type Way = straight(Spot, List<Spot>) | bent(Bend)
pub data Route { start: Spot, legs: List<Leg> }
pub type Track = line(Path?) | arcs((Spot, Bend)?) | compound(Route)

// A ring, which goes back to its start by way of the last spots that are given here.
pub type Circuit = line(Loop) | arcs(Spot, List<Arc>, Spot) | compound(Route, Finish)
pub type Finish = arc(Spot) | line(Spot, Spot) | arc_and_line(Arc)
pub type Area = straight(List<Loop>) | curved(List<Circuit>)

pub type Sketch =
  | point(Spot?)
  | line_string(Path?)
  | polygon(List<Loop>)
  | multi_point(List<Spot?>)
  | multi_line_string(List<Path?>)
  | multi_polygon(List<List<Loop>>)
  | collection(List<Sketch>)
  | circular_string((Spot, Bend)?)
  | compound_curve(Route)
  | curve_polygon(List<Circuit>)
  | multi_curve(List<Track>)
  | multi_surface(List<Area>)

fn Number.coordinate(self) -> Coordinate {
  exponent = match @exponent {
    :near(power) => Int(power)
    :far(power) => Int(power)
  }

  Coordinate(Unbounded.read("{@high}.{@low}e{exponent}") else panic("not a number"))
}

fn Spot.point(self, dimensions: Dimensions) -> Point {
  var point = Point { x: @x.coordinate(), y: @y.coordinate() }
  if dimensions is :xyz | :xyzm { point.z = @z.coordinate() }
  if dimensions is :xym | :xyzm { point.m = @m.coordinate() }
  point
}

fn line_of(sketch: Path?, dimensions: Dimensions) -> List<Point> {
  path = sketch else return []
  ([path.first, path.second] + path.rest).map(spot => spot.point(dimensions))
}

fn polygon_of(loops: [Loop], dimensions: Dimensions) -> List<List<Point>> {
  loops.map(ring => {
    start = ring.start.point(dimensions)
    [start] + line_of(ring.path, dimensions) + [start]
  })
}

fn Bend.spots(self) -> List<Spot> {
  ([@first] + @rest).flat_map(arc => [arc.along, arc.end].list())
}

fn arcs_of(sketch: (Spot, Bend)?, dimensions: Dimensions) -> List<Point> {
  (start, bend) = sketch else return []
  ([start] + bend.spots()).map(spot => spot.point(dimensions))
}

fn pieces_of(route: Route, dimensions: Dimensions) -> List<Piece> {
  var pieces = List<Piece>(), end = route.start
  for leg in route.legs {
    start = if pieces.is_empty() { end } else { Spot { ..end, m: leg.measure } }
    spots = [start] + match leg.way {
      :straight(next, rest) => [next] + rest
      :bent(bend) => bend.spots()
    }

    points = spots.map(spot => spot.point(dimensions))
    pieces.push(if leg.way is :bent(_) { :circular_string(points) } else { :line_string(points) })
    end = spots[spots.size - 1]
  }

  pieces
}

fn curve_of(track: Track, dimensions: Dimensions) -> Curve {
  match track {
    :line(path) => :line_string(line_of(path, dimensions))
    :arcs(arcs) => :circular_string(arcs_of(arcs, dimensions))
    :compound(route) => :compound_curve(pieces_of(route, dimensions))
  }
}

fn ring_of(circuit: Circuit, dimensions: Dimensions) -> Curve {
  match circuit {
    :line(ring) => :line_string(polygon_of([ring], dimensions)[0])
    :arcs(start, arcs, along) => {
      all = arcs + [Arc { along, end: start }]
      :circular_string(arcs_of((start, Bend { first: all[0], rest: all[1..] }), dimensions))
    }
    :compound(route, finish) => {
      :compound_curve(
        pieces_of(Route { ..route, legs: route.legs + finish.legs(route.start) }, dimensions)
      )
    }
  }
}

fn Finish.legs(self, end: Spot) -> List<Leg> {
  match self {
    :arc(along) => [
      Leg { measure: end.m, way: :bent(Bend { first: Arc { along, end }, rest: [] }) },
    ]
    :line(first, second) => [Leg { measure: end.m, way: :straight(first, [second, end]) }]
    :arc_and_line(arc) => [
      Leg { measure: end.m, way: :bent(Bend { first: arc, rest: [] }) },
      Leg { measure: arc.end.m, way: :straight(end, []) },
    ]
  }
}

fn surface_of(area: Area, dimensions: Dimensions) -> Surface {
  match area {
    :straight(loops) => :polygon(polygon_of(loops, dimensions))
    :curved(rings) => :curve_polygon(rings.map(ring => ring_of(ring, dimensions)))
  }
}

pub fn geometry_of(sketch: Sketch, dimensions: Dimensions) -> Geometry {
  match sketch {
    :point(spot) => :point(spot?.point(dimensions))
    :line_string(path) => :line_string(line_of(path, dimensions))
    :polygon(loops) => :polygon(polygon_of(loops, dimensions))
    :multi_point(spots) => :multi_point(spots.map(spot => spot?.point(dimensions)))
    :multi_line_string(paths) => :multi_line_string(paths.map(path => line_of(path, dimensions)))
    :multi_polygon(parts) => :multi_polygon(parts.map(loops => polygon_of(loops, dimensions)))
    :collection(members) => :collection(members.map(member => geometry_of(member, dimensions)))
    :circular_string(arcs) => :circular_string(arcs_of(arcs, dimensions))
    :compound_curve(route) => :compound_curve(pieces_of(route, dimensions))
    :curve_polygon(rings) => :curve_polygon(rings.map(ring => ring_of(ring, dimensions)))
    :multi_curve(tracks) => :multi_curve(tracks.map(track => curve_of(track, dimensions)))
    :multi_surface(areas) => :multi_surface(areas.map(area => surface_of(area, dimensions)))
  }
}
