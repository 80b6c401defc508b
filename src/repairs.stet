// Closes rings that don't end where they start.

import ./errors { Level, Place }
import ./geometry { Curve, Geometry, Piece, Polygon, Ring, Surface, needs_closing }
import ./points { Dimensions, Point }
import ./rules/valid_shapes {
  all_have, is_curve_ring, is_open_curve, is_ring, is_same_spot, is_valid, points_of,
}
import ./shapes { is_only_unclosed }

// A point that was added to the end of a ring, and its place in the repaired shape.
pub data Repair { place: Place, added: Point }

Repair is Shown {
  fn text(self) -> Text {
    claim result.size <= "{@place}".size + 210

    "{@place}: added ({@added.quoted()}) to close the ring"
  }
}

pub fn close_rings(edit geometry: Geometry, dimensions: Dimensions) -> List<Repair> {
  claim terminates
  claim is_repaired(old geometry, geometry, dimensions)
  claim result.map(report_of) == reports_due(old geometry, dimensions)

  match edit geometry {
    :polygon(rings) => close_polygon(edit rings)
    :multi_polygon(parts) => repair_each(edit parts, :part, close_polygon)
    // allow(deep-input): the geometry comes from the reader, which limits its nesting.
    :collection(members) =>
      repair_each(edit members, :part, (edit member) => close_rings(edit member, dimensions))
    :curve_polygon(rings) => close_curve_polygon(edit rings, dimensions)
    :multi_surface(parts) => close_surfaces(edit parts, dimensions)
    :point(_)
      | :line_string(_)
      | :multi_point(_)
      | :multi_line_string(_)
      | :circular_string(_)
      | :compound_curve(_)
      | :multi_curve(_) => []
  }
}

fn close_surfaces(edit parts: List<Surface>, dimensions: Dimensions) -> List<Repair> {
  claim parts.size == old parts.size
  claim every index in 0..parts.size {
    is_repaired_surface((old parts)[index], parts[index], dimensions)
  }

  claim result.map(report_of)
    == numbered(:part, (old parts).map(part => surface_reports(part, dimensions)))

  repair_each(edit parts, :part, (edit part) => close_surface(edit part, dimensions))
}

fn close_surface(edit surface: Surface, dimensions: Dimensions) -> List<Repair> {
  claim is_repaired_surface(old surface, surface, dimensions)
  claim result.map(report_of) == surface_reports(old surface, dimensions)

  match edit surface {
    :polygon(rings) => close_polygon(edit rings)
    :curve_polygon(rings) => close_curve_polygon(edit rings, dimensions)
  }
}

fn close_polygon(edit rings: Polygon) -> List<Repair> {
  claim is_repaired_polygon(old rings, rings)
  claim result.map(report_of) == polygon_reports(old rings)

  repair_each(edit rings, :ring, close_ring)
}

fn close_ring(edit ring: Ring) -> List<Repair> {
  claim is_repaired_ring(old ring, ring)
  claim result.map(report_of) == ring_reports(old ring)

  if not needs_closing(ring) { return [] }
  ring.push(ring[0])
  [Repair { place: Place { point: ring.size }, added: ring[0] }]
}

fn close_curve_polygon(edit rings: List<Curve>, dimensions: Dimensions) -> List<Repair> {
  claim is_repaired_curve_polygon(old rings, rings, dimensions)
  claim result.map(report_of) == curve_polygon_reports(old rings, dimensions)

  repair_each(edit rings, :ring, (edit ring) => close_curve(edit ring, dimensions))
}

// A ring with any other fault is left alone. Closing it could hide a wrong count of points, or make
// its error name a piece that isn't in the text.
fn close_curve(edit ring: Curve, dimensions: Dimensions) -> List<Repair> {
  claim is_repaired_curve(old ring, ring, dimensions)
  claim result.map(report_of) == curve_reports(old ring, dimensions)

  if not is_only_unclosed(ring, dimensions) { return [] }
  match edit ring {
    :line_string(line) => close_ring(edit line)
    :compound_curve(pieces) => [close_pieces(edit pieces)]
    :circular_string(arcs) => {
      var pieces: List<Piece> = [:circular_string(replace(edit arcs, []))]
      repair = close_pieces(edit pieces)
      ring = :compound_curve(pieces)
      [repair]
    }
  }
}

// One more point would bend an arc, so a straight piece goes after it instead.
fn close_pieces(edit pieces: List<Piece>) -> Repair {
  proved require pieces.size > 0, every piece in pieces { points_of(piece).size > 0 }

  added = pieces[0].points()[0]
  match edit pieces[pieces.size - 1] {
    :line_string(line) => line.push(added)
    :circular_string(arcs) => pieces.push(:line_string([arcs[arcs.size - 1], added]))
  }

  place = Place { piece: pieces.size, point: pieces[pieces.size - 1].points().size }
  Repair { place, added }
}

// Repairs each item, and adds its number to the places of its repairs.
inline fn repair_each<T>(
  edit items: [T],
  level: Level,
  repair_item: fn(edit T) -> List<Repair>,
) -> List<Repair> {
  var repairs = List<Repair>()
  spec var by_item: List<List<Report>> = []
  for index in 0..items.size {
    invariant by_item.size == index

    // The reports so far are those of the items so far, each with its item's number.
    invariant repairs.map(report_of) == numbered(level, by_item)

    made = repair_item(edit items[index])
    spec reports = made.map(report_of)
    spec earlier = repairs.map(report_of)
    spec by_item = by_item + [reports]
    for at, repair in take made {
      invariant repairs.map(report_of)
        == earlier + reports[..at].map(report => within(report, level, index + 1))

      repairs.push(Repair { ..repair, place: repair.place.inside(level, index) })
    }
  }

  repairs
}

// ## The rules

// Whether `after` is `before` with its open rings closed, and no other change.
pub spec fn is_repaired(before: Geometry, after: Geometry, dimensions: Dimensions) -> Bool {
  match before {
    :polygon(rings) => after is :polygon(closed) and is_repaired_polygon(rings, closed)
    :multi_polygon(parts) => after is :multi_polygon(closed)
      and closed.size == parts.size
      and every index in 0..parts.size { is_repaired_polygon(parts[index], closed[index]) }
    :collection(members) => after is :collection(closed)
      and closed.size == members.size
      and every index in 0..members.size { is_repaired(members[index], closed[index], dimensions) }
    :curve_polygon(rings) =>
      after is :curve_polygon(closed) and is_repaired_curve_polygon(rings, closed, dimensions)
    :multi_surface(parts) => after is :multi_surface(closed)
      and closed.size == parts.size
      and every index in 0..parts.size {
        is_repaired_surface(parts[index], closed[index], dimensions)
      }
    else => after == before
  }
}

pub spec fn is_repaired_surface(before: Surface, after: Surface, dimensions: Dimensions) -> Bool {
  match before {
    :polygon(rings) => after is :polygon(closed) and is_repaired_polygon(rings, closed)
    :curve_polygon(rings) =>
      after is :curve_polygon(closed) and is_repaired_curve_polygon(rings, closed, dimensions)
  }
}

spec fn is_repaired_polygon(before: [Ring], after: [Ring]) -> Bool {
  after.size == before.size
    and every index in 0..before.size { is_repaired_ring(before[index], after[index]) }
}

spec fn is_repaired_ring(before: [Point], after: [Point]) -> Bool {
  after == if is_open(before) { before + [before[0]] } else { before }
}

pub spec fn is_repaired_curve_polygon(
  before: [Curve],
  after: [Curve],
  dimensions: Dimensions,
) -> Bool {
  after.size == before.size
    and every index in 0..before.size { is_repaired_curve(before[index], after[index], dimensions) }
}

pub spec fn is_repaired_curve(before: Curve, after: Curve, dimensions: Dimensions) -> Bool {
  if not is_open_curve(before, dimensions) { return after == before }
  match before {
    :line_string(line) => after is :line_string(closed) and closed == line + [line[0]]
    :circular_string(arcs) => after is :compound_curve([:circular_string(kept), :line_string(line)])
      and kept == arcs
      and line == [arcs[arcs.size - 1], arcs[0]]
    :compound_curve(pieces) =>
      after is :compound_curve(closed) and is_closed_compound(pieces, closed)
  }
}

// The first point goes on the end of a last line, or of a new line from the end of a last arc.
pub spec fn is_closed_compound(before: [Piece], after: [Piece]) -> Bool {
  start = start_of(before) else return false
  some(:line_string(line)) = after.last() else return false
  kept = after[..after.size - 1]
  match before[before.size - 1] {
    :line_string(open) => kept == before[..before.size - 1] and line == open + [start]
    :circular_string(arcs) => kept == before and arcs.last() is some(end) and line == [end, start]
  }
}

spec fn start_of(pieces: [Piece]) -> Point? { points_of(try pieces.first()).first() }

// All that a Repair says. A proof's numbers and lists have no limits, so it needs a type of its
// own.
pub spec data Report { parts: List<Int>, ring: Int?, piece: Int?, point: Int?, added: Point }

pub spec fn report_of(repair: Repair) -> Report {
  place = repair.place
  Report {
    parts: place.parts,
    ring: place.ring,
    piece: place.piece,
    point: place.point,
    added: repair.added,
  }
}

// One report for each open ring, in the order of the text.
pub spec fn reports_due(geometry: Geometry, dimensions: Dimensions) -> List<Report> {
  match geometry {
    :polygon(rings) => polygon_reports(rings)
    :multi_polygon(parts) => numbered(:part, parts.map(rings => polygon_reports(rings)))
    :collection(members) => numbered(:part, members.map(member => reports_due(member, dimensions)))
    :curve_polygon(rings) => curve_polygon_reports(rings, dimensions)
    :multi_surface(parts) => numbered(:part, parts.map(part => surface_reports(part, dimensions)))
    else => []
  }
}

spec fn surface_reports(surface: Surface, dimensions: Dimensions) -> List<Report> {
  match surface {
    :polygon(rings) => polygon_reports(rings)
    :curve_polygon(rings) => curve_polygon_reports(rings, dimensions)
  }
}

spec fn polygon_reports(rings: [Ring]) -> List<Report> {
  numbered(:ring, rings.map(ring => ring_reports(ring)))
}

spec fn ring_reports(ring: [Point]) -> List<Report> {
  if not is_open(ring) { return [] }
  [Report { parts: [], ring: none, piece: none, point: ring.size + 1, added: ring[0] }]
}

spec fn curve_polygon_reports(rings: [Curve], dimensions: Dimensions) -> List<Report> {
  numbered(:ring, rings.map(ring => curve_reports(ring, dimensions)))
}

spec fn curve_reports(ring: Curve, dimensions: Dimensions) -> List<Report> {
  if not is_open_curve(ring, dimensions) { return [] }
  match ring {
    :line_string(line) => ring_reports(line)
    :circular_string(arcs) => [Report { parts: [], ring: none, piece: 2, point: 2, added: arcs[0] }]
    :compound_curve(pieces) => {
      added = start_of(pieces) else return []
      (piece, point) = match pieces[pieces.size - 1] {
        :line_string(line) => (pieces.size, line.size + 1)
        :circular_string(_) => (pieces.size + 1, 2)
      }

      [Report { parts: [], ring: none, piece, point, added }]
    }
  }
}

// Joins the reports of a list's items, and gives each the number of its item, counted from 1.
spec fn numbered(level: Level, by_item: [List<Report>]) -> List<Report> {
  claim if by_item.all(reports => reports.is_empty()) { result.is_empty() }

  last = by_item.last() else return []
  numbered(level, by_item[..by_item.size - 1])
    + last.map(report => within(report, level, by_item.size))
}

spec fn within(report: Report, level: Level, number: Int) -> Report {
  match level {
    :part => Report { ..report, parts: [number] + report.parts }
    :ring => Report { ..report, ring: number }
    :piece => Report { ..report, piece: number }
    :point => Report { ..report, point: number }
  }
}

spec fn is_open(ring: [Point]) -> Bool {
  ring.size >= 3 and not is_same_spot(ring[0], ring[ring.size - 1])
}

// Whether a geometry has no fault but open rings.
pub spec fn is_repairable(geometry: Geometry, dimensions: Dimensions, nesting: Int) -> Bool {
  match geometry {
    :polygon(rings) => is_repairable_polygon(rings, dimensions)
    :multi_polygon(parts) => every rings in parts { is_repairable_polygon(rings, dimensions) }
    :collection(members) => nesting < 100
      and every member in members { is_repairable(member, dimensions, nesting + 1) }
    :curve_polygon(rings) => is_repairable_curve_polygon(rings, dimensions)
    :multi_surface(parts) => every part in parts { is_repairable_surface(part, dimensions) }
    else => is_valid(geometry, dimensions, nesting)
  }
}

spec fn is_repairable_surface(surface: Surface, dimensions: Dimensions) -> Bool {
  match surface {
    :polygon(rings) => is_repairable_polygon(rings, dimensions)
    :curve_polygon(rings) => is_repairable_curve_polygon(rings, dimensions)
  }
}

spec fn is_repairable_polygon(rings: [Ring], dimensions: Dimensions) -> Bool {
  every ring in rings {
    is_ring(ring, dimensions) or (is_open(ring) and all_have(ring, dimensions))
  }
}

spec fn is_repairable_curve_polygon(rings: [Curve], dimensions: Dimensions) -> Bool {
  every ring in rings {
    is_curve_ring(ring, dimensions) or is_open_curve(ring, dimensions)
  }
}

pub proof fn repair_makes_valid(
  before: Geometry,
  after: Geometry,
  dimensions: Dimensions,
  nesting: Int,
) {
  require is_repaired(before, after, dimensions)
  claim is_valid(after, dimensions, nesting) == is_repairable(before, dimensions, nesting)

  if before is :collection(members) and after is :collection(closed) {
    prove every index in 0..members.size {
      is_valid(closed[index], dimensions, nesting + 1)
        == is_repairable(members[index], dimensions, nesting + 1)
    } by {
      repair_makes_valid(members[index], closed[index], dimensions, nesting + 1)
    }
  }
}

pub proof fn valid_needs_no_repair(
  before: Geometry,
  after: Geometry,
  dimensions: Dimensions,
  nesting: Int,
) {
  require is_repaired(before, after, dimensions)
  claim if is_valid(before, dimensions, nesting) {
    after == before and reports_due(before, dimensions).is_empty()
  }

  if is_valid(before, dimensions, nesting)
      and before is :collection(members)
      and after is :collection(closed) {
    prove every index in 0..members.size {
      closed[index] == members[index] and reports_due(members[index], dimensions).is_empty()
    } by {
      valid_needs_no_repair(members[index], closed[index], dimensions, nesting + 1)
    }
  }
}
