// Closes rings that don't end where they start.

import ./errors { Level, Place }
import ./geometry { Geometry, Polygon, Ring, needs_closing }
import ./points { Dimensions, Point }
import ./shapes { all_have, is_ring, is_same_spot, is_valid }

// A point that was added to the end of a ring, and its place in the repaired shape.
pub data Repair { place: Place, added: Point }

Repair is Shown {
  fn text(self) -> Text { "{@place}: added ({@added}) to close the ring" }
}

pub fn close_rings(edit geometry: Geometry) -> List<Repair> {
  claim terminates
  claim is_repaired(old geometry, geometry)
  claim result.size == open_ring_count(old geometry)
  claim result.map(report_of) == reports_due(old geometry)

  match edit geometry {
    :polygon(rings) => close_polygon(edit rings)
    :multi_polygon(parts) => repair_each(edit parts, :part, close_polygon)
    // allow(deep-input): the geometry comes from the reader, which limits its nesting.
    :collection(members) => repair_each(edit members, :part, close_rings)
    :point(_)
      | :line_string(_)
      | :multi_point(_)
      | :multi_line_string(_)
      | :circular_string(_)
      | :compound_curve(_)
      | :curve_polygon(_)
      | :multi_curve(_) => []
  }
}

fn close_polygon(edit rings: Polygon) -> List<Repair> {
  claim is_repaired_polygon(old rings, rings)
  claim result.size == (old rings).count(ring => is_open(ring))
  claim result.map(report_of) == polygon_reports(old rings)

  repair_each(edit rings, :ring, close_ring)
}

fn close_ring(edit ring: Ring) -> List<Repair> {
  claim is_repaired_ring(old ring, ring)
  claim result.size == ring.size - old ring.size
  claim result.map(report_of) == ring_reports(old ring)

  if not needs_closing(ring) { return [] }
  ring.push(ring[0])
  [Repair { place: Place { point: ring.size }, added: ring[0] }]
}

// Repairs each item, and adds its number to the places of its repairs.
inline fn repair_each<T>(
  edit items: [T],
  level: Level,
  repair_item: fn(edit T) -> List<Repair>,
) -> List<Repair> {
  var repairs = List<Repair>()
  spec var by_item: List<List<Report>> = []
  for index in 0..items.size {
    invariant by_item.size == index

    // The reports so far are those of the items so far, each with its item's number.
    invariant repairs.map(report_of) == numbered(level, by_item)

    made = repair_item(edit items[index])
    spec reports = made.map(report_of)
    spec earlier = repairs.map(report_of)
    spec by_item = by_item + [reports]
    for at, repair in take made {
      invariant repairs.map(report_of)
        == earlier + reports[..at].map(report => within(report, level, index + 1))

      repairs.push(Repair { ..repair, place: repair.place.inside(level, index) })
    }
  }

  repairs
}

// ## The rules

// Whether `after` is `before` with its open rings closed, and no other change.
pub spec fn is_repaired(before: Geometry, after: Geometry) -> Bool {
  match before {
    :polygon(rings) => after is :polygon(closed) and is_repaired_polygon(rings, closed)
    :multi_polygon(parts) => after is :multi_polygon(closed)
      and closed.size == parts.size
      and every index in 0..parts.size { is_repaired_polygon(parts[index], closed[index]) }
    :collection(members) => after is :collection(closed)
      and closed.size == members.size
      and every index in 0..members.size { is_repaired(members[index], closed[index]) }
    else => after == before
  }
}

spec fn is_repaired_polygon(before: [Ring], after: [Ring]) -> Bool {
  after.size == before.size
    and every index in 0..before.size { is_repaired_ring(before[index], after[index]) }
}

spec fn is_repaired_ring(before: [Point], after: [Point]) -> Bool {
  after == if is_open(before) { before + [before[0]] } else { before }
}

pub spec fn open_ring_count(geometry: Geometry) -> Int {
  match geometry {
    :polygon(rings) => rings.count(ring => is_open(ring))
    :multi_polygon(parts) => parts.sum(rings => rings.count(ring => is_open(ring)))
    :collection(members) => members.sum(member => open_ring_count(member))
    else => 0
  }
}

// All that a Repair says. A proof's numbers and lists have no limits, so it needs a type of its
// own.
pub spec data Report { parts: List<Int>, ring: Int?, piece: Int?, point: Int?, added: Point }

pub spec fn report_of(repair: Repair) -> Report {
  place = repair.place
  Report {
    parts: place.parts,
    ring: place.ring,
    piece: place.piece,
    point: place.point,
    added: repair.added,
  }
}

// One report for each open ring, in the order of the text.
pub spec fn reports_due(geometry: Geometry) -> List<Report> {
  match geometry {
    :polygon(rings) => polygon_reports(rings)
    :multi_polygon(parts) => numbered(:part, parts.map(rings => polygon_reports(rings)))
    :collection(members) => numbered(:part, members.map(member => reports_due(member)))
    else => []
  }
}

spec fn polygon_reports(rings: [Ring]) -> List<Report> {
  numbered(:ring, rings.map(ring => ring_reports(ring)))
}

spec fn ring_reports(ring: [Point]) -> List<Report> {
  if not is_open(ring) { return [] }
  [Report { parts: [], ring: none, piece: none, point: ring.size + 1, added: ring[0] }]
}

// Joins the reports of a list's items, and gives each the number of its item, counted from 1.
spec fn numbered(level: Level, by_item: [List<Report>]) -> List<Report> {
  last = by_item.last() else return []
  numbered(level, by_item[..by_item.size - 1])
    + last.map(report => within(report, level, by_item.size))
}

spec fn within(report: Report, level: Level, number: Int) -> Report {
  match level {
    :part => Report { ..report, parts: [number] + report.parts }
    :ring => Report { ..report, ring: number }
    :piece => Report { ..report, piece: number }
    :point => Report { ..report, point: number }
  }
}

spec fn is_open(ring: [Point]) -> Bool {
  ring.size >= 3 and not is_same_spot(ring[0], ring[ring.size - 1])
}

// Whether a geometry has no fault but open rings.
pub spec fn is_repairable(geometry: Geometry, dimensions: Dimensions, nesting: Int) -> Bool {
  match geometry {
    :polygon(rings) => is_repairable_polygon(rings, dimensions)
    :multi_polygon(parts) => every rings in parts { is_repairable_polygon(rings, dimensions) }
    :collection(members) => nesting < 100
      and every member in members { is_repairable(member, dimensions, nesting + 1) }
    else => is_valid(geometry, dimensions, nesting)
  }
}

spec fn is_repairable_polygon(rings: [Ring], dimensions: Dimensions) -> Bool {
  every ring in rings {
    is_ring(ring, dimensions) or (is_open(ring) and all_have(ring, dimensions))
  }
}

pub proof fn repair_makes_valid(
  before: Geometry,
  after: Geometry,
  dimensions: Dimensions,
  nesting: Int,
) {
  require is_repaired(before, after)
  claim is_valid(after, dimensions, nesting) == is_repairable(before, dimensions, nesting)

  if before is :collection(members) and after is :collection(closed) {
    prove every index in 0..members.size {
      is_valid(closed[index], dimensions, nesting + 1)
        == is_repairable(members[index], dimensions, nesting + 1)
    } by {
      repair_makes_valid(members[index], closed[index], dimensions, nesting + 1)
    }
  }
}

pub proof fn valid_needs_no_repair(
  before: Geometry,
  after: Geometry,
  dimensions: Dimensions,
  nesting: Int,
) {
  require is_repaired(before, after)
  claim if is_valid(before, dimensions, nesting) {
    after == before and open_ring_count(before) == 0
  }

  if is_valid(before, dimensions, nesting)
      and before is :collection(members)
      and after is :collection(closed) {
    prove every index in 0..members.size {
      closed[index] == members[index] and open_ring_count(members[index]) == 0
    } by {
      valid_needs_no_repair(members[index], closed[index], dimensions, nesting + 1)
    }
  }
}
