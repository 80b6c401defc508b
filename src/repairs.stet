// Closes rings that don't end where they start.

import ./errors { Level, Place }
import ./geometry { Geometry, Polygon, Ring, needs_closing }
import ./points { Point }
import ./shapes { is_same_spot }

// A point that was added to the end of a ring, and its place in the repaired shape.
pub data Repair { place: Place, added: Point }

Repair is Shown {
  fn text(self) -> Text { "{@place}: added ({@added}) to close the ring" }
}

pub fn close_rings(edit geometry: Geometry) -> List<Repair> {
  claim terminates
  claim is_repaired(old geometry, geometry)
  claim result.size == open_ring_count(old geometry)

  match edit geometry {
    :polygon(rings) => close_polygon(edit rings)
    :multi_polygon(parts) => repair_each(edit parts, :part, close_polygon)
    // allow(deep-input): the geometry comes from the reader, which limits its nesting.
    :collection(members) => repair_each(edit members, :part, close_rings)
    :point(_) | :line_string(_) | :multi_point(_) | :multi_line_string(_) => []
  }
}

fn close_polygon(edit rings: Polygon) -> List<Repair> {
  claim is_repaired_polygon(old rings, rings)
  claim result.size == (old rings).count(ring => is_open(ring))

  repair_each(edit rings, :ring, close_ring)
}

fn close_ring(edit ring: Ring) -> List<Repair> {
  claim is_repaired_ring(old ring, ring)
  claim result.size == ring.size - old ring.size
  claim every repair in result { repair.added == ring[0] and repair.place.point == ring.size }

  if not needs_closing(ring) { return [] }
  ring.push(ring[0])
  [Repair { place: Place { point: ring.size }, added: ring[0] }]
}

// Repairs each item, and adds its number to the places of its repairs.
inline fn repair_each<T>(
  edit items: [T],
  level: Level,
  repair_item: fn(edit T) -> List<Repair>,
) -> List<Repair> {
  var repairs = List<Repair>()
  for index in 0..items.size {
    for repair in take repair_item(edit items[index]) {
      repairs.push(Repair { ..repair, place: repair.place.inside(level, index) })
    }
  }

  repairs
}

// ## The rules

// Whether `after` is `before` with its open rings closed, and no other change.
pub spec fn is_repaired(before: Geometry, after: Geometry) -> Bool {
  match before {
    :polygon(rings) => after is :polygon(closed) and is_repaired_polygon(rings, closed)
    :multi_polygon(parts) => after is :multi_polygon(closed)
      and closed.size == parts.size
      and every index in 0..parts.size { is_repaired_polygon(parts[index], closed[index]) }
    :collection(members) => after is :collection(closed)
      and closed.size == members.size
      and every index in 0..members.size { is_repaired(members[index], closed[index]) }
    else => after == before
  }
}

spec fn is_repaired_polygon(before: [Ring], after: [Ring]) -> Bool {
  after.size == before.size
    and every index in 0..before.size { is_repaired_ring(before[index], after[index]) }
}

spec fn is_repaired_ring(before: [Point], after: [Point]) -> Bool {
  after == if is_open(before) { before + [before[0]] } else { before }
}

pub spec fn open_ring_count(geometry: Geometry) -> Int {
  match geometry {
    :polygon(rings) => rings.count(ring => is_open(ring))
    :multi_polygon(parts) => parts.sum(rings => rings.count(ring => is_open(ring)))
    :collection(members) => members.sum(member => open_ring_count(member))
    else => 0
  }
}

spec fn is_open(ring: [Point]) -> Bool {
  ring.size >= 3 and not is_same_spot(ring[0], ring[ring.size - 1])
}
