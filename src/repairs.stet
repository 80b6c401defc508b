// Closes rings that don't end where they start.

import ./errors { Level, Place }
import ./geometry { Curve, Geometry, Piece, Polygon, Ring, Surface, needs_closing }
import ./points { Dimensions, Point }
import ./quoting { max_report_bytes, quoted }
import ./rules/repair_reports {
  Report, curve_polygon_reports, curve_reports, numbered, polygon_reports, report_of, reports_due,
  ring_reports, surface_reports, within,
}
import ./rules/repaired_shapes {
  is_repaired, is_repaired_curve, is_repaired_curve_polygon, is_repaired_polygon, is_repaired_ring,
  is_repaired_surface,
}
import ./rules/valid_shapes { points_of }
import ./shapes { is_only_unclosed }

// A point that was added to the end of a ring, and its place in the repaired shape.
pub data Repair { place: Place, added: Point }

Repair is Shown {
  fn text(self) -> Text {
    claim result.size <= "{@place}".size + max_report_bytes

    "{@place}: added ({quoted(@added)}) to close the ring"
  }
}

pub fn close_rings(edit geometry: Geometry, dimensions: Dimensions) -> List<Repair> {
  claim terminates
  claim is_repaired(old geometry, geometry, dimensions)
  claim result.map(report_of) == reports_due(old geometry, dimensions)

  match edit geometry {
    :polygon(rings) => close_polygon(edit rings)
    :multi_polygon(parts) => close_polygons(edit parts)
    // allow(deep-input): the geometry comes from the reader, which limits its nesting.
    :collection(members) =>
      repair_each(edit members, :part, (edit member) => close_rings(edit member, dimensions))
    :curve_polygon(rings) => close_curve_polygon(edit rings, dimensions)
    :multi_surface(parts) => close_surfaces(edit parts, dimensions)
    :point(_)
      | :line_string(_)
      | :multi_point(_)
      | :multi_line_string(_)
      | :circular_string(_)
      | :compound_curve(_)
      | :multi_curve(_) => []
  }
}

fn close_polygons(edit parts: List<Polygon>) -> List<Repair> {
  claim parts.size == old parts.size
  claim every index in 0..parts.size { is_repaired_polygon((old parts)[index], parts[index]) }
  claim result.map(report_of) == numbered(:part, (old parts).map(rings => polygon_reports(rings)))

  repair_each(edit parts, :part, close_polygon)
}

fn close_surfaces(edit parts: List<Surface>, dimensions: Dimensions) -> List<Repair> {
  claim parts.size == old parts.size
  claim every index in 0..parts.size {
    is_repaired_surface((old parts)[index], parts[index], dimensions)
  }

  claim result.map(report_of)
    == numbered(:part, (old parts).map(part => surface_reports(part, dimensions)))

  repair_each(edit parts, :part, (edit part) => close_surface(edit part, dimensions))
}

fn close_surface(edit surface: Surface, dimensions: Dimensions) -> List<Repair> {
  claim is_repaired_surface(old surface, surface, dimensions)
  claim result.map(report_of) == surface_reports(old surface, dimensions)

  match edit surface {
    :polygon(rings) => close_polygon(edit rings)
    :curve_polygon(rings) => close_curve_polygon(edit rings, dimensions)
  }
}

fn close_polygon(edit rings: Polygon) -> List<Repair> {
  claim is_repaired_polygon(old rings, rings)
  claim result.map(report_of) == polygon_reports(old rings)

  repair_each(edit rings, :ring, close_ring)
}

fn close_ring(edit ring: Ring) -> List<Repair> {
  claim is_repaired_ring(old ring, ring)
  claim result.map(report_of) == ring_reports(old ring)

  if not needs_closing(ring) { return [] }
  ring.push(ring[0])
  [Repair { place: Place { point: ring.size }, added: ring[0] }]
}

fn close_curve_polygon(edit rings: List<Curve>, dimensions: Dimensions) -> List<Repair> {
  claim is_repaired_curve_polygon(old rings, rings, dimensions)
  claim result.map(report_of) == curve_polygon_reports(old rings, dimensions)

  repair_each(edit rings, :ring, (edit ring) => close_curve(edit ring, dimensions))
}

// A ring with any other fault is left alone. Closing it could hide a wrong count of points, or make
// its error name a piece that isn't in the text.
fn close_curve(edit ring: Curve, dimensions: Dimensions) -> List<Repair> {
  claim is_repaired_curve(old ring, ring, dimensions)
  claim result.map(report_of) == curve_reports(old ring, dimensions)

  if not is_only_unclosed(ring, dimensions) { return [] }
  match edit ring {
    :line_string(line) => close_ring(edit line)
    :compound_curve(pieces) => [close_pieces(edit pieces)]
    :circular_string(arcs) => {
      var pieces: List<Piece> = [:circular_string(replace(edit arcs, []))]
      repair = close_pieces(edit pieces)
      ring = :compound_curve(pieces)
      [repair]
    }
  }
}

// One more point would bend an arc, so a straight piece goes after it instead.
fn close_pieces(edit pieces: List<Piece>) -> Repair {
  proved require pieces.size > 0, every piece in pieces { points_of(piece).size > 0 }

  added = pieces[0].points()[0]
  match edit pieces[pieces.size - 1] {
    :line_string(line) => line.push(added)
    :circular_string(arcs) => pieces.push(:line_string([arcs[arcs.size - 1], added]))
  }

  place = Place { piece: pieces.size, point: pieces[pieces.size - 1].points().size }
  Repair { place, added }
}

// Repairs each item, and adds its number to the places of its repairs.
inline fn repair_each<T>(
  edit items: [T],
  level: Level,
  repair_item: fn(edit T) -> List<Repair>,
) -> List<Repair> {
  var repairs = List<Repair>()
  spec var by_item: List<List<Report>> = []
  for index in 0..items.size {
    invariant by_item.size == index

    // The reports so far are those of the items so far, each with its item's number.
    invariant repairs.map(report_of) == numbered(level, by_item)

    made = repair_item(edit items[index])
    spec reports = made.map(report_of)
    spec earlier = repairs.map(report_of)
    spec by_item = by_item + [reports]
    for at, repair in take made {
      invariant repairs.map(report_of)
        == earlier + reports[..at].map(report => within(report, level, index + 1))

      repairs.push(Repair { ..repair, place: repair.place.inside(level, index) })
    }
  }

  repairs
}
