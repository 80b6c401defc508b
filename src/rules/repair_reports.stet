// What a repair has to report.

import ../errors { Level }
import ../geometry { Curve, Geometry, Ring, Surface }
import ../points { Dimensions, Point }
import ../repairs { Repair }
import ./repaired_shapes { start_of }
import ./valid_shapes { is_open, is_open_curve }

// All that a Repair says. A proof's numbers and lists have no limits, so it needs a type of its
// own.
pub spec data Report { parts: List<Int>, ring: Int?, piece: Int?, point: Int?, added: Point }

pub spec fn report_of(repair: Repair) -> Report {
  place = repair.place
  Report {
    parts: place.parts,
    ring: place.ring,
    piece: place.piece,
    point: place.point,
    added: repair.added,
  }
}

// One report for each open ring, in the order of the text.
pub spec fn reports_due(geometry: Geometry, dimensions: Dimensions) -> List<Report> {
  match geometry {
    :polygon(rings) => polygon_reports(rings)
    :multi_polygon(parts) => numbered(:part, parts.map(rings => polygon_reports(rings)))
    :collection(members) => numbered(:part, members.map(member => reports_due(member, dimensions)))
    :curve_polygon(rings) => curve_polygon_reports(rings, dimensions)
    :multi_surface(parts) => numbered(:part, parts.map(part => surface_reports(part, dimensions)))
    else => []
  }
}

pub spec fn surface_reports(surface: Surface, dimensions: Dimensions) -> List<Report> {
  match surface {
    :polygon(rings) => polygon_reports(rings)
    :curve_polygon(rings) => curve_polygon_reports(rings, dimensions)
  }
}

pub spec fn polygon_reports(rings: [Ring]) -> List<Report> {
  numbered(:ring, rings.map(ring => ring_reports(ring)))
}

pub spec fn ring_reports(ring: [Point]) -> List<Report> {
  if not is_open(ring) { return [] }
  [Report { parts: [], ring: none, piece: none, point: ring.size + 1, added: ring[0] }]
}

pub spec fn curve_polygon_reports(rings: [Curve], dimensions: Dimensions) -> List<Report> {
  numbered(:ring, rings.map(ring => curve_reports(ring, dimensions)))
}

pub spec fn curve_reports(ring: Curve, dimensions: Dimensions) -> List<Report> {
  if not is_open_curve(ring, dimensions) { return [] }
  match ring {
    :line_string(line) => ring_reports(line)
    :circular_string(arcs) => [Report { parts: [], ring: none, piece: 2, point: 2, added: arcs[0] }]
    :compound_curve(pieces) => {
      added = start_of(pieces) else return []
      (piece, point) = match pieces[pieces.size - 1] {
        :line_string(line) => (pieces.size, line.size + 1)
        :circular_string(_) => (pieces.size + 1, 2)
      }

      [Report { parts: [], ring: none, piece, point, added }]
    }
  }
}

// Joins the reports of a list's items, and gives each the number of its item, counted from 1.
pub spec fn numbered(level: Level, by_item: [List<Report>]) -> List<Report> {
  claim if by_item.all(reports => reports.is_empty()) { result.is_empty() }

  last = by_item.last() else return []
  numbered(level, by_item[..by_item.size - 1])
    + last.map(report => within(report, level, by_item.size))
}

pub spec fn within(report: Report, level: Level, number: Int) -> Report {
  match level {
    :part => Report { ..report, parts: [number] + report.parts }
    :ring => Report { ..report, ring: number }
    :piece => Report { ..report, piece: number }
    :point => Report { ..report, point: number }
  }
}
