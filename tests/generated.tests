// Tests of generated shapes, which use the package as a caller would.

import sim { Sim }
import wkt { Dimensions, Error, Geometry, Place, Shape }

import ./helpers { refusal }
import ./sketches { Loop, Sketch, Spot, geometry_of, polygon_of }

fn text_of(sketch: Sketch, dimensions: Dimensions) -> Text {
  wkt.write(Shape.new(dimensions, geometry_of(sketch, dimensions)))
}

// ## Writing and reading back

test "a shape that's written is read back the same" (sketch: Sketch, dimensions: Dimensions) {
  shape = Shape.new(dimensions, geometry_of(sketch, dimensions))
  text = wkt.write(shape)
  expect wkt.parse(text) == shape
  expect wkt.parse_repairing(text) == wkt.Repaired { shape, repairs: [] }
}

test "case, spacing and joined labels change nothing" (sketch: Sketch, dimensions: Dimensions) {
  text = text_of(sketch, dimensions)
  tight = text.replace(" (", "(").replace(", ", ",").replace(" Z", "Z").replace(" M", "M")
  loose = text.lower_ascii().replace("(", "\t( ").replace(")", "\r\n) ").replace(",", " ,")
  expect wkt.write(wkt.parse(tight)) == text and wkt.write(wkt.parse(loose)) == text
}

test "heights are inferred without their labels" (sketch: Sketch, first: Spot, has_measure: Bool) {
  dimensions: Dimensions = if has_measure { :xyzm } else { :xyz }
  text = text_of(:collection([sketch, :point(first)]), dimensions)
  expect wkt.write(wkt.parse(text.replace(" {dimensions.label} ", " "))) == text
}

test "a text that's cut short is refused" (sketch: Sketch, dimensions: Dimensions) {
  text = text_of(sketch, dimensions)
  expect wkt.parse_repairing(text.first_bytes(Sim.below(text.size))) fails Error { .. }
}

// ## Places

// Lists the place of each point in a collection of polygons, in the order that they're written.
fn places(members: [List<List<Loop>>]) -> List<Place> {
  var all = List<Place>()
  for member, parts in members {
    for part, loops in parts {
      for ring, sketch in loops {
        for point in 1..=sketch.path.rest.size + 4 {
          all.push(Place { parts: [member + 1, part + 1], ring: ring + 1, point })
        }
      }
    }
  }

  all
}

// Splits the text of those polygons at its commas, so that each piece with a digit has one point.
fn pieces(members: [List<List<Loop>>]) -> List<Text> {
  text = text_of(:collection(members.map(parts => Sketch.multi_polygon(parts))), :xy)
  text.split(',').map(piece => Text(piece))
}

// Adds some text to the end of the point with this index, counting through the whole shape.
fn extend_point(edit pieces: List<Text>, index: Size, extra: Str) {
  with_points = List
    .filled_by(pieces.size, at => at)
    .filter(at => pieces[at].bytes.any(byte => byte.is_digit()))
  edit piece = pieces[with_points[index]]
  piece.insert(piece.bytes.find_or_end(')'), extra)
}

test "an error names the point that was damaged" (members: List<List<List<Loop>>>) {
  all = places(members)
  if all.is_empty() { return }

  // The first point sets the dimensions, so it's left alone.
  index = 1 + Sim.below(all.size - 1)
  for extra in [" 7", " 7 8 9", " x", " ("] {
    var damaged = pieces(members)
    extend_point(edit damaged, index, extra)
    expect refusal(damaged.join(",")).place == all[index]
  }
}

test "each ring that's opened is refused or reported" (members: List<List<List<Loop>>>) {
  var geometries = List<Geometry>(), parts_text = List<Text>(), expected = List<wkt.Repair>()
  for member, parts in members {
    polygons = parts.map(loops => polygon_of(loops, :xy))
    var polygons_text = List<Text>()
    for part, rings in polygons {
      var rings_text = List<Text>()
      for index, ring in rings {
        is_opened = ring[ring.size - 2] != ring[0] and Sim.below(2) == 0
        kept = ring[..ring.size - Int(is_opened)]
        rings_text.push("({kept.map(point => "{point}").join(",")})")
        place = Place { parts: [member + 1, part + 1], ring: index + 1, point: ring.size }
        if is_opened { expected.push(wkt.Repair { place, added: ring[0] }) }
      }

      polygons_text.push("({rings_text.join(",")})")
    }

    geometries.push(:multi_polygon(polygons))
    parts_text.push("MULTIPOLYGON({polygons_text.join(",")})")
  }

  text = "GEOMETRYCOLLECTION({parts_text.join(",")})"
  shape = Shape.new(:xy, :collection(geometries))
  expect wkt.parse_repairing(text) == wkt.Repaired { shape, repairs: expected }

  first = expected.first() else return
  error = refusal(text)
  expect error.problem is :unclosed_ring(_, _)
  expect error.place == Place { ..first.place, point: first.place.point.map(added => added - 1) }
}
