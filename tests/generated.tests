// Writes generated shapes and reads them back, as a caller would.

import sim { Sim }
import wkt { Dimensions, Error, Shape }

import ./sketches { Sketch, Spot, geometry_of }

fn text_of(sketch: Sketch, dimensions: Dimensions) -> Text {
  wkt.write(Shape.new(dimensions, geometry_of(sketch, dimensions)))
}

test "a shape that's written is read back the same" (sketch: Sketch, dimensions: Dimensions) {
  shape = Shape.new(dimensions, geometry_of(sketch, dimensions))
  text = wkt.write(shape)
  expect wkt.parse(text) == shape
  expect wkt.parse_repairing(text) == wkt.Repaired { shape, repairs: [] }
}

test "case, spacing and joined labels change nothing" (sketch: Sketch, dimensions: Dimensions) {
  text = text_of(sketch, dimensions)
  tight = text.replace(" (", "(").replace(", ", ",").replace(" Z", "Z").replace(" M", "M")
  loose = text.lower_ascii().replace("(", "\t( ").replace(")", "\r\n) ").replace(",", " ,")
  expect wkt.write(wkt.parse(tight)) == text and wkt.write(wkt.parse(loose)) == text
}

test "heights are inferred without their labels" (sketch: Sketch, first: Spot, has_measure: Bool) {
  dimensions: Dimensions = if has_measure { :xyzm } else { :xyz }
  text = text_of(:collection([sketch, :point(first)]), dimensions)
  expect wkt.write(wkt.parse(text.replace(" {dimensions.label} ", " "))) == text
}

test "a text that's cut short is refused" (sketch: Sketch, dimensions: Dimensions) {
  text = text_of(sketch, dimensions)
  expect wkt.parse_repairing(text.first_bytes(Sim.below(text.size))) fails Error { .. }
}
