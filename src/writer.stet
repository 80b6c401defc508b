// Writes a shape as text.

import ./geometry { Curve, Geometry, Kind, Piece, Polygon, Surface }
import ./points { Dimensions, Point }
import ./rules/written_text { Written, joined, text_of, tree_for }

// `label` goes on every keyword, unless it's none. Points are always written whole.
type Writer { label: Dimensions?, out: Text = "" }
  claim @label != :xy  // There's no label for XY.

// Whether this is `before` with an item's text added, and no other change.
spec fn Writer.has_put<T: Written>(self, before: Writer, item: T) -> Bool {
  @label == before.label and @out == before.out + text_of(item.tree(@label))
}

// Returns the label that declares these dimensions.
pub fn label_of(dimensions: Dimensions) -> Dimensions? {
  if dimensions == :xy { none } else { dimensions }
}

pub fn write(geometry: Geometry, label: Dimensions?) -> Text {
  proved require label != :xy
  claim result == text_of(tree_for(geometry, label))

  var writer = Writer { label }
  writer.put_geometry(geometry)
  writer.out
}

fn Writer.put_geometry(edit self, geometry: Geometry) {
  claim @has_put(old self, geometry)

  @put_keyword(geometry.kind())
  match geometry {
    :point(point) => @put_lone_point(point)
    :line_string(line) => @put_points(line)
    :polygon(rings) => @put_polygon(rings)
    :multi_point(points) => @put_list(points, Writer.put_lone_point)
    :multi_line_string(lines) => @put_list(lines, Writer.put_points)
    :multi_polygon(parts) => @put_list(parts, Writer.put_polygon)
    :collection(members) => @put_list(members, Writer.put_geometry)
    :circular_string(arcs) => @put_points(arcs)
    :compound_curve(pieces) => @put_list(pieces, Writer.put_piece)
    :curve_polygon(curves) | :multi_curve(curves) => @put_list(curves, Writer.put_curve)
    :multi_surface(parts) => @put_list(parts, Writer.put_surface)
  }
}

fn Writer.put_keyword(edit self, kind: Kind) {
  @out.add(kind.keyword)
  @out.add(if @label is some(declared) { " {declared.label} " } else { " " })
}

fn Writer.put_surface(edit self, surface: Surface) {
  claim @has_put(old self, surface)

  match surface {
    :polygon(rings) => @put_polygon(rings)
    :curve_polygon(rings) => {
      @put_keyword(:curve_polygon)
      @put_list(rings, Writer.put_curve)
    }
  }
}

fn Writer.put_curve(edit self, curve: Curve) {
  claim @has_put(old self, curve)

  match curve {
    :line_string(line) => @put_points(line)
    :circular_string(arcs) => {
      @put_keyword(:circular_string)
      @put_points(arcs)
    }
    :compound_curve(pieces) => {
      @put_keyword(:compound_curve)
      @put_list(pieces, Writer.put_piece)
    }
  }
}

fn Writer.put_piece(edit self, piece: Piece) {
  claim @has_put(old self, piece)

  match piece {
    :line_string(line) => @put_points(line)
    :circular_string(arcs) => {
      @put_keyword(:circular_string)
      @put_points(arcs)
    }
  }
}

fn Writer.put_polygon(edit self, rings: Polygon) {
  claim @has_put(old self, rings)

  @put_list(rings, Writer.put_points)
}

fn Writer.put_points(edit self, points: List<Point>) {
  claim @has_put(old self, points)

  @put_list(points, (edit writer, point) => writer.out.add("{point}"))
}

fn Writer.put_lone_point(edit self, lone: Point?) {
  claim @has_put<Point?>(old self, lone)

  @out.add(if lone is some(point) { "({point})" } else { "EMPTY" })
}

fn Writer.put_list<T: Written>(edit self, items: List<T>, put_item: fn(edit Writer, T)) {
  claim @has_put(old self, items)

  if items.is_empty() { return @out.add("EMPTY") }

  spec texts = items.map(item => text_of(item.tree(@label)))
  @out.add("(")
  for index, item in items {
    invariant @label == old @label and @out == old @out + "(" + joined(texts[..index])

    if index > 0 { @out.add(", ") }
    put_item(edit self, item)
  }

  @out.add(")")
}
