// Writes a shape as text.

import ./geometry { Geometry, Polygon }
import ./points { Dimensions, Point }
import ./shapes { Shape }

pub fn write(shape: Shape) -> Text {
  var out = ""
  put_geometry(edit out, shape.geometry, shape.dimensions)
  out
}

fn put_geometry(edit out: Text, geometry: Geometry, dimensions: Dimensions) {
  out.add(geometry.kind().keyword)
  out.add(if dimensions == :xy { " " } else { " {dimensions.label} " })
  match geometry {
    :point(point) => put_lone_point(edit out, point)
    :line_string(line) => put_points(edit out, line)
    :polygon(rings) => put_polygon(edit out, rings)
    :multi_point(points) => put_list(edit out, points, put_lone_point)
    :multi_line_string(lines) => put_list(edit out, lines, put_points)
    :multi_polygon(parts) => put_list(edit out, parts, put_polygon)
    :collection(members) => put_list(
      edit out,
      members,
      (edit text, member) => put_geometry(edit text, member, dimensions),
    )
  }
}

fn put_polygon(edit out: Text, rings: Polygon) { put_list(edit out, rings, put_points) }

fn put_points(edit out: Text, points: List<Point>) {
  put_list(edit out, points, (edit text, point) => text.add("{point}"))
}

fn put_lone_point(edit out: Text, lone: Point?) {
  out.add(if lone is some(point) { "({point})" } else { "EMPTY" })
}

fn put_list<T>(edit out: Text, items: [T], put_item: fn(edit Text, T)) {
  if items.is_empty() { return out.add("EMPTY") }

  out.add("(")
  for index, item in items {
    if index > 0 { out.add(", ") }
    put_item(edit out, item)
  }

  out.add(")")
}
