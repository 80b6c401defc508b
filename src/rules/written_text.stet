// What `write` has to write: a geometry's tree, and that tree's standard text.

import type_parts { Optional }

import ../geometry { Curve, Geometry, Piece, Surface }
import ../points { Coordinate, Dimensions, Point }
import ./grammar { Node }

// Every keyword is labeled, unless the shape is XY.
pub spec fn label_for(dimensions: Dimensions) -> Dimensions? {
  if dimensions == :xy { none } else { dimensions }
}

// Every keyword has `label`, which may be none. Each point has all its own numbers.
pub spec fn tree_for(geometry: Geometry, label: Dimensions?) -> Node {
  match geometry {
    :point(point) => :shape(:point, label, Written.tree(point, label))
    :line_string(line) => :shape(:line_string, label, line.tree(label))
    :polygon(rings) => :shape(:polygon, label, rings.tree(label))
    :multi_point(points) => :shape(:multi_point, label, points.tree(label))
    :multi_line_string(lines) => :shape(:multi_line_string, label, lines.tree(label))
    :multi_polygon(parts) => :shape(:multi_polygon, label, parts.tree(label))
    :collection(members) =>
      :shape(:collection, label, :list(members.map(member => tree_for(member, label))))
    :circular_string(arcs) => :shape(:circular_string, label, arcs.tree(label))
    :compound_curve(pieces) => :shape(:compound_curve, label, pieces.tree(label))
    :curve_polygon(rings) => :shape(:curve_polygon, label, rings.tree(label))
    :multi_curve(curves) => :shape(:multi_curve, label, curves.tree(label))
    :multi_surface(parts) => :shape(:multi_surface, label, parts.tree(label))
  }
}

// What the writer puts in a list.
pub trait Written {
  spec tree(self, label: Dimensions?) -> Node
}

pub Point is Written {
  spec fn tree(self, _label: Dimensions?) -> Node { :point(self) }
}

pub List<T: Written> is Written {
  spec fn tree(self, label: Dimensions?) -> Node { :list(@map(item => item.tree(label))) }
}

pub Optional<T: Written> is Written {
  spec fn tree(self, label: Dimensions?) -> Node {
    if self is some(item) { :list([item.tree(label)]) } else { :list([]) }
  }
}

// Outside a collection, a member that's a line or a polygon has no keyword.
pub Piece is Written {
  spec fn tree(self, label: Dimensions?) -> Node {
    match self {
      :line_string(line) => line.tree(label)
      :circular_string(arcs) => :shape(:circular_string, label, arcs.tree(label))
    }
  }
}

pub Curve is Written {
  spec fn tree(self, label: Dimensions?) -> Node {
    match self {
      :line_string(line) => line.tree(label)
      :circular_string(arcs) => :shape(:circular_string, label, arcs.tree(label))
      :compound_curve(pieces) => :shape(:compound_curve, label, pieces.tree(label))
    }
  }
}

pub Surface is Written {
  spec fn tree(self, label: Dimensions?) -> Node {
    match self {
      :polygon(rings) => rings.tree(label)
      :curve_polygon(rings) => :shape(:curve_polygon, label, rings.tree(label))
    }
  }
}

pub Geometry is Written {
  spec fn tree(self, label: Dimensions?) -> Node { tree_for(self, label) }
}

pub spec fn text_of(node: Node) -> [u8] {
  match node {
    :point(point) => point_text(point)
    :list(items) => list_text(items.map(item => text_of(item)))
    :shape(kind, label, body) => kind.keyword.bytes + label_text(label) + " " + text_of(body)
  }
}

pub spec fn label_text(label: Dimensions?) -> [u8] {
  match label {
    none | some(:xy) => ""
    some(:xyz) => " Z"
    some(:xym) => " M"
    some(:xyzm) => " ZM"
  }
}

pub spec fn list_text(items: [List<u8>]) -> [u8] {
  if items.is_empty() { "EMPTY" } else { "(" + joined(items) + ")" }
}

pub spec fn joined(items: [List<u8>]) -> [u8] {
  last = items.last() else return []
  if items.size == 1 { last } else { joined(items[..items.size - 1]) + ", " + last }
}

pub spec fn point_text(point: Point) -> [u8] {
  number_text(point.x)
    + " "
    + number_text(point.y)
    + optional_text(point.z)
    + optional_text(point.m)
}

spec fn optional_text(number: Coordinate?) -> [u8] {
  if number is some(present) { " " + number_text(present) } else { "" }
}

// How a number is written is up to std's decimals.
pub spec fn number_text(number: Coordinate) -> [u8] {
  opaque

  "{number}"
}

// ## Without labels

// The same tree, with no label on any keyword.
pub spec fn without_labels(node: Node) -> Node {
  match node {
    :point(_) => node
    :list(items) => :list(items.map(item => without_labels(item)))
    :shape(kind, _, body) => :shape(kind, none, without_labels(body))
  }
}

pub spec fn holds_point(node: Node) -> Bool {
  match node {
    :point(_) => true
    :list(items) => items.any(item => holds_point(item))
    :shape(_, _, body) => holds_point(body)
  }
}

// Without labels, only the points can show a shape's dimensions.
pub spec fn dimensions_shown(geometry: Geometry, dimensions: Dimensions) -> Dimensions {
  if holds_point(tree_for(geometry, label_for(dimensions))) { dimensions } else { :xy }
}
