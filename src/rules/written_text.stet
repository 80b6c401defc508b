// What `write` has to write: a geometry's tree, and that tree's standard text.

import type_parts { Optional }

import ../geometry { Curve, Geometry, Piece, Surface }
import ../points { Coordinate, Dimensions, Point }
import ./grammar { Node }

// Every keyword is labeled, unless the shape is XY.
spec fn label_for(dimensions: Dimensions) -> Dimensions? {
  if dimensions == :xy { none } else { dimensions }
}

// `dimensions` only decides the labels. Each point has all its own numbers.
pub spec fn tree_for(geometry: Geometry, dimensions: Dimensions) -> Node {
  label = label_for(dimensions)
  match geometry {
    :point(point) => :shape(:point, label, Written.tree(point, dimensions))
    :line_string(line) => :shape(:line_string, label, line.tree(dimensions))
    :polygon(rings) => :shape(:polygon, label, rings.tree(dimensions))
    :multi_point(points) => :shape(:multi_point, label, points.tree(dimensions))
    :multi_line_string(lines) => :shape(:multi_line_string, label, lines.tree(dimensions))
    :multi_polygon(parts) => :shape(:multi_polygon, label, parts.tree(dimensions))
    :collection(members) =>
      :shape(:collection, label, :list(members.map(member => tree_for(member, dimensions))))
    :circular_string(arcs) => :shape(:circular_string, label, arcs.tree(dimensions))
    :compound_curve(pieces) => :shape(:compound_curve, label, pieces.tree(dimensions))
    :curve_polygon(rings) => :shape(:curve_polygon, label, rings.tree(dimensions))
    :multi_curve(curves) => :shape(:multi_curve, label, curves.tree(dimensions))
    :multi_surface(parts) => :shape(:multi_surface, label, parts.tree(dimensions))
  }
}

// What the writer puts in a list.
pub trait Written {
  spec tree(self, dimensions: Dimensions) -> Node
}

pub Point is Written {
  spec fn tree(self, _dimensions: Dimensions) -> Node { :point(self) }
}

pub List<T: Written> is Written {
  spec fn tree(self, dimensions: Dimensions) -> Node { :list(@map(item => item.tree(dimensions))) }
}

pub Optional<T: Written> is Written {
  spec fn tree(self, dimensions: Dimensions) -> Node {
    if self is some(item) { :list([item.tree(dimensions)]) } else { :list([]) }
  }
}

// Outside a collection, a member that's a line or a polygon has no keyword.
pub Piece is Written {
  spec fn tree(self, dimensions: Dimensions) -> Node {
    match self {
      :line_string(line) => line.tree(dimensions)
      :circular_string(arcs) =>
        :shape(:circular_string, label_for(dimensions), arcs.tree(dimensions))
    }
  }
}

pub Curve is Written {
  spec fn tree(self, dimensions: Dimensions) -> Node {
    label = label_for(dimensions)
    match self {
      :line_string(line) => line.tree(dimensions)
      :circular_string(arcs) => :shape(:circular_string, label, arcs.tree(dimensions))
      :compound_curve(pieces) => :shape(:compound_curve, label, pieces.tree(dimensions))
    }
  }
}

pub Surface is Written {
  spec fn tree(self, dimensions: Dimensions) -> Node {
    match self {
      :polygon(rings) => rings.tree(dimensions)
      :curve_polygon(rings) => :shape(:curve_polygon, label_for(dimensions), rings.tree(dimensions))
    }
  }
}

pub Geometry is Written {
  spec fn tree(self, dimensions: Dimensions) -> Node { tree_for(self, dimensions) }
}

pub spec fn text_of(node: Node) -> [u8] {
  match node {
    :point(point) => point_text(point)
    :list(items) => list_text(items.map(item => text_of(item)))
    :shape(kind, label, body) => kind.keyword.bytes + label_text(label) + " " + text_of(body)
  }
}

pub spec fn label_text(label: Dimensions?) -> [u8] {
  match label {
    none | some(:xy) => ""
    some(:xyz) => " Z"
    some(:xym) => " M"
    some(:xyzm) => " ZM"
  }
}

pub spec fn list_text(items: [List<u8>]) -> [u8] {
  if items.is_empty() { "EMPTY" } else { "(" + joined(items) + ")" }
}

pub spec fn joined(items: [List<u8>]) -> [u8] {
  last = items.last() else return []
  if items.size == 1 { last } else { joined(items[..items.size - 1]) + ", " + last }
}

pub spec fn point_text(point: Point) -> [u8] {
  number_text(point.x)
    + " "
    + number_text(point.y)
    + optional_text(point.z)
    + optional_text(point.m)
}

spec fn optional_text(number: Coordinate?) -> [u8] {
  if number is some(present) { " " + number_text(present) } else { "" }
}

// How a number is written is up to std's decimals.
pub spec fn number_text(number: Coordinate) -> [u8] {
  opaque

  "{number}"
}

// ## Without labels

// The same tree, with no label on any keyword.
pub spec fn without_labels(node: Node) -> Node {
  match node {
    :point(_) => node
    :list(items) => :list(items.map(item => without_labels(item)))
    :shape(kind, _, body) => :shape(kind, none, without_labels(body))
  }
}

pub spec fn holds_point(node: Node) -> Bool {
  match node {
    :point(_) => true
    :list(items) => items.any(item => holds_point(item))
    :shape(_, _, body) => holds_point(body)
  }
}

// Without labels, only the points can show a shape's dimensions.
pub spec fn dimensions_shown(geometry: Geometry, dimensions: Dimensions) -> Dimensions {
  if holds_point(tree_for(geometry, dimensions)) { dimensions } else { :xy }
}
