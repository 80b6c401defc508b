// What a text says. Any text is first taken as a tree of keywords, lists and points, whatever its
// kind. The rules after that say which trees are geometries.

import type_parts { Optional }

import ../geometry { Curve, Geometry, Kind, Piece, Surface }
import ../points { Coordinate, Dimensions, Point, from_numbers }
import ./next_token {
  after_byte, after_word, is_empty_next, keyword_named, label_named, next_byte, next_word,
  number_named,
}

pub spec type Node =
  | point(Point)
  | list(List<Node>)
  | shape(Kind, Dimensions?, Node)  // A keyword, its own label, and what follows them.

// What a text starts with, and the rest of the text.
pub spec data Found { node: Node, rest: [u8] }
pub spec data Items { nodes: List<Node>, rest: [u8] }
pub spec data Header { kind: Kind, label: Dimensions?, rest: [u8] }
pub spec data Numbers { values: List<Coordinate>, rest: [u8] }

// The tree that a whole text spells, if any.
pub spec fn tree_of(text: [u8]) -> Node? {
  found = try node_at(text, none)
  if next_byte(found.rest) is none { found.node } else { none }
}

// `label` is that of the nearest keyword around the text that has one.
pub spec fn node_at(text: [u8], label: Dimensions?) -> Found? {
  decreases (text.size, 0)
  claim if result is some(found) { found.rest.size < text.size }

  if is_empty_next(text) { return Found { node: :list([]), rest: after_word(text) } }
  if next_byte(text) == '(' {
    inside = after_byte(text)
    if next_byte(inside) == ')' { return Found { node: :list([]), rest: after_byte(inside) } }
    items = try items_at(inside, label)
    return Found { node: :list(items.nodes), rest: items.rest }
  }

  if header_at(text) is some(header) {
    body = try node_at(header.rest, header.label else label)
    return Found { node: :shape(header.kind, header.label, body.node), rest: body.rest }
  }

  numbers = try numbers_at(text)
  if numbers.values.size > 4 { return none }
  Found { node: :point(try from_numbers(numbers.values, label)), rest: numbers.rest }
}

// Items with commas between them, and then a closing parenthesis.
pub spec fn items_at(text: [u8], label: Dimensions?) -> Items? {
  decreases (text.size, 1)
  claim if result is some(items) { items.rest.size < text.size and items.nodes.size > 0 }

  first = try node_at(text, label)
  if next_byte(first.rest) == ')' {
    return Items { nodes: [first.node], rest: after_byte(first.rest) }
  }

  if next_byte(first.rest) != ',' { return none }
  others = try items_at(after_byte(first.rest), label)
  Items { nodes: [first.node] + others.nodes, rest: others.rest }
}

pub spec fn header_at(text: [u8]) -> Header? {
  opaque

  claim if result is some(header) { header.rest.size < text.size }

  (kind, joined) = try keyword_named(next_word(text))
  rest = after_word(text)
  if joined is none and label_named(next_word(rest)) is some(label) {
    return Header { kind, label, rest: after_word(rest) }
  }

  Header { kind, label: joined, rest }
}

// One or more numbers, up to the next punctuation.
pub spec fn numbers_at(text: [u8]) -> Numbers? {
  decreases text.size
  claim if result is some(numbers) { numbers.rest.size < text.size and numbers.values.size > 0 }

  first = try number_named(next_word(text))
  rest = after_word(text)
  if ends_numbers(rest) { return Numbers { values: [first], rest } }
  others = try numbers_at(rest)
  Numbers { values: [first] + others.values, rest: others.rest }
}

pub spec fn ends_numbers(text: [u8]) -> Bool { next_byte(text) is none | some(',' | '(' | ')') }

// ## Which geometry a tree describes

pub spec fn is_geometry(node: Node, geometry: Geometry) -> Bool {
  :shape(kind, _, body) = node else return false
  :list(items) = body else return false
  match geometry {
    :point(point) => kind == :point and point.is_described_by(body)
    :line_string(line) => kind == :line_string and line.is_described_by(body)
    :polygon(rings) => kind == :polygon and rings.is_described_by(body)
    :multi_point(points) => kind == :multi_point and points.is_described_by(body)
    :multi_line_string(lines) => kind == :multi_line_string and lines.is_described_by(body)
    :multi_polygon(parts) => kind == :multi_polygon and parts.is_described_by(body)
    :collection(members) => kind == :collection
      and items.size == members.size
      and every index in 0..members.size { is_geometry(items[index], members[index]) }
    :circular_string(arcs) => kind == :circular_string and arcs.is_described_by(body)
    :compound_curve(pieces) => kind == :compound_curve and pieces.is_described_by(body)
    :curve_polygon(rings) => kind == :curve_polygon and rings.is_described_by(body)
    :multi_curve(curves) => kind == :multi_curve and curves.is_described_by(body)
    :multi_surface(parts) => kind == :multi_surface and parts.is_described_by(body)
  }
}

// Whether a tree is nested as its keyword asks, inside so many collections.
pub spec fn is_well_nested(node: Node, nesting: Int) -> Bool {
  :shape(kind, _, body) = node else return false
  :list(items) = body else return false
  match kind {
    :point => Optional<Point>.fits(body, nesting)
    :line_string | :circular_string => List<Point>.fits(body, nesting)
    :polygon | :multi_line_string => List<List<Point>>.fits(body, nesting)
    :multi_point => List<Optional<Point>>.fits(body, nesting)
    :multi_polygon => List<List<List<Point>>>.fits(body, nesting)
    :collection => nesting < 100 and every item in items { is_well_nested(item, nesting + 1) }
    :compound_curve => List<Piece>.fits(body, nesting)
    :curve_polygon | :multi_curve => List<Curve>.fits(body, nesting)
    :multi_surface => List<Surface>.fits(body, nesting)
  }
}

// What the reader puts in a list. It lets one claim cover lists of every kind of item.
pub trait Item {
  // How many pairs of parentheses it has around its points, if it has no keyword.
  spec depth() -> Int
  spec is_described_by(self, node: Node) -> Bool

  // Whether a tree is nested rightly for this type, inside so many collections.
  spec fits(node: Node, nesting: Int) -> Bool
}

pub Point is Item {
  spec fn depth() -> Int { 0 }
  spec fn is_described_by(self, node: Node) -> Bool { node == :point(self) }
  spec fn fits(node: Node, _nesting: Int) -> Bool { node is :point(_) }
}

pub List<T: Item> is Item {
  spec fn depth() -> Int { T.depth() + 1 }

  spec fn is_described_by(self, node: Node) -> Bool {
    node is :list(items)
      and items.size == @size
      and every index in 0..@size { self[index].is_described_by(items[index]) }
  }

  spec fn fits(node: Node, nesting: Int) -> Bool {
    node is :list(items) and every item in items { T.fits(item, nesting) }
  }
}

// A single point, which may be EMPTY. Only a MULTIPOINT's part can go without its parentheses,
// since `is_geometry` asks for a list after a keyword.
pub Optional<T: Item> is Item {
  spec fn depth() -> Int { T.depth() + 1 }

  spec fn is_described_by(self, node: Node) -> Bool {
    point = self else return node == :list([])
    point.is_described_by(if node is :list([only]) { only } else { node })
  }

  spec fn fits(node: Node, nesting: Int) -> Bool {
    node == :list([]) or T.fits(if node is :list([only]) { only } else { node }, nesting)
  }
}

pub Piece is Item {
  spec fn depth() -> Int { 1 }

  spec fn is_described_by(self, node: Node) -> Bool {
    (kind, body) = member(node, :line_string)
    match self {
      :line_string(line) => kind == :line_string and line.is_described_by(body)
      :circular_string(arcs) => kind == :circular_string and arcs.is_described_by(body)
    }
  }

  spec fn fits(node: Node, nesting: Int) -> Bool {
    (kind, body) = member(node, :line_string)
    kind is :line_string | :circular_string and List<Point>.fits(body, nesting)
  }
}

pub Curve is Item {
  spec fn depth() -> Int { 1 }

  spec fn is_described_by(self, node: Node) -> Bool {
    (kind, body) = member(node, :line_string)
    match self {
      :line_string(line) => kind == :line_string and line.is_described_by(body)
      :circular_string(arcs) => kind == :circular_string and arcs.is_described_by(body)
      :compound_curve(pieces) => kind == :compound_curve and pieces.is_described_by(body)
    }
  }

  spec fn fits(node: Node, nesting: Int) -> Bool {
    (kind, body) = member(node, :line_string)
    if kind == :compound_curve {
      List<Piece>.fits(body, nesting)
    } else {
      Piece.fits(node, nesting)
    }
  }
}

pub Surface is Item {
  spec fn depth() -> Int { 2 }

  spec fn is_described_by(self, node: Node) -> Bool {
    (kind, body) = member(node, :polygon)
    match self {
      :polygon(rings) => kind == :polygon and rings.is_described_by(body)
      :curve_polygon(rings) => kind == :curve_polygon and rings.is_described_by(body)
    }
  }

  spec fn fits(node: Node, nesting: Int) -> Bool {
    (kind, body) = member(node, :polygon)
    (kind == :polygon and List<List<Point>>.fits(body, nesting))
      or (kind == :curve_polygon and List<Curve>.fits(body, nesting))
  }
}

// A member's kind, and what follows its keyword. It's of the kind `bare` if it has no keyword.
spec fn member(node: Node, bare: Kind) -> (Kind, Node) {
  if node is :shape(kind, _, body) { (kind, body) } else { (bare, node) }
}

pub Geometry is Item {
  spec fn depth() -> Int { 0 }
  spec fn is_described_by(self, node: Node) -> Bool { is_geometry(node, self) }
  spec fn fits(node: Node, nesting: Int) -> Bool { is_well_nested(node, nesting) }
}

// ## Dimensions

// Any label sets the dimensions, and otherwise the first point does.
pub spec fn dimensions_of(node: Node) -> Dimensions {
  labels_in(node).first() else points_in(node).first()?.dimensions() else :xy
}

pub spec fn labels_in(node: Node) -> List<Dimensions> {
  match node {
    :point(_) => []
    :list(items) => items.flat_map(item => labels_in(item))
    :shape(_, none, body) => labels_in(body)
    :shape(_, some(label), body) => [label] + labels_in(body)
  }
}

pub spec fn points_in(node: Node) -> List<Point> {
  match node {
    :point(point) => [point]
    :list(items) => items.flat_map(item => points_in(item))
    :shape(_, _, body) => points_in(body)
  }
}

// Whether the labels agree with one another, and with any that came before them.
pub spec fn labels_agree(earlier: Dimensions?, labels: [Dimensions]) -> Bool {
  every label in labels { label == (earlier else labels[0]) }
}

// ## Which shape a text means

// Whether a text spells this geometry, valid or not, with these dimensions.
pub spec fn spells(text: [u8], dimensions: Dimensions, geometry: Geometry) -> Bool {
  tree_of(text) is some(tree)
    and is_geometry(tree, geometry)
    and labels_agree(none, labels_in(tree))
    and dimensions == dimensions_of(tree)
}
