// Proves that the text of a shape, with or without its labels, spells that shape.

import ../geometry { Curve, Geometry, Kind, Surface }
import ../points { Coordinate, Dimensions, Point }
import ../rules/grammar {
  Found, Header, Items, Node, Numbers, header_at, is_geometry, items_at, labels_in, node_at,
  numbers_at, points_in, spells,
}
import ../rules/next_token {
  after_byte, after_word, is_empty_next, is_word_byte, keyword_named, label_named, next_byte,
  next_word,
}
import ../rules/printed_numbers {
  listed, point_survives_printing, points_survive_printing, survives_printing,
}
import ../rules/valid_shapes { is_curve, is_surface, is_valid }
import ../rules/written_text {
  Written, dimensions_shown, holds_point, joined, label_for, label_text, number_text, point_text,
  text_of, tree_for, without_labels,
}
import ./labels { only_labels_are_left_out }

pub proof fn text_spells(geometry: Geometry, dimensions: Dimensions) {
  spec tree = tree_for(geometry, label_for(dimensions))

  require is_valid(geometry, dimensions, 0), points_survive_printing(tree)

  claim spells(text_of(tree), dimensions, geometry)

  tree_is_faithful(geometry, label_for(dimensions))
  tree_is_uniform(geometry, dimensions, 0)
  is_uniformly_writable(tree, dimensions, none)
  uniform_dimensions(tree, dimensions)
  node_reads_back(tree, none, [])
}

pub proof fn unlabeled_text_spells(geometry: Geometry, dimensions: Dimensions) {
  spec tree = tree_for(geometry, label_for(dimensions))
  spec shown = dimensions_shown(geometry, dimensions)

  require is_valid(geometry, dimensions, 0), points_survive_printing(tree), shown != :xym

  claim spells(text_of(without_labels(tree)), shown, geometry)
  claim is_valid(geometry, shown, 0)

  only_labels_are_left_out(geometry, label_for(dimensions))
  tree_is_faithful(geometry, none)
  tree_is_uniform(geometry, dimensions, 0)
  uniform_dimensions(tree, dimensions)
  only_points_are_left(tree)
  is_writable_unlabeled(tree, dimensions)
  node_reads_back(without_labels(tree), none, [])
  if not holds_point(tree) { pointless_is_xy(geometry, dimensions, 0) }
}

// ## From a geometry to its tree

// Whether all of a tree's points have these dimensions, and all its keywords are labeled for them.
spec fn is_uniform(node: Node, dimensions: Dimensions) -> Bool {
  match node {
    :point(point) => point.dimensions() == dimensions
    :list(items) => every item in items { is_uniform(item, dimensions) }
    :shape(_, label, body) => label != :xy
      and (label else :xy) == dimensions
      and body is :list(_)
      and is_uniform(body, dimensions)
  }
}

proof fn tree_is_faithful(geometry: Geometry, label: Dimensions?) {
  claim is_geometry(tree_for(geometry, label), geometry)

  if geometry is :collection(members) {
    prove every member in members { is_geometry(tree_for(member, label), member) } by {
      tree_is_faithful(member, label)
    }
  }
}

proof fn tree_is_uniform(geometry: Geometry, dimensions: Dimensions, nesting: Int) {
  require is_valid(geometry, dimensions, nesting)
  claim is_uniform(tree_for(geometry, label_for(dimensions)), dimensions)

  if geometry is :collection(members) {
    prove every member in members {
      is_uniform(tree_for(member, label_for(dimensions)), dimensions)
    } by {
      tree_is_uniform(member, dimensions, nesting + 1)
    }
  }

  if geometry is :curve_polygon(curves) | :multi_curve(curves) {
    curves_are_uniform(curves, dimensions)
  }

  if geometry is :multi_surface(parts) {
    prove every part in parts { is_uniform(part.tree(label_for(dimensions)), dimensions) } by {
      surface_is_uniform(part, dimensions)
    }
  }
}

proof fn surface_is_uniform(surface: Surface, dimensions: Dimensions) {
  require is_surface(surface, dimensions)
  claim is_uniform(surface.tree(label_for(dimensions)), dimensions)

  if surface is :curve_polygon(rings) { curves_are_uniform(rings, dimensions) }
}

proof fn curves_are_uniform(curves: [Curve], dimensions: Dimensions) {
  require every curve in curves { is_curve(curve, dimensions) }
  claim every curve in curves { is_uniform(curve.tree(label_for(dimensions)), dimensions) }
}

proof fn uniform_dimensions(node: Node, dimensions: Dimensions) {
  require is_uniform(node, dimensions)
  claim every label in labels_in(node) { label == dimensions }
  claim every point in points_in(node) { point.dimensions() == dimensions }

  if node is :shape(_, _, body) { uniform_dimensions(body, dimensions) }
  if node is :list(items) {
    prove every item in items {
      labels_in(item).all(label => label == dimensions)
        and points_in(item).all(point => point.dimensions() == dimensions)
    } by {
      uniform_dimensions(item, dimensions)
    }
  }
}

proof fn is_uniformly_writable(node: Node, dimensions: Dimensions, label: Dimensions?) {
  require is_uniform(node, dimensions), points_survive_printing(node)
  require (label else :xy) == dimensions or (node is :shape(_, _, _) and label is none)
  claim is_writable(node, label)

  if node is :shape(_, own, body) { is_uniformly_writable(body, dimensions, own else label) }
  if node is :list(items) {
    prove every item in items { is_writable(item, label) } by {
      is_uniformly_writable(item, dimensions, label)
    }
  }
}

// ## Without labels

proof fn only_points_are_left(node: Node) {
  claim labels_in(without_labels(node)).is_empty()
  claim points_in(without_labels(node)) == points_in(node)
  claim points_in(node).is_empty() == not holds_point(node)

  if node is :shape(_, _, body) { only_points_are_left(body) }
  if node is :list(items) {
    prove every item in items {
      labels_in(without_labels(item)).is_empty()
        and points_in(without_labels(item)) == points_in(item)
        and points_in(item).is_empty() == not holds_point(item)
    } by {
      only_points_are_left(item)
    }
  }
}

proof fn is_writable_unlabeled(node: Node, dimensions: Dimensions) {
  require is_uniform(node, dimensions), points_survive_printing(node)
  require dimensions != :xym or not holds_point(node)
  claim is_writable(without_labels(node), none)

  if node is :shape(_, _, body) { is_writable_unlabeled(body, dimensions) }
  if node is :list(items) {
    prove every item in items { is_writable(without_labels(item), none) } by {
      is_writable_unlabeled(item, dimensions)
    }
  }
}

proof fn pointless_is_xy(geometry: Geometry, dimensions: Dimensions, nesting: Int) {
  require is_valid(geometry, dimensions, nesting),
    not holds_point(tree_for(geometry, label_for(dimensions)))
  claim is_valid(geometry, :xy, nesting)

  if geometry is :collection(members) {
    prove every member in members { is_valid(member, :xy, nesting + 1) } by {
      pointless_is_xy(member, dimensions, nesting + 1)
    }
  }

  if geometry is :curve_polygon(curves) | :multi_curve(curves) {
    prove every curve in curves { is_empty_curve(curve) } by {
      pointless_curve_is_empty(curve, dimensions)
    }
  }

  if geometry is :multi_surface(parts) {
    prove every part in parts { part is :polygon([]) | :curve_polygon([]) } by {
      pointless_surface_is_empty(part, dimensions)
    }
  }
}

spec fn is_empty_curve(curve: Curve) -> Bool {
  curve is :line_string([]) | :circular_string([]) | :compound_curve([])
}

proof fn pointless_curve_is_empty(curve: Curve, dimensions: Dimensions) {
  require is_curve(curve, dimensions), not holds_point(curve.tree(label_for(dimensions)))
  claim is_empty_curve(curve)
}

proof fn pointless_surface_is_empty(surface: Surface, dimensions: Dimensions) {
  require is_surface(surface, dimensions), not holds_point(surface.tree(label_for(dimensions)))
  claim surface is :polygon([]) | :curve_polygon([])

  if surface is :curve_polygon([ring, ..]) { pointless_curve_is_empty(ring, dimensions) }
}

// ## From a tree to its text

// Whether a tree's text would be read rightly under a label.
spec fn is_writable(node: Node, label: Dimensions?) -> Bool {
  match node {
    :point(point) => point_survives_printing(point) and keeps_dimensions_under(point, label)
    :list(items) => every item in items { is_writable(item, label) }
    :shape(_, own, body) => own != :xy and body is :list(_) and is_writable(body, own else label)
  }
}

// Whether a point's numbers would keep their meanings under a label, or under none.
spec fn keeps_dimensions_under(point: Point, label: Dimensions?) -> Bool {
  if label is some(declared) { point.dimensions() == declared } else { point.dimensions() != :xym }
}

// What can follow an item in a standard text.
spec fn ends_item(rest: [u8]) -> Bool { rest.is_empty() or rest[0] is ',' | ')' }

proof fn node_reads_back(node: Node, label: Dimensions?, rest: [u8]) {
  require is_writable(node, label), ends_item(rest)
  decreases (text_of(node).size, 1)
  claim node_at(text_of(node) + rest, label) == Found { node, rest }

  if node is :point(point) { point_reads_back(point, label, rest) }
  if node is :list(items) {
    if items.is_empty() {
      word_is_next("EMPTY", rest)
    } else {
      inside = items_text(items) + ")" + rest
      prove text_of(node) + rest == "(" + inside
      mark_is_next('(', inside)
      items_read_back(items, label, rest)
    }
  }

  if node is :shape(kind, own, body) {
    after = text_of(body) + rest
    prove text_of(node) + rest == kind.keyword.bytes + label_text(own) + " " + after
    list_starts(body, rest)
    header_reads_back(kind, own, after)
    space_is_skipped(after)
    node_reads_back(body, own else label, rest)
    prove node_at(" " + after, own else label) == node_at(after, own else label)
  }
}

spec fn items_text(items: [Node]) -> [u8] { joined(items.map(item => text_of(item))) }

proof fn items_read_back(items: [Node], label: Dimensions?, rest: [u8]) {
  require items.size > 0, every item in items { is_writable(item, label) }
  decreases (items_text(items).size, 2)
  claim items_at(items_text(items) + ")" + rest, label) == Items { nodes: items, rest }

  if items.size == 1 {
    prove items_text(items) == text_of(items[0])
    prove items_text(items) + ")" + rest == text_of(items[0]) + (")" + rest)
    node_reads_back(items[0], label, ")" + rest)
    mark_is_next(')', rest)
  } else {
    others = items_text(items[1..]) + ")" + rest
    joined_from_front(items.map(item => text_of(item)))
    prove items.map(item => text_of(item))[1..] == items[1..].map(item => text_of(item))
    prove items_text(items) == text_of(items[0]) + ", " + items_text(items[1..])
    prove items_text(items) + ")" + rest == text_of(items[0]) + ("," + (" " + others))
    node_reads_back(items[0], label, "," + (" " + others))
    mark_is_next(',', " " + others)
    space_is_skipped(others)
    prove node_at(" " + others, label) == node_at(others, label)
    prove items_at(" " + others, label) == items_at(others, label)
    items_read_back(items[1..], label, rest)
  }
}

proof fn joined_from_front(texts: [List<u8>]) {
  require texts.size > 1
  claim joined(texts) == texts[0] + ", " + joined(texts[1..])

  if texts.size > 2 { joined_from_front(texts[..texts.size - 1]) }
}

// A list isn't taken for a label.
proof fn list_starts(list: Node, rest: [u8]) {
  require list is :list(_), ends_item(rest)
  claim label_named(next_word(text_of(list) + rest)) is none
}

proof fn header_reads_back(kind: Kind, label: Dimensions?, body: [u8]) {
  require label != :xy, label_named(next_word(body)) is none

  spec text = kind.keyword.bytes + label_text(label) + " " + body
  claim header_at(text) == Header { kind, label, rest: " " + body }
  claim not is_empty_next(text) and next_byte(text) != '('

  keyword_is_word(kind)
  word_is_next(kind.keyword.bytes, label_text(label) + " " + body)
  space_is_skipped(body)
  if label is not none {
    name = label_text(label)[1..]
    prove label_named(name) == label
    space_is_skipped(name + (" " + body))
    word_is_next(name, " " + body)
  }
}

proof fn keyword_is_word(kind: Kind) {
  claim is_word(kind.keyword.bytes)
  claim keyword_named(kind.keyword.bytes) == (kind, none)
}

// ## Points

proof fn point_reads_back(point: Point, label: Dimensions?, rest: [u8]) {
  require point_survives_printing(point), keeps_dimensions_under(point, label), ends_item(rest)
  claim node_at(point_text(point) + rest, label) == Found { node: :point(point), rest }

  numbers = [point.x, point.y] + listed(point.z) + listed(point.m)
  prove point_text(point) == numbers_text(numbers) by { cases point.dimensions() }
  numbers_read_back(numbers, rest)
}

spec fn numbers_text(numbers: [Coordinate]) -> [u8] {
  first = numbers.first() else return []
  if numbers.size == 1 {
    number_text(first)
  } else {
    number_text(first) + " " + numbers_text(numbers[1..])
  }
}

proof fn numbers_read_back(numbers: [Coordinate], rest: [u8]) {
  require numbers.size > 0, every number in numbers { survives_printing(number) }, ends_item(rest)
  claim numbers_at(numbers_text(numbers) + rest) == Numbers { values: numbers, rest }

  if numbers.size == 1 {
    word_is_next(number_text(numbers[0]), rest)
    if rest.is_empty() {
      prove next_byte(rest) is none
    } else {
      prove rest == [rest[0]] + rest[1..]
      mark_is_next(rest[0], rest[1..])
    }
  } else {
    others = numbers_text(numbers[1..]) + rest
    prove numbers_text(numbers) + rest == number_text(numbers[0]) + (" " + others)
    word_is_next(number_text(numbers[0]), " " + others)
    space_is_skipped(others)
    numbers_read_back(numbers[1..], rest)
    prove numbers_at(" " + others) == numbers_at(others)
  }
}

// ## Tokens

spec fn is_word(word: [u8]) -> Bool {
  word.size > 0 and every byte in word { is_word_byte(byte) }
}

proof fn word_is_next(word: [u8], rest: [u8]) {
  require is_word(word), rest.is_empty() or not is_word_byte(rest[0])
  claim next_word(word + rest) == word and after_word(word + rest) == rest
}

proof fn mark_is_next(mark: u8, rest: [u8]) {
  require mark is '(' | ',' | ')'
  claim next_byte([mark] + rest) == mark and after_byte([mark] + rest) == rest
  claim next_word([mark] + rest).is_empty()
}

proof fn space_is_skipped(text: [u8]) {
  claim next_byte(" " + text) == next_byte(text) and after_byte(" " + text) == after_byte(text)
  claim next_word(" " + text) == next_word(text) and after_word(" " + text) == after_word(text)
  claim header_at(" " + text) == header_at(text)
}
