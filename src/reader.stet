// Reads text into a geometry, by recursive descent. The rules of a shape are left to `Shape.new`.
// The terms that its claims use are at the end of the file.

import ./errors { Error, Expected, Level }
import ./geometry { Curve, Geometry, Kind, Piece, Polygon, Surface, max_nesting }
import ./points { Coordinate, Dimensions, Point, from_numbers }
import ./rules/grammar {
  Header, Item, Items, Node, Numbers, header_at, items_at, labels_agree, labels_in, node_at,
  numbers_at, points_in,
}
import ./rules/next_token
import ./tokens { Tokens }

// What a text says, before it's been checked.
pub data Draft { dimensions: Dimensions, geometry: Geometry }

type Reader {
  tokens: Tokens,
  declared: Dimensions? = none,  // What the labels so far agree on.
  first_point: Dimensions? = none,
}
  claim every method { @tokens.remaining() <= old @tokens.remaining() }

// What's known about the lists that follow a keyword. The label is the keyword's own, or else that
// of the nearest one around it. A label never spreads sideways, since it would then turn the
// heights of the members after it into measures.
data Scope {
  kind: Kind,
  label: Dimensions?,
  depth: Size = 0,  // How many parentheses have been opened since the keyword.
  nesting: Size,    // How many collections are around the items.
}

fn Scope.inner(self) -> Scope {
  proved require @depth < @kind.depth

  Scope { ..self, depth: @depth + 1 }
}

pub fn read_draft(text: Str) -> Draft fails Error {
  claim terminates
  claim never panics except ["deep recursion"]
  claim if grammar.tree_of(text) is some(tree)
      and grammar.is_well_nested(tree, 0)
      and labels_agree(none, labels_in(tree)) {
    succeeds
  }

  claim if succeeds { grammar.spells(text, result.dimensions, result.geometry) }

  var reader = Reader { tokens: Tokens.new(text) }
  geometry = reader.geometry(none, 0)
  if reader.tokens.peek() is not none { fail reader.tokens.unexpected(:end) }
  Draft { dimensions: reader.declared else reader.first_point else :xy, geometry }
}

// `nesting` is the number of collections around this geometry.
fn Reader.geometry(edit self, outer_label: Dimensions?, nesting: Size) -> Geometry fails Error {
  decreases 2 * (max_nesting - nesting)  // `list` takes the odd numbers in between.
  claim if (old self).is_at<Geometry>(outer_label, nesting) { succeeds }
  claim if succeeds { @has_read(old self, outer_label, result) }

  start = @tokens
  scope = @enter(outer_label, nesting)
  match scope.kind {
    :point => :point(@lone_point(scope))
    :line_string => :line_string(@points(scope))
    :polygon => :polygon(@polygon(scope))
    :multi_point =>
      :multi_point(@list(scope, :part, (edit reader, inner) => reader.multi_point_part(inner)))
    :multi_line_string =>
      :multi_line_string(@list(scope, :part, (edit reader, inner) => reader.points(inner)))
    :multi_polygon =>
      :multi_polygon(@list(scope, :part, (edit reader, inner) => reader.polygon(inner)))
    :collection => {
      if nesting >= max_nesting { fail start.error(:too_many_collections) }
      inside = Scope { ..scope, nesting: nesting + 1 }
      :collection(
        @list(inside, :part, (edit reader, inner) => reader.geometry(inner.label, inner.nesting))
      )
    }
    :circular_string => :circular_string(@points(scope))
    :compound_curve => :compound_curve(@pieces(scope))
    :curve_polygon => :curve_polygon(@curve_polygon(scope))
    :multi_curve =>
      :multi_curve(@list(scope, :part, (edit reader, inner) => reader.curve(inner, :curve_part)))
    :multi_surface =>
      :multi_surface(@list(scope, :part, (edit reader, inner) => reader.surface(inner)))
  }
}

// Reads a keyword, and returns the scope of the lists after it.
fn Reader.enter(edit self, outer_label: Dimensions?, nesting: Size) -> Scope fails Error {
  (kind, label) = @header()
  Scope { kind, label: label else outer_label, nesting }
}

// Reads a keyword and any label, which may be joined to it, as in POINTM.
fn Reader.header(edit self) -> (Kind, Dimensions?) fails Error {
  claim if header_at(old @rest()) is some(header)
      and (header.label is none or old @declared is none or header.label == old @declared) {
    succeeds
  }

  claim if succeeds {
    header_at(old @rest()) == Header { kind: result.0, label: result.1, rest: @rest() }
      and @has_noted(old self, if result.1 is some(label) { [label] } else { [] }, [])
  }

  start = @tokens
  (kind, joined) = split_keyword(@tokens.peek_word()) else fail @tokens.unexpected(:keyword)
  @tokens.skip_word()
  label = joined else @label() else return (kind, none)
  if @declared is some(earlier) and earlier != label {
    fail start.error(:mixed_dimensions(earlier, label))
  }

  @declared = label
  (kind, label)
}

fn next_kind(tokens: Tokens) -> Kind? { split_keyword(tokens.peek_word()).map(((kind, _)) => kind) }

fn split_keyword(word: Str) -> (Kind, Dimensions?)? {
  claim result == next_token.keyword_named(word)

  upper = word.upper_ascii()
  for kind in Kind.all {
    suffix = upper.strip_prefix(kind.keyword) else continue
    if suffix.is_empty() { return (kind, none) }
    return (kind, try label_named(suffix))
  }

  none
}

fn Reader.label(edit self) -> Dimensions? {
  label = try label_named(@tokens.peek_word())
  @tokens.skip_word()
  label
}

fn label_named(word: Str) -> Dimensions? {
  claim result == next_token.label_named(word)

  if word.is_empty() { return none }
  Dimensions.all.first_where(dimensions => word.equals_no_case_ascii(dimensions.label))
}

fn Reader.surface(edit self, scope: Scope) -> Surface fails Error {
  proved require scope.has_room_for<Surface>()
  claim @reads_rightly(old self, scope, if succeeds { some(result) } else { none })

  match next_kind(@tokens) {
    none if is_at_bare_member(@tokens) => :polygon(@polygon(scope))
    some(:polygon) => :polygon(@polygon(@enter(scope.label, scope.nesting)))
    some(:curve_polygon) => :curve_polygon(@curve_polygon(@enter(scope.label, scope.nesting)))
    else => fail @tokens.unexpected(:surface_part)
  }
}

fn Reader.curve_polygon(edit self, scope: Scope) -> List<Curve> fails Error {
  proved require scope.has_room_for<List<Curve>>()
  claim @reads_rightly(old self, scope, if succeeds { some(result) } else { none })

  @list(scope, :ring, (edit reader, inner) => reader.curve(inner, :curve_ring))
}

fn Reader.curve(edit self, scope: Scope, expected: Expected) -> Curve fails Error {
  proved require scope.has_room_for<Curve>()
  claim @reads_rightly(old self, scope, if succeeds { some(result) } else { none })

  match next_kind(@tokens) {
    none if is_at_bare_member(@tokens) => :line_string(@points(scope))
    some(:line_string) => :line_string(@points(@enter(scope.label, scope.nesting)))
    some(:circular_string) => :circular_string(@points(@enter(scope.label, scope.nesting)))
    some(:compound_curve) => :compound_curve(@pieces(@enter(scope.label, scope.nesting)))
    else => fail @tokens.unexpected(expected)
  }
}

fn Reader.pieces(edit self, scope: Scope) -> List<Piece> fails Error {
  proved require scope.has_room_for<List<Piece>>()
  claim @reads_rightly(old self, scope, if succeeds { some(result) } else { none })

  @list(scope, :piece, (edit reader, inner) => reader.piece(inner))
}

fn Reader.piece(edit self, scope: Scope) -> Piece fails Error {
  proved require scope.has_room_for<Piece>()
  claim @reads_rightly(old self, scope, if succeeds { some(result) } else { none })

  match next_kind(@tokens) {
    none if is_at_bare_member(@tokens) => :line_string(@points(scope))
    some(:line_string) => :line_string(@points(@enter(scope.label, scope.nesting)))
    some(:circular_string) => :circular_string(@points(@enter(scope.label, scope.nesting)))
    else => fail @tokens.unexpected(:piece)
  }
}

fn Reader.polygon(edit self, scope: Scope) -> Polygon fails Error {
  proved require scope.has_room_for<Polygon>()
  claim @reads_rightly(old self, scope, if succeeds { some(result) } else { none })

  @list(scope, :ring, (edit reader, inner) => reader.points(inner))
}

fn Reader.points(edit self, scope: Scope) -> List<Point> fails Error {
  proved require scope.has_room_for<List<Point>>()
  claim @reads_rightly(old self, scope, if succeeds { some(result) } else { none })

  @list(scope, :point, (edit reader, inner) => reader.point(inner))
}

// The standard puts each part in parentheses, but many programs leave them out.
fn Reader.multi_point_part(edit self, scope: Scope) -> Point? fails Error {
  proved require scope.has_room_for<Point?>()
  claim @reads_rightly(old self, scope, if succeeds { some(result) } else { none })

  if is_at_list(@tokens) { return @lone_point(scope) }
  @point(scope) catch error { fail error.inside(:point, 0) }
}

fn Reader.lone_point(edit self, scope: Scope) -> Point? fails Error {
  proved require scope.has_room_for<Point?>()

  // Unlike a MULTIPOINT's part, this can't be a bare point.
  claim if succeeds {
    @has_read<Point?>(old self, scope.label, result)
      and node_at(old @rest(), scope.label)?.node is some(:list(_))
  } else {
    not (old self).is_at<Point?>(scope.label, scope.nesting)
      or (old self).is_at<Point>(scope.label, scope.nesting)
  }

  if not @open_list(scope) { return none }
  point = @point(scope.inner()) catch error { fail error.inside(:point, 0) }
  if is_at_another_point(@tokens) { fail @tokens.error(:extra_point).inside(:point, 1) }
  if not @tokens.eat(")") { fail @tokens.unexpected(:closing).inside(:point, 0) }
  point
}

fn Reader.point(edit self, scope: Scope) -> Point fails Error {
  proved require scope.depth <= scope.kind.depth  // It's less for a MULTIPOINT's bare part.
  claim @reads_rightly(old self, scope, if succeeds { some(result) } else { none })

  if @tokens.peek() == '(' { fail too_deep(@tokens, scope) }
  if not @tokens.may_be_at_number() { reject_keyword(@tokens, scope) }

  start = @tokens
  var numbers: List<Coordinate> = [@tokens.coordinate()]
  while @tokens.peek() is some(next) and next is not ',' | ')' | '(' {
    decreases @tokens.remaining()
    invariant numbers_at(old @rest())
      == if grammar.ends_numbers(@rest()) {
        some(Numbers { values: numbers, rest: @rest() })
      } else if numbers_at(@rest()) is some(others) {
        some(Numbers { values: numbers + others.values, rest: others.rest })
      } else {
        none
      }

    numbers.push(@tokens.coordinate())
  }

  point = from_numbers(numbers, scope.label)
    else fail start.error(:wrong_count(numbers.size, scope.label))
  if @first_point is none { @first_point = point.dimensions() }
  point
}

// Reads EMPTY, or items in parentheses. An error in an item gets that item's number.
inline fn Reader.list<T: Owned + Item>(
  edit self,
  scope: Scope,
  level: Level,
  read_item: fn(edit Reader, Scope) -> T fails Error,
) -> List<T> fails Error {
  proved require scope.has_room_for<List<T>>()
  decreases 2 * (max_nesting - scope.nesting) + 1
  claim @reads_rightly(old self, scope, if succeeds { some(result) } else { none })

  var items = List<T>()
  if not @open_list(scope) { return items }
  spec first = @rest()
  spec var nodes: List<Node> = []
  loop {
    decreases @tokens.remaining()
    invariant nodes.size == items.size
    invariant @has_noted(
      old self,
      nodes.flat_map(node => labels_in(node)),
      nodes.flat_map(node => points_in(node)),
    )
    invariant every index in 0..items.size { items[index].is_described_by(nodes[index]) }
    invariant items_at(first, scope.label) == items_at(@rest(), scope.label)
      .map(others => Items { ..others, nodes: nodes + others.nodes })

    spec nodes = nodes
      + if node_at(@rest(), scope.label) is some(found) { [found.node] } else { [] }
    index = items.size
    items.push(read_item(edit self, scope.inner()) catch error { fail error.inside(level, index) })
    if @tokens.eat(")") { return items }
    if not @tokens.eat(",") { fail @tokens.unexpected(:separator).inside(level, index) }
  }
}

// Reads the start of a list, and returns whether items follow. Some databases write () for EMPTY.
fn Reader.open_list(edit self, scope: Scope) -> Bool fails Error {
  if @tokens.eat("(") { return not @tokens.eat(")") }
  if @tokens.eat_keyword("EMPTY") { return false }
  if @tokens.is_at_number() { fail @tokens.error(:wrong_depth(scope.kind, scope.depth)) }
  reject_keyword(@tokens, scope)
  fail @tokens.unexpected(:opening)
}

inline fn is_at_list(tokens: Tokens) -> Bool {
  tokens.peek() == '(' or tokens.peek_word().equals_no_case_ascii("EMPTY")
}

// A number counts too, so that the parentheses that it lacks are explained.
fn is_at_bare_member(tokens: Tokens) -> Bool { is_at_list(tokens) or tokens.is_at_number() }

// A comma with no number after it is a stray one, or follows a parenthesis that was left out.
fn is_at_another_point(tokens: Tokens) -> Bool {
  var ahead = tokens
  ahead.eat(",") and ahead.is_at_number()
}

// Counts the parentheses that open where a point should be.
fn too_deep(tokens: Tokens, scope: Scope) -> Error {
  proved require scope.depth <= scope.kind.depth

  var ahead = tokens, depth = scope.depth
  while ahead.eat("(") {
    invariant depth + ahead.remaining() <= scope.depth + tokens.remaining()

    depth += 1
  }

  tokens.error(:wrong_depth(scope.kind, depth))
}

// Fails if a keyword comes where a list or a point should be, with one of two errors:
// - If the kind has keywords inside it, this one is too deep, as in MULTICURVE ((LINESTRING ())).
// - Any other kind can't have one at all, as in MULTIPOINT (POINT (1 2)).
// With no parenthesis open, the keyword isn't inside the shape, and the caller explains it.
fn reject_keyword(tokens: Tokens, scope: Scope) fails Error {
  if scope.depth == 0 or next_kind(tokens) is none { return }
  if scope.kind.has_keywords_inside() {
    fail tokens.error(:wrong_keyword_depth(scope.kind, scope.depth))
  }

  fail tokens.error(:misplaced_keyword(scope.kind))
}

// ## Terms for the claims

// What a method that reads an item has to do. If it returns one, it has read just that item. It may
// only fail, which is none here, if no such item comes next.
spec fn Reader.reads_rightly<T: Item>(self, before: Reader, scope: Scope, returned: T?) -> Bool {
  match returned {
    some(item) => @has_read(before, scope.label, item)
    none => not before.is_at<T>(scope.label, scope.nesting)
  }
}

// Whether this item came next in `before`, and this is what `before` becomes by reading it.
spec fn Reader.has_read<T: Item>(self, before: Reader, label: Dimensions?, item: T) -> Bool {
  node_at(before.rest(), label) is some(found)
    and item.is_described_by(found.node)
    and @rest() == found.rest
    and @has_noted(before, labels_in(found.node), points_in(found.node))
}

// Whether an item of this type comes next, with no label that disagrees.
spec fn Reader.is_at<T: Item>(self, label: Dimensions?, nesting: Int) -> Bool {
  node_at(@rest(), label) is some(found)
    and T.fits(found.node, nesting)
    and labels_agree(@declared, labels_in(found.node))
}

// Whether this is what `before` knows of the dimensions, once it has seen these labels and points.
spec fn Reader.has_noted(self, before: Reader, labels: [Dimensions], points: [Point]) -> Bool {
  labels_agree(before.declared, labels)
    and @declared == (before.declared else labels.first())
    and @first_point == (before.first_point else points.first()?.dimensions())
}

spec fn Reader.rest(self) -> [u8] { @tokens.rest() }

// Whether the parentheses that are open and an item's own add up to what the keyword needs. An
// error about nesting quotes `Kind.depth`, and this keeps that in step with what's really read. It
// also keeps `depth` from overflowing.
spec fn Scope.has_room_for<T: Item>(self) -> Bool { @depth + T.depth() == @kind.depth }
