// Reads text into a geometry, by recursive descent. The rules of a shape are left to `Shape.new`.

import ./errors { Error, Level }
import ./geometry { Geometry, Kind, Polygon, max_nesting }
import ./points { Coordinate, Dimensions, Point, from_numbers }
import ./tokens { Tokens }

// What a text says, before it's been checked.
pub data Draft { dimensions: Dimensions, geometry: Geometry }

type Reader {
  tokens: Tokens,
  declared: Dimensions? = none,  // What the labels so far agree on.
  first_point: Dimensions? = none,
}

// What's known about the lists that follow a keyword. The label is the keyword's own, or else that
// of a collection around it. A label never spreads sideways, since it would then turn the heights
// of the members after it into measures.
data Scope { kind: Kind, label: Dimensions? }

pub fn read_draft(text: Str) -> Draft fails Error {
  var reader = Reader { tokens: Tokens.new(text) }
  geometry = reader.geometry(none, 0)
  if reader.tokens.peek() is not none { fail reader.tokens.unexpected(:end) }
  Draft { dimensions: reader.declared else reader.first_point else :xy, geometry }
}

// `nesting` is the number of collections around this geometry.
fn Reader.geometry(edit self, outer_label: Dimensions?, nesting: Size) -> Geometry fails Error {
  start = @tokens
  (kind, label) = @header()
  scope = Scope { kind, label: label else outer_label }
  match kind {
    :point => :point(@lone_point(scope))
    :line_string => :line_string(@points(scope))
    :polygon => :polygon(@polygon(scope))
    :multi_point => :multi_point(@list(:part, (edit reader) => reader.multi_point_part(scope)))
    :multi_line_string => :multi_line_string(@list(:part, (edit reader) => reader.points(scope)))
    :multi_polygon => :multi_polygon(@list(:part, (edit reader) => reader.polygon(scope)))
    :collection => {
      if nesting >= max_nesting { fail start.error(:too_many_collections) }
      :collection(@list(:part, (edit reader) => reader.geometry(scope.label, nesting + 1)))
    }
  }
}

// Reads a keyword and any label, which may be joined to it, as in POINTM.
fn Reader.header(edit self) -> (Kind, Dimensions?) fails Error {
  start = @tokens
  (kind, joined) = split_keyword(@tokens.peek_word()) else fail @tokens.unexpected(:keyword)
  @tokens.skip_word()
  label = joined else @label() else return (kind, none)
  if @declared is some(earlier) and earlier != label {
    fail start.error(:mixed_dimensions(earlier, label))
  }

  @declared = label
  (kind, label)
}

fn split_keyword(word: Str) -> (Kind, Dimensions?)? {
  upper = word.upper_ascii()
  for kind in Kind.all {
    suffix = upper.strip_prefix(kind.keyword) else continue
    if suffix.is_empty() { return (kind, none) }
    return (kind, try label_named(suffix))
  }

  none
}

fn Reader.label(edit self) -> Dimensions? {
  label = try label_named(@tokens.peek_word())
  @tokens.skip_word()
  label
}

fn label_named(word: Str) -> Dimensions? {
  if word.is_empty() { return none }
  Dimensions.all.first_where(dimensions => word.equals_no_case_ascii(dimensions.label))
}

fn Reader.polygon(edit self, scope: Scope) -> Polygon fails Error {
  @list(:ring, (edit reader) => reader.points(scope))
}

fn Reader.points(edit self, scope: Scope) -> List<Point> fails Error {
  @list(:point, (edit reader) => reader.point(scope))
}

// The standard puts each part in parentheses, but many programs leave them out.
fn Reader.multi_point_part(edit self, scope: Scope) -> Point? fails Error {
  if @tokens.peek() == '(' or @tokens.peek_word().equals_no_case_ascii("EMPTY") {
    return @lone_point(scope)
  }

  @point(scope) catch error { fail error.inside(:point, 0) }
}

fn Reader.lone_point(edit self, scope: Scope) -> Point? fails Error {
  if not @open_list() { return none }
  point = @point(scope) catch error { fail error.inside(:point, 0) }
  if @tokens.peek() == ',' { fail @tokens.error(:extra_point).inside(:point, 1) }
  if not @tokens.eat(")") { fail @tokens.unexpected(:closing).inside(:point, 0) }
  point
}

fn Reader.point(edit self, scope: Scope) -> Point fails Error {
  start = @tokens
  var numbers: List<Coordinate> = [@tokens.coordinate()]
  while @tokens.peek() is some(next) and next is not ',' | ')' | '(' {
    numbers.push(@tokens.coordinate())
  }

  point = from_numbers(numbers, scope.label)
    else fail start.error(:wrong_count(numbers.size, scope.label))
  if @first_point is none { @first_point = point.dimensions() }
  point
}

// Reads EMPTY, or items in parentheses. An error in an item gets that item's number.
inline fn Reader.list<T: Owned>(
  edit self,
  level: Level,
  read_item: fn(edit Reader) -> T fails Error,
) -> List<T> fails Error {
  var items = List<T>()
  if not @open_list() { return items }
  loop {
    index = items.size
    items.push(read_item(edit self) catch error { fail error.inside(level, index) })
    if @tokens.eat(")") { return items }
    if not @tokens.eat(",") { fail @tokens.unexpected(:separator).inside(level, index) }
  }
}

// Reads the start of a list, and returns whether items follow. Some databases write () for EMPTY.
fn Reader.open_list(edit self) -> Bool fails Error {
  if @tokens.eat("(") { return not @tokens.eat(")") }
  if @tokens.eat_keyword("EMPTY") { return false }
  fail @tokens.unexpected(:opening)
}
