// Reads text into a geometry, by recursive descent. The rules of a shape are left to `Shape.new`.

import ./errors { Error, Level }
import ./geometry { Geometry, Kind, Polygon }
import ./points { Coordinate, Dimensions, Point, from_numbers }
import ./tokens { Tokens }

// What a text says, before it's been checked.
pub data Draft { dimensions: Dimensions, geometry: Geometry }

type Reader { tokens: Tokens, first_point: Dimensions? = none }

// What the keyword said about the lists that follow it.
data Scope { kind: Kind, label: Dimensions? }

pub fn read_draft(text: Str) -> Draft fails Error {
  var reader = Reader { tokens: Tokens.new(text) }
  scope = reader.header()
  geometry = reader.body(scope)
  if reader.tokens.peek() is not none { fail reader.tokens.unexpected(:end) }
  Draft { dimensions: scope.label else reader.first_point else :xy, geometry }
}

// Reads a keyword and any label, which may be joined to it, as in POINTM.
fn Reader.header(edit self) -> Scope fails Error {
  (kind, joined) = split_keyword(@tokens.peek_word()) else fail @tokens.unexpected(:keyword)
  @tokens.skip_word()
  Scope { kind, label: joined else @label() }
}

fn split_keyword(word: Str) -> (Kind, Dimensions?)? {
  upper = word.upper_ascii()
  for kind in Kind.all {
    suffix = upper.strip_prefix(kind.keyword) else continue
    if suffix.is_empty() { return (kind, none) }
    return (kind, try label_named(suffix))
  }

  none
}

fn Reader.label(edit self) -> Dimensions? {
  label = try label_named(@tokens.peek_word())
  @tokens.skip_word()
  label
}

fn label_named(word: Str) -> Dimensions? {
  if word.is_empty() { return none }
  Dimensions.all.first_where(dimensions => word.equals_no_case_ascii(dimensions.label))
}

fn Reader.body(edit self, scope: Scope) -> Geometry fails Error {
  match scope.kind {
    :point => :point(@lone_point(scope))
    :line_string => :line_string(@points(scope))
    :polygon => :polygon(@polygon(scope))
    :multi_point => :multi_point(@list(:part, (edit reader) => reader.multi_point_part(scope)))
    :multi_line_string => :multi_line_string(@list(:part, (edit reader) => reader.points(scope)))
    :multi_polygon => :multi_polygon(@list(:part, (edit reader) => reader.polygon(scope)))
    :collection => fail @tokens.unexpected(:keyword)
  }
}

fn Reader.polygon(edit self, scope: Scope) -> Polygon fails Error {
  @list(:ring, (edit reader) => reader.points(scope))
}

fn Reader.points(edit self, scope: Scope) -> List<Point> fails Error {
  @list(:point, (edit reader) => reader.point(scope))
}

// The standard puts each part in parentheses, but many programs leave them out.
fn Reader.multi_point_part(edit self, scope: Scope) -> Point? fails Error {
  if @tokens.peek() == '(' or @tokens.peek_word().equals_no_case_ascii("EMPTY") {
    return @lone_point(scope)
  }

  @point(scope) catch error { fail error.inside(:point, 0) }
}

fn Reader.lone_point(edit self, scope: Scope) -> Point? fails Error {
  if not @open_list() { return none }
  point = @point(scope) catch error { fail error.inside(:point, 0) }
  if @tokens.peek() == ',' { fail @tokens.error(:extra_point).inside(:point, 1) }
  if not @tokens.eat(")") { fail @tokens.unexpected(:closing).inside(:point, 0) }
  point
}

fn Reader.point(edit self, scope: Scope) -> Point fails Error {
  start = @tokens
  var numbers: List<Coordinate> = [@tokens.coordinate()]
  while @tokens.peek() is some(next) and next is not ',' | ')' | '(' {
    numbers.push(@tokens.coordinate())
  }

  point = from_numbers(numbers, scope.label)
    else fail start.error(:wrong_count(numbers.size, scope.label))
  if @first_point is none { @first_point = point.dimensions() }
  point
}

// Reads EMPTY, or items in parentheses. An error in an item gets that item's number.
inline fn Reader.list<T: Owned>(
  edit self,
  level: Level,
  read_item: fn(edit Reader) -> T fails Error,
) -> List<T> fails Error {
  var items = List<T>()
  if not @open_list() { return items }
  loop {
    index = items.size
    items.push(read_item(edit self) catch error { fail error.inside(level, index) })
    if @tokens.eat(")") { return items }
    if not @tokens.eat(",") { fail @tokens.unexpected(:separator).inside(level, index) }
  }
}

// Reads the start of a list, and returns whether items follow. Some databases write () for EMPTY.
fn Reader.open_list(edit self) -> Bool fails Error {
  if @tokens.eat("(") { return not @tokens.eat(")") }
  if @tokens.eat_keyword("EMPTY") { return false }
  fail @tokens.unexpected(:opening)
}
