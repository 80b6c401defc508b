// Tests the reader on text that `write` would never produce. A speller writes a generated shape in
// any of the ways that are allowed, and notes the place of each token. It shares no code with the
// package's reader or writer.

import sim { Sim, one_of }
import wkt { Curve, Dimensions, Error, Geometry, Piece, Place, Point, Repair, Shape }

import ./helpers { has_keywords_inside, refusal }
import ./sketches { Sketch, geometry_of }

// A whole point is one token. `place` is what an error at the token should name.
data Token {
  text: Text,
  place: Place,
  is_point: Bool = false,
  is_bare_part: Bool = false,  // A MULTIPOINT's point that has no parentheses of its own.
}

type Speller {
  dimensions: Dimensions,
  leaves_rings_open: Bool = false,
  tokens: List<Token> = [],
  has_label: Bool = false,
  repairs: List<Repair> = [],   // One for each ring that was left open.
  open_ends: List<Place> = [],  // The last point of each of those.
}

fn toss() -> Bool { Sim.below(2) == 1 }

fn any_case(word: Str) -> Text {
  if toss() { word.lower_ascii() } else { word }
}

fn part_of(place: Place, index: Size) -> Place { Place { parts: place.parts + [index + 1] } }

fn Speller.put(edit self, text: Str, place: Place) { @tokens.push(Token { text, place }) }

fn Speller.geometry(edit self, geometry: Geometry, place: Place, is_under_label: Bool) {
  // Only a measure without a height can't be inferred, and members can carry their own labels.
  needs_label =
    @dimensions == :xym and not is_under_label and not has_keywords_inside(geometry.kind())
  is_labeled = @dimensions != :xy and (needs_label or toss())
  label = if is_labeled { one_of(["", " "]) + any_case(@dimensions.label) } else { "" }
  @has_label = @has_label or is_labeled
  @put(any_case(geometry.kind().keyword) + label + " ", place)

  match geometry {
    :point(point) => @lone_point(point, place, place)
    :line_string(line) => @points(line, place)
    :polygon(rings) => @polygon(rings, place)
    :multi_point(parts) => @parts(parts.size, place, (edit speller, index, part) => {
      // A part that doesn't start with a parenthesis or EMPTY is taken for a bare point.
      bare = Place { ..part, point: 1 }
      if parts[index] is some(point) and toss() {
        speller.point(point, bare)
        speller.tokens[speller.tokens.size - 1].is_bare_part = true
      } else {
        speller.lone_point(parts[index], part, bare)
      }
    })
    :multi_line_string(lines) =>
      @parts(lines.size, place, (edit speller, index, part) => speller.points(lines[index], part))
    :multi_polygon(parts) =>
      @parts(parts.size, place, (edit speller, index, part) => speller.polygon(parts[index], part))
    :collection(members) => @parts(members.size, place, (edit speller, index, part) => {
      speller.geometry(members[index], part, is_under_label or is_labeled)
    })
    :circular_string(arcs) => @points(arcs, place)
    :compound_curve(pieces) => @pieces(pieces, place, is_under_label or is_labeled)
    :curve_polygon(rings) => @curve_polygon(rings, place, is_under_label or is_labeled)
    :multi_curve(curves) => @parts(curves.size, place, (edit speller, index, part) => {
      speller.member(as_geometry(curves[index]), part, is_under_label or is_labeled)
    })
    :multi_surface(parts) => @parts(parts.size, place, (edit speller, index, part) => {
      member: Geometry = match parts[index] {
        :polygon(rings) => :polygon(rings)
        :curve_polygon(rings) => :curve_polygon(rings)
      }

      speller.member(member, part, is_under_label or is_labeled)
    })
  }
}

fn as_geometry(curve: Curve) -> Geometry {
  match curve {
    :line_string(line) => :line_string(line)
    :circular_string(arcs) => :circular_string(arcs)
    :compound_curve(pieces) => :compound_curve(pieces)
  }
}

// A line or a polygon can go without its keyword, unless it needs a label.
fn Speller.member(edit self, member: Geometry, place: Place, is_under_label: Bool) {
  is_bare = (@dimensions != :xym or is_under_label) and toss()
  match member {
    :line_string(line) if is_bare => @points(line, place)
    :polygon(rings) if is_bare => @polygon(rings, place)
    else => @geometry(member, place, is_under_label)
  }
}

fn Speller.curve_polygon(edit self, rings: [Curve], place: Place, is_under_label: Bool) {
  places = List.filled_by(rings.size, index => Place { ..place, ring: index + 1 })
  @list(places, place, (edit speller, index, ring) => {
    spelled = speller.maybe_opened(rings[index], ring)
    speller.member(as_geometry(spelled), ring, is_under_label)
    if spelled != rings[index] { speller.note_open_end() }
  })
}

// May undo what a repair would do to close this ring.
fn Speller.maybe_opened(edit self, ring: Curve, place: Place) -> Curve {
  if not (@leaves_rings_open and toss()) { return ring }
  match ring {
    :line_string(line) if is_apart(line[line.size - 2], line[0]) => {
      @repairs.push(Repair { place: Place { ..place, point: line.size }, added: line[0] })
      :line_string(line[..line.size - 1])
    }
    :compound_curve(pieces) => {
      :line_string(line) = pieces[pieces.size - 1] else return ring
      start = pieces[0].points()[0]
      if not is_apart(line[line.size - 2], start) { return ring }

      // A sketch's last line only has 2 points if it follows an arc.
      var kept = copy pieces[..pieces.size - 1]
      if line.size > 2 { kept.push(:line_string(line[..line.size - 1])) }

      added = Place { ..place, piece: pieces.size, point: line.size }
      @repairs.push(Repair { place: added, added: start })
      if kept is [:circular_string(arcs)] and toss() {
        :circular_string(arcs)
      } else {
        :compound_curve(kept)
      }
    }
    else => ring
  }
}

fn Speller.note_open_end(edit self) {
  @open_ends.push(@tokens.last_where(token => token.is_point)?.place else panic("no point"))
}

fn is_apart(a: Point, b: Point) -> Bool { Point { ..a, m: none } != Point { ..b, m: none } }

fn Speller.pieces(edit self, pieces: [Piece], place: Place, is_under_label: Bool) {
  places = List.filled_by(pieces.size, index => Place { ..place, piece: index + 1 })
  @list(places, place, (edit speller, index, piece) => {
    member: Geometry = match pieces[index] {
      :line_string(line) => :line_string(line)
      :circular_string(arcs) => :circular_string(arcs)
    }

    speller.member(member, piece, is_under_label)
  })
}

fn Speller.parts(edit self, count: Size, place: Place, spell: fn(edit Speller, Size, Place)) {
  @list(List.filled_by(count, index => part_of(place, index)), place, spell)
}

fn Speller.polygon(edit self, rings: [List<Point>], place: Place) {
  places = List.filled_by(rings.size, index => Place { ..place, ring: index + 1 })
  @list(places, place, (edit speller, index, ring) => speller.ring(rings[index], ring))
}

fn Speller.ring(edit self, ring: [Point], place: Place) {
  would_be_open = is_apart(ring[ring.size - 2], ring[0])
  if not (@leaves_rings_open and would_be_open and toss()) { return @points(ring, place) }

  @repairs.push(Repair { place: Place { ..place, point: ring.size }, added: ring[0] })
  @points(ring[..ring.size - 1], place)
  @note_open_end()
}

fn Speller.points(edit self, points: [Point], place: Place) {
  places = List.filled_by(points.size, index => Place { ..place, point: index + 1 })
  @list(places, place, (edit speller, index, point) => speller.point(points[index], point))
}

fn Speller.lone_point(edit self, lone: Point?, place: Place, opening: Place) {
  point = lone else return @list([], opening, (edit _, _, _) => {})
  @list([Place { ..place, point: 1 }], opening, (edit speller, _, at) => speller.point(point, at))
}

fn Speller.point(edit self, point: Point, place: Place) {
  var text = "{point.x} {point.y}"
  if point.z is some(z) { text.add(" {z}") }
  if point.m is some(m) { text.add(" {m}") }
  @tokens.push(Token { text, place, is_point: true })
}

// Spells one item at each of `places`.
fn Speller.list(edit self, places: [Place], opening: Place, spell: fn(edit Speller, Size, Place)) {
  if places.is_empty() {
    return @put(one_of(["EMPTY", "empty", "()", "( )"]), opening)
  }

  @put("(", opening)
  for index, place in places {
    spell(edit self, index, place)

    // A comma or a closing parenthesis belongs to the item before it, or to the point that it ends.
    last = @tokens[@tokens.size - 1]
    @put(
      if index + 1 < places.size { "," } else { ")" },
      if last.is_point { last.place } else { place },
    )
  }
}

fn spell(sketch: Sketch, take speller: Speller) -> Speller {
  speller.geometry(geometry_of(sketch, speller.dimensions), Place {}, false)
  speller
}

fn Speller.text(self) -> Text {
  @tokens.map(token => one_of(["", "", " ", "\t", "\r\n"]) + token.text).join("")
}

// A text with no labels and no points is XY.
fn Speller.shape(self, sketch: Sketch) -> Shape {
  shows_dimensions = @has_label or @tokens.any(token => token.is_point)
  Shape.new(if shows_dimensions { @dimensions } else { :xy }, geometry_of(sketch, @dimensions))
}

// Returns the indexes of the tokens that are points.
fn Speller.point_indexes(self) -> List<Int> {
  List.filled_by(@tokens.size, index => index).filter(index => @tokens[index].is_point)
}

// Returns the error from a text that has each token on a line of its own, with one replaced.
fn Speller.error_with(self, index: Size, replacement: Str) -> Error {
  var lines = @tokens.map(token => token.text)
  lines[index] = replacement
  refusal(lines.join("\n"))
}

test "every spelling of a shape is read as that shape" (sketch: Sketch, dimensions: Dimensions) {
  speller = spell(sketch, Speller { dimensions })
  expect wkt.parse(speller.text()) == speller.shape(sketch)
}

test "an error names the place of a damaged token" (sketch: Sketch, dimensions: Dimensions) {
  speller = spell(sketch, Speller { dimensions })
  for _ in 0..8 {
    index = Sim.below(speller.tokens.size)
    error = speller.error_with(index, " ?")
    expect error.problem is :unexpected(_, some("?"))
    expect error.place == speller.tokens[index].place
    expect error.position is some(at) and at.line == index + 1 and at.column == 2
  }
}

test "an error names a point with other dimensions" (sketch: Sketch, dimensions: Dimensions) {
  speller = spell(sketch, Speller { dimensions })
  points = speller.point_indexes()

  // Without a label, the first point sets the dimensions, and so it can't be the one at fault.
  suspects = points[min(Int(not speller.has_label), points.size)..]
  if suspects.is_empty() { return }

  index = one_of(suspects)
  point = speller.tokens[index]
  for count in 1..=5 {
    if count == dimensions.count { continue }
    expect speller.error_with(index, "7 ".repeat(count)).place == point.place
  }

  for extra in ["7", "7 8 9"] {
    expect speller.error_with(index, "{point.text} {extra}").place == point.place
  }
}

test "an error names a point that has a word or a '(' after it" (
  sketch: Sketch,
  dimensions: Dimensions,
) {
  speller = spell(sketch, Speller { dimensions })
  points = speller.point_indexes()
  if points.is_empty() { return }

  index = one_of(points)
  point = speller.tokens[index]
  expect speller.error_with(index, "{point.text} x").place == point.place

  // A '(' ends a point's numbers, and so a bare part has already been read.
  expect speller.error_with(index, "{point.text} (").place
    == if point.is_bare_part { Place { parts: point.place.parts } } else { point.place }
}

test "each open ring is refused, or reported in full" (sketch: Sketch, dimensions: Dimensions) {
  speller = spell(sketch, Speller { dimensions, leaves_rings_open: true })
  text = speller.text()
  expect wkt.parse_repairing(text)
    == wkt.Repaired { shape: speller.shape(sketch), repairs: speller.repairs }

  first = speller.repairs.first() else return
  error = refusal(text)
  expect error.problem is :unclosed_ring(start, _) and start == first.added
  expect error.place == speller.open_ends[0]
}
