// Points, their exact coordinates, and what each of a point's numbers means.

import decimal { Unbounded }

import ./rules/written_text

// `Unbounded.read` silently clamps an exponent at 2^56, which would change a coordinate. Every
// number that it clamps has more digits than this when it's written out in full.
pub const max_digits = 10_000_000_000_000_000

// An exact decimal. Equal numbers are `==`, so 1.50 is 1.5.
pub type Coordinate = Unbounded where is_in_range(it)

pub fn is_in_range(number: Unbounded) -> Bool {
  (before_point, after_point) = number.size()
  before_point <= max_digits and after_point <= max_digits
}

// Reads a decimal, or returns none if the word isn't one or is out of range.
pub fn coordinate_in(word: Str) -> Coordinate? {
  claim if result is not none {
    every byte in word.bytes { byte is '0'..='9' | '+' | '-' | '.' | 'e' | 'E' }
  }

  claim if result is not none { word.size > 0 and word[0] is '0'..='9' | '+' | '-' | '.' }

  Coordinate.of(try Unbounded.read(word))
}

// Which numbers a point has. Z is a height, and M is a measure, such as a time or a distance.
pub table Dimensions | label: Str | count: Int {
  xy                 | ""         | 2
  xyz                | "Z"        | 3
  xym                | "M"        | 3
  xyzm               | "ZM"       | 4
}

pub data Point { x: Coordinate, y: Coordinate, z: Coordinate? = none, m: Coordinate? = none }

// Makes a point from its numbers, in the order they're written. Without a label, a third number is
// a height and a fourth is a measure. Returns none if there are too many numbers, or too few.
pub fn from_numbers(numbers: [Coordinate], label: Dimensions?) -> Point? {
  claim (result is not none)
    == if label is some(declared) { numbers.size == declared.count } else { 2 <= numbers.size <= 4 }

  claim if result is some(point) {
    point.x == numbers[0] and point.y == numbers[1] and point.dimensions().count == numbers.size
  }

  claim if result is some(point) and label is some(declared) { point.dimensions() == declared }

  // A labeled measure is never a height, and nothing else is taken for one.
  claim if result is some(point) {
    if label == :xym {
      point.z is none and point.m == numbers[2]
    } else {
      point.z == numbers.get(2) and point.m == numbers.get(3)
    }
  }

  if label is some(declared) and numbers.size != declared.count { return none }
  match numbers {
    [x, y] => Point { x, y }
    [x, y, m] if label == :xym => Point { x, y, m }
    [x, y, z] => Point { x, y, z }
    [x, y, z, m] => Point { x, y, z, m }
    else => none
  }
}

pub fn Point.dimensions(self) -> Dimensions {
  claim (result is :xyz | :xyzm) == (@z is not none)
  claim (result is :xym | :xyzm) == (@m is not none)

  match (@z, @m) {
    (none, none) => :xy
    (some(_), none) => :xyz
    (none, some(_)) => :xym
    (some(_), some(_)) => :xyzm
  }
}

Point is Shown {
  fn text(self) -> Text {
    claim result == written_text.point_text(self)

    // A closure that interpolates the number would copy its text, and slow all writing.
    @text_by(Unbounded.text)
  }
}

// Returns a point's numbers in order, with spaces between them, each as `show` gives it.
internal inline fn Point.text_by(self, show: fn(Coordinate) -> Text) -> Text {
  var text = "{show(@x)} {show(@y)}"
  if @z is some(z) { text.add(" {show(z)}") }
  if @m is some(m) { text.add(" {show(m)}") }
  text
}
