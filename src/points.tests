fn coordinate(text: Str) -> Coordinate? { Coordinate.of(try Unbounded.read(text)) }

fn one_to(count: Size) -> List<Coordinate> {
  List.filled_by(count, index => Coordinate(Unbounded.of_int(index + 1)))
}

test "without a label, the count of numbers gives the dimensions" {
  expect from_numbers(one_to(2), none)?.dimensions() == :xy
  expect from_numbers(one_to(3), none)?.dimensions() == :xyz
  expect from_numbers(one_to(4), none)?.dimensions() == :xyzm
  expect from_numbers(one_to(each(0, 1, 5)), none) is none
}

test "a labeled measure isn't a height" {
  point = from_numbers(one_to(3), :xym) else panic("refused")
  expect point.z is none and point.m == coordinate("3")
}

test "a label fixes the count of numbers" {
  label = each(Dimensions.all)
  count = each(0..6)
  expect (from_numbers(one_to(count), label) is not none) == (count == label.count)
}

test "a point prints its height before its measure" {
  point = from_numbers(one_to(4), none) else panic("refused")
  expect "{point}" == "1 2 3 4" and point.z == coordinate("3")
}

test "a number whose exponent was clamped isn't a coordinate" {
  expect coordinate(each("1e99999999999999999999", "-1e-99999999999999999999")) is none
  expect coordinate(each("0.001e72057594037927937", "1000e-72057594037927937")) is none
}

test "the largest and smallest coordinates print exactly" {
  text = each("1e9999999999999999", "1e-10000000000000000")
  number = coordinate(text) else panic("refused")
  expect "{number}" == text
  expect coordinate(each("1e10000000000000000", "1e-10000000000000001")) is none
}
