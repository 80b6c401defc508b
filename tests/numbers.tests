// The proofs leave each number to std's decimals. These tests don't trust those: a number is
// generated as its digits, and what's written is taken apart here.

import decimal { Unbounded }
import sim { Sim, one_of }
import wkt { Coordinate, Point, Shape }

// digits × 10^exponent. The digits have no zero at either end, so 0 has none at all.
data Exact { is_negative: Bool, digits: Text, exponent: Int }

fn Exact.new(is_negative: Bool, digits: Str, exponent: Int) -> Exact {
  significant = digits.trim_chars("0")
  if significant.is_empty() { return Exact { is_negative: false, digits: "", exponent: 0 } }

  end_zeros = digits.size - digits.bytes.skip(0, "0") - significant.size
  Exact { is_negative, digits: significant, exponent: exponent + end_zeros }
}

fn value_of(text: Str) -> Exact {
  lower = text.lower_ascii()
  (mantissa, power) = lower.trim_prefix("-").trim_prefix("+").cut('e')
  (whole, after_point) = mantissa.cut('.')
  fraction = after_point else ""
  exponent = (power else "0").to_int() else panic("not an exponent")
  Exact.new(text.starts_with("-"), whole + fraction, exponent - fraction.size)
}

// Reads a number as a point's x, and checks what's kept and what's written.
fn expect_exact(text: Str) {
  expected = value_of(text)
  shape = wkt.parse("POINT ({text} 0)")
  :point(some(point)) = shape.geometry else panic("not a point")
  expect point.x.size()
    == (max(expected.digits.size + expected.exponent, 0), max(-expected.exponent, 0))

  written = wkt.write(shape)
  expect value_of(written.trim_prefix("POINT (").trim_suffix(" 0)")) == expected
  expect wkt.parse(written) == shape
}

type Digit = u8 where it <= 9

// This is nearly as far as a coordinate can go, with room for the digits.
type Power = Int where -9_999_999_999_000_000 <= it <= 9_999_999_999_000_000

test "any spelling of a number keeps its value" (first: Digit, rest: List<Digit>, power: Power?) {
  zeros = "0".repeat(Sim.below(30))
  var text =
    one_of(["", zeros]) + "{first}{rest.map(digit => "{digit}").join("")}" + one_of(["", zeros])
  if Sim.below(4) > 0 { text.insert(Sim.below(text.size + 1), ".") }
  if power is some(exponent) {
    padding = if exponent < 0 { "" } else { one_of(["", "+", "00"]) }
    text.add("{one_of(["e", "E"])}{padding}{exponent}")
  }

  expect_exact(one_of(["", "+", "-"]) + text)
}

test "a number keeps its value on both sides of where it gets an exponent" {
  expect_exact("{each("1", "-12", "1002", "123456789012345678901234567")}e{each(-40..41)}")
}

test "the largest and smallest numbers keep their values" {
  expect_exact(each("9.99e9999999999999999", "-10e9999999999999998", "1.23e-9999999999999998"))
  expect_exact(each("10e-10000000000000001", "0.01e10000000000000001", "-0e10000000000000001"))
}

fn expect_read_back(number: Unbounded) {
  shape = Shape.new(:xy, :point(Point { x: Coordinate(number), y: Coordinate(number) }))
  expect wkt.parse(wkt.write(shape)) == shape
}

test "a number that the caller made is read back" (whole: Int, bits: u64) {
  expect_read_back(Unbounded.of_int(whole))
  if Unbounded.of_float(F64.from_bits(bits)) is some(number) { expect_read_back(number) }
}

test "so are a negative zero and the extreme floats and Ints" {
  float = each(-0.0, F64.from_bits(1), F64.max_value(), -F64.max_value())
  expect_read_back(Unbounded.of_float(float) else panic("not finite"))
  expect_read_back(Unbounded.of_int(each(Int.min_value(), Int.max_value())))
}
