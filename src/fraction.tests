type Divisor = i16 where it != 0

fn ratio(numerator: i128, denominator: i128) -> Fraction {
  Fraction(numerator).over(Fraction(denominator))
}

test "fractions follow the school rules" (a: i32, b: Divisor, c: i32, d: Divisor) {
  left = ratio(a, b)
  right = ratio(c, d)
  common = i128(b) * d
  expect left.plus(right) == ratio(i128(a) * d + i128(c) * b, common)
  expect left.minus(right) == ratio(i128(a) * d - i128(c) * b, common)
  expect left.times(right) == ratio(i128(a) * c, common)
  expect left.is_below(right) == ((i128(a) * d - i128(c) * b) * common < 0)
}

test "rounding goes the way that it says" {
  expect (ratio(7, 2).floor(), ratio(7, 2).ceil()) == (3, 4)
  expect (ratio(7, -2).floor(), ratio(7, -2).ceil()) == (-4, -3)
  expect (ratio(6, 2).floor(), ratio(6, 2).ceil()) == (3, 3)
  expect (ratio(2499, 100).root(), ratio(2500, 100).root()) == (4, 5)
}
