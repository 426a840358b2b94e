// On a scale that fractions fit, their arithmetic is that of whole numbers.
part of fraction

pub proof fn divides_product(numbers: [Int], factor: Int) {
  require numbers.has(factor), factor > 0
  claim product(numbers) / factor * factor == product(numbers)

  rest = numbers[..numbers.size - 1]
  last = numbers[numbers.size - 1]
  if last != factor { divides_product(rest, factor) }
}

pub proof fn rescaled(fraction: Fraction, top: Int, bottom: Int, count: Int, scale: Int) {
  require bottom > 0, scale > 0, fraction.equals(top, bottom), top * scale == count * bottom
  claim fraction.fits(scale) and fraction.parts(scale) == count
}

pub proof fn parts_add(a: Fraction, b: Fraction, scale: Int) {
  require a.fits(scale), b.fits(scale)
  claim if a.plus(b) returns sum {
    sum.fits(scale) and sum.parts(scale) == a.parts(scale) + b.parts(scale)
  }

  if a.plus(b) returns sum {
    rescaled(
      sum,
      a.top() * b.bottom() + b.top() * a.bottom(),
      a.bottom() * b.bottom(),
      a.parts(scale) + b.parts(scale),
      scale,
    )
  }
}

pub proof fn parts_multiply(a: Fraction, b: Fraction, a_scale: Int, b_scale: Int) {
  require a.fits(a_scale), b.fits(b_scale)
  claim if a.times(b) returns both {
    both.fits(a_scale * b_scale)
      and both.parts(a_scale * b_scale) == a.parts(a_scale) * b.parts(b_scale)
  }

  if a.times(b) returns both {
    rescaled(
      both,
      a.top() * b.top(),
      a.bottom() * b.bottom(),
      a.parts(a_scale) * b.parts(b_scale),
      a_scale * b_scale,
    )
  }
}

pub proof fn parts_compare(a: Fraction, b: Fraction, scale: Int) {
  require a.fits(scale), b.fits(scale)
  claim (a.top() * b.bottom() < b.top() * a.bottom()) == (a.parts(scale) < b.parts(scale))
}

pub proof fn parts_round(fraction: Fraction, scale: Int, whole: Int) {
  require fraction.fits(scale),
    whole * fraction.bottom() <= fraction.top() < (whole + 1) * fraction.bottom()
  claim whole == fraction.parts(scale).floor_div(scale)

  prove (fraction.top() - whole * fraction.bottom()) * scale
    == (fraction.parts(scale) - whole * scale) * fraction.bottom()
  prove whole * scale <= fraction.parts(scale) < (whole + 1) * scale
}
