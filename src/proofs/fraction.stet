// On a scale that fractions fit, their arithmetic is that of whole numbers.
part of fraction

pub proof fn divides_product(numbers: [Int], factor: Int) {
  require numbers.has(factor), factor > 0
  claim product(numbers) / factor * factor == product(numbers)

  rest = numbers[..numbers.size - 1]
  last = numbers[numbers.size - 1]
  if last != factor { divides_product(rest, factor) }
}

pub proof fn rescaled(fraction: Fraction, top: Int, bottom: Int, count: Int, scale: Int) {
  require bottom > 0, scale > 0, fraction.equals(top, bottom), top * scale == count * bottom
  claim fraction.fits(scale) and fraction.parts(scale) == count
}

pub proof fn parts_add(a: Fraction, b: Fraction, scale: Int) {
  require a.fits(scale), b.fits(scale)
  claim if a.plus(b) returns sum {
    sum.fits(scale) and sum.parts(scale) == a.parts(scale) + b.parts(scale)
  }

  if a.plus(b) returns sum {
    rescaled(
      sum,
      a.top() * b.bottom() + b.top() * a.bottom(),
      a.bottom() * b.bottom(),
      a.parts(scale) + b.parts(scale),
      scale,
    )
  }
}

pub proof fn parts_multiply(a: Fraction, b: Fraction, a_scale: Int, b_scale: Int) {
  require a.fits(a_scale), b.fits(b_scale)
  claim if a.times(b) returns both {
    both.fits(a_scale * b_scale)
      and both.parts(a_scale * b_scale) == a.parts(a_scale) * b.parts(b_scale)
  }

  if a.times(b) returns both {
    rescaled(
      both,
      a.top() * b.top(),
      a.bottom() * b.bottom(),
      a.parts(a_scale) * b.parts(b_scale),
      a_scale * b_scale,
    )
  }
}

pub proof fn parts_compare(a: Fraction, b: Fraction, scale: Int) {
  require a.fits(scale), b.fits(scale)
  claim (a.top() * b.bottom() < b.top() * a.bottom()) == (a.parts(scale) < b.parts(scale))
}

pub proof fn parts_round(fraction: Fraction, scale: Int, whole: Int) {
  require fraction.fits(scale), fraction.rounds_down_to(whole)
  claim whole == fraction.parts(scale).floor_div(scale)

  prove (fraction.top() - whole * fraction.bottom()) * scale
    == (fraction.parts(scale) - whole * scale) * fraction.bottom()
  prove whole * scale <= fraction.parts(scale) < (whole + 1) * scale
}

// `each` is the parts of `1 / scale` in one divided by `divisor`.
pub proof fn parts_divide(
  quotient: Fraction,
  whole: Int,
  divisor: Fraction,
  divisor_scale: Int,
  each: Int,
  scale: Int,
) {
  require scale > 0, divisor.fits(divisor_scale), divisor.parts(divisor_scale) > 0
  require quotient.equals(whole * divisor.bottom(), divisor.top())
  require each * divisor.parts(divisor_scale) == scale * divisor_scale
  claim quotient.fits(scale) and quotient.parts(scale) == whole * each

  rescaled(quotient, whole * divisor.bottom(), divisor.top(), whole * each, scale)
}

pub proof fn rounding_keeps_order(a: Fraction, a_whole: Int, b: Fraction, b_whole: Int) {
  require a.rounds_down_to(a_whole), b.rounds_down_to(b_whole)
  claim if a_whole < b_whole { a.top() * b.bottom() < b.top() * a.bottom() }

  prove if a_whole < b_whole { a.top() < b_whole * a.bottom() }
}

// `rest` is what's left of a whole number after `first`, and `last` is what's left after `second`
// too.
pub proof fn some_is_left(
  whole: Int,
  first: Fraction,
  second: Fraction,
  rest: Fraction,
  last: Fraction,
) {
  require rest.equals(whole * first.bottom() - first.top(), first.bottom())
  require last.equals(
    rest.top() * second.bottom() - second.top() * rest.bottom(),
    rest.bottom() * second.bottom(),
  )
  claim if second.top() * first.bottom()
      < (whole * first.bottom() - first.top()) * second.bottom() {
    last.top() > 0
  }
}
