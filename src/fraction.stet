// Exact fractions. Slanted lines cross between millimeters, and a building that is drawn exactly to
// a limit mustn't pass or fail by a rounding error.
import big { Integer }

part proofs/fraction

// It's kept in lowest terms, with a positive denominator.
pub type Fraction { numerator: Integer, denominator: Integer }
  claim @denominator.value() > 0

pub spec fn Fraction.top(self) -> Int { @numerator.value() }

pub spec fn Fraction.bottom(self) -> Int {
  claim result > 0

  @denominator.value()
}

// Whether it's `top / bottom`, which needn't be in lowest terms.
pub spec fn Fraction.equals(self, top: Int, bottom: Int) -> Bool {
  @top() * bottom == top * @bottom()
}

pub spec fn Fraction.rounds_down_to(self, whole: Int) -> Bool {
  whole * @bottom() <= @top() < (whole + 1) * @bottom()
}

pub spec fn Fraction.rounds_up_to(self, whole: Int) -> Bool {
  (whole - 1) * @bottom() < @top() <= whole * @bottom()
}

// Proofs add fractions up by counting each in parts of `1 / scale`, for a scale that they all fit.
// In this record, a scale isn't limited to 64 bits.
pub spec data Scale { parts: Int }

pub spec fn Fraction.parts(self, scale: Int) -> Int { @top() * scale / @bottom() }

pub spec fn Fraction.fits(self, scale: Int) -> Bool { scale > 0 and @equals(@parts(scale), scale) }

pub spec fn product(numbers: [Int]) -> Int {
  claim if numbers.all(number => number > 0) { result > 0 }

  last = numbers.last() else return 1
  product(numbers[..numbers.size - 1]) * last
}

pub fn Fraction.new(whole: i128) -> Fraction {
  claim result.top() == whole and result.bottom() == 1

  Fraction { numerator: Integer.from_i128(whole), denominator: Integer.from_int(1) }
}

fn quotient(dividend: Integer, divisor: Integer) -> Integer {
  (dividend.div_rem_floor(divisor) else panic("nothing is divided by zero")).quotient
}

// The library's greatest common divisor isn't proved, so this tests that it divides.
fn without_factor(number: Integer, factor: Integer) -> Integer {
  claim factor.value() != 0 and result.value() * factor.value() == number.value()

  division = number.div_rem_floor(factor) else panic("nothing is divided by zero")
  if not division.remainder.is_zero() { panic("a common divisor leaves no remainder") }
  division.quotient
}

fn reduced(take numerator: Integer, take denominator: Integer) -> Fraction {
  require not denominator.is_zero()
  claim result.equals((old numerator).value(), (old denominator).value())

  if denominator.to_int() == 1 { return Fraction { numerator, denominator } }
  common = Integer.from_sign_and_magnitude(
    denominator.negative,
    numerator.magnitude.gcd(denominator.magnitude),
  )
  Fraction {
    numerator: without_factor(numerator, common),
    denominator: without_factor(denominator, common),
  }
}

pub fn Fraction.plus(self, other: Fraction) -> Fraction {
  claim result.equals(@top() * other.bottom() + other.top() * @bottom(), @bottom() * other.bottom())
  claim if @top() >= 0 and other.top() >= 0 {
    result.top() >= 0 and (result.top() == 0) == (@top() + other.top() == 0)
  }

  if @denominator == other.denominator {
    return reduced(@numerator.add(other.numerator), copy @denominator)
  }

  reduced(
    @numerator.mul(other.denominator).add(other.numerator.mul(@denominator)),
    @denominator.mul(other.denominator),
  )
}

pub fn Fraction.minus(self, other: Fraction) -> Fraction {
  claim result.equals(@top() * other.bottom() - other.top() * @bottom(), @bottom() * other.bottom())

  @plus(Fraction { numerator: other.numerator.neg(), denominator: other.denominator })
}

pub fn Fraction.times(self, other: Fraction) -> Fraction {
  claim result.equals(@top() * other.top(), @bottom() * other.bottom())

  reduced(@numerator.mul(other.numerator), @denominator.mul(other.denominator))
}

pub fn Fraction.over(self, other: Fraction) -> Fraction {
  claim other.top() != 0 and result.equals(@top() * other.bottom(), @bottom() * other.top())

  reduced(@numerator.mul(other.denominator), @denominator.mul(other.numerator))
}

pub fn Fraction.sign(self) -> Int {
  claim result == @top().sign()

  @numerator.sign()
}

pub fn Fraction.is_below(self, other: Fraction) -> Bool {
  claim result == (@top() * other.bottom() < other.top() * @bottom())
  claim every scale: Scale {
    if @fits(scale.parts) and other.fits(scale.parts) {
      result == (@parts(scale.parts) < other.parts(scale.parts))
    }
  } by {
    parts_compare(self, other, scale.parts)
  }

  @numerator.mul(other.denominator).compare(other.numerator.mul(@denominator)) < 0
}

fn narrowed(whole: Integer) -> i128 {
  whole.to_i128() else panic("the input's ranges keep every length and area within 128 bits")
}

pub fn Fraction.floor(self) -> i128 {
  claim @rounds_down_to(result)

  narrowed(quotient(@numerator, @denominator))
}

pub fn Fraction.ceil(self) -> i128 {
  claim @rounds_up_to(result)

  -narrowed(quotient(@numerator.neg(), @denominator))
}

// The square root, rounded down.
pub fn Fraction.root(self) -> i128 {
  require @sign() >= 0

  narrowed(quotient(@numerator, @denominator).magnitude.sqrt().to_integer())
}

pub fn total(fractions: [Fraction]) -> Fraction {
  claim every scale: Scale {
    if scale.parts > 0 and fractions.all(fraction => fraction.fits(scale.parts)) {
      result.fits(scale.parts)
        and result.parts(scale.parts) == fractions.sum(fraction => fraction.parts(scale.parts))
    }
  }

  claim if fractions.all(fraction => fraction.top() > 0) {
    result.top() >= 0 and (fractions.is_empty() or result.top() > 0)
  }

  var sum = Fraction(0)
  for fraction in fractions {
    spec before = sum
    sum = sum.plus(fraction)
    prove every scale: Scale {
      if before.fits(scale.parts) and fraction.fits(scale.parts) {
        sum.fits(scale.parts)
          and sum.parts(scale.parts) == before.parts(scale.parts) + fraction.parts(scale.parts)
      }
    } by {
      parts_add(before, fraction, scale.parts)
    }
  }

  sum
}
