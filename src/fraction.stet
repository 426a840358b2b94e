// Exact fractions. Slanted lines cross between millimeters, and a building that is drawn exactly to
// a limit mustn't pass or fail by a rounding error.
import big { Integer }

// It's kept in lowest terms, with a positive denominator.
pub type Fraction { numerator: Integer, denominator: Integer }

pub fn Fraction.new(whole: i128) -> Fraction {
  Fraction { numerator: Integer.from_i128(whole), denominator: Integer.from_int(1) }
}

fn quotient(dividend: Integer, divisor: Integer) -> Integer {
  (dividend.div_rem_floor(divisor) else panic("nothing is divided by zero")).quotient
}

fn reduced(take numerator: Integer, take denominator: Integer) -> Fraction {
  require not denominator.is_zero()

  if denominator.to_int() == 1 { return Fraction { numerator, denominator } }
  common = Integer.from_sign_and_magnitude(
    denominator.negative,
    numerator.magnitude.gcd(denominator.magnitude),
  )
  Fraction { numerator: quotient(numerator, common), denominator: quotient(denominator, common) }
}

pub fn Fraction.plus(self, other: Fraction) -> Fraction {
  if @denominator == other.denominator {
    return reduced(@numerator.add(other.numerator), copy @denominator)
  }

  reduced(
    @numerator.mul(other.denominator).add(other.numerator.mul(@denominator)),
    @denominator.mul(other.denominator),
  )
}

pub fn Fraction.minus(self, other: Fraction) -> Fraction {
  @plus(Fraction { numerator: other.numerator.neg(), denominator: other.denominator })
}

pub fn Fraction.times(self, other: Fraction) -> Fraction {
  reduced(@numerator.mul(other.numerator), @denominator.mul(other.denominator))
}

pub fn Fraction.over(self, other: Fraction) -> Fraction {
  reduced(@numerator.mul(other.denominator), @denominator.mul(other.numerator))
}

pub fn Fraction.sign(self) -> Int { @numerator.sign() }

pub fn Fraction.is_below(self, other: Fraction) -> Bool {
  @numerator.mul(other.denominator).compare(other.numerator.mul(@denominator)) < 0
}

fn narrowed(whole: Integer) -> i128 {
  whole.to_i128() else panic("the input's ranges keep every length and area within 128 bits")
}

pub fn Fraction.floor(self) -> i128 { narrowed(quotient(@numerator, @denominator)) }

pub fn Fraction.ceil(self) -> i128 { -narrowed(quotient(@numerator.neg(), @denominator)) }

// The square root, rounded down.
pub fn Fraction.root(self) -> i128 {
  require @sign() >= 0

  narrowed(quotient(@numerator, @denominator).magnitude.sqrt().to_integer())
}

pub fn total(fractions: [Fraction]) -> Fraction {
  var sum = Fraction(0)
  for fraction in fractions { sum = sum.plus(fraction) }
  sum
}
