// Numbers as people write them, in meters and percent, and as the library counts them, in whole
// millimeters and square millimeters.

pub type Meters = Decimal(3)

// Ten thousand kilometers holds any projected map's coordinates, such as TWD97's.
pub type Coordinate = Meters where -10_000_000 <= it <= 10_000_000
pub type Length = Meters where 0 < it <= 10_000_000
pub type Number = Decimal(3) where 0 <= it <= 10_000_000

// A length in millimeters or an area in square millimeters.
pub type Amount = i128

pub table Unit | symbol: Str | places: Size {
  length       | "m"         | 3
  area         | "m²"        | 6
}

pub fn Unit.amount(self, number: Number) -> Amount {
  if self is :area { i128(number.units) * 1000 } else { number.units }
}

// Writes an amount in meters or square meters, with no rounding.
pub fn Unit.number(self, amount: Amount) -> Text {
  digits = "{amount.abs()}".pad_start(@places + 1, '0')
  point = digits.size - @places
  sign = if amount < 0 { "-" } else { "" }
  "{sign}{digits[..point]}.{digits[point..]}".without_trailing_zeros()
}

pub fn Unit.show(self, amount: Amount) -> Text { "{@number(amount)} {@symbol}" }

expect Unit.length.show(12_500) == "12.5 m"
expect Unit.length.show(-1) == "-0.001 m"
expect Unit.area.show(0) == "0 m²"
expect Unit.area.show(300_000_000) == "300 m²"
