// Exact fractions of any size, which are what callers give and get as distances and lengths.

import big { Integer, Nat }

// A few characters such as 1e999999999 would otherwise fill the memory. This is wide enough for
// whatever a float prints, even one of 128 bits.
const max_exponent = 5_000

// A fraction is kept in lowest terms, so `==` compares values.
pub type Fraction { pub readonly numerator: Integer, pub readonly denominator: Integer }
  where not denominator.negative and not denominator.is_zero()

Fraction is Equal

// Whether this fraction is exactly `top` divided by `bottom`.
pub spec fn Fraction.is_ratio(self, top: Int, bottom: Int) -> Bool {
  bottom != 0 and @numerator.value() * bottom == top * @denominator.value()
}

// This fraction times `scale`. That's exact where `is_whole_in` holds.
pub spec fn Fraction.in_units(self, scale: Int) -> Int {
  opaque

  claim if @numerator.value() == 0 { result == 0 }

  @numerator.value() * scale / @denominator.value()
}

pub spec fn Fraction.is_whole_in(self, scale: Int) -> Bool { @is_ratio(@in_units(scale), scale) }

pub proof fn Fraction.ratio_is_units(self, top: Int, scale: Int) {
  require @is_ratio(top, scale)
  claim @in_units(scale) == top
  claim if top >= 0 and scale > 0 { @numerator.value() >= 0 }
}

pub fn Fraction.new(numerator: Int, denominator: Int = 1) -> Fraction {
  require denominator != 0

  Fraction.from_big(Integer.from_int(numerator), Integer.from_int(denominator))
}

pub fn Fraction.from_big(numerator: Integer, denominator: Integer) -> Fraction {
  require not denominator.is_zero()
  claim result.is_ratio(numerator.value(), denominator.value())

  common = gcd(numerator, denominator)
  divisor = if denominator.negative { common.neg() } else { common }
  Fraction {
    numerator: exact_quotient(numerator, divisor),
    denominator: exact_quotient(denominator, divisor),
  }
}

// Returns the decimal that `number` prints as, so 0.1 is one tenth. Returns none for an infinity or
// NaN.
pub fn Fraction.from_float(number: F64) -> Fraction? { Fraction.parse("{number}") }

// Reads a number such as 12, -0.25, 1.5e-3 or 2/3, without rounding it.
pub fn Fraction.parse(text: Str) -> Fraction? {
  (above, rest) = text.cut('/')
  below = rest else return parse_decimal(text)
  numerator = try Integer.parse_decimal(above, above.size)
  denominator = (try Nat.parse_decimal(below, below.size)).to_integer()
  if denominator.is_zero() { return none }
  Fraction.from_big(numerator, denominator)
}

fn parse_decimal(text: Str) -> Fraction? {
  (mantissa, exponent_text) = if text.has('E') { text.cut('E') } else { text.cut('e') }
  exponent = try (exponent_text else "0").to_int()
  if not -max_exponent <= exponent <= max_exponent { return none }

  (whole, rest) = mantissa.cut('.')
  places = rest else ""
  if not places.bytes.all(byte => byte.is_digit()) { return none }
  digits = try Integer.parse_decimal("{whole}{places}", mantissa.size)

  shift = exponent - places.size
  Fraction.from_big(digits.mul(power_of_ten(max(shift, 0))), power_of_ten(max(-shift, 0)))
}

pub fn Fraction.add(self, other: Fraction) -> Fraction {
  Fraction.from_big(
    @numerator.mul(other.denominator).add(other.numerator.mul(@denominator)),
    @denominator.mul(other.denominator),
  )
}

pub fn Fraction.sub(self, other: Fraction) -> Fraction { @add(other.neg()) }

pub fn Fraction.mul(self, other: Fraction) -> Fraction {
  Fraction.from_big(@numerator.mul(other.numerator), @denominator.mul(other.denominator))
}

pub fn Fraction.div(self, divisor: Fraction) -> Fraction {
  require not divisor.is_zero()

  Fraction.from_big(@numerator.mul(divisor.denominator), @denominator.mul(divisor.numerator))
}

pub fn Fraction.neg(self) -> Fraction { Fraction { ..self, numerator: @numerator.neg() } }
pub fn Fraction.abs(self) -> Fraction { Fraction { ..self, numerator: @numerator.abs() } }
pub fn Fraction.is_zero(self) -> Bool { @numerator.is_zero() }
pub fn Fraction.is_negative(self) -> Bool { @numerator.negative }

// Returns -1, 0 or 1, as this is less than, equal to or greater than `other`.
pub fn Fraction.compare(self, other: Fraction) -> Int {
  @numerator.mul(other.denominator).compare(other.numerator.mul(@denominator))
}

// Returns the nearest float, or none if that would be infinite.
pub fn Fraction.to_float(self) -> F64? { @numerator.divide_to_float(@denominator) }

// Rounds to a number of decimal places. A tie goes to the even digit.
pub fn Fraction.to_fixed(self, places: Size) -> Text {
  rounded = @numerator.mul(power_of_ten(places)).div_rounded(@denominator, :half_even)
    else panic("a denominator is never zero")
  if places == 0 { return rounded.decimal() }

  sign = if rounded.negative { "-" } else { "" }
  digits = rounded.magnitude.decimal().pad_start(places + 1, '0')
  point = digits.size - places
  "{sign}{digits[..point]}.{digits[point..]}"
}

// Prints exactly: as a decimal if that ends, like 2.5, and otherwise like 1/3.
pub Fraction is Shown {
  fn text(self) -> Text {
    if @denominator.to_int() == 1 { return @numerator.decimal() }

    // The denominator has fewer factors than bits, so a decimal that ends has done so by here.
    places = @denominator.magnitude.bit_length()
    if quotient_if_whole(power_of_ten(places), @denominator) is none {
      return "{@numerator}/{@denominator}"
    }

    var decimal = @to_fixed(places)
    while decimal.ends_with("0") { _ = decimal.pop() }
    decimal
  }
}

// Returns the least multiple of `scale` that makes this fraction whole when it's multiplied by it.
internal fn Fraction.widen_scale(self, scale: Integer) -> Integer {
  claim if scale.value() > 0 { result.value() > 0 }

  scale.mul(Fraction.from_big(scale, @denominator).denominator)
}

// Returns this fraction times `scale`, which has to be a multiple of its denominator.
internal fn Fraction.to_units(self, scale: Integer) -> Integer {
  require not scale.is_zero()
  claim @is_ratio(result.value(), scale.value())
  claim result.value() == @in_units(scale.value())

  @numerator.mul(exact_quotient(scale, @denominator))
}

fn quotient_if_whole(dividend: Integer, divisor: Integer) -> Integer? {
  division = try dividend.div_rem_truncated(divisor)
  if division.remainder.is_zero() { division.quotient } else { none }
}

fn exact_quotient(dividend: Integer, divisor: Integer) -> Integer {
  claim divisor.value() != 0 and result.value() * divisor.value() == dividend.value()

  quotient_if_whole(dividend, divisor) else panic("the divisor is a factor of the dividend")
}

fn gcd(a: Integer, b: Integer) -> Integer { a.magnitude.gcd(b.magnitude).to_integer() }
fn power_of_ten(exponent: Size) -> Integer { Integer.from_int(10).pow(exponent) }
