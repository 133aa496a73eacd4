// Exact fractions of any size, which are what callers give and get as distances and lengths.

import big { Integer, Nat }

// A few characters such as 1e999999999 would otherwise fill the memory. This is wide enough for
// whatever a float prints, even one of 128 bits.
const max_exponent = 5_000

// A fraction is kept in lowest terms, so `==` compares values.
pub type Fraction { pub readonly numerator: Integer, pub readonly denominator: Integer }
  where not denominator.negative and not denominator.is_zero()

Fraction is Equal

pub spec fn Fraction.top(self) -> Int { @numerator.value() }
pub spec fn Fraction.bottom(self) -> Int { @denominator.value() }

// Whether this fraction is exactly `top` divided by `bottom`.
pub spec fn Fraction.is_ratio(self, top: Int, bottom: Int) -> Bool {
  bottom != 0 and @numerator.value() * bottom == top * @denominator.value()
}

// Whether two fractions are the same number. `==` says so too, but only because they're in lowest
// terms, which isn't proved.
pub spec fn Fraction.has_value_of(self, other: Fraction) -> Bool {
  @is_ratio(other.top(), other.bottom())
}

// This fraction times `scale`. That's exact where `is_whole_in` holds.
pub spec fn Fraction.in_units(self, scale: Int) -> Int {
  opaque

  claim if @numerator.value() == 0 { result == 0 }

  @numerator.value() * scale / @denominator.value()
}

pub spec fn Fraction.is_whole_in(self, scale: Int) -> Bool { @is_ratio(@in_units(scale), scale) }

pub proof fn Fraction.ratio_is_units(self, top: Int, scale: Int) {
  require @is_ratio(top, scale)
  claim @in_units(scale) == top
  claim if top >= 0 and scale > 0 { @numerator.value() >= 0 }
}

pub proof fn Fraction.ratio_converts(self, top: Int, bottom: Int, new_top: Int, new_bottom: Int) {
  require @is_ratio(top, bottom), top * new_bottom == new_top * bottom, new_bottom != 0
  claim @is_ratio(new_top, new_bottom)
}

pub proof fn Fraction.ratios_agree(self, top: Int, bottom: Int, other_top: Int, other_bottom: Int) {
  require @is_ratio(top, bottom), @is_ratio(other_top, other_bottom)
  claim top * other_bottom == other_top * bottom
}

pub proof fn Fraction.ratio_keeps_sign(self, top: Int, bottom: Int) {
  require @is_ratio(top, bottom), bottom > 0
  claim (@top() < 0) == (top < 0)
}

// This fraction is `a + sign × b`, and those are `a_top` and `b_top` over `bottom`.
pub proof fn Fraction.ratios_add(
  self,
  a: Fraction,
  a_top: Int,
  sign: Int,
  b: Fraction,
  b_top: Int,
  bottom: Int,
) {
  spec top = a.top() * b.bottom() + sign * b.top() * a.bottom()

  require a.is_ratio(a_top, bottom),
    b.is_ratio(b_top, bottom),
    @is_ratio(top, a.bottom() * b.bottom())

  claim @is_ratio(a_top + sign * b_top, bottom)

  @ratio_converts(top, a.bottom() * b.bottom(), a_top + sign * b_top, bottom)
}

pub spec fn Fraction.is_sum(self, a: Fraction, b: Fraction) -> Bool {
  @is_ratio(a.top() * b.bottom() + b.top() * a.bottom(), a.bottom() * b.bottom())
}

pub proof fn Fraction.sum_in_units(self, a: Fraction, b: Fraction, scale: Int) {
  require @is_sum(a, b), a.is_whole_in(scale), b.is_whole_in(scale)
  claim @is_whole_in(scale) and @in_units(scale) == a.in_units(scale) + b.in_units(scale)

  (x, y) = (a.in_units(scale), b.in_units(scale))
  @ratio_converts(
    a.top() * b.bottom() + b.top() * a.bottom(),
    a.bottom() * b.bottom(),
    x + y,
    scale,
  )
  @ratio_is_units(a.in_units(scale) + b.in_units(scale), scale)
}

pub fn Fraction.new(numerator: Int, denominator: Int = 1) -> Fraction {
  require denominator != 0
  claim result.is_ratio(numerator, denominator)

  Fraction.from_big(Integer.from_int(numerator), Integer.from_int(denominator))
}

pub fn Fraction.from_big(numerator: Integer, denominator: Integer) -> Fraction {
  require not denominator.is_zero()
  claim result.is_ratio(numerator.value(), denominator.value())
  claim never panics except [gcd_is_no_factor, "deep recursion"]

  common = gcd(numerator, denominator)
  divisor = if denominator.negative { common.neg() } else { common }
  Fraction {
    numerator: quotient_if_whole(numerator, divisor) else gcd_is_no_factor(),
    denominator: quotient_if_whole(denominator, divisor) else gcd_is_no_factor(),
  }
}

// The big package's `gcd` is only tested, so this is the one panic that no proof here rules out.
pub fn gcd_is_no_factor() -> never { panic("a greatest common divisor divides both numbers") }

// Returns the decimal that `number` prints as, so 0.1 is one tenth. Returns none for an infinity or
// NaN.
pub fn Fraction.from_float(number: F64) -> Fraction? { Fraction.parse("{number}") }

pub spec fn are_digits(text: [u8]) -> Bool {
  every byte in text { '0' <= byte <= '9' }
}

// Whether a text is digits, with at most one point among them.
pub spec fn is_plain_decimal(text: Str) -> Bool {
  (whole, rest) = text.cut('.')
  places = rest else ""
  are_digits(whole) and are_digits(places) and whole.size + places.size > 0
}

// Whether this is the number that a plain decimal spells.
pub spec fn Fraction.is_spelled(self, text: Str) -> Bool {
  (whole, rest) = text.cut('.')
  places = rest else ""
  @is_ratio(value_of_digits(whole + places, 10), big.power(10, places.size))
}

// Reads a number such as 12, -0.25, 1.5e-3 or 2/3, without rounding it.
pub fn Fraction.parse(text: Str) -> Fraction? {
  claim if is_plain_decimal(text) { result is some(number) and number.is_spelled(text) }
  claim if text.cut('/') is (top, some(bottom))
      and top.size > 0
      and are_digits(top)
      and are_digits(bottom)
      and value_of_digits(bottom, 10) != 0 {
    result is some(number)
      and number.is_ratio(value_of_digits(top, 10), value_of_digits(bottom, 10))
  }

  (above, rest) = text.cut('/')
  below = rest else return parse_decimal(text)
  numerator = try Integer.parse_decimal(above, above.size)
  denominator = (try Nat.parse_decimal(below, below.size)).to_integer()
  if denominator.is_zero() { return none }
  Fraction.from_big(numerator, denominator)
}

fn parse_decimal(text: Str) -> Fraction? {
  claim if is_plain_decimal(text) { result is some(number) and number.is_spelled(text) }

  (mantissa, exponent_text) = if text.has('E') { text.cut('E') } else { text.cut('e') }
  exponent = try (exponent_text else "0").to_int()
  if not -max_exponent <= exponent <= max_exponent { return none }

  (whole, rest) = mantissa.cut('.')
  places = rest else ""
  if not places.bytes.all(byte => byte.is_digit()) { return none }
  digits = try Integer.parse_decimal("{whole}{places}", mantissa.size)

  shift = exponent - places.size
  Fraction.from_big(digits.mul(power_of_ten(max(shift, 0))), power_of_ten(max(-shift, 0)))
}

pub fn Fraction.add(self, other: Fraction) -> Fraction {
  claim result.is_sum(self, other)

  Fraction.from_big(
    @numerator.mul(other.denominator).add(other.numerator.mul(@denominator)),
    @denominator.mul(other.denominator),
  )
}

pub fn Fraction.sub(self, other: Fraction) -> Fraction {
  claim result.is_ratio(
    @top() * other.bottom() - other.top() * @bottom(),
    @bottom() * other.bottom(),
  )

  @add(other.neg())
}

pub fn Fraction.mul(self, other: Fraction) -> Fraction {
  claim result.is_ratio(@top() * other.top(), @bottom() * other.bottom())

  Fraction.from_big(@numerator.mul(other.numerator), @denominator.mul(other.denominator))
}

pub fn Fraction.div(self, divisor: Fraction) -> Fraction {
  require not divisor.is_zero()
  claim result.is_ratio(@top() * divisor.bottom(), @bottom() * divisor.top())

  Fraction.from_big(@numerator.mul(divisor.denominator), @denominator.mul(divisor.numerator))
}

pub fn Fraction.neg(self) -> Fraction { Fraction { ..self, numerator: @numerator.neg() } }
pub fn Fraction.abs(self) -> Fraction { Fraction { ..self, numerator: @numerator.abs() } }
pub fn Fraction.is_zero(self) -> Bool { @numerator.is_zero() }

pub fn Fraction.is_negative(self) -> Bool {
  claim result == (@top() < 0)

  proof @numerator.magnitude.equals_by_value(Nat { limbs: [] })
  @numerator.negative
}

// Returns -1, 0 or 1, as this is less than, equal to or greater than `other`.
pub fn Fraction.compare(self, other: Fraction) -> Int {
  claim result == (@top() * other.bottom() - other.top() * @bottom()).sign()

  @numerator.mul(other.denominator).compare(other.numerator.mul(@denominator))
}

// Returns the nearest float, or none if that would be infinite.
pub fn Fraction.to_float(self) -> F64? { @numerator.divide_to_float(@denominator) }

// Rounds to a number of decimal places. A tie goes to the even digit.
pub fn Fraction.to_fixed(self, places: Size) -> Text {
  rounded = @nearest_units(power_of_ten(places))
  if places == 0 { return rounded.decimal() }

  sign = if rounded.negative { "-" } else { "" }
  digits = rounded.magnitude.decimal().pad_start(places + 1, '0')
  point = digits.size - places
  "{sign}{digits[..point]}.{digits[point..]}"
}

// Whether `whole` is the whole number that's nearest to `top` over `bottom`, or the even one of
// two.
pub spec fn is_nearest(whole: Int, top: Int, bottom: Int) -> Bool {
  error = (whole * bottom - top).abs()
  2 * error < bottom or (2 * error == bottom and whole % 2 == 0)
}

// Whether this is `top` over `bottom`, rounded to a number of decimal places.
pub spec fn Fraction.is_rounding_of(self, top: Int, bottom: Int, places: Int) -> Bool {
  scale = big.power(10, places)
  @is_whole_in(scale) and is_nearest(@in_units(scale), top * scale, bottom)
}

pub proof fn Fraction.rounding_converts(self, exact: Fraction, top: Int, bottom: Int, places: Int) {
  require @is_rounding_of(exact.top(), exact.bottom(), places),
    exact.is_ratio(top, bottom),
    bottom > 0
  claim @is_rounding_of(top, bottom, places)

  scale = big.power(10, places)
  nearest_converts(@in_units(scale), exact.top() * scale, exact.bottom(), top * scale, bottom)
}

proof fn nearest_converts(whole: Int, top: Int, bottom: Int, new_top: Int, new_bottom: Int) {
  require is_nearest(whole, top, bottom), top * new_bottom == new_top * bottom
  require bottom > 0, new_bottom > 0
  claim is_nearest(whole, new_top, new_bottom)
}

// Returns the number that `to_fixed` writes.
internal fn Fraction.rounded(self, places: Size) -> Fraction {
  claim result.is_rounding_of(@top(), @bottom(), places)

  scale = power_of_ten(places)
  units = @nearest_units(scale)
  nearest = Fraction.from_big(units, scale)
  proof nearest.ratio_is_units(units.value(), scale.value())
  nearest
}

fn Fraction.nearest_units(self, scale: Integer) -> Integer {
  claim is_nearest(result.value(), @top() * scale.value(), @bottom())

  @numerator.mul(scale).div_rounded(@denominator, :half_even)
    else panic("a denominator is never zero")
}

// Prints exactly: as a decimal if that ends, like 2.5, and otherwise like 1/3.
pub Fraction is Shown {
  fn text(self) -> Text {
    if @denominator.to_int() == 1 { return @numerator.decimal() }

    // The denominator has fewer factors than bits, so a decimal that ends has done so by here.
    places = @denominator.magnitude.bit_length()
    if quotient_if_whole(power_of_ten(places), @denominator) is none {
      return "{@numerator}/{@denominator}"
    }

    var decimal = @to_fixed(places)
    while decimal.ends_with("0") { _ = decimal.pop() }
    decimal
  }
}

// Whether `scale` is a positive multiple of this fraction's denominator.
pub spec fn Fraction.fits_scale(self, scale: Int) -> Bool {
  opaque

  scale > 0 and scale % @bottom() == 0
}

// Returns the least multiple of `scale` that makes this fraction whole when it's multiplied by it.
internal fn Fraction.widen_scale(self, scale: Integer) -> Integer {
  proved require scale.value() > 0
  claim result.value() > 0 and @fits_scale(result.value())
  claim every other: Fraction {
    if other.fits_scale(scale.value()) { other.fits_scale(result.value()) }
  }

  scale.mul(Fraction.from_big(scale, @denominator).denominator)
}

// Returns this fraction times `scale`.
internal fn Fraction.to_units(self, scale: Integer) -> Integer {
  proved require @fits_scale(scale.value())
  claim @is_ratio(result.value(), scale.value())
  claim result.value() == @in_units(scale.value())
  claim never panics except ["deep recursion"]

  factor = quotient_if_whole(scale, @denominator) else panic("the denominator divides the scale")
  @numerator.mul(factor)
}

fn quotient_if_whole(dividend: Integer, divisor: Integer) -> Integer? {
  claim if result is some(quotient) {
    divisor.value() != 0 and quotient.value() * divisor.value() == dividend.value()
  }

  claim if dividend.value() > 0
      and divisor.value() > 0
      and dividend.value() % divisor.value() == 0 {
    result is not none
  }

  division = try dividend.div_rem_truncated(divisor)
  if division.remainder.is_zero() { division.quotient } else { none }
}

fn gcd(a: Integer, b: Integer) -> Integer { a.magnitude.gcd(b.magnitude).to_integer() }
fn power_of_ten(exponent: Size) -> Integer { Integer.from_int(10).pow(exponent) }
