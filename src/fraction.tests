type Denominator = Int where -1000 <= it <= 1000 and it != 0

test "equal values are equal fractions" {
  expect Fraction(6, -4) == Fraction(-3, 2)
  expect Fraction(0, -7) == Fraction(0)
}

test "decimals, exponents and ratios are read exactly" {
  expect Fraction.parse("12") == Fraction(12)
  expect Fraction.parse("-0.25") == Fraction(-1, 4)
  expect Fraction.parse("-.5") == Fraction(-1, 2)
  expect Fraction.parse("+3.") == Fraction(3)
  expect Fraction.parse("1.5e-3") == Fraction(3, 2000)
  expect Fraction.parse("1.5E+3") == Fraction(1500)
  expect Fraction.parse("-4/6") == Fraction(-2, 3)
  expect Fraction.parse("1e5000")?.numerator == power_of_ten(5000)
}

test "other text is refused" {
  text = each("", ".", "-", "e5", "1e", ".-5", "1.2.3", "1/0", "1/-2", "1.5/2", " 1", "1e5001")
  expect Fraction.parse(text) is none
}

test "a negative exponent has the same limit" {
  expect Fraction.parse("1e-5000")?.denominator == power_of_ten(5000)
  expect Fraction.parse("1e-5001") is none
}

// Lengths get this long where a table has many denominators.
test "a ratio of thousands of digits reads back" {
  long = Fraction.from_big(power_of_ten(6000).neg(), power_of_ten(6000).add_int(1))
  expect Fraction.parse("{long}") == long
}

test "a float becomes the decimal that it prints as" {
  expect Fraction.from_float(0.1) == Fraction(1, 10)
  expect Fraction.from_float(each(F64.infinity(), 0.0 / 0.0)) is none
}

test "every finite float comes back unchanged" (number: F64) {
  if number.is_finite() { expect Fraction.from_float(number)?.to_float() == number }
}

test "a fraction prints as a decimal if that's exact" {
  expect "{Fraction(100)} {Fraction(201, 2)} {Fraction(-1, 80)}" == "100 100.5 -0.0125"
  expect "{Fraction(0)} {Fraction(-1, 6)}" == "0 -1/6"
}

test "rounding sends a tie to the even digit" {
  expect Fraction(2, 3).to_fixed(3) == "0.667"
  expect Fraction(-1, 8).to_fixed(2) == "-0.12"
  expect Fraction(5, 2).to_fixed(0) == "2"
  expect Fraction(-1, 1000).to_fixed(1) == "0.0"
}

type Places = Int where 0 <= it <= 6

test "rounding gives a nearest number with that many places" (
  numerator: i32,
  denominator: Denominator,
  places: Places,
) {
  exact = Fraction(numerator, denominator)
  text = exact.to_fixed(places)
  expect (text.cut('.').1 else "").size == places
  expect Fraction.parse(text) is some(rounded)
    and rounded.sub(exact).abs().compare(Fraction(1, 2 * 10.pow(places))) <= 0
}

fn rounded_text(number: Str, places: Size) -> Text {
  "{(Fraction.parse(number) else panic("it's a number")).rounded(places)}"
}

test rounded_text {
  "0.25", 1  => "0.2"
  "0.75", 1  => "0.8"
  "-0.25", 1 => "-0.2"
  "-0.75", 1 => "-0.8"
  "-0.5", 0  => "0"
  "9.96", 1  => "10"
  "-1/6", 2  => "-0.17"
  "2.5", 30  => "2.5"
}

test "a rounded number is the one that's written" (
  numerator: i32,
  denominator: Denominator,
  places: u8,
) {
  exact = Fraction(numerator, denominator)
  expect Fraction.parse(exact.to_fixed(places)) == exact.rounded(places)
}

test "what's printed reads back" (numerator: Int, denominator: Denominator) {
  fraction = Fraction(numerator, denominator)
  expect Fraction.parse("{fraction}") == fraction
}

test "arithmetic follows the school rules" (a: i32, b: Denominator, c: i32, d: Denominator) {
  left = Fraction(a, b)
  right = Fraction(c, d)
  expect left.add(right) == Fraction(a * d + c * b, b * d)
  expect left.sub(right) == Fraction(a * d - c * b, b * d)
  expect left.mul(right) == Fraction(Int(a) * c, b * d)
  expect left.compare(right) == (a * d - c * b).sign() * (b * d).sign()
  expect left.abs() == Fraction(Int(a).abs(), b.abs())
  if c != 0 { expect left.div(right) == Fraction(a * d, b * c) }
}

// No proof says that a fraction is in lowest terms, and `==` relies on it.
test "a common factor of any size is canceled" (top: List<u8>, bottom: List<u8>, factor: List<u8>) {
  (a, b) = (Nat.from_bytes(top).to_integer(), Nat.from_bytes(bottom).to_integer().add_int(1))
  common = Nat.from_bytes(factor).to_integer().add_int(1).pow(each(1, 9)).mul_int(each(1, -1))
  expect Fraction.from_big(a.mul(common), b.mul(common)) == Fraction.from_big(a, b)

  // Two numbers in a row have no common factor.
  reduced = Fraction.from_big(b.add_int(1).mul(common), b.mul(common))
  expect reduced.numerator == b.add_int(1) and reduced.denominator == b
}

type Digit = Int where 0 <= it <= 9

test "a decimal of any length is read exactly" (
  whole: List<Digit>,
  places: List<Digit>,
  exponent: i8,
) {
  var value = Fraction(0)
  for digit in whole + places { value = value.mul(Fraction(10)).add(Fraction(digit)) }
  for _ in 0..places.size + 128 { value = value.div(Fraction(10)) }
  for _ in 0..Int(exponent) + 128 { value = value.mul(Fraction(10)) }

  digits = [whole, places].map(part => part.map(digit => "{digit}").join(""))
  sign = each("", "+", "-")
  expect Fraction.parse("{sign}0{digits.join(".")}e{exponent}")
    == if sign == "-" { value.neg() } else { value }
}
