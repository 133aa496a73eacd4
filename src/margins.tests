import ./samples { LeafCount }

test "a negative margin is refused" {
  expect Ranges(samples.broken_triangle(), Margin { amount: Fraction(-1) }) fails :negative_amount
  expect Ranges(samples.broken_triangle(), Margin {
    share: Fraction(-1, 100),
  }) fails :negative_share

  expect "{MarginError.negative_amount}" == "the margin's amount is negative"
  expect "{MarginError.negative_share}" == "the margin's share is negative"
}

fn range_of_five(amount: Str, share: Str) -> Text {
  ranges = Ranges(samples.broken_triangle(), samples.margin(amount, share))
  "{ranges.to_fraction(ranges.low(0, 2))} to {ranges.to_fraction(ranges.high(0, 2))}"
}

test range_of_five {
  "0", "0"     => "5 to 5"
  "0.5", "0.1" => "4 to 6"
  "1/3", "0"   => "14/3 to 16/3"
  "6", "0"     => "0 to 11"
  "0", "2"     => "0 to 15"
}

test "the ranges agree with plain fractions" (seed: Int, count: LeafCount) {
  given = samples.any_table(seed, count)
  margin = samples.random_margin(seed)
  ranges = Ranges(given, margin)
  for a in 0..count {
    for b in 0..count {
      if a == b { continue }
      expect ranges.to_fraction(ranges.low(a, b)) == samples.plain_low(given, margin, a, b)
      expect ranges.to_fraction(ranges.high(a, b)) == samples.plain_high(given, margin, a, b)
    }
  }
}
