// Margins of error, and the range that one gives each of a table's distances.

part proofs/margins

import big { Integer }
import ./bounds { Bounds }
import ./fraction { Fraction }
import ./grid { Grid }
import ./tables { Table }

// A distance d may truly be off by `amount + share × d` either way, but is never under zero.
pub data Margin { amount: Fraction = Fraction(0), share: Fraction = Fraction(0) }

pub spec fn Margin.is_valid(self) -> Bool { @amount.top() >= 0 and @share.top() >= 0 }
pub spec fn Margin.is_zero(self) -> Bool { @amount.top() == 0 and @share.top() == 0 }

// Lows and highs are whole numbers when they're multiplied by this.
pub spec fn Margin.scale(self, given: Table) -> Int {
  opaque

  claim result > 0

  given.scale.value() * @amount.bottom() * @share.bottom()
}

// The least and the most that the distance between two items may be, times `scale`.
pub spec fn Margin.low(self, given: Table, a: Int, b: Int) -> Int {
  max(@shifted(given, given.units.at(a, b), -1), 0)
}

pub spec fn Margin.high(self, given: Table, a: Int, b: Int) -> Int {
  @shifted(given, given.units.at(a, b), 1)
}

// A distance in the table's units, moved down or up by this margin, times `scale`.
pub spec fn Margin.shifted(self, given: Table, units: Int, sign: Int) -> Int {
  opaque

  fixed = @amount.top() * @share.bottom() * given.scale.value()
  units * @amount.bottom() * @share.bottom()
    + sign * (fixed + @share.top() * @amount.bottom() * units)
}

// Whether `top` over `bottom` is between two items' low and their high.
pub spec fn Margin.allows(self, given: Table, a: Int, b: Int, top: Int, bottom: Int) -> Bool {
  opaque

  @low(given, a, b) * bottom <= top * @scale(given) <= @high(given, a, b) * bottom
}

pub type MarginError = negative_amount | negative_share

MarginError is Shown {
  fn text(self) -> Text {
    match self {
      :negative_amount => "the margin's amount is negative"
      :negative_share => "the margin's share is negative"
    }
  }
}

// A table, with the least and the most that each of its distances may be. Those are their numbers
// in `lows` and `highs`, divided by `scale`.
pub type Ranges {
  pub readonly given: Table,
  pub readonly margin: Margin,
  lows: Grid,
  highs: Grid,
  pub readonly scale: Integer,
}
  claim @margin.is_valid() and @scale.value() == @margin.scale(@given)
  claim holds_each(@lows, @given, @margin, -1) and holds_each(@highs, @given, @margin, 1)

spec fn holds_each(ends: Grid, given: Table, margin: Margin, sign: Int) -> Bool {
  opaque

  ends.rows.size == given.names.size and every a, row in ends.rows {
    row.size == a and every b, cell in row {
      cell.value() == if sign < 0 { margin.low(given, a, b) } else { margin.high(given, a, b) }
    }
  }
}

// Whether these are the positions of two different items.
pub spec fn Ranges.has_pair(self, a: Int, b: Int) -> Bool {
  a != b and 0 <= min(a, b) and max(a, b) < @given.names.size
}

pub fn Ranges.new(given: Table, margin: Margin) -> Ranges fails MarginError {
  claim succeeds == margin.is_valid()
  claim if succeeds {
    identical(result.given, given) and identical(result.margin, margin)
  }

  Margin { amount, share } = margin
  if amount.is_negative() { fail :negative_amount }
  if share.is_negative() { fail :negative_share }

  // The unit is divided by both denominators, so that each low and high is whole.
  refinement = amount.denominator.mul(share.denominator)
  fixed = amount.numerator.mul(share.denominator).mul(given.scale)
  per_unit = share.numerator.mul(amount.denominator)
  (down, up) = (refinement.sub(per_unit), refinement.add(per_unit))
  rows = given.units.rows
  lows = Grid { rows: rows.map(row => row.map(units => at_least_zero(units.mul(down).sub(fixed)))) }
  highs = Grid { rows: rows.map(row => row.map(units => units.mul(up).add(fixed))) }
  prove every a, row in rows {
    every b, units in row {
      lows.rows[a][b].value() == margin.low(given, a, b)
        and highs.rows[a][b].value() == margin.high(given, a, b)
    }
  } by {
    prove given.units.at(a, b) == units.value() by { unfold given.units.cell(a, b) }
    prove margin.shifted(given, units.value(), -1)
        == units.value() * down.value() - fixed.value() by {
      unfold margin.shifted(given, units.value(), -1)
    }

    prove margin.shifted(given, units.value(), 1) == units.value() * up.value() + fixed.value() by {
      unfold margin.shifted(given, units.value(), 1)
    }
  }

  Ranges { given, margin, lows, highs, scale: given.scale.mul(refinement) }
}

fn at_least_zero(take number: Integer) -> Integer {
  claim result.value() == max((old number).value(), 0)

  if number.sign() < 0 { Integer.from_int(0) } else { number }
}

pub fn Ranges.count(self) -> Size { @given.names.size }

pub fn Ranges.bounds(self) -> Bounds {
  claim @are_in(result)

  prove every a in 0..@count() {
    every b in 0..@count() {
      if a != b {
        @lows.at(a, b) == @margin.low(@given, a, b)
          and @highs.at(a, b) == @margin.high(@given, a, b)
          and @lows.at(a, b) <= @highs.at(a, b)
      }
    }
  } by {
    // The claims on `low` and `high` say what's in the two grids.
    prove @low(a, b).value() <= @high(a, b).value()
  }

  Bounds { names: @given.names, lows: @lows, highs: @highs, scale: @scale }
}

// Whether some bounds have these items, lows and highs.
pub spec fn Ranges.are_in(self, bounds: Bounds) -> Bool {
  bounds.names == @given.names
    and bounds.scale.value() == @margin.scale(@given)
    and (every item in 0..@count() { bounds.lows.has(item) and bounds.highs.has(item) })
    and every a in 0..@count() {
      every b in 0..@count() {
        if a != b {
          bounds.lows.at(a, b) == @margin.low(@given, a, b)
            and bounds.highs.at(a, b) == @margin.high(@given, a, b)
            and bounds.lows.at(a, b) <= bounds.highs.at(a, b)
        }
      }
    }
}

// These two are in units.
pub fn Ranges.low(self, a: Size, b: Size) -> read Integer {
  proved require @has_pair(a, b)
  claim result.value() == @margin.low(@given, a, b)

  @lows.get(a, b)
}

pub fn Ranges.high(self, a: Size, b: Size) -> read Integer {
  proved require @has_pair(a, b)
  claim result.value() == @margin.high(@given, a, b)
  claim result.value() >= @margin.low(@given, a, b)

  proof @margin.low_is_under_high(@given, a, b)
  @highs.get(a, b)
}

// These two add the distance from a to b and that from c to d.
pub fn Ranges.low_sum(self, a: Size, b: Size, c: Size, d: Size) -> Integer {
  proved require @has_pair(a, b) and @has_pair(c, d)
  claim result.value() == @margin.low(@given, a, b) + @margin.low(@given, c, d)

  @low(a, b).add(@low(c, d))
}

pub fn Ranges.high_sum(self, a: Size, b: Size, c: Size, d: Size) -> Integer {
  proved require @has_pair(a, b) and @has_pair(c, d)
  claim result.value() == @margin.high(@given, a, b) + @margin.high(@given, c, d)
  claim result.value() >= @margin.low(@given, a, b) + @margin.low(@given, c, d)

  @high(a, b).add(@high(c, d))
}

pub fn Ranges.to_fraction(self, units: Integer) -> Fraction {
  claim result.is_ratio(units.value(), @margin.scale(@given))

  Fraction.from_big(units, @scale)
}
