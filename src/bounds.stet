// The sums that show three or four items to fit no tree, which evidence and conflicts both quote.
//
// One sum is too long for a tree if it's more than the others, even when its distances are as low
// as they may be and theirs are as high. A conflict's lows and highs come from a margin. Evidence
// has no margin, so its lows and highs are both just the table's distances.

import big { Integer }
import ./fraction { Fraction }
import ./grid { Grid }

// Going straight is longer than going by way of `stop`. In a conflict, `straight` is a low and
// `by_stop` is a sum of highs.
pub data Triangle { from: Text, stop: Text, to: Text, straight: Fraction, by_stop: Fraction }

// `ab_cd` is the distance from a to b plus that from c to d, and is more than both the other sums.
// In a conflict, it's a sum of lows and they're sums of highs.
pub data Quartet {
  a: Text,
  b: Text,
  c: Text,
  d: Text,
  ab_cd: Fraction,
  ac_bd: Fraction,
  ad_bc: Fraction,
}

// The least and the most that the distances between some items may be, times `scale`.
pub data Bounds { names: [Text], lows: read Grid, highs: read Grid, scale: read Integer }

pub spec fn Bounds.has_all(self, items: [Int]) -> Bool {
  @scale.value() > 0
    and every item in items { item < @names.size and @lows.has(item) and @highs.has(item) }
}

// Four items, which needn't differ, with a paired with b and c with d. `width` is how far its sum
// of lows is above the larger of the other two pairings' sums of highs.
pub data Pairing { a: Size, b: Size, c: Size, d: Size, width: Integer }

// Whether this is one of the three pairings of four items, and has its true width.
pub spec fn Pairing.is_of(self, bounds: Bounds, a: Int, b: Int, c: Int, d: Int) -> Bool {
  @a == a
    and ((@b == b and @c == c and @d == d)
      or (@b == c and @c == b and @d == d)
      or (@b == d and @c == b and @d == c))
    and @width.value() == bounds.lows.sum_at(@a, @b, @c, @d) - bounds.rival_of(self)
}

// The larger of the other two pairings' sums of highs.
pub spec fn Bounds.rival_of(self, pairing: Pairing) -> Int {
  Pairing { a, b, c, d, .. } = pairing
  max(@highs.sum_at(a, c, b, d), @highs.sum_at(a, d, b, c))
}

// Returns the pairing with the greatest sum of highs, or the first of those that tie. No other can
// have a positive width, since its lows would have to be more than that sum.
pub inline fn Bounds.longest_pairing(self, a: Size, b: Size, c: Size, d: Size) -> Pairing {
  proved require @has_all([a, b, c, d])
  claim result.is_of(self, a, b, c, d)
  claim @highs.sum_at(result.a, result.b, result.c, result.d) >= @rival_of(result)

  with_b = @highs.pair_sum(a, b, c, d)
  with_c = @highs.pair_sum(a, c, b, d)
  with_d = @highs.pair_sum(a, d, b, c)
  if with_b.compare(with_c) >= 0 and with_b.compare(with_d) >= 0 {
    Pairing { a, b, c, d, width: @lows.pair_sum(a, b, c, d).sub(larger(with_c, with_d)) }
  } else if with_c.compare(with_d) >= 0 {
    Pairing { a, b: c, c: b, d, width: @lows.pair_sum(a, c, b, d).sub(larger(with_b, with_d)) }
  } else {
    Pairing { a, b: d, c: b, d: c, width: @lows.pair_sum(a, d, b, c).sub(larger(with_b, with_c)) }
  }
}

fn larger(a: Integer, b: Integer) -> read Integer {
  if a.compare(b) >= 0 { a } else { b }
}

pub fn Bounds.triangle(self, from: Size, stop: Size, to: Size) -> Triangle {
  proved require @has_all([from, stop, to])
  claim result.from == @names[from] and result.stop == @names[stop] and result.to == @names[to]
  claim result.straight.is_ratio(@lows.at(from, to), @scale.value())
    and result.by_stop.is_ratio(@highs.sum_at(from, stop, stop, to), @scale.value())

  Triangle {
    from: @names[from],
    stop: @names[stop],
    to: @names[to],
    straight: Fraction.from_big(@lows.get(from, to), @scale),
    by_stop: Fraction.from_big(@highs.pair_sum(from, stop, stop, to), @scale),
  }
}

pub fn Bounds.quartet(self, a: Size, b: Size, c: Size, d: Size) -> Quartet {
  proved require @has_all([a, b, c, d])
  claim result.a == @names[a]
    and result.b == @names[b]
    and result.c == @names[c]
    and result.d == @names[d]
  claim result.ab_cd.is_ratio(@lows.sum_at(a, b, c, d), @scale.value())
    and result.ac_bd.is_ratio(@highs.sum_at(a, c, b, d), @scale.value())
    and result.ad_bc.is_ratio(@highs.sum_at(a, d, b, c), @scale.value())

  Quartet {
    a: @names[a],
    b: @names[b],
    c: @names[c],
    d: @names[d],
    ab_cd: Fraction.from_big(@lows.pair_sum(a, b, c, d), @scale),
    ac_bd: Fraction.from_big(@highs.pair_sum(a, c, b, d), @scale),
    ad_bc: Fraction.from_big(@highs.pair_sum(a, d, b, c), @scale),
  }
}
