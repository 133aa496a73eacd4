// The arithmetic of lows and highs.

part of margins

pub proof fn Margin.low_is_under_high(self, given: Table, a: Int, b: Int) {
  require @is_valid()
  claim @low(given, a, b) <= @high(given, a, b)
}

// The ranges are what a caller would work out in fractions.
pub proof fn Margin.range_is_as_stated(self, given: Table, a: Size, b: Size) {
  require a < given.names.size, b < given.names.size
  claim if given.between(a, b) returns distance
      and @share.mul(distance) returns part
      and @amount.add(part) returns error
      and distance.sub(error) returns low
      and distance.add(error) returns high {
    high.is_ratio(@high(given, a, b), @scale(given))
      and if low.top() < 0 {
        @low(given, a, b) == 0
      } else {
        low.is_ratio(@low(given, a, b), @scale(given))
      }
  }

  if given.between(a, b) returns distance
      and @share.mul(distance) returns part
      and @amount.add(part) returns error
      and distance.sub(error) returns low
      and distance.add(error) returns high {
    (units, scale) = (given.units.at(a, b), @scale(given))
    whole = units * @amount.bottom() * @share.bottom()
    fixed = @amount.top() * @share.bottom() * given.scale.value()
    varying = @share.top() * @amount.bottom() * units
    distance.ratio_converts(units, given.scale.value(), whole, scale)
    part.ratio_converts(
      @share.top() * distance.top(),
      @share.bottom() * distance.bottom(),
      varying,
      scale,
    )
    error.ratios_add(@amount, fixed, 1, part, varying, scale)
    high.ratios_add(distance, whole, 1, error, fixed + varying, scale)
    low.ratios_add(distance, whole, -1, error, fixed + varying, scale)
    unfold @shifted(given, units, 1)
    low.ratio_keeps_sign(@shifted(given, units, -1), scale)
  }
}

pub proof fn Margin.allows_what_was_measured(self, given: Table, a: Int, b: Int) {
  require @is_valid()
  claim @allows(given, a, b, given.units.at(a, b), given.scale.value())

  prove @low(given, a, b)
    <= given.units.at(a, b) * @amount.bottom() * @share.bottom()
    <= @high(given, a, b)
}

pub proof fn Margin.allows_in_other_units(
  self,
  given: Table,
  a: Int,
  b: Int,
  top: Int,
  bottom: Int,
  new_top: Int,
  new_bottom: Int,
) {
  require @allows(given, a, b, top, bottom),
    bottom > 0,
    new_bottom > 0,
    new_top * bottom == top * new_bottom
  claim @allows(given, a, b, new_top, new_bottom)
}

pub proof fn Margin.zero_leaves_no_range(self, given: Table, a: Int, b: Int) {
  spec distance = given.units.at(a, b) * (@amount.bottom() * @share.bottom())

  require @is_zero()

  claim @low(given, a, b) == distance and @high(given, a, b) == distance
}
