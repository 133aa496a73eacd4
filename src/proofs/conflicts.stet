// What a tally holds as it goes through the sets of items.

part of conflicts

spec fn Shortcut.is_true_of(self, ranges: Ranges) -> Bool {
  are_three(ranges.count(), @from, @stop, @to)
    and @width.value() == shortcut_width(ranges.given, ranges.margin, @from, @stop, @to)
}

spec fn is_true_pairing(pairing: Pairing, ranges: Ranges) -> Bool {
  Pairing { a, b, c, d, width } = pairing
  are_four(ranges.count(), a, b, c, d)
    and width.value() == pairing_width(ranges.given, ranges.margin, a, b, c, d)
}

spec fn width_of(ranges: Ranges, items: [Int]) -> Int {
  match items {
    [a, b, c] => max(width_of_three(ranges.given, ranges.margin, a, b, c), 0)
    [a, b, c, d] => max(width_of_four(ranges.given, ranges.margin, a, b, c, d), 0)
    else => 0
  }
}

// Whether these are three or four positions in order, and are this wide.
spec fn has_width(ranges: Ranges, items: [Int], width: Int) -> Bool {
  width == width_of(ranges, items) and match items {
    [a, b, c] => 0 <= a < b < c < ranges.count()
    [a, b, c, d] => 0 <= a < b < c < d < ranges.count()
    else => false
  }
}

spec fn Tally.is_sound(self, ranges: Ranges) -> Bool {
  @by_item.size == ranges.count()
    and if @count == 0 {
      @widest.size == 0 and @width.value() == 0
    } else {
      @count > 0 and @width.value() > 0 and has_width(ranges, @widest, @width.value())
    }
}

// Whether none of the sets of three that come before a, b and c is wider than this.
spec fn threes_are_within(ranges: Ranges, width: Int, a: Int, b: Int, c: Int) -> Bool {
  every x in 0..ranges.count() {
    every y in x + 1..ranges.count() {
      every z in y + 1..ranges.count() {
        if x < a or (x == a and (y < b or (y == b and z < c))) {
          width_of_three(ranges.given, ranges.margin, x, y, z) <= width
        }
      }
    }
  }
}

spec fn fours_are_within(ranges: Ranges, width: Int, a: Int, b: Int, c: Int, d: Int) -> Bool {
  every w in 0..ranges.count() {
    every x in w + 1..ranges.count() {
      every y in x + 1..ranges.count() {
        every z in y + 1..ranges.count() {
          if w < a or (w == a and (x < b or (x == b and (y < c or (y == c and z < d))))) {
            width_of_four(ranges.given, ranges.margin, w, x, y, z) <= width
          }
        }
      }
    }
  }
}
