// The distances between numbered points, as whole numbers of some unit. Sharing one unit keeps
// the arithmetic exact without reducing a fraction at each step.

import big { Integer }

const zero = Integer.from_int(0)

// Each point's row has its distances to the points before it.
pub data Grid { rows: List<List<Integer>> }

pub fn Grid.get(self, a: Int, b: Int) -> read Integer {
  if a == b { zero } else { @rows[max(a, b)][min(a, b)] }
}
