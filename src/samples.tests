// Trees, tables and margins for the tests, and plain ways to measure them.

import big { Integer }
import random
import ./fraction { Fraction }
import ./margins { Margin }
import ./tables { Table }
import ./tree { Branch, Tree }

pub type LeafCount = Int where 1 <= it <= 12

// What a test may draw from its seed. Each has a stream of its own, so that no two are related, and
// a new use needs a new case. Add that at the end, since a case's position picks its stream.
pub type Draw =
  | branches
  | changed_distance
  | long_lengths
  | noise
  | kind_of_table
  | margin
  | distances
  | mismeasurement
  | short_lengths
  | leaf_order
  | newick_spelling
  | csv_spelling
  | csv_blanks
  | csv_damage

pub fn stream(seed: Int, draw: Draw) -> random.Rng { random.stream(seed, Int(draw)) }

pub fn names(count: Size) -> List<Text> { List.filled_by(count, at => "n{at}") }

// Junctions have two to four children. A length is from `lowest` to 6, over 1, 2 or 3, so there are
// many ties.
pub fn random_branches(seed: Int, leaf_count: Size, lowest: Int) -> List<Branch> {
  var rng = stream(seed, :branches)
  var loose = List.filled_by(leaf_count, leaf => leaf), parents = List.filled(leaf_count, 0)
  while loose.size > 1 {
    rng.shuffle(edit loose)
    child_count = min(loose.size, max(2, rng.below(5)))
    for child in loose.split_off(loose.size - child_count) { parents[child] = parents.size }
    loose.push(parents.size)
    parents.push(0)
  }

  _ = parents.pop()
  parents.map(parent => Branch {
    parent,
    length: Fraction(lowest + rng.below(7 - lowest), 1 + rng.below(3)),
  })
}

pub fn random_tree(seed: Int, leaf_count: Size, lowest: Int) -> Tree {
  Tree.from_branches(names(leaf_count), random_branches(seed, leaf_count, lowest))
}

pub fn is_under(branches: [Branch], node: Size, top: Size) -> Bool {
  node == top or (node < branches.size and is_under(branches, branches[node].parent, top))
}

// Adds up the branches that separate two nodes.
pub fn plain_distance(branches: [Branch], a: Size, b: Size) -> Fraction {
  var total = Fraction(0)
  for node, branch in branches {
    if is_under(branches, a, node) != is_under(branches, b, node) {
      total = total.add(branch.length)
    }
  }

  total
}

pub fn sum_of_branches(source: Tree, from: Str, to: Str) -> Fraction? {
  plain_distance(source.branches(), try source.names.find(from), try source.names.find(to))
}

pub fn table_of(source: Tree) -> Table {
  branches = source.branches()
  Table.measure(source.names, (a, b) => plain_distance(branches, a, b))
}

// These distances seldom fit a tree.
pub fn random_table(seed: Int, count: Size) -> Table {
  var rng = stream(seed, :distances)
  Table.measure(names(count), (_, _) => Fraction(rng.below(9), 1 + rng.below(2)))
}

// Returns a tree's distances, with at most one of them changed.
pub fn nearly_tree_table(seed: Int, count: Size) -> Table {
  exact = table_of(random_tree(seed, count, 0))
  var rng = stream(seed, :changed_distance)
  changed = [rng.below(count), rng.below(count)].sorted()
  change = Fraction(rng.below(9) - 4, 2)
  Table.measure(exact.names, (a, b) => {
    if changed == [a, b] { exact.between(a, b).add(change).abs() } else { exact.between(a, b) }
  })
}

// Returns a number below 1 with up to 40 decimal places, which is more than two words can hold.
fn long_decimal(edit rng: random.Rng) -> Fraction {
  places = 1 + rng.below(40)
  var digits = Integer.from_int(0)
  for _ in 0..places { digits = digits.mul_int(10).add_int(rng.below(10)) }
  Fraction.from_big(digits, Integer.from_int(10).pow(places))
}

// Returns a tree whose lengths have many decimal places.
pub fn measured_tree(seed: Int, leaf_count: Size) -> Tree {
  var rng = stream(seed, :long_lengths)
  branches = random_branches(seed, leaf_count, 0)
    .map(branch => Branch { ..branch, length: branch.length.add(long_decimal(edit rng)) })
  Tree.from_branches(names(leaf_count), branches)
}

// Returns a tree's distances, each with an error of its own, as real measurements have.
pub fn noisy_table(seed: Int, count: Size) -> Table {
  source = measured_tree(seed, count)
  var rng = stream(seed, :noise)
  Table.measure(source.names, (a, b) => source.between(a, b).add(long_decimal(edit rng)))
}

// x to z is 5, but only 2 by way of y. So y's branch is negative.
pub fn broken_triangle() -> Table { Table.from_csv(",x,y,z\nx\ny,1\nz,5,1") }

// Another shortcut by way of y, whose distances and negative branch aren't decimals.
pub fn broken_thirds() -> Table { Table.from_csv(",x,y,z\nx\ny,1/3\nz,1,1/3") }

// Its pairings add up to 10, 16 and 17. So a and b are plainly split from c and d, but it just
// fails to fit a tree.
pub fn uneven_quartet() -> Table { Table.from_csv(",a,b,c,d\na\nb,3\nc,6,7\nd,9,11,7") }

// It fits no tree, and the branch that splits p and q from r and s is short enough to round to 0.
pub fn almost_star() -> Table { Table.from_csv(",p,q,r,s\np\nq,2.2\nr,3.5,5.3\ns,4.4,6.4,7") }

// Ely is contaminated, and the other five fit a tree exactly. README.md judges these.
pub fn manuscripts() -> Table {
  Table.from_csv("""
    ,Arras,Bern,Cluny,Durham,Ely,Fulda
    Arras
    Bern,5
    Cluny,9,10
    Durham,9,10,8
    Ely,8,5,7,3
    Fulda,5,6,8,8,3
    """)
}

pub fn any_table(seed: Int, count: Size) -> Table {
  var rng = stream(seed, :kind_of_table)
  match rng.below(3) {
    0 => random_table(seed, count)
    1 => nearly_tree_table(seed, count)
    else => noisy_table(seed, count)
  }
}

// Returns the text of what an attempt gives, or the reason that it's refused.
pub fn outcome<E: Shown>(attempt: fn() -> Text fails E) -> Text {
  attempt() catch problem { "{problem}" }
}

pub fn number(text: Str) -> Fraction { Fraction.parse(text) else panic("{text} is a number") }

pub fn margin(amount: Str, share: Str) -> Margin {
  Margin { amount: number(amount), share: number(share) }
}

// Most of these are small and simple, so that sums often tie. The largest cut lows off at zero.
pub fn random_margin(seed: Int) -> Margin {
  var rng = stream(seed, :margin)
  amounts = ["0", "0", "0.125", "0.25", "1/3", "0.5", "2", "1e-30"]
  shares = ["0", "0", "0", "0", "0.01", "1/7", "0.25", "1.5"]
  margin(amounts[rng.below(8)], shares[rng.below(8)])
}

pub fn plain_low(given: Table, allowed: Margin, a: Size, b: Size) -> Fraction {
  distance = given.between(a, b)
  low = distance.sub(allowed.amount).sub(allowed.share.mul(distance))
  if low.is_negative() { Fraction(0) } else { low }
}

pub fn plain_high(given: Table, allowed: Margin, a: Size, b: Size) -> Fraction {
  distance = given.between(a, b)
  distance.add(allowed.amount).add(allowed.share.mul(distance))
}
