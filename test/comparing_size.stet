// Compares trees of the size that's published, as a caller would, with a limit on the CPU's time.

import random
import tasks
import trees { Tree }
import ./support/checking { check }

const leaf_count = 100_000

// This is allowed for each leaf, and for each name in a listed split.
const time_per_name = 10us

// allow(deep-input): each call halves the names.
fn balanced(names: [Text]) -> Text {
  claim terminates

  half = names.size / 2
  if half == 0 { return names[0] }
  "({balanced(names[..half])},{balanced(names[half..])})"
}

// Groups the leaves at random for some rounds, and hangs what's left from one junction. That ends a
// ladder of `rungs` more leaves, so it's far from the root and yet has most of the tree below it.
fn drawn(take parts: List<Text>, rounds: Size, rungs: Size, edit rng: random.Rng) -> Tree {
  rng.shuffle(edit parts)
  ladder = parts.split_off(parts.size - rungs).map(name => "({name},").join("")
  for _ in 0..rounds {
    size = 2 + rng.below(4)
    parts = parts.chunks(size).map(group => "({group.join(",")})")
  }

  Tree.from_newick("{ladder}({parts.join(",")}){")".repeat(rungs)}")
}

// Returns how many names each split has. The root mustn't be between just two junctions.
fn split_sizes(tree: Tree) -> List<Int> {
  var counts = List.filled_by(tree.root() + 1, node => Int(node < leaf_count))
  for node, branch in tree.branches() { counts[branch.parent] += counts[node] }
  counts.map(count => min(count, leaf_count - count)).filter(size => size > 1)
}

// Compares a tree with itself, and fails if that takes longer than `limit`.
fn compare_within(limit: Duration, tree: Tree, split_count: Int) {
  counts = tasks.isolated(limits: tasks.Limits { cpu: :total(limit) }, () => {
    comparison = trees.compare(tree, tree)
    (comparison.in_both.size, comparison.distance())
  })

  check(counts == (split_count, 0), "a tree shares each of its splits with itself")
}

fn main() {
  names = List.filled_by(leaf_count, leaf => "t{leaf}")
  var rng = random.new(1)
  for rounds in [0, 1, 6] {
    for rungs in [0, 1_000] {
      tree = drawn(names, rounds, rungs, edit rng)
      sizes = split_sizes(tree)
      compare_within(time_per_name * (leaf_count + sizes.sum()), tree, sizes.size)
    }
  }

  compare_within(10s, Tree.from_newick(balanced(names)), 99_997)
}
