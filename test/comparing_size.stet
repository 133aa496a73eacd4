// Compares trees of the size that's published, as a caller would, with a limit on the CPU's time.

import tasks
import trees { Tree }

const leaf_count = 100_000

fn check(is_true: Bool, rule: Str) {
  if not is_true { panic("it should be that {rule}") }
}

fn balanced(names: [Text]) -> Text {
  claim terminates

  half = names.size / 2
  if half == 0 { return names[0] }
  "({balanced(names[..half])},{balanced(names[half..])})"
}

// Compares a tree with itself, and fails if that takes longer than `limit`.
fn compare_within(limit: Duration, tree: Tree, split_count: Int) {
  counts = tasks.isolated(limits: tasks.Limits { cpu: :total(limit) }, () => {
    comparison = trees.compare(tree, tree)
    (comparison.in_both.size, comparison.distance())
  })

  check(counts == (split_count, 0), "a tree shares each of its splits with itself")
}

fn main() {
  names = List.filled_by(leaf_count, leaf => "t{leaf}")
  compare_within(10s, Tree.from_newick(balanced(names)), 99_997)
}
