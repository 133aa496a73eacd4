// Merging junctions that are no distance apart. Neighbor joining only joins two things at a time,
// so where more meet, it leaves branches of length zero that the data gives no reason for.

part of tree

fn merge_junctions(leaf_count: Size, branches: [Branch]) -> List<Branch> {
  numbers = merged_numbers(leaf_count, branches)
  var merged = List<Branch>()
  for node, branch in branches {
    if is_kept(leaf_count, branches, node) {
      merged.push(Branch { parent: numbers[branch.parent], length: branch.length })
    }
  }

  merged
}

// Returns each node's new number. A junction that isn't kept shares its parent's.
fn merged_numbers(leaf_count: Size, branches: [Branch]) -> List<Size> {
  var numbers: List<Size> = [0]
  for node in 0..branches.size {
    numbers.push(numbers[node] + Int(is_kept(leaf_count, branches, node)))
  }

  for node in reverse 0..branches.size {
    if not is_kept(leaf_count, branches, node) { numbers[node] = numbers[branches[node].parent] }
  }

  numbers
}

fn is_kept(leaf_count: Size, branches: [Branch], node: Size) -> Bool {
  node < leaf_count or not branches[node].length.is_zero()
}
