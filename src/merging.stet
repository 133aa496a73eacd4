// Merging junctions that are no distance apart. Neighbor joining only joins two things at a time,
// so where more meet, it leaves branches of length zero that the data gives no reason for.

part of tree

fn merge_junctions(leaf_count: Size, branches: [Branch]) -> List<Branch> {
  proved require is_tree(leaf_count, parents_of(branches))
  claim is_tree(leaf_count, parents_of(result))
  claim every junction in leaf_count..result.size { result[junction].length.top() != 0 }
  claim if none_is_negative(branches) { none_is_negative(result) }
  claim every branch in branches {
    branch.length.numerator.value() == 0 or any kept in result { kept.length == branch.length }
  }

  // No distance between two leaves changes, nor any from a leaf to the root.
  claim every scale: Integer {
    every a in 0..leaf_count {
      every b in 0..leaf_count {
        path_along(result, scale.value(), a, b) == path_along(branches, scale.value(), a, b)
      }
    }
  }

  claim every scale: Integer {
    every a in 0..leaf_count {
      path_along(result, scale.value(), a, result.size)
        == path_along(branches, scale.value(), a, branches.size)
    }
  } by {
    merging_keeps_path(leaf_count, branches, result, scale.value(), a, branches.size)
  }

  numbers = merged_numbers(leaf_count, branches)
  var merged = List<Branch>()
  for node, branch in branches {
    invariant merged.size == kept_before(leaf_count, branches, node)
    invariant every done in 0..node { is_copied(leaf_count, branches, merged, done) }

    if is_kept(leaf_count, branches, node) {
      merged.push(Branch { parent: numbers[branch.parent], length: branch.length })
    }
  }

  proof merging_keeps_shape(leaf_count, branches, merged)
  prove every scale: Integer {
    every a in 0..leaf_count {
      every b in 0..leaf_count {
        path_along(merged, scale.value(), a, b) == path_along(branches, scale.value(), a, b)
      }
    }
  } by {
    merging_keeps_path(leaf_count, branches, merged, scale.value(), a, b)
  }

  merged
}

// Returns each node's new number. A junction that isn't kept shares its parent's.
fn merged_numbers(leaf_count: Size, branches: [Branch]) -> List<Size> {
  proved require paths.leads_to_root(parents_of(branches))
  claim result.size == branches.size + 1
  claim every node, number in result { number == new_number(leaf_count, branches, node) }

  var numbers: List<Size> = [0]
  for node in 0..branches.size {
    invariant every at, number in numbers { number == kept_before(leaf_count, branches, at) }

    numbers.push(numbers[node] + Int(is_kept(leaf_count, branches, node)))
  }

  for node in reverse 0..branches.size {
    invariant every at in 0..node { numbers[at] == kept_before(leaf_count, branches, at) }
    invariant every at in node..numbers.size { numbers[at] == new_number(leaf_count, branches, at) }

    if not is_kept(leaf_count, branches, node) { numbers[node] = numbers[branches[node].parent] }
  }

  numbers
}

fn is_kept(leaf_count: Size, branches: [Branch], node: Size) -> Bool {
  claim result == stays(leaf_count, branches, node)

  node < leaf_count or not branches[node].length.is_zero()
}
