// Giving a tree's nodes new numbers, which both reading Newick and moving the root call for.

part of tree

spec fn can_renumber(branches: [Branch], order: [Int]) -> Bool {
  order.size > 0 and every number in 0..order.size - 1 {
    branches.get(order[number]) is some(branch) and order.has(branch.parent)
  }
}

spec fn is_renumbered(branches: [Branch], order: [Int], numbered: [Branch]) -> Bool {
  numbered.size == order.size - 1 and every number, branch in numbered {
    branches.get(order[number]) is some(before)
      and branch.length == before.length
      and order.get(branch.parent) == Int(before.parent)
  }
}

// Numbers each node by its position in `order`, whose last node is the root.
fn renumbered(branches: [Branch], order: [Size]) -> List<Branch> {
  proved require can_renumber(branches, order)
  claim is_renumbered(branches, order, result)
  claim never panics

  numbers = Map.of_pairs(List.filled_by(order.size, number => (order[number], number)))
  order[..order.size - 1].map(node => Branch {
    ..branches[node],
    parent: numbers[branches[node].parent],
  })
}
