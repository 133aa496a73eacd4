// What it means for a distance that we quote to add up from a tree's branches. Nothing here is ever
// compiled.

import ./fraction { Fraction }
import ./naming { position_of }
import ./paths
import ./tree { Tree }

// Whether `length` is the total of the branches that separate two named leaves.
pub spec fn adds_up(tree: Tree, from: Text, to: Text, length: Fraction) -> Bool {
  tree.names.find(from) is some(a)
    and tree.names.find(to) is some(b)
    and length.is_ratio(
      paths.separating_length(tree.parents, tree.lengths(), a, b, 0),
      tree.scale.value(),
    )
}

pub proof fn both_add_up(tree: Tree, rooted: Tree, from: Text, to: Text, length: Fraction) {
  spec (a, b) = (position_of(tree.names, from), position_of(tree.names, to))

  require rooted.has_same_distances(tree), 0 <= a < b
  require length.is_ratio(tree.path(a, b), tree.scale.value())

  claim adds_up(tree, from, to, length) and adds_up(rooted, from, to, length)

  length.ratio_converts(
    tree.path(a, b),
    tree.scale.value(),
    rooted.path(a, b),
    rooted.scale.value(),
  )
  paths.path_is_what_separates(tree.parents, tree.lengths(), a, b, 0)
  paths.path_is_what_separates(rooted.parents, rooted.lengths(), a, b, 0)
}
