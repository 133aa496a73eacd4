# Notes

## Open questions
- SPEC.md doesn't say what to do when neighbor joining gives a branch a negative length, as it can
  for data that fits no tree. It's kept, since rounding it up to zero would hide the misfit.
- SPEC.md speaks of trees with positive lengths. A table that needs a branch of length zero, as when
  one manuscript is another's source, also counts as tree-like here.
- SPEC.md gives no sizes. Is a table of unrelated ratios, such as differences over sites compared,
  expected to have hundreds of items? It's kept exact, and its time then grows faster than the
  fourth power of the items (README.md has figures). The alternatives are to round it, or to give
  each distance its own denominator, which would slow ordinary tables and need new proofs.
- Should `to_newick()` suit other programs by default? It writes 1/3, which they don't read, and
  leaves a_b unquoted, which a strict reader takes as "a b". Rounding would lose exactness, and
  quoting would change how most names of species are written.

## Rules that must always hold
1. If my distances came from a tree, the tree that I get back reproduces every one exactly.
2. Each of my items is exactly one leaf, and there are no other leaves.
3. My data is only called unlike a tree along with at most four items whose distances prove it.
4. If my data isn't called unlike a tree, then it really fits one.
5. Rooting a tree changes no distance, and puts the root halfway between the two farthest leaves.
6. No pair that's left off the list of worst-fitting pairs fits worse than one that's on it.
7. Two trees compare as the same exactly when their edges divide the leaves in the same ways,
   wherever they're rooted and however their leaves are ordered.
8. A valid table is always accepted, keeps the distances that I gave, and gets a result.
9. The distances that a tree gives me are the sums of the branches that it gives me.

## Other rules
- A table is refused if it has no items, a negative distance, a distance that differs from the one
  back, or an item that's not at zero from itself. Two different items may be at zero.
- Names can't be empty or repeated, and are compared exactly. CSV cells are trimmed first.
- `Table.measure` checks the names before it measures anything, and stops at a negative distance.
- When pairs tie to be joined, the pair whose later member comes first wins, and then the one whose
  earlier member does. Junctions come after the items. So for data that fits no tree, the order of
  the items can change the tree.
- Junctions that are no distance apart are one junction, which may have many branches. An item is
  never merged, even if its branch has length zero.
- One item gives a tree of one leaf. Two items hang from a root halfway between them.
- The evidence is the widest violation among those tried, which may not be the table's widest.
- Worst pairs are ranked by absolute error, with ties in the table's order. Exact pairs aren't listed.
- A comparison ignores edges of length zero and edges that cut off one leaf. It gives each split as
  its smaller side, or of two equal sides the one with the name that sorts first. Splits are listed
  by size and then by name. It's refused unless both trees have the same names.
- A fraction prints as a decimal if that's exact, and otherwise as a ratio. An exponent beyond
  ±5,000 isn't read. A float is taken as the decimal that it prints as.
- Newick needs a length on every branch or on none, and then each is 1. Comments, junction labels
  and a length above the root are skipped, a group of one is no junction, and underscores are kept.
  A byte order mark at the start is skipped. Only single quotes quote, so "a,b" is two leaves.
