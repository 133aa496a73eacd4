# Notes

## Open questions
- SPEC.md doesn't say what to do when neighbor joining gives a branch a negative length, as it can
  for data that fits no tree. It's kept, since rounding it up to zero would hide the misfit.
- SPEC.md speaks of trees with positive lengths. A table that needs a branch of length zero, as when
  one manuscript is another's source, also counts as tree-like here.

## Rules that must always hold
1. If my distances came from a tree, the tree that I get back reproduces every one exactly.
2. Each of my items is exactly one leaf, and there are no other leaves.
3. My data is only called unlike a tree along with at most four items whose distances prove it.
4. If my data isn't called unlike a tree, then it really fits one.
5. Rooting a tree changes no distance, and puts the root halfway between the two farthest leaves.
6. No pair that's left off the list of worst-fitting pairs fits worse than one that's on it.
7. Two trees compare as the same exactly when their edges divide the leaves in the same ways,
   wherever they're rooted and however their leaves are ordered.
