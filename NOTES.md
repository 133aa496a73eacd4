# Notes

## Rules that must always hold
1. A valid table is always accepted, keeps exactly my items and distances, and gets a result. Any
   other is refused. README.md says what makes a CSV valid.
2. If my distances came from a tree, the tree that I get back reproduces every one exactly, whatever
   the number of places.
3. Each of my items is exactly one leaf, and there are no other leaves.
4. My data is only called unlike a tree along with at most four items whose distances prove it. If I
   give no margin and it isn't called that, then it really fits a tree.
5. Each distance that I'm given for a tree, a worst or missed pair's included, is what I'd get by
   adding up the branches that I'm given.
6. Rooting a tree changes no distance, and puts the root halfway between the two farthest leaves.
7. No pair that's left off the list of worst-fitting pairs fits worse than one that's on it.
8. Two trees compare as the same exactly when their edges divide the leaves in the same ways,
   wherever they're rooted and however their leaves are ordered.
9. If some tree without negative lengths is within my margin of every distance, I'm never told that
   my data is unlike a tree, and every such tree has every split that's called firm. If I'm told
   that my data fits, the tree that I'm given is such a tree.

## Other rules

### Tables and numbers
- A table is refused if it has no items, a negative distance, a distance that differs from the one
  back, or an item that's not at zero from itself. Two different items may be at zero.
- Names can't be empty or repeated, and are compared exactly. CSV cells are trimmed first.
- A CSV cell is blank if it has only white space, even a no-break space, and even in quotes.
- If a CSV's row is missing or extra before the end, the refusal names both the item that should
  come next and the one that does.
- `Table.measure` checks the names before it measures anything, and stops at a negative distance.
- An item to leave out may be named twice. Of several unknown names, the first is reported, even if
  no item would be left.
- A fraction prints as a decimal if that's exact, and otherwise as a ratio. An exponent beyond
  ±5,000 isn't read. A float is taken as the decimal that it prints as.

### Trees
- When pairs tie to be joined, the pair whose later member comes first wins, and then the one whose
  earlier member does. Junctions come after the items.
- A negative length that neighbor joining gives is kept, since making it zero would hide the misfit.
- Junctions that are no distance apart are one junction, which may have many branches. An item is
  never merged, even if its branch has length zero.
- One item gives a tree of one leaf. Two items hang from a root halfway between them.
- A split is given as its smaller side, or of two equal sides the one with the name that sorts
  first. Splits are listed by size and then by name. Names sort by their bytes, so B comes before
  a10, and that before a9.

### Where the data doesn't fit
- The evidence is the widest violation among those tried, which may not be the table's widest.
- Worst pairs are ranked by absolute error. Worst pairs, missed pairs and suspects that tie keep the
  table's order.
- Of conflicts that tie as the widest, three items come before four, and then the set whose earliest
  item is first in the table, then its second, and so on. Its items are listed in the table's order.
- Splits are judged whatever the verdict. A doubtful one comes with the first four items found,
  which may not be the worst.
- If both parts of a margin are negative, the refusal is for the amount.

### Newick
- Newick needs a length on every branch or on none.
- Comments, a length above the root and a byte order mark at the start are skipped.
- A group of one is no junction. Any label gets an outermost one refused, even a number, but the
  empty label '' is no label.
- Underscores are read as underscores and written unquoted, though a strict reader takes a_b as
  "a b".
