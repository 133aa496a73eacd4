# Reviews

## 2027-01-08, at 14b9d19

I found no wrong answer and no panic, and one case that's too slow.

### Bug: comparing two large trees takes minutes

- **Input:** a balanced tree of 200,000 leaves, read by `Tree.from_newick`, and then
  `compare(tree, tree)`. This Python writes its 2.7 MB of Newick:
  ```python
  def tree(names):
      half = len(names) // 2
      return f"({tree(names[:half])}:1,{tree(names[half:])}:1)" if half else names[0]
  print(tree([f"t{i}" for i in range(200_000)]) + ";")
  ```
- **Right answer:** a distance of 0, within seconds. The splits hold only 3.2 million names in all,
  and reading, rooting and writing that tree takes 0.6 s. Published trees of species have over
  100,000 leaves, and README.md gives `compare` no limit and no cost.
- **What it did:** it gave the right answer after 191 s. 25,000 leaves took 4 s, 50,000 took 16 s,
  and 100,000 took 47 s. No tree that's small enough to reconstruct is affected.

### For the owner to decide

README.md or NOTES.md names each of these, but each could hurt a user.

1. **Should `places` round a table that fits a tree exactly?** It doesn't, though the ticket makes
   no exception. That covers any three items that meet the triangle inequality, however noisy.
   Distances of 0.2514, 0.4498 and 0.5023, to 2 places, give `(x:0.09945,y:0.15195,z:0.35035);`.
   Three of 1/3 give `(x:1/6,y:1/6,z:1/6);`, which other programs can't read, though README.md says
   to write the answer with plain `to_newick()`. NOTES.md has this as its open question.
2. **Should trees whose lengths are all zero compare as the same?** Some programs write 0 for a
   length that they lack. `((a:0,b:0):0,(c:0,d:0):0);` and `((a:0,c:0):0,(b:0,d:0):0);` are at
   distance 0, with no warning. With the lengths left out, they're at 2.
3. **Should judging ratios take minutes?** I judged 200 items whose distances are differences over
   sites compared, with 20,000 to 30,000 sites for each pair. That took 272 s, and a like table to
   six decimal places took 11 s. README.md warns of this, but gives no figure for judging.
4. **Should rounding drop a firm split without saying so?** Take the lower triangle a; b,2;
   c,2.4,2.4; d,2.4,2.41,2, with amount 0.05. It fits, and the split a, b is firm. To 0 places it's
   undecided and has no splits. The ticket asks for this.
5. **Should Newick be read without warning where it may mean something else?** `("a,b",c,d);` has
   four leaves. `((b:1,c:2,d:3):4)a;`, which is rooted at the item a, loses a. With no lengths, a is
   4 from c in `((a,b),(c,d));` but 3 in `(a,b,(c,d));`, and `worst_pairs` ranks by those lengths.

### What I tried

- 7,500 tables of 1 to 9 items, through `reconstruct` and `judge`, against a separate model in
  Python. They were exact, noisy, random or full of ties and zeros, with ratios, 22-digit numbers
  and names beyond ASCII, under several margins, limits and places. The trees, roots, pairs,
  verdicts, conflicts, suspects and splits all agreed, in order.
- 7,500 pairs of trees with zero and negative lengths, rooted and compared against that model.
- About 8,000 floats, read, rounded and converted back, and about 110 odd numbers, CSVs and Newick
  texts: quotes, comments, byte order marks, short and long rows, and two trees in one text.
- README.md's three examples from another program, which print what it shows.
- Size: 1,000 items that are tied, all zero, a chain or random (5 to 16 s), 200 items judged (5 to
  17 s), distances from 1e-300 to 1, 100,000 places (5 s), and Newick that's 100,000 deep (0.3 s).
