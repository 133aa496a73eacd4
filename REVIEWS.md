# Reviews

## 2027-01-08, at 14b9d19

I found no wrong answer and no panic, and one case that's too slow.

### Bug: comparing two large trees takes minutes

- **Input:** a balanced tree of 200,000 leaves, read by `Tree.from_newick`, and then
  `compare(tree, tree)`. This Python writes its 2.7 MB of Newick:
  ```python
  def tree(names):
      half = len(names) // 2
      return f"({tree(names[:half])}:1,{tree(names[half:])}:1)" if half else names[0]
  print(tree([f"t{i}" for i in range(200_000)]) + ";")
  ```
- **Right answer:** a distance of 0, within seconds. The splits hold only 3.2 million names in all,
  and reading, rooting and writing that tree takes 0.6 s. Published trees of species have over
  100,000 leaves, and README.md gives `compare` no limit and no cost.
- **What it did:** it gave the right answer after 191 s. 25,000 leaves took 4 s, 50,000 took 16 s,
  and 100,000 took 47 s. No tree that's small enough to reconstruct is affected.

### For the owner to decide

README.md or NOTES.md names each of these, but each could hurt a user.

1. **Should `places` round a table that fits a tree exactly?** It doesn't, though the ticket makes
   no exception. That covers any three items that meet the triangle inequality, however noisy.
   Distances of 0.2514, 0.4498 and 0.5023, to 2 places, give `(x:0.09945,y:0.15195,z:0.35035);`.
   Three of 1/3 give `(x:1/6,y:1/6,z:1/6);`, which other programs can't read, though README.md says
   to write the answer with plain `to_newick()`. NOTES.md has this as its open question.
2. **Should trees whose lengths are all zero compare as the same?** Some programs write 0 for a
   length that they lack. `((a:0,b:0):0,(c:0,d:0):0);` and `((a:0,c:0):0,(b:0,d:0):0);` are at
   distance 0, with no warning. With the lengths left out, they're at 2.
3. **Should judging ratios take minutes?** I judged 200 items whose distances are differences over
   sites compared, with 20,000 to 30,000 sites for each pair. That took 272 s, and a like table to
   six decimal places took 11 s. README.md warns of this, but gives no figure for judging.
4. **Should rounding drop a firm split without saying so?** Take the lower triangle a; b,2;
   c,2.4,2.4; d,2.4,2.41,2, with amount 0.05. It fits, and the split a, b is firm. To 0 places it's
   undecided and has no splits. The ticket asks for this.
5. **Should Newick be read without warning where it may mean something else?** `("a,b",c,d);` has
   four leaves. `((b:1,c:2,d:3):4)a;`, which is rooted at the item a, loses a. With no lengths, a is
   4 from c in `((a,b),(c,d));` but 3 in `(a,b,(c,d));`, and `worst_pairs` ranks by those lengths.

### What I tried

- 7,500 tables of 1 to 9 items, through `reconstruct` and `judge`, against a separate model in
  Python. They were exact, noisy, random or full of ties and zeros, with ratios, 22-digit numbers
  and names beyond ASCII, under several margins, limits and places. The trees, roots, pairs,
  verdicts, conflicts, suspects and splits all agreed, in order.
- 7,500 pairs of trees with zero and negative lengths, rooted and compared against that model.
- About 8,000 floats, read, rounded and converted back, and about 110 odd numbers, CSVs and Newick
  texts: quotes, comments, byte order marks, short and long rows, and two trees in one text.
- README.md's three examples from another program, which print what it shows.
- Size: 1,000 items that are tied, all zero, a chain or random (5 to 16 s), 200 items judged (5 to
  17 s), distances from 1e-300 to 1, 100,000 places (5 s), and Newick that's 100,000 deep (0.3 s).

## 2027-01-08, at a40fb54

A second review, of what the first left out. I found no new bug. The code hasn't changed, so the
bug and the questions above still stand.

### For the owner to decide

Each of these follows the rules as they're written, but could hurt a user. The worst is first.

1. **Should a square CSV with no names be refused?** This is README.md's first table, less its
   names, as many programs save a matrix:
   ```text
   0,3,6,9
   3,0,7,11
   6,7,0,7
   9,11,7,0
   ```
   It's read without warning as three items named 3, 6 and 9. The first item is lost, there's no
   evidence, and the verdict is "fits". With its names, the table is unlike a tree. The comment on
   `from_csv` asks for names, and numbers are fair names, but README.md says only "a square or
   either triangle". The one sign of the mistake is the 0 in the corner.
2. **Should README.md warn that the chief suspect may be innocent?** Its example drops the first
   suspect. Add Ely2, an exact copy of the contaminated Ely, to that table, as the row
   `Ely2,8,5,7,3,0,3`. Durham then comes first, with 14 conflicts to each Ely's 11, though the table
   fits without the two Elys. With a third copy, the three are listed below four innocent items.
3. **Should `:undecided` say when a negative length is the cause?** Take x; y,0.1234;
   z,0.2469,0.1234, which is a source and two copies, measured to four places. Even with amount
   1,000 it's undecided, with no conflict, suspect or missed pair, since y's branch is −0.00005. I
   made 200 trees of 30 items in which 15% of the branches were zero, and rounded their distances
   to four places. With that margin, 182 were undecided. With `places` of 4 too, all of them fit.
4. **Should the order of the items change the verdict?** NOTES.md says only that it can change the
   tree. With amount 0.75, a; b,6; c,5,4; d,6,4,6; e,5,6,4,6 fits. Listed from e to a, the same
   distances are undecided.
5. **Should there be a way to count the differing splits without listing them?** Comparing the
   ladder `(((s0,s1),s2),…);` of 10,000 leaves with itself takes 4 GB and 11 s, for 79 KB of Newick.
   5,000 leaves take 1 GB. Unlike in the bug above, the splits really do hold 25 million names.
6. **Should a stray comma be able to change a distance?** In a lower triangle, the row `c,900,1,000`
   puts c at 1 from b, since `000` passes for the diagonal.

### What I tried

All of it went through a separate program that imports the package.

- Arithmetic, lowest terms, `==`, printing and `to_float` on 20,000 pairs of fractions, against
  Python's. They had word boundaries, Fibonacci ratios, large common factors and up to 200,000 bits.
- 20,000 sets of odd names written to Newick and read back, and 20,000 CSVs from Python's writer,
  with four separators. All were kept. None of 150,000 damaged or cut texts caused a panic.
- 300 known trees of 10 to 60 leaves, with many ties. Each shape came back with every split firm.
  With noise and `places`, I read the written tree back and added up its branches, which agreed with
  the listed pairs and with `worst_pairs`. `without` equaled the table made afresh.
- The ticket's six cases, and the package as it was before rounding (a2d60e4). With no `places`, 600
  answers were identical, and reconstructing 700 items or judging 150 was no slower.
- Size: 1,000 items of full floats (15 s), or with every pair listed (18 s), and 200 judged with
  floats from 5e-324 to 1.8e308 (9 to 23 s). Rooting 100,000 leaves with comments, 500,000 nested
  groups of one, and comparing a star of 500,000 each took under 2 s.
- `tasks.isolated`, as README.md advises. It stopped two hostile tables at its limit of 1 s.
