# trees

This package reconstructs a branching network, hidden junctions included, from the distances between
its leaves, and shows where the data fits no tree. The leaves might be manuscripts, languages or
network endpoints. It uses neighbor joining, with exact fractions of any size. If your distances
came from a tree with no negative lengths, it's proved that the result reproduces every one.

## Reconstructing a tree

Add the package to a Stet program with `stet add DIR local/trees`, where DIR is this folder. Then
make a `Table` of your distances, and pass it to `reconstruct`. This program does that for four
items, and compares the tree with another:

```stet
import local/trees { Table, Tree }

fn main() {
  given = Table.from_csv("""
    ,a,b,c,d
    a
    b,3
    c,6,7
    d,9,11,7
    """)

  found = trees.reconstruct(given, pair_limit: 2)
  Console.print(found.rooted.to_newick())
  for pair in found.worst_pairs { Console.print("{pair}") }
  if found.evidence is some(evidence) { Console.print("{evidence}") }

  comparison = trees.compare(found.tree, Tree.from_newick("((a,c),(b,d));"))
  Console.print("{comparison.distance()} splits differ")
}
```
```text
((a:0.75,b:2.25):3.125,(c:1.75,d:5.25):0.125);
a to c is 6, but 5.75 in the tree
a to d is 9, but 9.25 in the tree
d(a, c) + d(b, d) = 17 is more than both d(a, b) + d(c, d) = 10 and d(a, d) + d(c, b) = 16
2 splits differ
```

The first line is the tree in Newick, where parentheses group what hangs from one junction, and a
branch's length follows each colon. The next two lines are the pairs that it fits worst. The fourth
is the evidence that no tree fits exactly, since in a tree the two largest of those three sums would
be equal. demo/main.stet is a longer example.

The answer from `reconstruct` has four fields.

| Field | What it is |
|-|-|
| `tree` | The tree, with its branch lengths. Its root means nothing. |
| `rooted` | The same tree, hung from the point halfway between its two farthest leaves. |
| `worst_pairs` | The pairs whose distance in the tree is most wrong, worst first. There are at most `pair_limit`, which is 10 by default. |
| `evidence` | Three or four items whose distances no tree could have, or none if the table fits a tree. If there's evidence, some lengths may be negative. |

## Judging within a margin

Measured distances almost never fit a tree exactly. `judge(table, margin)` allows for their error.
This program judges a table, drops the chief suspect and judges again:

```stet
import local/trees { Fraction, Margin, Table }

fn main() {
  given = Table.from_csv("""
    ,Arras,Bern,Cluny,Durham,Ely,Fulda
    Arras
    Bern,5
    Cluny,9,10
    Durham,9,10,8
    Ely,8,5,7,3
    Fulda,5,6,8,8,3
    """)

  margin = Margin { amount: Fraction(1, 2) }
  first = trees.judge(given, margin)
  Console.print("{first.verdict}, with {first.conflict_count} conflicts")
  if first.widest_conflict is some(widest) { Console.print("{widest}") }

  suspect = first.suspects.first() else return
  Console.print("{suspect}")
  second = trees.judge(given.without([suspect.name]), margin)
  Console.print("{second.verdict}: {second.rooted}")
  for split in second.splits { Console.print("{split}") }
}
```
```text
unlike a tree, with 9 conflicts
even allowing for the margin, d(Arras, Ely) + d(Bern, Cluny) is at least 17, but d(Arras, Bern) + d(Ely, Cluny) is at most 13 and d(Arras, Cluny) + d(Ely, Bern) is at most 15, which leaves a gap of 2
Ely is in 9 conflicts
fits: ((Cluny:4,Durham:4):1,(Fulda:2,(Arras:2,Bern:3):1):1);
Arras, Bern | the rest is doubtful, since d(Arras, Bern) + d(Fulda, Cluny) may be 14, and d(Arras, Fulda) + d(Bern, Cluny) may be 14
Cluny, Durham | the rest is firm
```

A `Margin` has an `amount` and a `share`, which are zero by default and are refused if negative. A
distance d may truly be anything from its *low*, d − amount − share × d but never under zero, to its
*high*, d + amount + share × d, both included.

Three items *conflict* if one distance's low is more than the sum of the other two highs. Four
conflict if one pairing's sum of lows is more than each other pairing's sum of highs. A conflict's
*width* is how much more, taking the larger sum of highs.

The answer from `judge` has these fields.

| Field | What it is |
|-|-|
| `tree`, `rooted` | The trees that `reconstruct` gives, with the same `places`. |
| `verdict` | `:unlike_a_tree` if there's a conflict. `:fits` if the tree has no negative length and puts each pair between its low and its high. Otherwise `:undecided`, and some other tree may or may not fit. |
| `conflict_count` | How many sets of three or four items conflict. |
| `widest_conflict` | The widest, if any, with its `items`, `sums` and `width`. |
| `suspects` | Each item that's in a conflict, with how many, most first. |
| `missed_pairs` | The pairs that the tree puts outside their range, with both distances and how far `outside`, farthest first. There are at most `pair_limit`, which is 10 by default. |
| `splits` | The tree's splits, as `compare` lists them. One `is_firm()` if, for every two items a, b on one side and c, d on the other, high(a, b) + high(c, d) is less than both low(a, c) + low(b, d) and low(a, d) + low(b, c). Otherwise its `doubt` has four items for which that fails. |

A *split* is the two groups of leaves that an edge divides. A firm split is in every tree that's
within the margin. If the verdict is `:unlike_a_tree`, there's no such tree, so deal with the
suspects before you rely on one.

Take care over three things when you read a judgment.

- **The first suspect may be innocent,** as when a contaminated item has a copy. If you add an exact
  copy of Ely to the table above, Durham comes first, with 14 conflicts to each Ely's 11. Yet the
  table fits without the two Elys.
- **Undecided with no pair missed means that the tree has a negative length,** however small that is
  and however wide the margin. Rounding the lengths may take it to zero. With a `pair_limit` of 0,
  no missed pair is listed even if there are some.
- **The order of the items can change the verdict between fits and undecided.** For data that fits
  no tree exactly, the order can change which tree is found.

## Rounding the lengths

The exact lengths for measured distances can be long ratios. Give `reconstruct` or `judge` a number
of decimal `places`, from zero up, and the answer describes a tree that you can read and publish:

```stet
import local/trees { Fraction, Margin, Table }

const places = 4

fn main() {
  given = Table.from_csv("""
    ,a,b,c,d,e
    a
    b,0.2514
    c,0.4498,0.5022
    d,0.4507,0.4989,0.4012
    e,0.3991,0.4516,0.3487,0.1503
    """)

  Console.print(trees.reconstruct(given).rooted.to_newick())

  found = trees.reconstruct(given, places: places)
  Console.print(found.rooted.to_newick())
  if found.worst_pairs.first() is some(worst) { Console.print("{worst}") }

  judged = trees.judge(given, Margin { amount: Fraction(3, 1000) }, places: places)
  Console.print("{judged.verdict}")
}
```
```text
((a:6011/60000,b:9073/60000):2389/24000,(c:0.2004375,(d:0.1006375,e:0.0496625):0.0993625):12077/240000);
((a:0.1002,b:0.1512):0.09955,(c:0.2004,(d:0.1006,e:0.0497):0.0994):0.05035);
b to d is 0.4989, but 0.5011 in the tree
fits
```

- The tree is found exactly. Then each length is rounded, with a tie going to the even digit. If a
  branch between two junctions rounds to zero, they become one. An item always stays a leaf.
- `rooted` is the rounded tree, hung from its midpoint, so the root's two branches may have one more
  place. Write it with `to_newick()`, since `to_newick(places)` would round those two again.
- The worst pairs, the missed pairs, the splits and the verdict are those of the rounded tree. So
  rounding can turn `:fits` into `:undecided`, or the reverse, and can remove even a firm split.
- The table and the margin aren't rounded, so the evidence, conflicts and suspects don't change.

Careful: **if a table fits a tree exactly, that tree isn't rounded,** since no other lengths would
reproduce its distances. That's when there's no `evidence`, as with any table of one or two items,
and the margin makes no difference. Its lengths may then have more places than you asked for, or be
ratios such as 1/3. For a program that can't read ratios, write that tree with `to_newick(places)`.
To 2 places, `(x:1/6,y:1/6,z:1/6);` becomes `(x:0.17,y:0.17,z:0.17);`. That rounds only the text,
which then no longer has your exact distances.

## Comparing two trees

`compare(first, second)` lists the splits that are in both trees, and those that are in only one.
Its `distance()` is how many are in only one, which is the Robinson-Foulds distance. The two trees
have to have the same names.

A split only counts if each of its groups has two leaves or more, and its edge's length isn't zero.
So two trees whose lengths are all zero have no splits, and compare as the same whatever their
shapes.

## The other calls

| To | Use |
|-|-|
| Make a table | `Table.from_csv(text)` for a square or either triangle, `Table.from_rows(names, rows)`, or `Table.measure(names, (a, b) => …)`, which asks for each pair of positions |
| Leave items out of a table | `table.without(["a", "b"])`, which is refused if a name is unknown or no item would be left |
| Make a number | `Fraction(3)`, `Fraction(1, 3)`, `Fraction.parse("2.5e-3")`, `Fraction.from_float(0.1)` |
| Use a number | `add`, `sub`, `mul`, `div`, `compare`, `to_float()`, `to_fixed(places)` |
| Make a tree of your own | `Tree.from_newick(text)`, `Tree.from_branches(names, branches)`, `tree.rooted_at_midpoint()` |
| Measure a tree or a table | `distance("a", "b")` by name, or `between(0, 1)` by number |
| Walk a tree | `root()`, `children()` and `branches()`. Nodes are numbered, with the leaves first, in the order of `names` |
| Write a tree | `to_newick()` is exact, so it may write 1/3. For other programs, round with `to_newick(6)` |
| Try your own tree on a table | `worst_pairs(table, tree)` |

## Reading CSV

The first row and the first column name the items, in the same order. A distance may be blank if the
distance back is given, so either triangle is enough.

- **Blanks around the table are skipped,** before the other rules apply. That's each line whose
  cells are all blank, and the blank cells at the end of any line. A cell of spaces is blank. One
  that has a filled cell after it still counts, so a blank column at the left or in the middle gets
  the table refused.
- **Each item has one row.** If a row is too long, extra or missing, the refusal names its item.
  Only the first such row is reported.
- **The names have to be there.** A first row that's all numbers and begins with zero is refused,
  however they're written, since that's how a square with no names begins. Otherwise numbers are
  fair names, and the corner may hold anything. So a nameless square with a blank diagonal isn't
  caught, and loses its first item.
- **The diagonal is filled in for every item or for none.** Otherwise the refusal names the first
  item whose row differs in this from the first item's. That catches a lower triangle's row such as
  `c,900,1,000`, whose `000` lands on the diagonal. A stray comma isn't caught if it leaves a valid
  table, as `b,1,000,0` does where the diagonal is filled in and the next item is at zero from b.

A text with several mistakes may be refused for any of them.

## Reading Newick

Two things may not be read as you expect.

- **If a text has no lengths, every length is 1,** and `worst_pairs` goes by those too. So the root
  matters: a is 4 from c in `((a,b),(c,d));`, but 3 in `(a,b,(c,d));`.
- **Only single quotes quote.** So `("a,b",c,d);` has four leaves, two of which are `"a` and `b"`.

A text is refused if its outermost group has a label and just one member, and the refusal names the
label. In `((b:1,c:2,d:3):4)a;`, a could be either of two things:

| If a is | Write |
|-|-|
| An item that the tree is rooted at | `((b:1,c:2,d:3):4,a:0);`, or with no lengths, `(a,b,c,d);` |
| Only the root's name | `((b:1,c:2,d:3):4);` |

Every other group's label is skipped. So an item that's written as one is still lost, as a is in
`(b:1,c:2,d:3)a;` and in `(((b:1,c:2,d:3):4)a);`. Write it as a leaf whose length is 0.

## Time and memory

The figures here are from our own runs.

**Reconstructing** from whole numbers or decimals takes time that grows as the cube of the number of
items. 250 items took 0.1 s, 1,000 took 5 s, and 2,000 took 50 s and 400 MB.

**Judging** tries every four items, so its time grows as the fourth power of their number. On noisy
tables with six decimal places, 100 items took 0.5 s, 200 took 5 to 13 s, and 400 took 200 seconds.
Memory grows as the square of the number of items, and not with the conflicts: 200 items took under
15 MB, with no conflict or with 65 million.

**Unrelated ratios cost far more than decimals,** since all of a table's distances are kept over one
common denominator. Round such ratios to decimals first.

- With denominators of up to 1,000, reconstructing 250 items took 0.3 s. With up to a million, 100
  took 1.4 s, and 200 took 25 s and 860 MB.
- Judging 100 items took 12 s with unrelated ratios, against 0.9 s with decimals. For 200 items it
  was 272 s against 11 s.

**One number with thousands of decimal places** also slows the whole table. So limit the time and
memory for input that you don't trust, as with `tasks.isolated`.

**Rounding** takes little time. 250 items took 0.1 to 0.3 s, with no rounding or with anything from
4 to 5,000 places. Each length holds that many digits, so limit a number of places that you don't
trust.

**Comparing** two trees takes time and memory about in proportion to their leaves plus the names in
the listed splits. A balanced tree of 100,000 leaves, whose splits hold 1.5 million names, took
0.4 s and 280 MB to compare with itself. 200,000 leaves took 0.8 s and 580 MB.

**A ladder is costly to compare.** The splits of a tree such as `(((a,b),c),d);` hold far more
names, about a quarter of the square of its leaves. One of 10,000 leaves took 4 s and 4 GB.

## What's proved

These hold for every table and tree, of any size, and with any number of `places` or none. The
claims are in trees.stet and proved.stet, and on the methods of `Table`, `Tree`, `Margin` and
`Fraction`. They cover the values that you're given. Reading Newick, and the text that any result
prints as, are only tested.

**Making a table**
- `Table.from_rows`, `Table.measure` and `Table.from_csv` accept every valid table and no other, and
  keep its names and distances exactly. `distance` and `between` give those back.
- For `measure`, that covers a function with no side effects.
- For `from_csv`, being valid includes the rules under "Reading CSV". The proof starts once the csv
  package has divided the text into cells. Plain decimals and ratios, such as 12.375 and 2/3, are
  read exactly. Reading signs and exponents is only tested, in the first row as elsewhere, and so is
  telling what isn't a number.
- `without` keeps just the items that weren't named, with their order and distances. It's refused
  exactly when a name is unknown or no item would be left. It never calls a known name unknown.

**Reconstructing**
- If the distances came from a tree with no negative lengths, there's no `evidence`.
- If there's no `evidence`, both `tree` and `rooted` reproduce every distance exactly, by name or by
  number, and have no negative length.
- Any `evidence` quotes its sums correctly, and names at most four of the table's items. The
  distances among those alone rule out every tree without negative lengths.
- Each item is exactly one leaf of `tree` and of `rooted`, and they have no other leaves.
- Whatever the data, `rooted` has the distances of `tree`. Two leaves that are farthest apart are
  each half that far from its root. If no length is negative, no leaf is farther from the root.
- Each worst pair quotes its distances in the table and in the tree correctly, and they differ. The
  pairs are listed once each, worst first. A pair is only left out if it fits exactly, or the list
  is full of pairs that fit at least as badly.

**Judging**
- If some tree without negative lengths is within the margin of every distance, the verdict isn't
  `:unlike_a_tree`.
- Every such tree whose leaves are the items has every split that's called firm.
- If the verdict is `:fits`, both `tree` and `rooted` are within the margin, with no negative
  length.
- The lows, the highs and the verdict follow the rules above, whatever the `pair_limit`. `judge` is
  refused exactly when the margin is negative.
- The trees are those of `reconstruct`, with the same `places`. With no margin, the verdict is
  `:fits` if `reconstruct` finds no `evidence`, and otherwise `:unlike_a_tree`.
- Each missed pair quotes its distances in the table and in the tree correctly. That the list has
  the right pairs is only tested.
- `conflict_count` is zero, and `widest_conflict` is none, exactly when there's no conflict.
  Otherwise `widest_conflict` is a real conflict with the right sums and width, and none is wider.
- `splits` has each split of `tree` and no other. Each is firm or doubtful by the rule above, and a
  doubt's four items and two sums are true.

**Rounding**
- If there's `evidence`, `tree` has the distances that you'd get by rounding each branch of the tree
  that's found without `places`. A length goes to the nearest, and a tie to the even digit.
- If there's none, `tree` isn't rounded. Either way, `places` doesn't change the `evidence`.
- Each worst or missed pair's distance in the tree is the sum of the branches between its two items,
  both in `tree` and in `rooted`.

**Using a tree**
- `Tree.from_branches` accepts exactly the branches that make a tree, and keeps the distances
  between its leaves.
- A tree's `distance` and `between` are the sum of the `branches()` on the path, and `children()`
  agrees with those. Each junction has two children or more.
- `compare` lists each split of either tree once, in the right list, and nothing else. Its
  `distance()` is zero exactly when the two trees have the same splits.
- `compare` and `worst_pairs` are refused exactly when the names differ.
- A fraction's `add`, `sub`, `mul`, `div` and `compare` are exact.

**Finishing.** `reconstruct`, `judge`, `worst_pairs`, `compare`, the three ways to make a table,
`without`, `Tree.from_branches`, `rooted_at_midpoint`, `branches`, `children`, `distance` and
`between` always finish, and don't panic. Nor does `to_newick` panic. How long they take isn't
proved, and these cases are left out:
- You pass a position that's out of range, or a function that has a fault.
- Memory runs out, or the stack does in the big package's arithmetic, or there are 2^63 conflicts.
- The big package's `gcd` is wrong, since it's only tested. Every call checks that its answer
  divides both numbers, and panics if it doesn't.

## What's only tested

These have tests, but no proof:

- Which tree is found for data that fits none, and that a tree's own shape is found from its
  distances.
- That rooting changes no split, and that the root is on the path between the farthest leaves when
  some lengths are negative.
- The order of the splits in a comparison, the value of a `distance()` that isn't zero, and a worst
  pair's `error()`.
- In judging: a `conflict_count` that isn't zero, the `suspects`, which `missed_pairs` are listed,
  their order and their `outside`, which conflict wins a tie, the order of its items, a doubt's
  `items()`, and that `splits` are in order and listed once each.
- In rounding: which junctions merge, how many places each branch then has, and that the conflicts
  and suspects stay the same.
- Which evidence is chosen, which reason a refusal gives and which item it names, and the sentences
  that results print as.
- That a CSV with many names and few distances takes little memory, and that `measure` stops at the
  first fault.
- That fractions are in lowest terms. `==` relies on that, and so does accepting a table whose two
  halves write the same distance differently.
- Reading and writing Newick, including which texts are refused, that both finish and that reading
  doesn't panic.
- Printing fractions, exactly or with `to_fixed`, and converting them to and from floats.

Most of these are tried against slow, plain versions on generated tables of up to 14 items, with
ties, negative lengths, noise and up to 40 decimal places. One noisy table of 100 items is compared
with the textbook method. test/real_size.stet takes 400 items from CSV to Newick, with no noise, a
little and a lot, and rounds the last. test/judging_size.stet judges 200, and
test/comparing_size.stet times the comparing of 100,000 leaves in several shapes.
`stet test --scripts` runs all three.
