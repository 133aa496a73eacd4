# trees

Reconstructs a branching network, hidden junctions included, from the distances between its leaves,
and shows where the data fits no tree. The leaves might be manuscripts, languages or network
endpoints. It uses neighbor joining, with exact fractions of any size.

Add it to a Stet program with `stet add DIR local/trees`, where DIR is this folder.

```stet
import local/trees { Table, Tree }

fn main() {
  given = Table.from_csv("""
    ,a,b,c,d
    a
    b,3
    c,6,7
    d,9,11,7
    """)

  found = trees.reconstruct(given, pair_limit: 2)
  Console.print(found.rooted.to_newick())
  for pair in found.worst_pairs { Console.print("{pair}") }
  if found.evidence is some(evidence) { Console.print("{evidence}") }

  comparison = trees.compare(found.tree, Tree.from_newick("((a,c),(b,d));"))
  Console.print("{comparison.distance()} splits differ")
}
```
```text
((a:0.75,b:2.25):3.125,(c:1.75,d:5.25):0.125);
a to c is 6, but 5.75 in the tree
a to d is 9, but 9.25 in the tree
d(a, c) + d(b, d) = 17 is more than both d(a, b) + d(c, d) = 10 and d(a, d) + d(c, b) = 16
2 splits differ
```

In a tree, the two largest of those three sums would be equal. demo/main.stet is a longer example.

## The calls

`reconstruct(table)` returns:

| Field | What it is |
|-|-|
| `tree` | The tree, with its branch lengths. Its root means nothing. |
| `rooted` | The same tree, hung from the point halfway between its two farthest leaves. |
| `worst_pairs` | The pairs whose distance in the tree is most wrong, worst first. There are at most `pair_limit`, which is 10 by default. |
| `evidence` | Three or four items whose distances no tree could have, or none if the table fits a tree. If there's evidence, some lengths may be negative. |

| To | Use |
|-|-|
| Make a table | `Table.from_csv(text)` for a square or either triangle, `Table.from_rows(names, rows)`, or `Table.measure(names, (a, b) => …)`, which asks for each pair of positions |
| Make a number | `Fraction(3)`, `Fraction(1, 3)`, `Fraction.parse("2.5e-3")`, `Fraction.from_float(0.1)` |
| Use a number | `add`, `sub`, `mul`, `div`, `compare`, `to_float()`, `to_fixed(places)` |
| Make a tree of your own | `Tree.from_newick(text)`, `Tree.from_branches(names, branches)`, `tree.rooted_at_midpoint()` |
| Measure a tree or a table | `distance("a", "b")` by name, or `between(0, 1)` by number |
| Walk a tree | `root()`, `children()` and `branches()`. Nodes are numbered, with the leaves first, in the order of `names` |
| Write a tree | `to_newick()` is exact, so it may write 1/3. For other programs, round with `to_newick(6)` |
| Compare two trees | `compare(first, second)` lists the splits that are in both and those in only one. Its `distance()` is the Robinson-Foulds distance |
| Try your own tree on a table | `worst_pairs(table, tree)` |

With whole numbers or decimals, the time grows as the cube of the number of items. In our runs, 250
took 0.1 s, 1,000 took 5 s, and 2,000 took 50 s and 400 MB.

Careful: all of a table's distances are kept over one common denominator, so unrelated ratios cost
far more. With denominators of up to 1,000, 250 items took 0.3 s. With up to a million, 100 took
1.4 s, and 200 took 25 s and 860 MB. Round such ratios to decimals first. One number with thousands
of decimal places also slows the whole table, so limit the time and memory for input that you don't
trust, as with `tasks.isolated`.

## What's proved

These hold for every table and tree, of any size. The claims are in trees.stet and proved.stet, and
on the methods of `Table` and `Tree`.

**Making a table**
- `Table.from_rows`, `Table.measure` and `Table.from_csv` accept every valid table and no other, and
  keep its names and distances exactly. `distance` and `between` give those back.
- For `measure`, that covers a function with no side effects.
- For `from_csv`, it starts at the cells that the csv package finds, and the numbers that
  `Fraction.parse` reads in them. That's proved to read plain decimals and ratios such as 12.375 and
  2/3 exactly. Signs and exponents are only tested, and so is refusing what isn't a number.

**Reconstructing**
- If the distances came from a tree with no negative lengths, there's no `evidence`.
- If there's no `evidence`, both `tree` and `rooted` reproduce every distance exactly, by name or by
  number, and have no negative length.
- Any `evidence` quotes its sums correctly. Its `items()` are at most four of the table's, and no
  tree without negative lengths has even the distances among those.
- Each item is exactly one leaf of `tree` and of `rooted`, and they have no other leaves.
- Whatever the data, `rooted` has the distances of `tree`, and its root is half their distance from
  each of two leaves that are farthest apart. If no length is negative, no leaf is farther from it.
- Each of the worst pairs has its true distances, which differ. They're listed once each, worst
  first. A pair is only left out if it fits exactly, or the list is full of pairs that fit at least
  as badly.

**Using a tree**
- `Tree.from_branches` accepts exactly the branches that make a tree, and keeps the distances
  between its leaves.
- A tree's `distance` and `between` are the sum of the `branches()` on the path, and `children()`
  agrees with those. Each junction has two children or more.
- `compare` lists each split of either tree once, in the right list, and nothing else. Its
  `distance()` is zero exactly when the two trees' edges divide the leaves in the same ways.
- `compare` and `worst_pairs` are refused exactly when the names differ.
- A fraction's `add`, `sub`, `mul`, `div` and `compare` are exact.

**Finishing.** `reconstruct`, `worst_pairs`, `compare`, the three ways to make a table,
`Tree.from_branches`, `rooted_at_midpoint`, `branches`, `children`, `distance` and `between` always
finish, and don't panic. Nor does `to_newick` panic. That leaves out a position that's out of range,
a fault in a function that you pass, and running out of memory, or of stack in the big package's
arithmetic. It also leaves out that package's `gcd`, which is only tested. That its answer divides
both numbers is checked on every call, and would panic.

## What's only tested

- Which tree is found for data that fits none, and that a tree's own shape is found from its
  distances.
- That rooting changes no split, and that the root is on the path between the farthest leaves when
  some lengths are negative.
- The order of the splits in a comparison, the value of a `distance()` that isn't zero, and a worst
  pair's `error()`.
- Which evidence is chosen, which reason a refusal gives, and the sentences that results print as.
- That a CSV with many names and few distances takes little memory, and that `measure` stops at the
  first fault.
- That fractions are in lowest terms. `==` relies on that, and so does accepting a table whose two
  halves write the same distance differently.
- Reading and writing Newick, including that both finish and that reading doesn't panic. So the
  proofs stop at a `Tree`, and don't cover the text that's printed for it.
- Printing and rounding fractions, and converting them to and from floats.

Most of these are tried against slow, plain versions on generated tables of up to 14 items, with
ties, negative lengths, noise and up to 40 decimal places. One noisy table of 100 items is compared
with the textbook method. test/real_size.stet takes 400 items from CSV to Newick, with no noise, a
little and a lot, and `stet test --scripts` runs it.
