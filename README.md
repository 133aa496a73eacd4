# trees

Reconstructs a branching network, hidden junctions included, from the distances between its leaves,
and shows where the data fits no tree. The leaves might be manuscripts, languages or network
endpoints. It uses neighbor joining, with exact fractions of any size.

Add it to a Stet program with `stet add DIR local/trees`, where DIR is this folder.

```stet
import local/trees { Table, Tree }

fn main() {
  given = Table.from_csv("""
    ,a,b,c,d
    a
    b,3
    c,6,7
    d,9,11,7
    """)

  found = trees.reconstruct(given, pair_limit: 2)
  Console.print(found.rooted.to_newick())
  for pair in found.worst_pairs { Console.print("{pair}") }
  if found.evidence is some(evidence) { Console.print("{evidence}") }

  comparison = trees.compare(found.tree, Tree.from_newick("((a,c),(b,d));"))
  Console.print("{comparison.distance()} splits differ")
}
```
```text
((a:0.75,b:2.25):3.125,(c:1.75,d:5.25):0.125);
a to c is 6, but 5.75 in the tree
a to d is 9, but 9.25 in the tree
d(a, c) + d(b, d) = 17 is more than both d(a, b) + d(c, d) = 10 and d(a, d) + d(c, b) = 16
2 splits differ
```

In a tree, the two largest of those three sums would be equal. demo/main.stet is a longer example.

## The calls

`reconstruct(table)` returns:

| Field | What it is |
|-|-|
| `tree` | The tree, with its branch lengths. Its root means nothing. |
| `rooted` | The same tree, hung from the point halfway between its two farthest leaves. |
| `worst_pairs` | The pairs whose distance in the tree is most wrong, worst first. There are at most `pair_limit`, which is 10 by default. |
| `evidence` | Three or four items whose distances no tree could have, or none if the table fits a tree. If there's evidence, some lengths may be negative. |

| To | Use |
|-|-|
| Make a table | `Table.from_csv(text)` for a square or either triangle, `Table.from_rows(names, rows)`, or `Table.measure(names, (a, b) => …)`, which asks for each pair of positions |
| Make a number | `Fraction(3)`, `Fraction(1, 3)`, `Fraction.parse("2.5e-3")`, `Fraction.from_float(0.1)` |
| Use a number | `add`, `sub`, `mul`, `div`, `compare`, `to_float()`, `to_fixed(places)` |
| Make a tree of your own | `Tree.from_newick(text)`, `Tree.from_branches(names, branches)`, `tree.rooted_at_midpoint()` |
| Measure a tree or a table | `distance("a", "b")` by name, or `between(0, 1)` by number |
| Walk a tree | `root()`, `children()` and `branches()`. Nodes are numbered, with the leaves first, in the order of `names` |
| Write a tree | `to_newick()` is exact, so it may write 1/3. For other programs, round with `to_newick(6)` |
| Compare two trees | `compare(first, second)` lists the splits that are in both and those in only one. Its `distance()` is the Robinson-Foulds distance |
| Try your own tree on a table | `worst_pairs(table, tree)` |

The time grows as the cube of the number of items. In our runs, 250 took 0.1 s, 1,000 took 5 s, and
2,000 took 50 s and 400 MB. Hundreds of different denominators made it four times slower.

## What's proved

These hold for every table, and are about the calls that return. proved.stet has the main laws.

- If the distances came from a tree with no negative lengths, there's no `evidence`.
- If there's no `evidence`, `tree` reproduces every distance exactly, and has no negative length.
- Any `evidence` names at most four of the table's items and quotes their sums correctly, and no
  tree without negative lengths has the table's distances.
- Each item is exactly one leaf of `tree`, and it has no other leaves.
- `Table.from_rows` keeps the names and the distances of any table that it accepts.

Two things are checked on every call, and would panic: that the leaves of `rooted` are exactly the
items, and that a division by a common factor leaves no remainder.

The rest is only tested, mostly against slow, plain versions on generated input: that calls finish
without a panic, which tree is found for data that fits none, the place of the midpoint and the
distances in `rooted`, the worst pairs, the comparison of trees, `Table.measure`, lookups by name,
walking a tree, arithmetic on fractions, and all reading and writing of text.
