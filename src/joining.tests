import random
import ./samples { LeafCount }

test "the textbook example gives the textbook tree" {
  given = Table.from_csv(",a,b,c,d,e\na\nb,5\nc,9,10\nd,9,10,8\ne,8,9,7,3")
  expect "{join_neighbors(given)}" == "(c:4,(a:2,b:3):3,(d:2,e:1):2);"
}

test "the two nearest items aren't joined if they aren't neighbors" {
  source = Tree.from_newick("((a:1,b:9):1,c:1,d:9);")
  expect "{join_neighbors(samples.table_of(source))}" == "(c:1,d:9,(a:1,b:9):1);"
}

test "one, two and three items each have a tree" {
  expect "{join_neighbors(Table.from_csv(",a\na"))}" == "a;"
  expect "{join_neighbors(Table.from_csv(",a,b\na\nb,1/3"))}" == "(a:1/6,b:1/6);"
  expect "{join_neighbors(Table.from_csv(",a,b,c\na\nb,1\nc,1,1"))}" == "(a:0.5,b:0.5,c:0.5);"
}

test "a negative length is kept" {
  expect "{join_neighbors(Table.from_csv(",a,b,c\na\nb,1\nc,1,4"))}" == "(a:-1,b:2,c:2);"
}

test "a tree's distances are reproduced, with no extra junctions" (seed: Int, count: LeafCount) {
  source = samples.random_tree(seed, count, each(0, 1))
  given = samples.table_of(source)
  found = join_neighbors(given)
  expect samples.table_of(found) == given

  // A root with two children is only a point along an edge, which distances can't show.
  has_hidden_root = count > 2 and source.children()[source.root()].size == 2
  expect found.root() == source.root() - Int(has_hidden_root)
}

test "lengths that no float could hold are reproduced" {
  given = samples.table_of(Tree.from_newick("((a:1e400,b:1/7):1e-400,(c:1/11,d:3):1e-400,e:1);"))
  expect samples.table_of(join_neighbors(given)) == given
}

// The method as it's usually described, with nothing kept from one round to the next.
fn textbook_tree(given: Table) -> Tree {
  count = given.names.size
  half = Fraction(1, 2)
  var nodes = List.filled_by(count, at => at), distances = Map<(Int, Int), Fraction>()
  for a in nodes {
    for b in nodes { distances[(a, b)] = given.between(a, b) }
  }

  var branches = Map<Int, Branch>()
  for junction in count..2 * count - 2 {
    var remoteness = Map<Int, Fraction>(), pairs = List<(Int, Int, Fraction)>()
    for at, b in nodes {
      var total = Fraction(0)
      for other in nodes { total = total.add(distances[(b, other)]) }
      remoteness[b] = total.div(Fraction(nodes.size - 2))
      for a in nodes[..at] {
        pairs.push((a, b, distances[(a, b)].sub(remoteness[a]).sub(remoteness[b])))
      }
    }

    pairs.sort_with((left, right) => left.2.compare(right.2) < 0)
    (a, b, _) = pairs[0]
    span = distances[(a, b)]
    length = span.add(remoteness[a]).sub(remoteness[b]).mul(half)
    branches[a] = Branch { parent: junction, length }
    branches[b] = Branch { parent: junction, length: span.sub(length) }

    nodes.retain(node => node != a and node != b)
    for node in nodes {
      distance = distances[(a, node)].add(distances[(b, node)]).sub(span).mul(half)
      distances[(node, junction)] = distance
      distances[(junction, node)] = distance
    }

    distances[(junction, junction)] = Fraction(0)
    nodes.push(junction)
  }

  branches[nodes[0]] = Branch { parent: nodes[1], length: distances[(nodes[0], nodes[1])] }
  Tree.from_branches(given.names, List.filled_by(branches.size, node => branches[node]))
}

test "any table gives the same tree as the textbook method" (seed: Int, count: LeafCount) {
  given = each(samples.random_table(seed, count + 2), samples.noisy_table(seed, count + 2))
  expect join_neighbors(given).branches() == textbook_tree(given).branches()
}

// Each join here builds on an earlier one, so the unit has to be refined more than once.
test "a long, noisy chain gives the same tree as the textbook method" {
  var rng = random.new(1)
  given =
    Table.measure(samples.names(45), (a, b) => Fraction(((1 << b) - (1 << a)) * 100 + rng.below(9)))
  found = join_neighbors(given)
  expect found.branches() == textbook_tree(given).branches()
  expect found.scale.magnitude.trailing_zeros() is some(halvings) and halvings > 34
}

test "a hundred noisy items give the same tree as the textbook method" {
  set_time_limit(120s)
  given = samples.noisy_table(1, 100)
  expect join_neighbors(given).branches() == textbook_tree(given).branches()
}
