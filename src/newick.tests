import random
import ./samples { LeafCount }

fn rewritten(text: Str) -> Text { Tree.from_newick(text).to_newick() }

test "lengths are written exactly, unless rounding is asked for" {
  tree = Tree.from_newick("((a:1,b:2):0.5,c:1/3);")
  expect tree.names == ["a", "b", "c"] and tree.distance("a", "c") == Fraction(11, 6)
  expect "{tree}" == "(c:1/3,(a:1,b:2):0.5);"
  expect tree.to_newick(2) == "(c:0.33,(a:1.00,b:2.00):0.50);"
}

test "what other programs add to a tree is skipped" {
  expect rewritten("[&R] ( a_1 : 1e-1 ,\n (b:2[rate=3], 'c d':3)95/100:4 )top:0.0 ;\n")
    == "(a_1:0.1,(b:2,'c d':3):4);"
}

test "a byte order mark is no part of the tree" {
  expect rewritten("\u{feff}(a:1,b:2);\r\n") == "(a:1,b:2);"
  expect Tree.from_newick("\u{feff}a;").names == ["a"]
}

test "a name that begins with a byte order mark keeps it" {
  expect rewritten("'\u{feff}a';") == "'\u{feff}a';"
}

test "a tree with no lengths has branches of 1" {
  expect rewritten("(a,(b,c))") == "(a:1,(b:1,c:1):1);"
  expect rewritten("a;") == "a;"
}

test "only single quotes quote" {
  expect Tree.from_newick("(\"a,b\",c,d);").names == ["\"a", "b\"", "c", "d"]
}

test "a group of one is no junction" { expect rewritten("(((a:1):2,b:1):5);") == "(a:3,b:1);" }

test "parentheses around the whole tree make no branch" {
  expect rewritten("((a:1,b:2));") == "(a:1,b:2);"
  expect rewritten("((a,b):0);") == "(a:1,b:1);"
}

fn expect_unclear_root(text: Str, label: Str) {
  tree = Tree.from_newick(text) catch ParseError { message, .. } {
    expect message == "{label} labels a root with one branch, so it may or may not be an item"
    return
  }

  panic("it was read as {tree}")
}

test "a tree that may be rooted at an item is refused" {
  expect_unclear_root(each("((b:1,(c:1,d:1):1):1)a;", "((c:1,(b:1,d:1):1):1)a;", "(b)a"), "a")
  expect_unclear_root("((b:1,c:2,d:3):4)root;", "root")
}

test "any other label is skipped" {
  text = each(
    "((b:1,c:2,d:3):4);",
    "(b:1,c:2,d:3)root;",
    "((b:1,c:2,d:3):4)'';",
    "(((b:1,c:2,d:3):4)a);",
  )
  expect rewritten(text) == "(b:1,c:2,d:3);"
  expect rewritten("((b:1)x:2,c:3,d:4);") == "(b:3,c:3,d:4);"
}

test "text that isn't one tree is refused" {
  text = each(
    "",
    "(a,b",
    "(a,b));",
    "(a,,b);",
    "(a b,c);",
    "a,b;",
    "a;b;",
    "(a:x,b:1);",
    "('a,b);",
    "(a:1,b);",
    "(a,b:1);",
  )
  expect Tree.from_newick(text) fails ParseError { .. }
}

test "the first branch that lacks a length is pointed out" {
  expect Tree.from_newick("(a:1,b,c);") fails ParseError { column: 7, .. }
}

test "a repeated name is refused" {
  expect Tree.from_newick("(a,(b,a));") fails NameError.repeated_name("a")
}

fn expect_reads_as(text: Str, tree: Tree) {
  again = Tree.from_newick(text)
  expect again.root() == tree.root()
  for a in tree.names {
    for b in tree.names { expect again.distance(a, b) == tree.distance(a, b) }
  }
}

test "a tree reads back with the same distances" (seed: Int, count: LeafCount) {
  tree = each(samples.random_tree(seed, count, -2), samples.measured_tree(seed, count))
  expect_reads_as("{tree}", tree)
}

fn one_of(edit rng: random.Rng, choices: [Str]) -> Text { choices[rng.below(choices.size)] }

// Returns the tokens for a subtree, as some other program might write them.
fn foreign_tokens(tree: Tree, node: Size, edit rng: random.Rng) -> List<Text> {
  if tree.is_leaf(node) {
    mark = one_of(edit rng, ["", "'"])
    return ["{mark}{tree.names[node]}{mark}"]
  }

  var tokens = List<Text>()
  for at, child in tree.children()[node] {
    tokens.push(if at == 0 { "(" } else { "," })
    tokens.append(foreign_tokens(tree, child, edit rng))
    tokens.append([":", "{tree.length(child)}"])
  }

  tokens + [")", one_of(edit rng, ["", "95/100", "'a (lost), source'"])]
}

// Joins tokens, with whatever a reader has to skip between them.
fn foreign_text(tokens: [Text], edit rng: random.Rng) -> Text {
  var text = one_of(edit rng, ["", "\u{feff}"])
  for token in tokens {
    text.add(one_of(edit rng, ["", "", " ", "\t", "\r\n", "[&x=(1,'2):3;]"]) + token)
  }

  text + one_of(edit rng, ["", ";", ":0.0;", ";\r\n"])
}

test "a tree reads the same however it's written" (seed: Int, count: LeafCount) {
  tree = samples.random_tree(seed, count, -2)
  var rng = samples.stream(seed, :newick_spelling)
  var tokens = foreign_tokens(tree, tree.root(), edit rng)
  for _ in 0..rng.below(3) {
    tokens = ["("] + tokens + [one_of(edit rng, ["", ":5"]), ")"]
  }

  expect_reads_as(foreign_text(tokens, edit rng), tree)
}

test "an item that's joined to a tree is never lost, whichever end of its branch is the root" (
  seed: Int,
  count: LeafCount,
) {
  tree = samples.random_tree(seed, count, -2)
  var rng = samples.stream(seed, :newick_spelling)
  var rest = foreign_tokens(tree, tree.root(), edit rng)
  for _ in 0..rng.below(3) {
    rest = ["("] + rest + [":1", ")", one_of(edit rng, ["", "x"])]
  }

  (label, name) = each(("a", "a"), ("100", "100"), ("'Ely''s (2)'", "Ely's (2)"))
  as_leaf = foreign_text(["("] + rest + [":5", ",", label, ":0", ")"], edit rng)
  expect Tree.from_newick(as_leaf).names.sorted() == (tree.names + [name]).sorted()
  expect_unclear_root(foreign_text(["("] + rest + [":5", ")", label], edit rng), name)
}

test "a tree is refused if any one branch lacks its length" (seed: Int, count: LeafCount) {
  tree = samples.random_tree(seed, count + 1, -2)
  var rng = samples.stream(seed, :newick_spelling)
  tokens = foreign_tokens(tree, tree.root(), edit rng)
  for at, token in tokens {
    if token != ":" { continue }
    text = (tokens[..at] + tokens[at + 2..]).join("")
    for written in [text, "({text})"] {
      expect Tree.from_newick(written) fails ParseError {
        message: "either every branch needs a length, or none may have one",
        ..,
      }
    }
  }
}

// Our reader shares the writer's list of these, so a round trip wouldn't miss one.
test "a name is quoted if it has a character that Newick reserves" {
  name = "a{each("(", ")", "[", "]", ":", ";", ",", " ", "\t", "\n", "\r")}b"
  expect "{Tree.from_branches([name], [])}" == "'{name}';"
}

test "any name reads back" (name: Text) {
  if not name.is_empty() {
    expect Tree.from_newick("{Tree.from_branches([name], [])}").names == [name]
  }
}

test "a very deep tree is read and written" {
  count = 5_000
  text =
    samples.names(count).map(name => "({name}:1,").join("") + "last" + ":1)".repeat(count) + ";"
  expect rewritten(text) == text
}

test "no text causes a panic" (picks: List<u8>) {
  tokens = ["(", "(", ")", ")", ",", ":1", ":", "a", "b", "'", ";", "[", "]"]
  text = picks.map(pick => tokens[Int(pick) % tokens.size]).join("")
  _ = Tree.from_newick(text) catch _ { return }
}
