// Newick, the usual text form of a tree, as in ((a:1,b:2):0.5,c:1/3);

part of tree

import scan { ParseError, Scanner }

const ends_word = ascii_set("()[]':;, \t\n\r\u{b}\u{c}")
const byte_order_mark = "\u{feff}"

// What's left to write of a tree.
type Piece = subtree(Size) | comma | close(Size)

// Writes the tree as Newick. Lengths are exact, so one may be a ratio such as 1/3, which other
// programs don't read. For those, give a number of decimal places to round to.
pub fn Tree.to_newick(self, places: Size? = none) -> Text {
  claim never panics except [fraction.gcd_is_no_factor, "deep recursion"]

  children = @children()
  var text = "", pending: List<Piece> = [:subtree(@root())]
  while pending.pop() is some(piece) {
    invariant every waiting in pending {
      if waiting is :subtree(node) | :close(node) { node <= @root() }
    }

    match piece {
      :subtree(leaf) if @is_leaf(leaf) =>
        text.add(quote(@names[leaf]) + @length_suffix(leaf, places))
      :subtree(junction) => {
        text.add("(")
        pending.push(:close(junction))
        for at, child in reverse children[junction] {
          pending.push(:subtree(child))
          if at > 0 { pending.push(:comma) }
        }
      }
      :comma => text.add(",")
      :close(junction) => text.add("){@length_suffix(junction, places)}")
    }
  }

  text + ";"
}

pub Tree is Shown {
  fn text(self) -> Text { @to_newick() }
}

fn Tree.length_suffix(self, node: Size, places: Size?) -> Text {
  if node == @root() { return "" }
  if places is some(count) { ":{@length(node).to_fixed(count)}" } else { ":{@length(node)}" }
}

fn quote(name: Str) -> Text {
  is_word = name.find_in(ends_word) is none and not name.starts_with(byte_order_mark)
  if is_word { name } else { "'{name.replace("'", "''")}'" }
}

// A node that has been read. They're listed in the order that they end in the text, and only a leaf
// has a name. The branch gets its parent when the group around the node ends.
type ReadNode { name: Text?, branch: Branch = Branch { parent: 0, length: Fraction(0) } }

type NewickReader {
  input: Scanner,
  nodes: List<ReadNode> = [],
  has_lengths: Bool? = none,  // This is settled by the first branch.
  mixed_at: Size? = none,     // Where the text first disagrees with that.
}

// Reads a tree in Newick. If it has no lengths, each is 1. Comments, the labels of junctions and a
// length above the root are skipped, and an underscore stays an underscore.
//
// It's refused if its outermost group has a label and just one member, since that label may be an
// item that the tree is rooted at, or only the root's name.
pub fn Tree.from_newick(text: Str) -> Tree fails ParseError | NameError {
  var reader = NewickReader { input: scan.new(text, scan.Comments { open: "[", close: "]" }) }
  _ = reader.input.eat(byte_order_mark)
  reader.read_nodes()
  _ = reader.input.eat_token(";")
  reader.input.expect_end()

  names = reader.nodes.filter_map(node => node.name)
  Tree.from_branches(names, with_leaves_first(reader.nodes)) catch ShapeError(problem) {
    panic("nested groups are always a tree, but {problem}")
  }
}

fn NewickReader.read_nodes(edit self) {
  var open_groups = List<List<Size>>()
  loop {
    while @input.eat_token("(") { open_groups.push([]) }
    name = read_label(edit @input)
    if name.is_empty() { fail @input.error("expected a name") }
    @nodes.push(ReadNode { name })

    loop {
      length = read_length(edit @input)
      var group = open_groups.pop() else return
      @lengthen_last(length)
      group.push(@nodes.size - 1)
      if @input.eat_token(",") {
        open_groups.push(group)
        break
      }

      @input.expect_token(")")
      label = read_label(edit @input)
      if open_groups.is_empty() and group.size == 1 and not label.is_empty() {
        fail @input.error("{label} labels a root with one branch, so it may or may not be an item")
      }

      @close(group)
    }
  }
}

// A group of one is no junction, so its length is added to that node's.
fn NewickReader.close(edit self, group: [Size]) {
  if group.size == 1 { return }

  // A length that we made up would pass for a real one among the others. This waits for a junction,
  // since whatever comes after the last one is above the root.
  if @mixed_at is some(offset) {
    fail @input.error_at(offset, "either every branch needs a length, or none may have one")
  }

  for child in group { @nodes[child].branch.parent = @nodes.size }
  @nodes.push(ReadNode { name: none })
}

fn NewickReader.lengthen_last(edit self, length: Fraction?) {
  has_length = length is not none
  if @has_lengths is none { @has_lengths = has_length }
  if @has_lengths != has_length and @mixed_at is none { @mixed_at = @input.offset() }

  edit branch = @nodes[@nodes.size - 1].branch
  branch.length = branch.length.add(length else Fraction(1))
}

fn read_label(edit input: Scanner) -> Text {
  if not input.eat_token("'") { return input.eat_until_one_of(ends_word) }

  var label = ""
  loop {
    label.add(input.eat_until('\''))
    if not input.eat("'") { fail input.error("expected a closing quote") }
    if not input.eat("'") { return label }
    label.add("'")
  }
}

fn read_length(edit input: Scanner) -> Fraction? {
  if not input.eat_token(":") { return none }
  _ = input.skip_to_token()
  start = input.offset()
  length = Fraction.parse(input.eat_until_one_of(ends_word))
    else fail input.error_at(start, "expected a length")
  length
}

// Returns the branches, with the nodes renumbered as a Tree has them.
fn with_leaves_first(nodes: [ReadNode]) -> List<Branch> {
  require nodes.size > 0, nodes.all(node => node.branch.parent < nodes.size)

  var order = List<Size>.filled_by(nodes.size, at => at)
  spec unsorted = order
  order.sort_by(at => nodes[at].name is none)
  prove every at in 0..nodes.size { order.has(at) } by { prove unsorted[at] == at }
  branches = nodes.map(node => node.branch)
  prove every at, branch in branches { order.has(branch.parent) } by {
    prove nodes[at].branch.parent < nodes.size
  }

  renumbered(branches, order)
}
