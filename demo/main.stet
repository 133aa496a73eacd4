// Reconstructs how five manuscripts were copied, from how many readings each pair differs in.

import trees { Table, Tree }

const faithful = """
  ,Arras,Bern,Cluny,Durham,Ely
  Arras
  Bern,5
  Cluny,9,10
  Durham,9,10,8
  Ely,8,9,7,3
  """

// Here Ely's scribe also had Bern on the desk, so those two are closer than any tree allows.
const contaminated = """
  ,Arras,Bern,Cluny,Durham,Ely
  Arras
  Bern,5
  Cluny,9,10
  Durham,9,10,8
  Ely,8,7,7,3
  """

fn report(title: Str, distances: Str) -> Tree {
  found = trees.reconstruct(Table.from_csv(distances), pair_limit: 3)
  Console.print("{title}: {found.rooted}")
  match found.evidence {
    none => Console.print("  Every distance fits.")
    some(evidence) => Console.print("  No tree fits {evidence.items().join(", ")}.")
  }

  for pair in found.worst_pairs { Console.print("  {pair}") }
  found.tree
}

fn main() {
  found = report("Faithful copies", faithful)
  _ = report("Contaminated copies", contaminated)

  comparison = trees.compare(found, Tree.from_newick("((Arras,Cluny),Bern,(Durham,Ely));"))
  Console.print("An editor's tree differs by {comparison.distance()} splits.")
  for split in comparison.only_in_first { Console.print("  Only in ours: {split}") }
  for split in comparison.only_in_second { Console.print("  Only in theirs: {split}") }
}
