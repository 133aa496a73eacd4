// Reconstructs a branching network, hidden junctions included, from the distances between its
// leaves, and shows where the data fits no tree. All arithmetic is exact.

pub module

import ./src/fraction
import ./src/naming
import ./src/tables
import ./src/tree

pub type Fraction = fraction.Fraction
pub type Table = tables.Table
pub type TableError = tables.TableError
pub type NameError = naming.NameError
pub type CsvError = tables.CsvError
pub type Tree = tree.Tree
pub type Branch = tree.Branch
pub type ShapeError = tree.ShapeError
