// Reconstructs a branching network, hidden junctions included, from the distances between its
// leaves, and shows where the data fits no tree. All arithmetic is exact.

pub module

import ./src/fraction

pub type Fraction = fraction.Fraction
