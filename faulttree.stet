// Fault tree analysis: finds the smallest combinations of failures that cause a top event, how
// likely that event is, and which failure is most worth fixing.

pub module

import ./src/tree as trees

pub type Tree = trees.Tree
pub type Event = trees.Event
pub type Gate = trees.Gate
pub type GateKind = trees.GateKind
pub type InvalidTree = trees.InvalidTree
pub type Reason = trees.Reason
