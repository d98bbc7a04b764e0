// Fault tree analysis: finds the smallest combinations of failures that cause a top event, how
// likely that event is, and which failure is most worth fixing.

pub module

import ./src/branches { separate }
import ./src/graph { Graph }
import ./src/logic
import ./src/probability
import ./src/tree as trees

pub type Tree = trees.Tree
pub type Event = trees.Event
pub type Gate = trees.Gate
pub type GateKind = trees.GateKind
pub type InvalidTree = trees.InvalidTree
pub type Reason = trees.Reason

pub data Report { probability: F64 }

pub fn analyze(tree: Tree) -> Report fails InvalidTree {
  graph = Graph(tree)
  branches = separate(graph)
  diagrams = branches.map(branch => logic.diagram_of(graph, branch))
  Report { probability: probability.of_nodes(graph, branches, diagrams)[graph.root()] }
}
