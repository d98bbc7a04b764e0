// Fault tree analysis: finds the smallest combinations of failures that cause a top event, how
// likely that event is, and which failure is most worth fixing.

pub module

import ./src/branches { separate }
import ./src/graph { Graph }
import ./src/listing { Lister }
import ./src/logic { Cutoff }
import ./src/minimal
import ./src/probability { Estimates }
import ./src/report
import ./src/tree as trees

pub type Tree = trees.Tree
pub type Event = trees.Event
pub type Gate = trees.Gate
pub type GateKind = trees.GateKind
pub type InvalidTree = trees.InvalidTree
pub type Reason = trees.Reason

pub type Order = listing.Order

pub type Analysis = report.Analysis
pub type Limit = report.Limit
pub type Report<Number: Owned> = report.Report<Number>
pub type CutSet = report.CutSet
pub type Cause<Number: Owned> = report.Cause<Number>
pub type Bounds = report.Bounds

pub data Options {
  // The order of the sets, which also decides which are kept if there are too many.
  order: Order = :smallest_first,
  // The most sets to list. A tree of a hundred events can have billions. The probability and the
  // ranking don't depend on the list, so this limit leaves them exact.
  max_sets: Size = 10_000,
}

// Finds a tree's minimal cut sets, the probability of its top event, and a ranking of its events.
pub fn analyze(tree: Tree, options: Options = Options {}) -> Analysis fails InvalidTree {
  graph = Graph(tree)
  branches = separate(graph)
  diagrams = branches.map(branch => logic.diagram_of(graph, branch, Cutoff.exact(branch)))
  families = diagrams.map(diagram => minimal.sets_of(diagram))

  var cut_sets = List<CutSet>(), reached = List<Limit>()
  var lister = Lister(graph, branches, families, options.order)
  while lister.has_next() {
    if cut_sets.size == options.max_sets {
      reached.push(:max_sets)
      break
    }

    cut_sets.push(report.cut_set_of(graph.events, lister.next()))
  }

  var estimates = Estimates(graph)
  for at, branch in branches { estimates.add(branch, diagrams[at]) }
  reductions = estimates.reductions(graph, branches)
  ranking = List.filled_by(graph.events.size, id => {
    Cause<Bounds> { event: graph.events[id].name, reduction: reductions[id] }
  })

  found = Report<Bounds> { probability: estimates.probability(graph.root()), cut_sets, ranking }
  report.conclude(found, options.order, reached)
}
