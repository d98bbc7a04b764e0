// Fault tree analysis: finds the smallest combinations of failures that cause a top event, how
// likely that event is, and which failure is most worth fixing.

pub module

import ./src/branches { separate }
import ./src/graph { Graph }
import ./src/listing { Lister }
import ./src/logic
import ./src/minimal
import ./src/probability { Estimate }
import ./src/tree as trees

pub type Tree = trees.Tree
pub type Event = trees.Event
pub type Gate = trees.Gate
pub type GateKind = trees.GateKind
pub type InvalidTree = trees.InvalidTree
pub type Reason = trees.Reason
pub type Order = listing.Order

pub data Options { order: Order = :smallest_first }

// Events that cause the top event if they all fail, and of which none can be left out. They're in
// order of name. `probability` is that of their all failing.
pub data CutSet { events: List<Text>, probability: F64 }

// `reduction` is how far the top event's probability falls if this event never fails.
pub data Cause { event: Text, reduction: F64 }

// `ranking` has each of the tree's events once, with the greatest reduction first.
pub data Report { probability: F64, cut_sets: List<CutSet>, ranking: List<Cause> }

pub fn analyze(tree: Tree, options: Options = Options {}) -> Report fails InvalidTree {
  graph = Graph(tree)
  branches = separate(graph)
  diagrams = branches.map(branch => logic.diagram_of(graph, branch))
  families = diagrams.map(diagram => minimal.sets_of(diagram))

  var lister = Lister(graph, branches, families, options.order), cut_sets = List<CutSet>()
  while lister.next() is some(events) { cut_sets.push(cut_set(graph, events)) }
  sort_sets(edit cut_sets, options.order)

  estimate = Estimate(graph, branches, diagrams)
  var ranking = List.filled_by(graph.events.size, id => {
    Cause { event: graph.events[id].name, reduction: estimate.reduction(id) }
  })

  ranking.sort_by(cause => (-cause.reduction, cause.event[..]))
  Report { probability: estimate.chances[graph.root()].failed, cut_sets, ranking }
}

fn cut_set(graph: Graph, events: [Size]) -> CutSet {
  // The factors are sorted so that sets with the same ones round alike, and tie.
  var product = 1.0
  for factor in events.map(id => graph.events[id].probability).sorted() { product *= factor }
  CutSet { events: events.map(id => graph.events[id].name).sorted(), probability: product }
}

// The lister goes by logarithms and leaves ties to chance, so this settles the exact order.
fn sort_sets(edit sets: List<CutSet>, order: Order) {
  match order {
    :smallest_first => sets.sort_by(set => (set.events.size, -set.probability, set.events[..]))
    :likeliest_first => sets.sort_by(set => (-set.probability, set.events.size, set.events[..]))
  }
}
