// Probabilities, from the branches' decision diagrams.
import ./branches { Branch }
import ./diagram { Diagram, Split, answer_count }
import ./graph { Graph }

// A probability and its complement. Both are kept so that two probabilities can be told apart as
// well near 1 as near 0.
pub data Chance { failed: F64, working: F64 }

fn Chance.of_failing(probability: F64) -> Chance {
  Chance { failed: probability, working: 1.0 - probability }
}

// The chance of an outcome that depends on whether this one has failed.
fn Chance.choose(self, if_failed: Chance, if_working: Chance) -> Chance {
  failed = @failed * if_failed.failed + @working * if_working.failed
  working = @failed * if_failed.working + @working * if_working.working

  // The smaller is the more precise. Deriving the other from it keeps their sum from drifting.
  if failed <= working {
    Chance.of_failing(failed)
  } else {
    Chance { failed: 1.0 - working, working }
  }
}

fn Chance.minus(self, other: Chance) -> F64 {
  if @failed <= other.working { @failed - other.failed } else { other.working - @working }
}

// Both lists are by node, and are filled in for the events and the branches' heads.
pub data Estimate {
  chances: List<Chance>,
  // How much likelier the top event is if the node has failed than if it works, which is known as
  // its Birnbaum importance.
  slopes: List<F64>,
}

// There's a diagram for each branch.
pub fn Estimate.new(graph: Graph, branches: [Branch], diagrams: [Diagram]) -> Estimate {
  var chances = graph.events.map(event => Chance.of_failing(event.probability))
  chances.grow_to(graph.nodes.size, Chance.of_failing(0.0))

  // Going up finds each leaf's slope within its own branch, and going down multiplies those.
  var slopes = List.filled(graph.nodes.size, 0.0)
  for at, branch in branches {
    diagram = diagrams[at]
    leaves = branch.leaves.map(leaf => chances[leaf])
    outcomes = split_chances(diagram, leaves)
    chances[branch.head()] = outcomes[diagram.root]
    for level, slope in leaf_slopes(diagram, leaves, outcomes) {
      slopes[branch.leaves[level]] = slope
    }
  }

  slopes[graph.root()] = 1.0
  for _, branch in reverse branches {
    for leaf in branch.leaves { slopes[leaf] *= slopes[branch.head()] }
  }

  Estimate { chances, slopes }
}

// Returns the chance of ending at yes from each split.
fn split_chances(diagram: Diagram, leaves: [Chance]) -> List<Chance> {
  var outcomes: List<Chance> = [Chance.of_failing(0.0), Chance.of_failing(1.0)]
  for split in diagram.splits[answer_count..] {
    outcomes.push(leaves[split.level].choose(outcomes[split.if_failed], outcomes[split.if_working]))
  }

  outcomes
}

// Each split on a leaf adds the probability of reaching it, times the difference that it makes.
fn leaf_slopes(diagram: Diagram, leaves: [Chance], outcomes: [Chance]) -> List<F64> {
  var slopes = List.filled(leaves.size, 0.0), reach = List.filled(diagram.splits.size, 0.0)
  reach[diagram.root] = 1.0
  for id in reverse answer_count..diagram.splits.size {
    Split { level, if_working, if_failed } = diagram.splits[id]
    slopes[level] += reach[id] * outcomes[if_failed].minus(outcomes[if_working])
    reach[if_failed] += reach[id] * leaves[level].failed
    reach[if_working] += reach[id] * leaves[level].working
  }

  slopes
}

// How far the top event's probability falls if this event never fails.
pub fn Estimate.reduction(self, event: Size) -> F64 {
  // No failure makes the top event less likely, so a slope can only be negative by rounding.
  @chances[event].failed * max(@slopes[event], 0.0)
}
