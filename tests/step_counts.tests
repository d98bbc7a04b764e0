// Helpers that count the steps that solving takes.
import /src/branches { Branch, separate }
import /src/budget { Budget, OutOfSteps }
import /src/graph { Graph }
import /src/logic { Cutoff }
import /src/minimal
import /src/tree { Tree }

// A probability only needs the exact diagrams. Expanding those into sets takes more.
pub type Work = diagrams | diagrams_and_sets

// The steps that a whole tree takes, if that's within the limit. This goes by the first guess at
// each branch's order, from before the trials, so `analyze` may find a cheaper one.
pub fn untried_steps(tree: Tree, work: Work, limit: Size = 5_000_000) -> Size? {
  graph = Graph(tree)
  steps_for(graph, separate(graph), work, limit)
}

// The steps that some branches take in the orders that they have, if that's within the limit.
pub fn steps_for(graph: Graph, branches: [Branch], work: Work, limit: Size) -> Size? {
  var budget = Budget(limit)
  for branch in branches {
    {
      diagram = logic.diagram_of(graph, branch, Cutoff.exact(branch), edit budget)
      if work == :diagrams_and_sets { _ = minimal.sets_of(diagram, edit budget) }
    } catch OutOfSteps(_) {
      return none
    }
  }

  limit - budget.steps_left
}
