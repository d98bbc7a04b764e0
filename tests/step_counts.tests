// Helpers that separate branches without trying their orders, and count the steps that they take.
import /src/branches { Branch }
import /src/budget { Budget, OutOfSteps }
import /src/graph { Graph }
import /src/logic { Cutoff }
import /src/minimal
import /src/split_order
import /src/tree { Tree }

// Each branch has the first guess at its order, from before the trials. So `analyze` may find a
// cheaper one.
pub fn untried_branches(graph: Graph) -> List<Branch> {
  split_order.first_guesses(graph).map(candidates => candidates.favorite())
}

// A probability only needs the exact diagrams. Expanding those into sets takes more.
pub type Work = diagrams | diagrams_and_sets

// The steps that a whole tree takes in those untried orders, if that's within the limit.
pub fn untried_steps(tree: Tree, work: Work, limit: Size = 5_000_000) -> Size? {
  graph = Graph(tree)
  steps_for(graph, untried_branches(graph), work, limit)
}

// The steps that some branches take in the orders that they have, if that's within the limit.
pub fn steps_for(graph: Graph, branches: [Branch], work: Work, limit: Size) -> Size? {
  var budget = Budget(limit)
  for branch in branches {
    {
      diagram = logic.diagram_of(graph, branch, Cutoff.exact(branch), edit budget)
      if work == :diagrams_and_sets { _ = minimal.sets_of(diagram, edit budget) }
    } catch OutOfSteps(_) {
      return none
    }
  }

  limit - budget.steps_left
}
