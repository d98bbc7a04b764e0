// What's left of the probability when part of a tree is too hard to solve.
import faulttree { Bounds, Tree }
import /src/branches { separate }
import /src/budget { Budget }
import /src/graph { Graph }
import /src/logic { Cutoff }
import ./larger { probability_of, report_on }
import ./samples

// The steps that the tree's exact probability takes.
fn steps_for(tree: Tree) -> Size {
  graph = Graph(tree)
  var budget = Budget(5_000_000)
  for branch in separate(graph) {
    _ = logic.diagram_of(graph, branch, Cutoff.exact(branch), edit budget)
  }

  5_000_000 - budget.steps_left
}

// The inputs of the tree's last gate, each as a tree of its own.
fn inputs_of(tree: Tree) -> List<Tree> {
  tree.gates[tree.gates.size - 1].inputs.map(input => Tree { ..tree, top: input })
}

// An and gate over several such branches multiplies their bounds.
test "a hard or gate is bounded by its likeliest input and their sum, in any branch" (seed: Int) {
  trees = List.filled_by(each(1, 3), i => samples.overlapping_trees(seed ^ i))
  var by_hand = Bounds { low: 1.0, high: 1.0 }, truth = 1.0, steps: Size = 0
  for tree in trees {
    own = inputs_of(tree).map(probability_of)
    by_hand.low *= own.max() else panic("a gate has an input")
    by_hand.high *= own.sum()
    truth *= probability_of(tree)
    steps += inputs_of(tree).sum(steps_for)
  }

  max_steps = 3 * trees.size * steps
  Bounds { low, high } = report_on(samples.side_by_side(:all_of, trees), max_steps).probability
  rounding = 1.0 + 1e-12
  expect by_hand.low <= low * rounding and high <= by_hand.high * rounding
  expect low <= truth * rounding and truth <= high * rounding
}
