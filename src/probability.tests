import /tests/samples
import /tests/step_counts { untried_branches }
import ./budget { Budget }
import ./logic { Cutoff }

// The probability that a branch fails, worked out afresh with one leaf's state settled.
fn Estimate.given(self, branch: Branch, diagram: Diagram, leaf: Size, probability: F64) -> F64 {
  leaves = branch.leaves.map(each => if each == leaf {
    Chance.of_failing(probability)
  } else {
    @chances[each]
  })

  split_chances(diagram, leaves, @if_unknown)[diagram.root].failed
}

test "the bounds on a leaf's deciding its branch are the two cases' extremes, and no wider" (
  seed: Int,
) {
  graph = Graph(samples.large_tree(seed))
  var estimates = Estimates(graph), budget = Budget(1_000_000)
  for at, branch in untried_branches(graph) {
    diagram =
      logic.diagram_of(graph, branch, Cutoff(at % 4, estimates.of_leaves(branch)), edit budget)
    estimates.add(branch, diagram)

    Estimates { best, worst, .. } = estimates
    for leaf in branch.leaves {
      low = best.given(branch, diagram, leaf, 1.0) - worst.given(branch, diagram, leaf, 0.0)
      high = worst.given(branch, diagram, leaf, 1.0) - best.given(branch, diagram, leaf, 0.0)
      bounds = estimates.decides(leaf, branch.head())
      expect bounds.low.is_near(max(low, 0.0), 1e-8) and bounds.high.is_near(high, 1e-8)
    }
  }
}
