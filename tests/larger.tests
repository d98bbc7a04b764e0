// The probability, the reductions and their bounds, in trees with too many events to try every
// combination of failures.
import faulttree { Tree }
import ./expectations { expect_answers }
import ./model
import ./results { probability_of, report_without_sets }
import ./samples

fn with_probability(take tree: Tree, event: Size, probability: F64) -> Tree {
  tree.events[event].probability = probability
  tree
}

test "the two models agree" (seed: Int) {
  tree = samples.small_tree(seed)
  expected = model.probability(tree, model.outages(tree))
  expect model.probability_by_conditioning(tree).is_near(expected, 1e-12 * expected)
}

test "a tree of up to 60 events agrees with the model" (seed: Int) {
  tree = samples.large_tree(seed)
  truth = model.probability_by_conditioning(tree)
  expect_answers(tree, truth, Map.of(tree.events, event => {
    (event.name, truth - model.probability_by_conditioning(tree, fixed: event.name))
  }))
}

// A cause that was counted as two events would make the probability curve as its own rises.
test "however much is shared, each cause is one event, and fixing it saves what's said" (
  seed: Int,
) {
  tree = samples.tangled_tree(seed)
  truth = probability_of(tree)
  var savings = Map<Text, F64>()
  for at, event in tree.events {
    if_working = probability_of(with_probability(tree, at, 0.0))
    if_failed = probability_of(with_probability(tree, at, 1.0))
    expected = event.probability * if_failed + (1.0 - event.probability) * if_working
    expect truth.is_near(expected, 1e-12 * truth)
    savings[event.name] = truth - if_working
  }

  expect_answers(tree, truth, savings)
}

test "the bounds hold when an or gate is narrowed by its inputs, and so is one above it" (
  seed: Int,
) {
  var tree = samples.overlapping_trees(seed)
  if each(false, true) {
    // The first tree takes the place of one of the second's events.
    tree = samples.side_by_side(:any_of, [tree, samples.overlapping_trees(seed ^ 1)])
    tree.top = "1 any"
    for edit gate in tree.gates {
      gate.inputs = gate.inputs.map(input => if input == "1 e0" { "0 any" } else { input })
    }
  }

  exact = report_without_sets(tree)
  savings = Map.of(exact.ranking, cause => (cause.event, cause.reduction.low))
  expect_answers(tree, exact.probability.low, savings)
}

test "the order that a tree is written in doesn't change its probability" (seed: Int) {
  tree = samples.tangled_tree(seed)
  var reversed = Tree { ..tree, gates: tree.gates.reversed(), events: tree.events.reversed() }
  for edit gate in reversed.gates { gate.inputs.reverse() }

  expected = probability_of(tree)
  expect probability_of(reversed).is_near(expected, 1e-12 * expected)
}
