// Generated trees with some parts out of service, at limits from 0 up.
import faulttree { Analysis, Options, Order, analyze }
import ./expectations { expect_bounds_to_hold, expect_group_bounds_to_hold, expect_in_order }
import ./model
import ./results { members_of, probability_of, report_in, report_without_sets }
import ./samples { with_certain }

// The top event's probability, and the reduction of each cause and each group, by name.
data Figures { probability: F64, causes: Map<Text, F64>, groups: Map<Text, F64> }

// The bounds hold, and are exact if the steps didn't run out.
fn expect_figures(analysis: Analysis, truth: Figures) {
  found = report_in(analysis)
  rounding = 1e-12 * truth.probability
  expect_bounds_to_hold(found, truth.probability, truth.causes, rounding)
  expect_group_bounds_to_hold(found, truth.groups, rounding)
  if analysis is :cut_short(_, reached) and reached.has(:max_steps) { return }

  expect found.probability.low == found.probability.high
  expect found.ranking.all(each => each.reduction.low == each.reduction.high)
  expect found.group_ranking.all(each => each.reduction.low == each.reduction.high)
}

test "the answers are the model's, or the result says what it lacks" (seed: Int, order: Order) {
  tree = if seed % 2 == 0 { samples.small_tree(seed) } else { samples.small_tree_with_groups(seed) }
  out = samples.parts_out(tree, seed)
  rest = model.in_service(model.written_out(tree), out)
  outages = model.outages(rest, out)
  minimal_sets = model.minimal_sets(outages)
  probability = model.probability(rest, outages)
  truth = Figures {
    probability,
    causes: Map.of(rest.events, event => {
      (event.name, probability - model.probability(rest, outages, fixed: event.name))
    }),
    groups: Map.of(tree.groups, group => {
      defended = model.in_service(model.defended(tree, group), out)
      (group.name, probability - model.probability(defended, outages))
    }),
  }

  options = Options { order, out_of_service: out }
  :complete(report) = analyze(tree, options) else panic("a limit was reached")
  expect report.cut_sets.map(set => set.events).sorted() == minimal_sets
  expect report.complete_up_to == rest.events.size
  for set in report.cut_sets {
    expected = model.probability_of_all(rest, set.events)
    expect set.probability.is_near(expected, 1e-14 * expected)
  }

  for max_sets in [Size(0), 2, 10_000] {
    for max_steps in [Size(0), 5, 10, 20, 40, 80, 160, 5_000_000] {
      analysis = analyze(tree, Options { ..options, max_sets, max_steps })
      expect_figures(analysis, truth)

      found = report_in(analysis)
      expect_in_order(found, order)
      (sets, size) = (members_of(found), found.complete_up_to)
      expect sets.all(set => minimal_sets.has(set))
      expect size == 0 or minimal_sets.all(set => set.size > size or sets.has(set))
    }
  }
}

test "a larger tree has the figures that it has written out, with those parts at 1" (seed: Int) {
  tree = match seed.floor_mod(3) {
    0 => samples.tangled_tree(seed)
    1 => samples.tangled_tree_with_groups(seed)
    else => samples.overlapping_trees(seed)
  }

  out = samples.parts_out(tree, seed)
  by_hand = report_without_sets(with_certain(model.written_out(tree), out))
  expect by_hand.probability.low == by_hand.probability.high
  probability = by_hand.probability.low
  causes = by_hand.ranking.filter(cause => not out.has(cause.event))
  truth = Figures {
    probability,
    causes: Map.of(causes, cause => (cause.event, cause.reduction.low)),
    groups: Map.of(tree.groups, group => {
      (group.name, probability - probability_of(with_certain(model.defended(tree, group), out)))
    }),
  }

  options = Options { max_sets: 0, out_of_service: out }
  expect analyze(tree, options) is :cut_short(_, reached) and reached == [:max_sets]
  for max_steps in [Size(0), 30, 100, 200, 400, 800, 1600, 5000, 5_000_000] {
    expect_figures(analyze(tree, Options { ..options, max_steps }), truth)
  }
}

test "the order of the names and their repeats change nothing, at any limit" (seed: Int) {
  tree = samples.tangled_tree_with_groups(seed)
  out = samples.parts_out(tree, seed)
  for max_steps in [Size(0), 100, 5_000_000] {
    options = Options { max_sets: 20, max_steps, out_of_service: out }
    expect analyze(tree, Options { ..options, out_of_service: out.reversed() + out })
      == analyze(tree, options)
  }
}
