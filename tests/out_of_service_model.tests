// Generated trees with some parts out of service, at limits from 0 up.
import faulttree { Analysis, Bounds, Options, Order, Tree, analyze }
import ./model
import ./result_order { expect_in_order }
import ./results { members_of, probability_of, report_in, report_without_sets }
import ./samples

// The top event's probability, and the reduction of each cause and each group, by name.
data Figures { probability: F64, causes: List<(Text, F64)>, groups: List<(Text, F64)> }

// The same names are ranked, once each. The bounds hold, and are exact if the steps didn't run out.
fn expect_figures(analysis: Analysis, truth: Figures) {
  found = report_in(analysis)
  causes = found.ranking.map(each => (each.event, each.reduction))
  groups = found.group_ranking.map(each => (each.group, each.reduction))
  var pairs: List<(Bounds, F64)> = [(found.probability, truth.probability)]
  for (ranked, expected) in [(causes, truth.causes), (groups, truth.groups)] {
    expect ranked.map(each => each.0).sorted() == expected.map(each => each.0).sorted()
    falls = Map.of_pairs(expected)
    pairs.append(ranked.map(((name, bounds)) => (bounds, falls[name])))
  }

  ran_out = analysis is :cut_short(_, reached) and reached.has(:max_steps)
  rounding = 1e-12 * truth.probability
  for (bounds, value) in pairs {
    expect bounds.low - rounding <= value <= bounds.high + rounding
    expect bounds.high <= found.probability.high and (ran_out or bounds.low == bounds.high)
  }
}

test "the answers are the model's, or the result says what it lacks" (seed: Int, order: Order) {
  tree = if seed % 2 == 0 { samples.small_tree(seed) } else { samples.small_tree_with_groups(seed) }
  out = samples.parts_out(tree, seed)
  rest = model.in_service(model.written_out(tree), out)
  outages = model.outages(rest, out)
  minimal_sets = model.minimal_sets(outages)
  probability = model.probability(rest, outages)
  truth = Figures {
    probability,
    causes: rest.events.map(event => {
      (event.name, probability - model.probability(rest, outages, fixed: event.name))
    }),
    groups: tree.groups.map(group => {
      defended = model.in_service(model.defended(tree, group), out)
      (group.name, probability - model.probability(defended, outages))
    }),
  }

  options = Options { order, out_of_service: out }
  :complete(report) = analyze(tree, options) else panic("a limit was reached")
  expect report.cut_sets.map(set => set.events).sorted() == minimal_sets
  expect report.complete_up_to == rest.events.size
  for set in report.cut_sets {
    expected = model.probability_of_all(rest, set.events)
    expect set.probability.is_near(expected, 1e-14 * expected)
  }

  for max_sets in [Size(0), 2, 10_000] {
    for max_steps in [Size(0), 5, 10, 20, 40, 80, 160, 5_000_000] {
      analysis = analyze(tree, Options { ..options, max_sets, max_steps })
      expect_figures(analysis, truth)
      expect_in_order(analysis, order)

      found = report_in(analysis)
      (sets, size) = (members_of(found), found.complete_up_to)
      expect sets.all(set => minimal_sets.has(set))
      expect size == 0 or minimal_sets.all(set => set.size > size or sets.has(set))
    }
  }
}

// In a tree without groups, that gives the same figures, though not the same sets.
pub fn with_certain(take tree: Tree, out: [Text]) -> Tree {
  for edit event in tree.events {
    if out.has(event.name) { event.probability = 1.0 }
  }

  tree
}

test "a larger tree has the figures that it has written out, with those parts at 1" (seed: Int) {
  tree = match seed.floor_mod(3) {
    0 => samples.tangled_tree(seed)
    1 => samples.tangled_tree_with_groups(seed)
    else => samples.overlapping_trees(seed)
  }

  out = samples.parts_out(tree, seed)
  by_hand = report_without_sets(with_certain(model.written_out(tree), out))
  expect by_hand.probability.low == by_hand.probability.high
  probability = by_hand.probability.low
  causes = by_hand.ranking.filter(cause => not out.has(cause.event))
  truth = Figures {
    probability,
    causes: causes.map(cause => (cause.event, cause.reduction.low)),
    groups: tree.groups.map(group => {
      (group.name, probability - probability_of(with_certain(model.defended(tree, group), out)))
    }),
  }

  options = Options { max_sets: 0, out_of_service: out }
  expect analyze(tree, options) is :cut_short(_, reached) and reached == [:max_sets]
  for max_steps in [Size(0), 30, 100, 200, 400, 800, 1600, 5000, 5_000_000] {
    expect_figures(analyze(tree, Options { ..options, max_steps }), truth)
  }
}

test "the order of the names and their repeats change nothing, at any limit" (seed: Int) {
  tree = samples.tangled_tree_with_groups(seed)
  out = samples.parts_out(tree, seed)
  for max_steps in [Size(0), 100, 5_000_000] {
    options = Options { max_sets: 20, max_steps, out_of_service: out }
    expect analyze(tree, Options { ..options, out_of_service: out.reversed() + out })
      == analyze(tree, options)
  }
}
