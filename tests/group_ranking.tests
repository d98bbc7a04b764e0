// What it would save to stop all of a common-cause group's joint failures.
import faulttree { Bounds, Event, Gate, Group, Options, Tree, analyze }
import random
import /src/budget { Budget }
import /src/graph { Graph }
import /src/logic { Cutoff }
import /src/probability { Estimates }
import ./expectations { expect_group_bounds_to_hold, expect_in_order, expect_within }
import ./model
import ./results { complete_report, probability_of, report_without_sets }
import ./samples { pumps_and_valves, two_of_three_pumps, two_pumps }
import ./step_counts { untried_branches }

fn only_reduction(tree: Tree) -> F64 {
  [ranked] = complete_report(tree).group_ranking else panic("the tree has one group")
  ranked.reduction
}

test "a group with one joint failure saves what that does" {
  expect only_reduction(two_pumps(0.1)).is_near(0.000999919, 1e-15)
  expect only_reduction(two_pumps(0.1)) == complete_report(two_pumps(0.1)).ranking[0].reduction
  expect only_reduction(two_pumps(0.0)) == 0.0
}

test "one with several saves more than the sum of theirs, and max_sets leaves that exact" {
  reduction = only_reduction(samples.three_pumps())
  expect reduction.is_near(0.0243255475, 5e-11)
  expect analyze(samples.three_pumps(), Options { max_sets: 4 }) is :cut_short(report, reached)
    and reached == [:max_sets]
    and report.group_ranking[0].reduction == Bounds { low: reduction, high: reduction }
}

test "members needn't be under the top" {
  expect only_reduction(two_of_three_pumps()).is_near(0.0156001605, 5e-11)

  var tree = samples.three_pumps()
  tree.events.push(Event("power", 0.1))
  expect only_reduction(Tree { ..tree, top: "power" }) == 0.0
}

test "the greatest reduction is first, and ties go by name" {
  var tree = pumps_and_valves()
  expect complete_report(tree).group_ranking is [pumps, valves]
    and pumps.group == "pumps"
    and pumps.reduction.is_near(0.046606791, 5e-10)
    and valves.reduction.is_near(0.018072021, 5e-10)

  for edit group in tree.groups { group.factors = [0.0] }
  expect complete_report(tree).group_ranking.map(ranked => ranked.group) == ["pumps", "valves"]
}

test "a tree with no groups ranks none" {
  expect complete_report(samples.site(4, 2)).group_ranking.is_empty()
}

test "1,000 groups are ranked, even when they're all in one branch" {
  var tree = samples.many_votes(1000), reduction = 0.000110053103
  if each(false, true) {
    tree.events.push(Event("on load", 0.5))
    for vote in 0..1000 {
      tree.gates.push(Gate.all_of("loaded {vote}", ["vote {vote}", "on load"]))
    }

    tree.gates.push(Gate.any_of("outage", List.filled_by(1000, vote => "loaded {vote}")))
    tree.top = "outage"
    reduction *= 0.5
  }

  ranking = complete_report(tree, Options { max_steps: 200_000 }).group_ranking
  expect ranking.size == 1000 and ranking.all(ranked => ranked.reduction.is_near(reduction, 5e-13))
}

test "a tiny reduction keeps its precision" {
  var tree = samples.three_pumps()
  for edit event in tree.events { event.probability = 1e-30 }
  expect only_reduction(tree).is_near(0.25e-30, 1e-44)
}

test "each reduction is the model's" (seed: Int) {
  tree = samples.small_tree_with_groups(seed)
  outages = model.outages(model.written_out(tree))
  truth = model.probability(model.written_out(tree), outages)
  ranking = complete_report(tree).group_ranking
  expect ranking.size == tree.groups.size
  for group in tree.groups {
    fall = truth - model.probability(model.defended(tree, group), outages)
    expect ranking.first_where(ranked => ranked.group == group.name) is some(found)
      and found.reduction.is_near(fall, 1e-13 * truth)
  }
}

// The top event's probability, and each group's reduction, from trees that are written out by hand.
fn falls_in(tree: Tree) -> (F64, Map<Text, F64>) {
  truth = probability_of(model.written_out(tree))
  falls = Map.of(tree.groups, group => {
    (group.name, truth - probability_of(model.defended(tree, group)))
  })

  (truth, falls)
}

test "wherever the steps run out, the bounds hold and are in order" (seed: Int) {
  var rng = random.new(seed)
  tree = if seed % 4 == 0 {
    var few = samples.overlapping_trees(seed)
    few.gates[few.gates.size - 1].inputs.truncate(2)
    samples.with_groups(few, 3, edit rng)
  } else {
    samples.tangled_tree_with_groups(seed)
  }

  (truth, falls) = falls_in(tree)
  for max_steps in [Size(0), 30, 100, 200, 400, 800, 1600, 5000, 5_000_000] {
    report = report_without_sets(tree, max_steps)
    expect_group_bounds_to_hold(report, falls, 1e-12 * truth)
    expect_in_order(report, :smallest_first)
  }

  expect report_without_sets(tree).group_ranking
    .all(each => each.reduction.low == each.reduction.high)
}

test "they hold at any cutoff, however few steps the groups have of their own" (seed: Int) {
  tree = samples.tangled_tree_with_groups(seed)
  (truth, falls) = falls_in(tree)
  graph = Graph(tree)
  branches = untried_branches(graph)
  for allowance in [-1, 1, 3, 6, 10, 16, 1_000_000] {
    var estimates = Estimates(graph), budget = Budget(5_000_000)
    diagrams = branches.map(branch => {
      cutoff = Cutoff(allowance, estimates.of_leaves(branch))
      diagram = logic.diagram_of(graph, branch, cutoff, edit budget)
      estimates.add(branch, diagram)
      diagram
    })

    for max_steps in [Size(0), 2, 1_000_000] {
      found = estimates.group_reductions(graph, branches, diagrams, max_steps)
      for at, group in tree.groups {
        expect_within(found.bounds[at], falls[group.name], 1e-12 * truth)
      }
    }
  }
}

test "a group that's under a hard or gate gets bounds that are of use" {
  var tree = samples.disk_grid(10, 0.001)
  tree.groups.push(Group("shelf", ["disk 0.0", "disk 0.1", "disk 0.2"], [0.2, 0.5]))
  Bounds { low, high } = report_without_sets(tree, 200_000).group_ranking[0].reduction
  expect 0.00024 < low < high < 0.00026
}
