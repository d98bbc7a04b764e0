// The sets, the probability and the causes of trees with common-cause groups.
import faulttree { Event, Gate, Group, Options, Order, Tree, analyze }
import ./expectations { expect_answers }
import ./model
import ./results { complete_report, reduction_of, report_without_sets, sets_of }
import ./samples { pumps_and_valves, two_of_three_pumps, two_pumps }

test "two pumps fail together, or each alone" {
  report = complete_report(two_pumps(0.1))
  expect sets_of(report) == ["pumps", "a b"]
  expect report.cut_sets[0].probability.is_near(0.001, 1e-15)
  expect report.cut_sets[1].probability.is_near(0.000081, 1e-15)
  expect report.probability.is_near(0.001080919, 1e-15)
  expect reduction_of(report, "pumps").is_near(0.000999919, 1e-15)
  expect reduction_of(report, each("a", "b")).is_near(0.000080919, 1e-15)
}

test "a joint failure that never happens is still an event" {
  report = complete_report(two_pumps(0.0))
  expect sets_of(report) == ["pumps", "a b"] and report.probability.is_near(0.0001, 1e-15)
  expect reduction_of(report, "pumps") == 0.0
}

test "a vote of two among three is lost by any joint failure, which counts as one event" {
  report = complete_report(samples.three_pumps())
  singles: List<Text> = ["pumps", "pumps[a+b]", "pumps[a+c]", "pumps[b+c]"]
  expect sets_of(report) == singles + ["a b", "a c", "b c"]
  expect report.probability.is_near(0.0425015475, 5e-11)
  expect singles.sum(name => reduction_of(report, name)).is_near(0.0241063516, 5e-11)

  expect analyze(samples.three_pumps(), Options { max_sets: 4 }) is :cut_short(short, _)
    and sets_of(short) == singles
    and short.complete_up_to == 1
}

test "a member that's under no gate still has joint failures with the others" {
  report = complete_report(two_of_three_pumps())
  expect sets_of(report)
    == ["pumps", "pumps[a+b]", "a b", "a pumps[b+c]", "b pumps[a+c]", "pumps[a+c] pumps[b+c]"]
  expect report.probability.is_near(0.0220001605, 5e-11) and reduction_of(report, "c") == 0.0
}

test "the top may be a member" {
  report = complete_report(Tree { ..samples.three_pumps(), top: "a", gates: [] })
  expect sets_of(report) == ["a", "pumps", "pumps[a+b]", "pumps[a+c]"]
  expect report.probability.is_near(0.09828523, 5e-9)
  expect report.ranking.size == 7 and report.complete_up_to == 7
}

test "two groups may cross the same gates" {
  expect complete_report(pumps_and_valves()).probability.is_near(0.114470971, 5e-10)
}

test "1,000 votes with a group each are solved" {
  report = complete_report(samples.many_votes(1000))
  expect report.cut_sets.size == 7000 and report.probability.is_near(0.119645606, 5e-10)
}

test "a batch of 1,000 disks is one group" {
  events = List.filled_by(1000, i => Event("disk {i}", 0.001))
  disks = events.map(event => event.name)
  gates: List<Gate> = [Gate.at_least("vote", 10, disks)]
  tree = Tree { top: "vote", gates, events, groups: [Group("batch", disks, [0.01])] }

  :cut_short(report, reached) = analyze(tree) else panic("there are too many sets")
  expect reached == [:max_sets] and sets_of(report)[0] == "batch" and report.complete_up_to == 9
  expect report.probability.low == report.probability.high
  expect report.probability.low.is_near(1.00980274e-5, 5e-14)
}

test "the answers are the model's, for the tree written out by hand" (seed: Int, order: Order) {
  tree = samples.small_tree_with_groups(seed)
  by_hand = model.written_out(tree)
  outages = model.outages(by_hand)
  truth = model.probability(by_hand, outages)

  report = complete_report(tree, Options { order })
  expect report.probability.is_near(truth, 1e-13 * truth)
  expect report.cut_sets.map(set => set.events).sorted() == model.minimal_sets(outages)
  for set in report.cut_sets {
    expected = model.probability_of_all(by_hand, set.events)
    expect set.probability.is_near(expected, 1e-14 * expected)
  }

  expect report.ranking.size == by_hand.events.size and report.complete_up_to == by_hand.events.size
  for event in by_hand.events {
    saving = truth - model.probability(by_hand, outages, fixed: event.name)
    expect reduction_of(report, event.name).is_near(saving, 1e-13 * truth)
  }
}

// The probability and the reductions are exact with enough steps, and within their bounds with any.
fn expect_the_same_by_hand(tree: Tree) {
  exact = report_without_sets(model.written_out(tree))
  expect exact.probability.low == exact.probability.high
  savings = Map.of(exact.ranking, cause => (cause.event, cause.reduction.low))
  expect_answers(tree, exact.probability.low, savings)
}

test "a larger tree has the answers that it has when it's written out by hand" (seed: Int) {
  expect_the_same_by_hand(samples.tangled_tree_with_groups(seed))
}

test "so does a vote among the most members that several factors allow" {
  events = List.filled_by(8, i => Event("pump {i}", 0.1))
  pumps = events.map(event => event.name)
  tree = Tree {
    top: "vote",
    gates: [Gate.at_least("vote", 3, pumps)],
    events,
    groups: [Group("pumps", pumps, [0.1, 0.2, 0.3, 0.4, 0.5, 0.6, 0.7])],
  }

  expect_the_same_by_hand(tree)
  expect sets_of(complete_report(tree)).sorted()
    == sets_of(complete_report(model.written_out(tree))).sorted()
}
