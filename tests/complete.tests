// Analyses that no limit cuts short.
import faulttree { Cause, CutSet, Event, Gate, InvalidTree, Options, Order, Tree }
import ./model
import ./results { complete_report }
import ./samples

fn two_servers() -> Tree {
  Tree {
    top: "outage",
    gates: [
      Gate.all_of("outage", ["a down", "b down"]),
      Gate.any_of("a down", ["a", "power"]),
      Gate.any_of("b down", ["b", "power"]),
    ],
    events: [Event("a", 0.5), Event("b", 0.25), Event("power", 0.0625)],
  }
}

test "a power supply under two branches is one event" {
  expect complete_report(two_servers()).probability == 0.0625 + 0.9375 * 0.5 * 0.25
}

test "an invalid tree gets no answer" {
  expect complete_report(Tree { ..two_servers(), top: "x" }) fails InvalidTree { name: "x", .. }
}

test "a tiny probability keeps its precision" {
  events: List<Event> = [Event("a", 1e-30), Event("b", 1e-30), Event("power", 1e-60)]
  expect complete_report(Tree { ..two_servers(), events }).probability.is_near(2e-60, 1e-74)
}

test "the probability is that of all the outages together" (seed: Int) {
  tree = samples.small_tree(seed)
  expected = model.probability(tree, model.outages(tree))
  expect complete_report(tree).probability.is_near(expected, 1e-13 * expected)
}

test "sets come smallest first, or likeliest first on request" {
  power = CutSet { events: ["power"], probability: 0.0625 }
  servers = CutSet { events: ["a", "b"], probability: 0.125 }
  expect complete_report(two_servers()).cut_sets == [power, servers]
  expect complete_report(two_servers(), Options { order: :likeliest_first }).cut_sets
    == [servers, power]
}

test "a vote expands to each way of losing it, and ties go by name" {
  report = complete_report(Tree {
    top: "quorum",
    gates: [Gate.at_least("quorum", 2, ["c", "a", "b"])],
    events: [Event("c", 0.5), Event("b", 0.5), Event("a", 0.5)],
  })

  expect report.cut_sets.map(set => set.events.join("")) == ["ab", "ac", "bc"]
  expect report.probability == 0.5
}

test "every minimal set is listed once, and no other set is" (seed: Int, order: Order) {
  tree = samples.small_tree(seed)
  listed = complete_report(tree, Options { order }).cut_sets
  expect listed.map(set => set.events).sorted() == model.minimal_sets(model.outages(tree))
  for set in listed {
    expected = model.probability_of_all(tree, set.events)
    expect set.probability.is_near(expected, 1e-14 * expected)
  }
}

test "a cause is ranked by what fixing it saves, and not by its own probability" {
  var tree = two_servers()
  tree.events = [Event("b", 0.25), Event("a", 0.25), Event("power", 0.125), Event("unused", 1.0)]
  expect complete_report(tree).ranking == [
    Cause { event: "power", reduction: 0.125 * (1.0 - 0.0625) },
    Cause { event: "a", reduction: 0.875 * 0.0625 },
    Cause { event: "b", reduction: 0.875 * 0.0625 },
    Cause { event: "unused", reduction: 0.0 },
  ]
}

test "causes are still told apart when the top event is all but certain" {
  events = List.filled_by(100, i => Event("e{i}", 0.99 - 0.001 * F64(i)))
  names = events.map(event => event.name)
  report = complete_report(Tree { top: "top", gates: [Gate.any_of("top", names)], events })
  expect report.probability == 1.0
  expect report.ranking.map(cause => cause.event) == names
}

test "each reduction is what's saved when that event never fails, and the greatest is first" (
  seed: Int,
) {
  tree = samples.small_tree(seed)
  outages = model.outages(tree)
  before = model.probability(tree, outages)
  ranking = complete_report(tree).ranking
  expect ranking.map(cause => cause.event).sorted() == tree.events.map(event => event.name)
  for at, cause in ranking {
    after = model.probability(tree, outages, fixed: cause.event)
    expect cause.reduction.is_near(before - after, 1e-13 * before)
    expect at == 0 or ranking[at - 1].reduction >= cause.reduction
  }
}

test "a tree in which all 49 events are shared agrees with its formula" {
  report = complete_report(samples.disk_grid(7, 0.01))
  expect report.probability.is_near(samples.disk_grid_probability(7, 0.01), 1e-13)
  expect report.cut_sets.size == 14 * 21  // Each row and column has 21 pairs.
}
