// What counts against `max_steps`, and how much of it an easy tree needs.
import faulttree { Event, Gate, Options, Tree, analyze }
import random
import ./samples

test "4,000 units that take turns on four power feeds are solved at the default limits" {
  var events = List.filled_by(4, i => Event("feed {i}", 0.001))
  events.append(List.filled_by(4000, i => Event("battery {i}", 0.0001)))
  var gates = List.filled_by(4000, i => Gate.all_of("unit {i}", ["feed {i % 4}", "battery {i}"]))
  gates.push(Gate.any_of("top", gates.map(gate => gate.name)))

  on_one_feed = 0.001 * (1.0 - 0.9999.powi(1000))
  expect analyze(Tree { top: "top", gates, events }) is :complete(report)
    and report.cut_sets.size == 4000
    and report.probability.is_near(1.0 - (1.0 - on_one_feed).powi(4), 1e-14)
}

// The sets aren't listed, so only the solver can run out of steps.
test "with few shared causes, the steps grow with the tree's size, however it's written" (
  seed: Int,
) {
  tree = samples.wide_tree(seed, 1000)
  analysis = analyze(tree, Options { max_sets: 0, max_steps: 40 * tree.gates.size })
  :cut_short(_, reached) = analysis else panic("every tree has a set")
  expect reached == [:max_sets]
}

test "the users of a cause that has only a few are combined together" {
  var events = List.filled_by(40, i => Event("rack {i}", 0.001))
  events.append(List.filled_by(120, i => Event("host {i}", 0.01)))
  var gates = List.filled_by(120, i => Gate.any_of("down {i}", ["rack {i % 40}", "host {i}"]))
  gates.push(Gate.at_least("top", 4, gates.map(gate => gate.name)))

  // Taking them in the order of their hosts needs about twice this many steps.
  analysis =
    analyze(Tree { top: "top", gates, events }, Options { max_sets: 0, max_steps: 200_000 })
  expect analysis is :cut_short(_, reached) and reached == [:max_sets]
}

test "a small part of a large model is solved, though the rest uses the same power" {
  var tree = samples.redundant_trains(1, 9000)
  tree.events.push(Event("power", 0.01))
  tree.gates.push(Gate.all_of("outage", ["top", "power"]))
  tree.gates.append(List.filled_by(50_000, i => Gate.any_of("elsewhere {i}", ["power"])))
  tree.top = "outage"
  expect analyze(tree) is :complete(report) and report.cut_sets.size == 9000
}

test "gates that aren't under the top change nothing, at any limit" (seed: Int) {
  tree = samples.small_tree(seed)
  var rng = random.new(seed), larger = copy tree
  var names = tree.events.map(event => event.name) + tree.gates.map(gate => gate.name)
  for i in 0..1000 {
    inputs = List.filled_by(3, _ => names[rng.below(names.size)])
    larger.gates.push(Gate.any_of("unused {i}", inputs))
    names.push("unused {i}")
  }

  for max_steps in [Size(0), 10, 20, 40, 80, 160, 320, 5_000_000] {
    expect analyze(larger, Options { max_steps }) == analyze(tree, Options { max_steps })
  }
}

test "checking sets counts against the limit when each member is under 120 gates" {
  var tree = samples.redundant_trains(1, 1000)
  shared = List.filled_by(40, i => Event("shared {i}", 0.5))
  names = shared.map(event => event.name)
  tree.events.append(shared)
  units = List.filled_by(120, i => Gate.all_of("unit {i}", names))
  tree.gates.append(units)
  tree.gates.push(Gate.all_of("outage", units.map(gate => gate.name) + ["top"]))
  tree.top = "outage"

  // To find and check all 1,000 sets, of 41 members each, is about 150,000 steps of work.
  :cut_short(report, reached) =
    analyze(tree, Options { max_steps: 100_000 }) else panic("the check's work wasn't counted")
  expect reached == [:max_steps] and report.probability.low == report.probability.high
}
