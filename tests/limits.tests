// Analyses that a limit cuts short.
import faulttree { Bounds, Event, Gate, Options, Order, Tree, analyze }
import ./expectations { expect_bounds_to_hold, expect_in_order }
import ./model
import ./results { report_in }
import ./samples

test "the defaults are those in README.md" {
  expect Options {} == Options { order: :smallest_first, max_sets: 10_000, max_steps: 5_000_000 }
}

test "max_sets keeps the first sets, and is reported only if it left one out" (
  seed: Int,
  order: Order,
) {
  tree = samples.small_tree(seed)
  :complete(full) = analyze(tree, Options { order }) else panic("a limit was reached")
  count = full.cut_sets.size
  expect analyze(tree, Options { order, max_sets: count }) == :complete(full)

  for max_sets in 0..count {
    :cut_short(report, reached) =
      analyze(tree, Options { order, max_sets }) else panic("sets are missing")
    expect reached == [:max_sets] and report.cut_sets.size == max_sets
    expect report.probability == Bounds { low: full.probability, high: full.probability }
    expect report.ranking == report_in(:complete(full)).ranking

    // Either of two sets that tie may be the one that's kept.
    for at, set in report.cut_sets {
      expected = full.cut_sets[at]
      expect full.cut_sets.has(set)
      expect set.probability.is_near(expected.probability, 1e-11 * expected.probability)
      expect order == :likeliest_first or set.events.size == expected.events.size
    }
  }
}

test "a max_sets of 0 lists nothing, and the bounds read as a range" {
  tree = Tree { top: "a", gates: [], events: [Event("a", 0.25), Event("b", 0.5)] }
  :cut_short(report, reached) =
    analyze(tree, Options { max_sets: 0 }) else panic("a set is missing")
  expect reached == [:max_sets] and report.cut_sets.is_empty() and report.complete_up_to == 0
  expect "{report.probability}" == "0.25 to 0.25"
}

test "the likeliest of 10^30 sets are found without going through the rest" {
  analysis = analyze(samples.redundant_trains(30, 10), Options { max_sets: 32 })
  :cut_short(report, reached) = analysis else panic("sets are missing")
  expect reached == [:max_sets]

  // After the best come the 30 ways to take one train's second part, and then a third part.
  expect report.cut_sets[0].probability.is_near(1e-30, 1e-44)
  expect report.cut_sets[1..31].all(set => set.probability.is_near(1e-30 / 2.0, 1e-44))
  expect report.cut_sets[31].probability.is_near(1e-30 / 3.0, 1e-44)
}

test "wherever the steps run out, the result is either right or says that it's partial" (
  seed: Int,
) {
  tree = samples.small_tree(seed)
  outages = model.outages(tree)
  minimal_sets = model.minimal_sets(outages)
  truth = model.probability(tree, outages)
  savings = Map.of(tree.events, event => {
    (event.name, truth - model.probability(tree, outages, fixed: event.name))
  })

  rounding = 1e-13 * truth
  var max_steps: Size = 0
  while analyze(tree, Options { max_steps }) is :cut_short(report, reached) {
    expect reached == [:max_steps]
    expect_bounds_to_hold(report, truth, savings, rounding)
    expect report.cut_sets.all(set => minimal_sets.has(set.events))
    expect_in_order(report, :smallest_first)
    max_steps += 1 + max_steps / 16
  }

  :complete(report) = analyze(tree, Options { max_steps }) else panic("the loop ended on this")
  expect report.probability.is_near(truth, rounding)
  expect report.cut_sets.map(set => set.events).sorted() == minimal_sets
}

test "a tangled tree gets closer bounds from more steps" {
  tree = samples.disk_grid(10, 0.001)
  truth = samples.disk_grid_probability(10, 0.001)
  var width = 1.0
  for max_steps in [Size(10_000), 50_000, 100_000] {
    :cut_short(report, reached) = analyze(tree, Options { max_steps }) else panic("too few steps")
    expect reached == [:max_steps]
    expect report.probability.low <= truth <= report.probability.high
    expect report.probability.high - report.probability.low < width
    width = report.probability.high - report.probability.low
  }

  expect width < 0.05 * truth
}

test "where failures are rare, a reduction's bounds are no wider than the probability's" {
  var tree = samples.disk_grid(10, 0.001)
  var saving = samples.disk_grid_reduction(10, 0.001)

  // The grid is either the whole tree, or an uncertain leaf of a branch above it.
  if each(false, true) {
    tree.events.push(Event("backup", 0.25))
    tree.gates.push(Gate.all_of("data gone", ["data loss", "backup"]))
    tree.top = "data gone"
    saving *= 0.25
  }

  :cut_short(report, _) = analyze(tree, Options { max_steps: 100_000 }) else panic("too few steps")
  width = report.probability.high - report.probability.low
  for cause in report.ranking {
    Bounds { low, high } = cause.reduction
    expect high - low <= width * 1.000001
    expect cause.event == "backup" or low <= saving <= high
  }
}

test "when the steps run out during the listing, the sets so far are kept, once each" {
  tree = samples.redundant_trains(3, 4)
  :complete(full) = analyze(tree) else panic("a limit was reached")
  var counts = Set<Int>()
  for max_steps in 30..600 by 3 {
    :cut_short(report, reached) = analyze(tree, Options { max_steps }) else continue
    expect reached == [:max_steps]
    expect report.cut_sets.all(set => full.cut_sets.has(set))
    expect_in_order(report, :smallest_first)
    counts.add(report.cut_sets.size)
  }

  expect every count in 10..full.cut_sets.size { counts.has(count) }
}

test "a branch that's too hard doesn't spoil the rest of the tree" {
  var tree = samples.disk_grid(20, 0.01)
  tree.events.append([Event("power", 0.001), Event("backup", 1e-9)])
  tree.gates.push(Gate.all_of("data gone", ["data loss", "backup"]))
  tree.gates.push(Gate.any_of("outage", ["data gone", "power"]))
  tree.top = "outage"

  :cut_short(report, _) = analyze(tree, Options { max_steps: 1000 }) else panic("too few steps")
  expect 0.001 <= report.probability.low and report.probability.high <= 0.001 + 1e-9
  expect report.cut_sets[0].events == ["power"] and report.ranking[0].event == "power"
}

test "both limits are named if both are reached" {
  analysis = analyze(samples.disk_grid(10, 0.001), Options { max_steps: 50_000, max_sets: 5 })
  expect analysis is :cut_short(_, reached) and reached == [:max_steps, :max_sets]
}

test "a hard branch that's shared doesn't hide the outages in which it works" {
  var tree = samples.disk_grid(20, 0.2)
  tree.events.append([Event("a", 0.1), Event("b", 0.1), Event("c", 0.1)])

  // This chain makes the top branch the larger, so that it's left for closing in too.
  tree.gates.push(Gate.any_of("link 0", ["data loss", "a"]))
  for i in 1..=2000 { tree.gates.push(Gate.any_of("link {i}", ["link {i - 1}"])) }
  tree.gates.push(Gate.all_of("both", ["link 2000", "b", "c"]))
  tree.gates.push(Gate.any_of("outage", ["data loss", "both"]))
  tree.top = "outage"

  :cut_short(report, _) = analyze(tree, Options { max_steps: 30_000 }) else panic("too few steps")
  expect report.cut_sets.any(set => set.events == ["a", "b", "c"])
}

test "one large vote doesn't use up the steps that the easy branches need" {
  var events = List.filled_by(200, i => Event("voter {i}", 0.5))
  var gates: List<Gate> = [Gate.at_least("vote", 100, events.map(event => event.name))]
  for unit in 0..100 {
    parts = List.filled_by(if unit == 0 { 500 } else { 1 }, i => Event("part {unit}.{i}", 1e-6))
    gates.push(Gate.any_of("unit {unit}", parts.map(event => event.name)))
    events.append(parts)
  }

  events.push(Event("rare", 1e-9))
  gates.push(Gate.all_of("rare vote", ["vote", "rare"]))
  gates.push(Gate.any_of("top", gates[1..].map(gate => gate.name)))

  analysis = analyze(Tree { top: "top", gates, events }, Options { max_steps: 2000 })
  expect analysis is :cut_short(report, _)
    and report.probability.high - report.probability.low <= 1e-9
}

test "no cause's high bound is above the top event's" (seed: Int) {
  tree = if seed % 2 == 0 { samples.small_tree(seed) } else { samples.overlapping_trees(seed) }
  for max_steps in [Size(0), 10, 30, 100, 300, 1000, 3000] {
    analysis = analyze(tree, Options { max_steps, max_sets: 0 })
    :cut_short(report, _) = analysis else panic("every tree has a set")
    for cause in report.ranking {
      expect cause.reduction.low <= cause.reduction.high <= report.probability.high
    }
  }
}

test "an or gate that's only bounded by its inputs bounds its causes too" {
  analysis = analyze(samples.disk_grid(20, 1e-4), Options { max_steps: 10_000 })
  :cut_short(report, _) = analysis else panic("too few steps")
  expect report.probability.high < 1e-4
  expect report.ranking.all(cause => cause.reduction.high <= report.probability.high)
}
