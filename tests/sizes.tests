// The size up to which a result has every set.
import faulttree { Event, Gate, Options, Order, Tree, analyze }
import random
import ./model
import ./results { members_of, report_in }
import ./samples

test "with a single and two triples, the size is 0 until the single is listed, and then 2" {
  tree = Tree {
    top: "top",
    gates: [
      Gate.any_of("top", ["a", "bcd", "efg"]),
      Gate.all_of("bcd", ["b", "c", "d"]),
      Gate.all_of("efg", ["e", "f", "g"]),
    ],
    events: ["a", "b", "c", "d", "e", "f", "g"].map(name => Event(name, 0.1)),
  }

  for (max_sets, size) in [(Size(0), 0), (1, 2), (2, 2)] {
    expect analyze(tree, Options { max_sets }) is :cut_short(report, _)
      and report.complete_up_to == size
  }

  expect analyze(tree, Options { max_sets: 3 }) is :complete(report) and report.complete_up_to == 7
}

test "a likely pair that's listed says nothing of a rare single that isn't" {
  tree = Tree {
    top: "top",
    gates: [Gate.any_of("top", ["a", "bc"]), Gate.all_of("bc", ["b", "c"])],
    events: [Event("a", 0.001), Event("b", 0.5), Event("c", 0.5)],
  }

  report = report_in(analyze(tree, Options { order: :likeliest_first, max_sets: 1 }))
  expect members_of(report) == [["b", "c"]] and report.complete_up_to == 0
}

test "with only max_sets reached, the size is one less than that of the smallest set left out" (
  seed: Int,
  order: Order,
) {
  tree = samples.small_tree(seed)
  minimal_sets = model.minimal_sets(model.outages(tree))
  for max_sets in 0..=minimal_sets.size {
    report = report_in(analyze(tree, Options { order, max_sets }))
    listed = members_of(report)
    left_out = minimal_sets.filter(set => not listed.has(set))
    expect report.complete_up_to == (left_out.map(set => set.size - 1).min() else tree.events.size)
  }
}

fn expect_no_small_set_to_be_missing(tree: Tree, minimal_sets: [List<Text>], order: Order) {
  var max_steps: Size = 0
  while max_steps < 3000 {
    for max_sets in [Size(4), 10_000] {
      report = report_in(analyze(tree, Options { order, max_sets, max_steps }))
      listed = Set.of(members_of(report))
      expect minimal_sets.all(set => set.size > report.complete_up_to or listed.has(set))
    }

    max_steps += 1 + max_steps / 4
  }
}

test "whichever limits are reached, no set of that size or smaller is missing" (
  seed: Int,
  order: Order,
) {
  tree = samples.small_tree(seed)
  expect_no_small_set_to_be_missing(tree, model.minimal_sets(model.outages(tree)), order)
}

// It's proved that a complete result has every set, so that can stand in for the model.
test "nor is one missing in a larger tree" (seed: Int, order: Order) {
  tree = if seed % 2 == 0 { samples.tangled_tree(seed) } else { samples.overlapping_trees(seed) }
  :complete(full) = analyze(tree, Options { max_sets: 1_000_000, max_steps: 1 << 40 })
    else panic("a limit was reached")
  expect_no_small_set_to_be_missing(tree, full.cut_sets.map(set => set.events), order)
}

test "under :likeliest_first, a size is given for what the search by likelihood has covered" {
  tree = samples.disk_grid(10, 0.001)
  for (max_steps, at_least) in [(Size(100_000), 1), (1_000_000, 2)] {
    report = report_in(analyze(tree, Options { order: :likeliest_first, max_steps }))
    expect report.complete_up_to >= at_least and report.cut_sets.size == 20 * 45
  }
}

// Some of the disks are far rarer than the rest, or never fail at all.
fn grid_with_rare_disks(side: Size, edit rng: random.Rng) -> Tree {
  var tree = samples.disk_grid(side, 0.01)
  for edit event in tree.events {
    if rng.chance(0.2) { event.probability = [0.0, 1e-300, 1e-9][rng.below(3)] }
  }

  tree
}

test "after max_steps, small sets are found however rare, in every hard branch" (seed: Int) {
  var rng = random.new(seed)
  sides = List.filled_by(Size(1 + rng.below(3)), _ => Size(8 + rng.below(3)))
  tree = samples.side_by_side(:any_of, sides.map(side => grid_with_rare_disks(side, edit rng)))
  pairs = sides.sum(side => side * side * (side - 1))

  analysis = analyze(tree, Options { max_steps: 20 * pairs })
  expect analysis is :cut_short(report, _)
    and report.cut_sets.size == pairs
    and report.complete_up_to >= 2
}

test "the large sets that are likely are still listed, after the small ones" {
  // The 40 likely events are one set. Each is in a rare pair too, so all of this is one branch.
  var rng = random.new(1), tree = grid_with_rare_disks(10, edit rng)
  likely = List.filled_by(40, i => Event("likely {i.zero_pad(2)}", 0.999))
  tree.events.append(likely + [Event("rare", 1e-30)])
  for event in likely {
    tree.gates.push(Gate.all_of("rare {event.name}", ["rare", event.name]))
  }

  // This has too many sets for the search by size to get past.
  tree.events.append(List.filled_by(300, i => Event("spare {i}", 1e-30)))
  tree.gates.push(Gate.at_least("spares", 20, List.filled_by(300, i => "spare {i}") + ["rare"]))

  tree.gates.push(Gate.all_of("all likely", likely.map(event => event.name)))
  tree.gates.push(Gate.any_of("top", tree.gates.map(gate => gate.name)))
  tree.top = "top"
  report = report_in(analyze(tree, Options { max_steps: 100_000 }))
  sets = members_of(report)
  expect 2 <= report.complete_up_to < 20 and sets.count(set => set.size == 2) == 940
  expect sets.last() == likely.map(event => event.name)
}
