// Trees with some parts out of service.
import faulttree { Bounds, CutSet, Event, Gate, Group, Options, Report, Tree, analyze }
import ./results { complete_report, reduction_of, sets_of }
import ./samples { triple, triple_of_pumps, two_of_three_pumps }

fn report_given(tree: Tree, take out_of_service: List<Text>) -> Report<F64> {
  complete_report(tree, Options { out_of_service })
}

fn causes_of(report: Report<F64>) -> List<Text> { report.ranking.map(cause => cause.event) }

test "a part that's out is in no set, and isn't ranked" {
  report = report_given(triple(), ["a"])
  expect sets_of(report) == ["b c"] and report.probability.is_near(0.06, 1e-15)
  expect causes_of(report).sorted() == ["b", "c"] and report.complete_up_to == 2
  expect reduction_of(report, each("b", "c")).is_near(0.06, 1e-15)
}

test "a name may be repeated, and the tree is left as it was" {
  tree = triple()
  report = report_given(tree, ["b", "a", "b"])
  expect sets_of(report) == ["c"] and report.probability.is_near(0.3, 1e-15)
  expect sets_of(complete_report(tree)) == ["a b c"]
    and complete_report(tree).probability.is_near(0.006, 1e-15)
}

test "a set's size, probability and place go by the members that it lists" {
  tree = Tree {
    top: "top",
    gates: [
      Gate.any_of("top", ["ab", "cd"]),
      Gate.all_of("ab", ["a", "b"]),
      Gate.all_of("cd", ["c", "d"]),
    ],
    events: [Event("a", 0.01), Event("b", 0.02), Event("c", 0.1), Event("d", 0.3)],
  }

  options = Options { out_of_service: ["a"] }
  report = complete_report(tree, options)
  expect sets_of(report) == ["b", "c d"] and report.probability.is_near(0.0494, 1e-15)
  expect report.cut_sets[0].probability == 0.02
  expect report.cut_sets[1].probability.is_near(0.03, 1e-15)
  expect reduction_of(report, each("c", "d")).is_near(0.0294, 1e-15)
  expect reduction_of(report, "b").is_near(0.0194, 1e-15)
  expect sets_of(complete_report(tree, Options { ..options, order: :likeliest_first }))
    == ["c d", "b"]

  expect analyze(tree, Options { ..options, max_sets: 1 }) is :cut_short(short, reached)
    and reached == [:max_sets]
    and sets_of(short) == ["b"]
    and short.complete_up_to == 1
    and short.probability == Bounds { low: report.probability, high: report.probability }
}

test "a part at a probability of 1 is in sets and is ranked, unlike one that's out" {
  tree = Tree {
    top: "top",
    gates: [
      Gate.any_of("top", ["ab", "bc"]),
      Gate.all_of("ab", ["a", "b"]),
      Gate.all_of("bc", ["b", "c"]),
    ],
    events: [Event("a", 1.0), Event("b", 0.5), Event("c", 0.25)],
  }

  certain = complete_report(tree)
  expect sets_of(certain) == ["a b", "b c"] and certain.probability == 0.5
  expect causes_of(certain) == ["b", "a", "c"]
  expect certain.ranking.map(cause => cause.reduction) == [0.5, 0.375, 0.0]

  out = report_given(tree, ["a"])
  expect sets_of(out) == ["b"] and out.probability == 0.5 and out.complete_up_to == 2
  expect causes_of(out) == ["b", "c"] and out.ranking.map(cause => cause.reduction) == [0.5, 0.0]
}

test "a group whose members are all out is still ranked" {
  tree = Tree {
    ..triple(),
    events: [Event("a", 0.1), Event("b", 0.1), Event("c", 0.25)],
    groups: [Group("pumps", ["a", "b"], [0.2])],
  }

  report = report_given(tree, ["a", "b"])
  expect sets_of(report) == ["c"] and report.probability == 0.25
  expect causes_of(report) == ["c", "pumps"]
  expect report.ranking.map(cause => cause.reduction) == [0.25, 0.0]
  expect report.group_ranking is [pumps] and pumps.group == "pumps" and pumps.reduction == 0.0
}

test "a group's member may be out, and the others keep their probabilities" {
  report = report_given(triple_of_pumps(), ["a"])
  expect sets_of(report) == ["pumps", "b c"] and report.probability.is_near(0.026272, 1e-15)
  expect report.cut_sets[0].probability.is_near(0.02, 1e-15)
  expect report.cut_sets[1].probability.is_near(0.0064, 1e-15)
  expect report.group_ranking is [pumps] and pumps.reduction.is_near(0.019872, 1e-15)
  expect reduction_of(report, each("b", "c")).is_near(0.006272, 1e-15)
}

test "a member that's out needn't be under the top, and its joint failures stay" {
  tree = two_of_three_pumps()
  report = report_given(tree, ["c"])
  expect report.cut_sets.size == 6 and report.cut_sets == complete_report(tree).cut_sets
  expect report.probability == complete_report(tree).probability
  expect report.probability.is_near(0.0220001605, 5e-11)
  expect report.ranking.size == 6 and not causes_of(report).has("c")
  expect reduction_of(report, "pumps[a+c]").is_near(0.000383342058, 5e-13)
}

test "ten of 1,000 pairs become single failures" {
  events = List.filled_by(2000, i => Event("part {i / 2}.{i % 2}", 0.001))
  var gates = List.filled_by(1000, i => Gate.all_of("pair {i}", ["part {i}.0", "part {i}.1"]))
  gates.push(Gate.any_of("top", gates.map(gate => gate.name)))

  out_of_service = List.filled_by(10, i => "part {100 * i}.0")
  report = complete_report(
    Tree { top: "top", gates, events },
    Options { out_of_service, max_steps: 20_000 },
  )
  expect report.cut_sets.map(set => set.events.size) == List.filled(10, 1) + List.filled(990, 2)
  expect report.probability.is_near(0.0109347797, 5e-11) and report.ranking.size == 1990
}

test "if the parts that are out cause the top event, the only set is the empty one" {
  options = Options { out_of_service: ["c", "a"], max_steps: each(0, 5_000_000) }
  report = complete_report(samples.three_pumps(), options)
  expect report.probability == 1.0 and report.cut_sets == [CutSet { events: [], probability: 1.0 }]
  expect causes_of(report) == ["b", "pumps", "pumps[a+b]", "pumps[a+c]", "pumps[b+c]"]
  expect report.ranking.all(cause => cause.reduction == 0.0) and report.complete_up_to == 5
  expect report.group_ranking is [pumps] and pumps.reduction == 0.0

  expect analyze(samples.three_pumps(), Options { ..options, max_sets: 0 })
      is :cut_short(short, reached)
    and reached == [:max_sets]
    and short.cut_sets.is_empty()
    and short.complete_up_to == 0
    and short.probability == Bounds { low: 1.0, high: 1.0 }
}

test "the top itself may be out, and so may every event" {
  expect sets_of(report_given(Tree { ..triple(), top: "a" }, ["a"])) == [""]

  report = report_given(triple(), ["a", "b", "c"])
  expect sets_of(report) == [""] and report.probability == 1.0 and report.ranking.is_empty()
}
