// The order of a result's sets and causes, as NOTES.md gives it.
import faulttree { Cause, Event, Gate, Options, Order, Tree, analyze }
import ./expectations { expect_in_order }
import ./results { report_in }
import ./samples

test "a result is in order, whichever limits it reached" (seed: Int, order: Order) {
  tree = samples.small_tree(seed)
  for max_sets in [Size(3), 10_000] {
    for max_steps in [Size(0), 10, 20, 40, 80, 160, 5_000_000] {
      expect_in_order(report_in(analyze(tree, Options { order, max_sets, max_steps })), order)
    }
  }
}

test "of two sets that are equally likely, the smaller is first" {
  tree = Tree {
    top: "outage",
    gates: [Gate.any_of("outage", ["both", "power"]), Gate.all_of("both", ["a", "b"])],
    events: [Event("a", 0.5), Event("b", 0.5), Event("power", 0.25)],
  }

  expect analyze(tree, Options { order: :likeliest_first }) is :complete(report)
    and report.cut_sets.map(set => set.events.join(" ")) == ["power", "a b"]
}

test "a fix that's sure to help is ranked above one that only might help more" {
  var tree = samples.disk_grid(20, 0.01)
  tree.events.append([Event("power", 0.001), Event("backup", 0.01)])
  tree.gates.push(Gate.all_of("data gone", ["data loss", "backup"]))
  tree.gates.push(Gate.any_of("outage", ["data gone", "power"]))
  tree.top = "outage"

  :cut_short(report, _) = analyze(tree, Options { max_steps: 1000 }) else panic("too few steps")
  expect report.ranking[0].event == "power" and report.ranking[1].event == "backup"
  expect report.ranking[0].reduction.high < report.ranking[1].reduction.high
}

test "sets with the same factors tie, whatever order those are in" {
  tree = Tree {
    top: "top",
    gates: [
      Gate.any_of("top", ["abc", "def"]),
      Gate.all_of("abc", ["a", "b", "c"]),
      Gate.all_of("def", ["d", "e", "f"]),
    ],
    events: [
      Event("a", 0.3),
      Event("b", 0.2),
      Event("c", 0.1),
      Event("d", 0.1),
      Event("e", 0.2),
      Event("f", 0.3),
    ],
  }

  :complete(report) = analyze(tree) else panic("a limit was reached")
  expect report.cut_sets[0].probability == report.cut_sets[1].probability
  expect report.cut_sets[0].events == ["a", "b", "c"]
}

test "the rarest of possible sets is kept before an impossible one" {
  events: List<Event> = [Event("impossible", 0.0), Event("rare", 1e-320)]
  tree = Tree { top: "top", gates: [Gate.any_of("top", ["impossible", "rare"])], events }
  expect analyze(tree, Options { order: each(Order.all), max_sets: 1 }) is :cut_short(report, _)
    and report.cut_sets[0].events == ["rare"]
}

test "a probability of -0 ties with one of 0" {
  events: List<Event> = [Event("c", 0.0), Event("b", -0.0), Event("a", 0.0)]
  tree = Tree { top: "top", gates: [Gate.any_of("top", ["a", "b", "c"])], events }
  order = each(Order.all)
  expect_in_order(report_in(analyze(tree, Options { order })), order)
}

test "names go byte by byte, so capitals come first and digits aren't read as numbers" {
  names: List<Text> = ["pump2", "pump10", "pump", "Pump"]
  events = names.map(name => Event(name, 0.5))
  tree = Tree { top: "top", gates: [Gate.all_of("top", names)], events }

  in_order: List<Text> = ["Pump", "pump", "pump10", "pump2"]
  :complete(report) = analyze(tree) else panic("a limit was reached")
  expect report.probability == 0.0625 and report.cut_sets.map(set => set.events) == [in_order]
  expect report.ranking == in_order.map(event => Cause<F64> { event, reduction: 0.0625 })
}
