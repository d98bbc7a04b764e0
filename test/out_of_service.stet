// Analyzes very wide and very deep trees with many parts out of service.
import faulttree { Event, Gate, Group, InvalidTree, Options, Tree, analyze }

const size: Size = 100_000

data WrongAnswer { tree: Text }

fn main() {
  spares = List.filled_by(size, i => "spare {i}")
  with_a_whole_pair = spares + ["part 0"]
  for (name, tree) in [("wide", wide()), ("deep", deep())] {
    expect_single_failures(name, tree, spares)
    expect_an_outage(name, tree, with_a_whole_pair)
  }

  expect_the_last_of_a_batch(spares)
  expect_the_gate_to_be_refused(spares + ["pair 0"])
}

// Each pair is a part and its spare.
fn pairs() -> Tree {
  parts = List.filled_by(size, i => Event("part {i}", 1e-6))
  Tree {
    top: "top",
    gates: List.filled_by(size, i => Gate.all_of("pair {i}", ["part {i}", "spare {i}"])),
    events: parts + List.filled_by(size, i => Event("spare {i}", 0.01)),
  }
}

fn wide() -> Tree {
  var tree = pairs()
  tree.gates.push(Gate.any_of("top", tree.gates.map(gate => gate.name)))
  tree
}

// The same pairs, joined one at a time.
fn deep() -> Tree {
  var tree = pairs()
  tree.gates.push(Gate.any_of("chain 0", ["pair 0"]))
  for i in 1..size {
    tree.gates.push(Gate.any_of("chain {i}", ["chain {i - 1}", "pair {i}"]))
  }

  Tree { ..tree, top: "chain {size - 1}" }
}

// With every spare out, any part causes the top event.
fn expect_single_failures(name: Str, tree: Tree, out_of_service: [Text]) {
  probability = -(F64(size) * (-1e-6).log1p()).expm1()
  is_right = analyze(tree, Options { max_sets: 10, out_of_service }) is :cut_short(report, reached)
    and reached == [:max_sets]
    and report.probability.low == report.probability.high
    and report.probability.low.is_near(probability, 1e-11 * probability)
    and report.cut_sets.all(set => set.events.size == 1)
    and report.ranking.size == size
  if not is_right { fail WrongAnswer { tree: name } }
}

fn expect_an_outage(name: Str, tree: Tree, out_of_service: [Text]) {
  is_right = analyze(tree, Options { out_of_service }) is :complete(report)
    and report.probability == 1.0
    and report.cut_sets is [only]
    and only.events.is_empty()
    and report.ranking.size == size - 1
  if not is_right { fail WrongAnswer { tree: "{name}, with a whole pair out" } }
}

// All but one of a group's members are out, and the last fails alone or with the whole batch.
fn expect_the_last_of_a_batch(members: List<Text>) {
  tree = Tree {
    top: "all",
    gates: [Gate.all_of("all", members)],
    events: members.map(name => Event(name, 0.1)),
    groups: [Group("batch", members, [0.2])],
  }

  is_right = analyze(tree, Options { out_of_service: members[1..] }) is :complete(report)
    and report.cut_sets.map(set => set.events) == [["spare 0"], ["batch"]]
    and report.probability.is_near(1.0 - 0.92 * 0.98, 1e-15)
  if not is_right { fail WrongAnswer { tree: "batch" } }
}

fn expect_the_gate_to_be_refused(take out_of_service: List<Text>) {
  _ = analyze(wide(), Options { out_of_service }) catch InvalidTree(refusal) {
    if refusal == InvalidTree { name: "pair 0", reason: :gate_out_of_service } { return }
    fail refusal
  }

  fail WrongAnswer { tree: "a gate that's out" }
}
