// Gates whose inputs fall into clusters that each share a cause, and aren't written cluster by
// cluster.
import faulttree { Event, Gate, Tree, analyze }
import random
import ./samples
import ./step_counts { untried_steps }

fn expect_pairs(tree: Tree, pairs: Size, probability: F64) {
  :complete(report) = analyze(tree) else panic("a limit was reached")
  expect report.cut_sets.size == pairs and report.cut_sets.all(set => set.events.size == 2)
  expect report.probability.is_near(probability, 1e-10)
}

test "servers that take turns on their racks are solved" {
  expect_pairs(samples.site(40, 20), 40, 0.0003979248)
  expect_pairs(samples.site(1000, 100), 1000, 0.0095166767)
}

test "they're solved with a power supply that every rack uses" {
  expect_pairs(samples.site(1000, 100, power: 0.0001), 2000, 0.0096157207)
}

test "they're solved in a shuffled order" {
  var tree = samples.site(1000, 100), rng = random.new(each(0..5))
  rng.shuffle(edit tree.gates[tree.gates.size - 1].inputs)
  expect_pairs(tree, 1000, 0.0095166767)
}

test "inputs that fall into clusters cost about the same in any order" (seed: Int) {
  var tree = samples.clustered_tree(seed), rng = random.new(seed)
  cluster_by_cluster = untried_steps(tree, :diagrams_and_sets) else panic("the tree is easy")

  // The order of "elsewhere" decides which shared cause is split on first, which no clustering can.
  for edit gate in tree.gates {
    if gate.name != "elsewhere" { rng.shuffle(edit gate.inputs) }
  }

  rng.shuffle(edit tree.gates)
  rng.shuffle(edit tree.events)
  expect untried_steps(tree, :diagrams_and_sets, 2 * cluster_by_cluster) is not none
}

test "racks are found within rows, when each row has a supply of its own as well" {
  var tree = samples.site(1000, 100, power: 0.0001), rng = random.new(1)
  tree.events.append(List.filled_by(4, row => Event("row {row}", 0.001)))
  for rack in 0..100 { tree.gates[rack].inputs.push("row {rack % 4}") }
  rng.shuffle(edit tree.gates[tree.gates.size - 1].inputs)
  expect untried_steps(tree, :diagrams_and_sets, 100_000) is not none
}

test "the written order is kept when clustering would part what other gates need together" {
  var tree = samples.site(300, 3)
  for i in 1..300 {
    tree.gates.push(Gate.all_of("neighbors {i}", ["unit {i - 1}", "unit {i}"]))
  }

  tree.gates.push(Gate.any_of("any neighbors", List.filled_by(299, i => "neighbors {i + 1}")))
  tree.gates.push(Gate.all_of("both", ["top", "any neighbors"]))
  tree.top = "both"
  expect untried_steps(tree, :diagrams_and_sets, 1_000_000) is not none
}
