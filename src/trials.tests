import /tests/plant_samples
import /tests/samples

fn steps_for(graph: Graph, branch: Branch) -> Int {
  var budget = Budget(100_000)
  _ = is_solved_within(graph, branch, 100_000, edit budget)
  100_000 - budget.steps_left
}

test "trials never make a branch costlier, however few steps they have" (seed: Int) {
  graph = Graph(match seed.floor_mod(3) {
    0 => samples.overlapping_trees(seed)
    1 => samples.clustered_tree(seed)
    else => plant_samples.racks(seed, 2, servers_differ: false)
  })

  untried = separate(graph).map(branch => steps_for(graph, branch))
  for steps in [Size(0), 3000, 10_000, 100_000] {
    var budget = Budget(steps)
    for at, branch in branches_of(graph, edit budget) {
      expect steps_for(graph, branch) <= untried[at]
    }
  }
}
