import /tests/plant_samples
import /tests/samples
import /tests/step_counts { steps_for, untried_branches }

test "trials never make a branch costlier, however few steps they have" (seed: Int) {
  graph = Graph(match seed.floor_mod(3) {
    0 => samples.overlapping_trees(seed)
    1 => samples.clustered_tree(seed)
    else => plant_samples.racks(seed, 2, servers_differ: false)
  })

  // A branch that takes over the limit counts as taking all of it.
  limit: Size = 100_000
  untried =
    untried_branches(graph).map(branch => steps_for(graph, [branch], :diagrams, limit) else limit)
  for steps in [Size(0), 3000, 10_000, 100_000] {
    var budget = Budget(steps)
    for at, branch in choose(graph, edit budget) {
      expect (steps_for(graph, [branch], :diagrams, limit) else limit) <= untried[at]
    }
  }
}
