import /tests/samples
import /tests/step_counts { untried_branches, untried_steps }
import ./listing { Lister }
import ./tree { Gate }

test "expanding takes steps too, and if they run out there the probability stays exact" {
  tree = samples.disk_grid(5, 0.01)
  steps = untried_steps(tree, :diagrams) else panic("the grid is small")
  graph = Graph(tree)
  solution = solve(graph, untried_branches(graph), StageSteps(steps + 10))
  Bounds { low, high } = solution.estimates.probability(graph.root())
  expect not solution.is_complete
  expect low == high and low.is_near(samples.disk_grid_probability(5, 0.01), 1e-13)
}

// How far apart the bounds are for each of some equally hard branches.
fn widths(grids: Size, max_steps: Size) -> List<F64> {
  graph = Graph(samples.side_by_side(:any_of, List.filled(grids, samples.disk_grid(10, 0.001))))
  branches = untried_branches(graph)
  estimates = solve(graph, branches, StageSteps(max_steps)).estimates
  branches[..grids].map(branch => {
    bounds = estimates.probability(branch.head())
    bounds.high - bounds.low
  })
}

test "hard branches share the steps, and none gets them all" {
  with_all = widths(1, 100_000)[0]
  with_under_a_share = widths(1, 19_000)[0]
  expect widths(3, 100_000).all(width => with_all < width <= with_under_a_share)
}

test "a hard branch gets the steps that easier ones before it didn't use" {
  // Each train is larger than the grid, so solving exactly never gets to it.
  var tree = samples.redundant_trains(10, 400)
  grid = samples.disk_grid(10, 0.001)
  tree.events.append(grid.events)
  tree.gates.append(grid.gates + [Gate.all_of("both", [tree.top, grid.top])])
  tree.top = "both"

  graph = Graph(tree)
  branches = untried_branches(graph)
  hard = branches.first_where(branch => branch.leaves.size == 100) else panic("the grid is one")
  Bounds { low, high } =
    solve(graph, branches, StageSteps(100_000)).estimates.probability(hard.head())
  expect 0.0 < high - low <= widths(1, 50_000)[0]
}

test "going through a choice's options counts against the limit" {
  graph = Graph(samples.redundant_trains(1, 1000))
  branches = untried_branches(graph)
  families = solve(graph, branches, StageSteps(1_000_000)).families
  var lister = Lister(graph, branches, families, :smallest_first), budget = Budget(500)
  expect lister.next(edit budget) fails OutOfSteps {}
}
