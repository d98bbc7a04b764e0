import /tests/samples
import /tests/step_counts { untried_branches }
import ./solver
import ./stages { StageSteps }

test "if the steps run out while a list is gone through, nothing is said of that size" {
  graph = Graph(samples.redundant_trains(2, 3))
  branches = untried_branches(graph)
  families = solver.solve(graph, branches, StageSteps(1000)).families
  pairs = List.filled_by(9, i => {
    CutSet { events: ["part 0.{i / 3}", "part 1.{i % 3}"], probability: 0.0 }
  })

  expect smallest_not_listed(graph, branches, families, pairs, 1000) is none
  expect smallest_not_listed(graph, branches, families, pairs[..8], 1000) == 2
  expect smallest_not_listed(graph, branches, families, pairs[..8], each(0..60)) == 2
}
