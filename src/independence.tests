import /tests/samples
import /tests/step_counts { untried_branches }
import ./tree { Event, Gate, Tree }

// The nodes are a, b, power, left, right, top and the root, in that order.
fn two_servers() -> Graph {
  Graph(Tree {
    top: "top",
    events: [Event("a", 0.1), Event("b", 0.1), Event("power", 0.1)],
    gates: [
      Gate.any_of("left", ["a", "power"]),
      Gate.any_of("right", ["b", "power"]),
      Gate.all_of("top", ["left", "right"]),
    ],
  })
}

test "it accepts the branches that are found" (seed: Int) {
  graph = Graph(samples.small_tree(seed))
  expect are_self_contained(graph, untried_branches(graph))
}

test "two gates that share a cause can't be solved apart" {
  left = Branch { gates: [3], leaves: [0, 2] }

  // The right one either lists the power too, or uses it without saying so.
  right = Branch { gates: [4], leaves: if each(false, true) { [1, 2] } else { [1] } }
  expect not are_self_contained(two_servers(), [
    left,
    right,
    Branch { gates: [5, 6], leaves: [3, 4] },
  ])
}

test "the branches have to end at the root, and come after those that they use" {
  top = Branch { gates: [3, 4, 5], leaves: [0, 1, 2] }
  root = Branch { gates: [6], leaves: [5] }
  expect are_self_contained(two_servers(), [top, root])
  expect not are_self_contained(two_servers(), [top])
  expect not are_self_contained(two_servers(), [root, top])
  expect not are_self_contained(two_servers(), [])
}
