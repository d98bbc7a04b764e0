import /tests/samples
import /tests/step_counts { untried_branches }
import ./tree { Event, Gate, Tree }

test "gates that share a cause stay together, and a self-contained one is separated" {
  graph = Graph(Tree {
    top: "top",
    events: [Event("a", 0.1), Event("b", 0.1), Event("grid", 0.1), Event("diesel", 0.1)],
    gates: [
      Gate.all_of("power", ["grid", "diesel"]),
      Gate.any_of("left", ["power", "a"]),
      Gate.any_of("right", ["power", "b"]),
      Gate.all_of("top", ["left", "right"]),
    ],
  })

  expect untried_branches(graph) == [
    Branch { gates: [4], leaves: [2, 3] },
    Branch { gates: [5, 6, 7], leaves: [0, 4, 1] },
    Branch { gates: [8], leaves: [7] },
  ]
}

fn nodes_under(graph: Graph, id: Size) -> Set<Size> {
  var found = Set<Size>()
  found.add(id)
  for input in graph.nodes[id].inputs { found.add_all(nodes_under(graph, input)) }
  found
}

test "a gate heads a branch exactly when nothing below it is used outside it" (seed: Int) {
  graph = Graph(samples.small_tree(seed))
  heads = untried_branches(graph).map(branch => branch.head())
  used = nodes_under(graph, graph.root())
  for gate in graph.events.size..graph.nodes.size {
    inside = nodes_under(graph, gate)
    is_shared = used.difference(inside).any(outsider => {
      graph.nodes[outsider].inputs.any(input => input != gate and inside.has(input))
    })

    expect heads.has(gate) == (used.has(gate) and not is_shared)
  }
}
