import /tests/samples
import ./tree { GateKind }

fn graph_of(take gates: List<Gate>) -> Graph {
  Graph(Tree { top: "top", gates, events: [Event("a", 0.1), Event("b", 0.2)] })
}

test "gates may be written from the top down, and come after their inputs" {
  graph = graph_of([Gate.at_least("top", 2, ["both", "b", "a"]), Gate.all_of("both", ["a", "b"])])
  expect graph.nodes[2] == Node { needed: 2, inputs: [0, 1] }
  expect graph.nodes[3] == Node { needed: 2, inputs: [2, 1, 0] }
  expect graph.nodes[graph.root()] == Node { needed: 1, inputs: [3] }
}

test "a probability has to be from 0 to 1" {
  bad = each(-0.001, 1.001, F64.nan(), F64.infinity())
  expect Graph(Tree { top: "a", gates: [], events: [Event("a", bad)] }) fails InvalidTree {
    name: "a",
    reason: :bad_probability,
  }

  expect Graph(Tree { top: "a", gates: [], events: [Event("a", each(0.0, 1.0))] }).root() == 1
}

test "every name is defined exactly once" {
  top = Gate.any_of("top", ["a", "b"])
  expect graph_of([]) fails InvalidTree { name: "top", reason: :undefined }
  expect graph_of([Gate.any_of("top", ["c"])]) fails InvalidTree { name: "c", reason: :undefined }
  expect graph_of([top, top]) fails InvalidTree { name: "top", reason: :defined_twice }
  expect graph_of([top, Gate.any_of("a", ["b"])]) fails InvalidTree {
    name: "a",
    reason: :defined_twice,
  }
}

test "a gate needs inputs" {
  kind = each(GateKind.all_of, GateKind.any_of, GateKind.at_least(1))
  expect graph_of([Gate { name: "top", kind, inputs: [] }]) fails InvalidTree {
    name: "top",
    reason: :no_inputs,
  }
}

test "a vote can't be won with no failures, or be impossible to win" {
  expect graph_of([
    Gate.at_least("top", each(Int.min_value(), 0, 3), ["a", "b"]),
  ]) fails InvalidTree { name: "top", reason: :bad_vote_count }
}

test "only a voting gate is refused for repeating an input" {
  expect graph_of([Gate.at_least("top", 2, ["a", "b", "a"])]) fails InvalidTree {
    name: "top",
    reason: :repeated_voter("a"),
  }

  expect graph_of([Gate.all_of("top", ["a", "a"])]).nodes[2] == Node { needed: 2, inputs: [0, 0] }
}

test "a cycle is refused by the name of a gate that's on it, even if the top doesn't use it" {
  top = Gate.any_of("top", [each("x", "a")])
  expect graph_of([
    top,
    Gate.any_of("x", ["y", "a"]),
    Gate.all_of("y", ["b", "x"]),
  ]) fails InvalidTree { name: "x", reason: :cycle }
  expect graph_of([Gate.any_of("top", ["top"])]) fails InvalidTree { name: "top", reason: :cycle }
}

test "a refusal reads as a sentence" {
  refusal = InvalidTree { name: "pump", reason: :defined_twice }
  expect "{refusal}" == `"pump" is defined twice`
}

test "a gate needs one failure fewer each time that it lists an event that has failed already" {
  graph = graph_of([Gate.all_of("top", ["a", "b", "a"])])
  expect graph.given(["a"]) is some(rest)
    and rest.events == [Event("b", 0.2)]
    and rest.nodes[1..] == [Node { needed: 1, inputs: [0] }, Node { needed: 1, inputs: [1] }]
}

test "a gate that then needs none has failed too, up to the top" {
  graph = graph_of([Gate.all_of("top", ["either", "b"]), Gate.any_of("either", ["a", "b"])])
  expect graph.given(["a"]) is some(rest)
    and rest.nodes[1..] == [Node { needed: 1, inputs: [0] }, Node { needed: 1, inputs: [1] }]
  expect graph.given(["b"]) is none
}

test "a group keeps its joint failures when a member has failed already" {
  expect Graph(samples.three_pumps()).given(["a"]) is some(rest)
    and rest.groups[0].map(id => rest.events[id].name)
      == ["pumps", "pumps[a+b]", "pumps[a+c]", "pumps[b+c]"]
}
