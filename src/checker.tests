import /tests/model
import /tests/samples
import ./budget { OutOfSteps }
import ./tree { Event, Gate, Tree }

test "of all the sets of events, it accepts just the minimal cut sets" (seed: Int) {
  tree = samples.small_tree(seed)
  minimal_sets = model.minimal_sets(model.outages(tree))
  graph = Graph(tree)
  ids = List<Size>.filled_by(tree.events.size, id => id)
  var checker = Checker(graph), budget = Budget(1_000_000)
  for bits in 0..1 << ids.size {
    members = ids.filter(id => (bits >> id) % 2 == 1)
    names = members.map(id => tree.events[id].name)
    expect checker.accepts(graph, members, edit budget) == minimal_sets.has(names)
  }
}

test "a set that repeats a member is rejected, and leaves the check ready for the next" {
  graph = Graph(Tree {
    top: "top",
    gates: [Gate.any_of("top", ["a", "both"]), Gate.all_of("both", ["b", "c"])],
    events: [Event("a", 0.1), Event("b", 0.1), Event("c", 0.1)],
  })

  var checker = Checker(graph), budget = Budget(1000)
  expect not checker.accepts(graph, [0, 0], edit budget)
  expect not checker.accepts(graph, [1, 2, 1], edit budget)
  expect checker.accepts(graph, [0], edit budget) and checker.accepts(graph, [1, 2], edit budget)
}

test "a failure that reaches many gates counts against the limit" {
  var gates = List.filled_by(1000, i => Gate.any_of("g{i}", ["power"]))
  gates.push(Gate.any_of("top", gates.map(gate => gate.name)))
  graph = Graph(Tree { top: "top", gates, events: [Event("power", 0.1)] })
  var checker = Checker(graph), budget = Budget(10)
  expect checker.accepts(graph, [0], edit budget) fails OutOfSteps {}
}

type Few = Int where 1 <= it <= 40
type Many = Int where 1 <= it <= 600

test "the steps pay for all the gates that are updated, however few at a time" (
  sets: Few,
  members: Few,
  gates_each: Many,
) {
  events = List.filled_by(members, i => Event("e{i}", 0.1))
  var gates = List.filled_by(gates_each, i => Gate.all_of("g{i}", events.map(event => event.name)))
  gates.push(Gate.all_of("top", gates.map(gate => gate.name)))
  graph = Graph(Tree { top: "top", gates, events })

  var checker = Checker(graph), budget = Budget(1_000_000)
  for _ in 0..sets {
    expect checker.accepts(graph, List<Size>.filled_by(members, id => id), edit budget)
  }

  // Each member is failed twice and mended twice. Each time, that reaches all of its own gates, and
  // at most the top once for each of those, and the root.
  changes = 4 * members * sets
  spent = 1_000_000 - budget.steps_left
  expect changes * gates_each / updates_per_step <= spent
  expect spent <= changes * (2 * gates_each + 1) / updates_per_step
}
