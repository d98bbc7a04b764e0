// Tries a set of failures on the tree's own gates. It shares nothing with the code that finds the
// sets, so a mistake there can't put a wrong set in a report.
import ./budget { Budget }
import ./graph { Graph }

// Passing a change to a gate is this many times quicker than a step of building a diagram.
const updates_per_step = 64

// The state of every node. Changing one event only visits the gates that it affects.
pub type Checker {
  // The gates that each node is an input of, once for each time that they list it.
  users: List<List<Size>>,
  is_failed: List<Bool>,
  failed_inputs: List<Int>,
}

pub fn Checker.new(graph: Graph) -> Checker {
  size = graph.nodes.size
  Checker {
    users: users_of(graph),
    is_failed: List.filled(size, false),
    failed_inputs: List.filled(size, 0),
  }
}

fn users_of(graph: Graph) -> List<List<Size>> {
  var users = List.filled(graph.nodes.size, List<Size>())
  for gate in graph.events.size..graph.nodes.size {
    for input in graph.nodes[gate].inputs { users[input].push(gate) }
  }

  users
}

// Fails the members, mends each in turn, and then mends them all.
pub fn Checker.accepts(edit self, graph: Graph, members: [Size], edit budget: Budget) -> Bool {
  require members.all(member => member < graph.events.size)

  for member in members { @set_event(graph, member, true, edit budget) }
  var is_minimal = @is_failed[graph.root()]
  for member in members {
    @set_event(graph, member, false, edit budget)
    if @is_failed[graph.root()] { is_minimal = false }
    @set_event(graph, member, true, edit budget)
  }

  for member in members { @set_event(graph, member, false, edit budget) }
  is_minimal
}

fn Checker.set_event(edit self, graph: Graph, event: Size, is_failed: Bool, edit budget: Budget) {
  var pending = List<Size>(), updates: Size = 0
  @set(event, is_failed, edit pending)
  while pending.pop() is some(gate) {
    @set(gate, @failed_inputs[gate] >= graph.nodes[gate].needed, edit pending)
    updates += 1
  }

  budget.spend(updates / updates_per_step)
}

// Sets one node, and adds the gates that this may change to `pending`.
fn Checker.set(edit self, id: Size, is_failed: Bool, edit pending: List<Size>) {
  if @is_failed[id] == is_failed { return }
  @is_failed[id] = is_failed
  change = if is_failed { 1 } else { -1 }
  for user in @users[id] { @failed_inputs[user] += change }
  pending.extend(@users[id])
}
