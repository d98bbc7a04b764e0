// Tries a set of failures on the tree's own gates. It shares nothing with the code that finds the
// sets, so a mistake there can't put a wrong set in a report.
import ./budget { Budget }
import ./graph { Graph }
import ./meaning { causes_top, failures_among, happens, is_minimal_cut, leaving_out }

// Passing a change to a gate is about this many times quicker than a step of building a diagram.
const updates_per_step = 256

// The state of the events, and of the gates that are in use, which are the root and those under it.
// Changing one event only visits the gates that it affects.
pub type Checker {
  is_used: ProofOnly<List<Bool>>,
  // The gates in use that each node is an input of, once for each time that they list it.
  users: List<List<Size>>,
  is_failed: List<Bool>,
  failed_inputs: List<Int>,
  // The updates that don't yet add up to a step.
  unpaid_updates: Size = 0,
}

pub fn Checker.new(graph: Graph) -> Checker {
  claim result.shows(graph, [])

  size = graph.nodes.size
  is_used = under_root(graph)
  Checker {
    users: users_of(graph, is_used),
    is_used: proof_only(is_used),
    is_failed: List.filled(size, false),
    failed_inputs: List.filled(size, 0),
  }
}

// Marks the root and the nodes under it.
fn under_root(graph: Graph) -> List<Bool> {
  claim is_closed(graph, result)

  var is_used = List.filled(graph.nodes.size, false)
  is_used[graph.root()] = true
  for id, node in reverse graph.nodes {
    if not is_used[id] { continue }
    for input in node.inputs { is_used[input] = true }
  }

  is_used
}

fn users_of(graph: Graph, is_used: [Bool]) -> List<List<Size>> {
  proved require is_used.size == graph.nodes.size
  claim are_users(graph, is_used, result)

  var users = List.filled(graph.nodes.size, List<Size>())
  for gate in graph.events.size..graph.nodes.size {
    if not is_used[gate] { continue }
    inputs = graph.nodes[gate].inputs
    for at, input in inputs {
      invariant every id in 0..users.size {
        every user in users[id] { graph.events.size <= user <= gate }
      }

      invariant every id in 0..users.size { times(users[id], gate) == times(inputs[..at], id) }
      invariant every id in 0..users.size {
        every other in graph.events.size..graph.nodes.size {
          other == gate
            or times(users[id], other)
              == if other < gate and is_used[other] {
                times(graph.nodes[other].inputs, id)
              } else {
                0
              }
        }
      }

      users[input].push(gate)
    }
  }

  users
}

// Fails the members, mends each in turn, and then mends them all.
pub fn Checker.accepts(edit self, graph: Graph, members: [Size], edit budget: Budget) -> Bool {
  require members.all(member => member < graph.events.size)
  proved require @shows(graph, [])
  claim if succeeds { result == is_minimal_cut(graph, members) }
  claim if succeeds { @shows(graph, []) }

  var has_repeat = false
  for at, member in members {
    invariant @shows(graph, members[..at])
    invariant has_repeat != members[..at].all_distinct(each => each)

    if @is_failed[member] { has_repeat = true }
    @set_event(graph, member, true, edit budget)
  }

  proof settled_state_is_right(self, graph, members, graph.root())
  var is_minimal = @is_failed[graph.root()]
  for at, member in members {
    invariant @shows(graph, members)
    invariant is_minimal
      == (causes_top(graph, members)
        and every tried in members[..at] { not causes_top(graph, leaving_out(members, tried)) })

    @set_event(graph, member, false, edit budget)
    proof settled_state_is_right(self, graph, leaving_out(members, member), graph.root())
    if @is_failed[graph.root()] { is_minimal = false }
    @set_event(graph, member, true, edit budget)
  }

  for at, member in members {
    invariant every event in 0..graph.events.size {
      if @is_failed[event] { members[at..].any(each => each == event) }
    }

    @set_event(graph, member, false, edit budget)
  }

  is_minimal and not has_repeat
}

fn Checker.set_event(edit self, graph: Graph, event: Size, is_failed: Bool, edit budget: Budget) {
  proved require event < graph.events.size and @is_settled(graph, [])
  claim @is_settled(graph, [])
  claim every id in 0..graph.events.size {
    @is_failed[id] == if id == event { is_failed } else { (old @is_failed)[id] }
  }

  var pending = List<Size>(), updates = @unpaid_updates
  @set(graph, event, is_failed, edit pending)
  while pending.pop() is some(gate) {
    invariant @is_settled(graph, pending)

    @set(graph, gate, @failed_inputs[gate] >= graph.nodes[gate].needed, edit pending)
    updates += 1
  }

  @unpaid_updates = updates % updates_per_step
  budget.spend(updates / updates_per_step)
}

// Sets one node, and adds the gates that this may change to `pending`.
fn Checker.set(edit self, graph: Graph, id: Size, is_failed: Bool, edit pending: List<Size>) {
  proved require id < graph.nodes.size and @counts_are_right(graph)
  claim @counts_are_right(graph) and @users == old @users
  claim @is_failed == (old @is_failed).with_item_at(id, is_failed)
  claim pending == old pending or pending == old pending + @users[id]
  claim every gate in graph.events.size..graph.nodes.size {
    @failed_inputs[gate] == (old @failed_inputs)[gate] or times(pending, gate) > 0
  }

  if @is_failed[id] == is_failed { return }
  @is_failed[id] = is_failed
  change = if is_failed { 1 } else { -1 }
  for at, user in @users[id] {
    invariant every gate in 0..graph.nodes.size {
      @failed_inputs[gate] == (old @failed_inputs)[gate] + change * times(@users[id][..at], gate)
    }

    @failed_inputs[user] += change
  }

  pending.extend(@users[id])
}

// The claims above are written in terms of these definitions.

// Exactly these events have failed, and every gate in use is up to date.
pub spec fn Checker.shows(self, graph: Graph, failed: [Size]) -> Bool {
  @is_settled(graph, [])
    and every id in 0..graph.events.size { @is_failed[id] == failed.any(event => event == id) }
}

// Every gate agrees with its count of failed inputs, unless it's pending.
spec fn Checker.is_settled(self, graph: Graph, pending: [Size]) -> Bool {
  @counts_are_right(graph)
    and (every gate in pending { graph.events.size <= gate < graph.nodes.size })
    and every gate in graph.events.size..graph.nodes.size {
      times(pending, gate) > 0
        or @is_failed[gate] == (@failed_inputs[gate] >= graph.nodes[gate].needed)
    }
}

spec fn Checker.counts_are_right(self, graph: Graph) -> Bool {
  is_closed(graph, @is_used)
    and are_users(graph, @is_used, @users)
    and @is_failed.size == graph.nodes.size
    and @failed_inputs.size == graph.nodes.size
    and every gate in graph.events.size..graph.nodes.size {
      @failed_inputs[gate]
        == if @is_used[gate] { failures(@is_failed, graph.nodes[gate].inputs) } else { 0 }
    }
}

// The root is in use, and so are the inputs of each node that is.
spec fn is_closed(graph: Graph, is_used: [Bool]) -> Bool {
  is_used.size == graph.nodes.size and is_used[is_used.size - 1] and every id, node in graph.nodes {
    if is_used[id] {
      every input in node.inputs { is_used[input] }
    }
  }
}

spec fn are_users(graph: Graph, is_used: [Bool], users: [List<Size>]) -> Bool {
  users.size == graph.nodes.size
    and is_used.size == graph.nodes.size
    and (every id in 0..users.size {
      every user in users[id] { graph.events.size <= user < graph.nodes.size }
    })
    and every id in 0..users.size {
      every gate in graph.events.size..graph.nodes.size {
        times(users[id], gate)
          == if is_used[gate] { times(graph.nodes[gate].inputs, id) } else { 0 }
      }
    }
}

spec fn times(ids: [Size], id: Int) -> Int { ids.count(each => each == id) }

spec fn failures(is_failed: [Bool], ids: [Size]) -> Int {
  ids.count(id => id < is_failed.size and is_failed[id])
}

// If each gate agrees with its inputs, then each in use has the state that the tree's meaning gives
// it.
proof fn settled_state_is_right(checker: Checker, graph: Graph, failed: [Size], id: Size) {
  require checker.shows(graph, failed) and id < graph.nodes.size and checker.is_used[id]
  claim checker.is_failed[id] == happens(graph, failed, id)
  decreases id

  if id >= graph.events.size {
    prove every input in graph.nodes[id].inputs {
      checker.is_failed[input] == happens(graph, failed, input)
    } by {
      settled_state_is_right(checker, graph, failed, input)
    }
  }
}
