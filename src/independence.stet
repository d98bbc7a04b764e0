// Checks that the branches really are self-contained. A diagram treats its leaves as independent,
// so an event under two of them would be counted as two events.
import ./branches { Branch }
import ./graph { Graph }

// Each branch takes its leaves from the events and earlier heads that no other branch has taken.
pub fn are_self_contained(graph: Graph, branches: [Branch]) -> Bool {
  claim if result {
    are_independent(graph, branches) and are_in_order(graph, branches)
  }

  var is_free = List.filled_by(graph.nodes.size, id => graph.is_event(id))
  for at, branch in branches {
    invariant share_no_event(graph, is_free)
    invariant every id, free in is_free {
      if free { is_known(graph, branches, at, id) }
    }

    invariant every i in 0..at {
      has_independent_leaves(graph, branches[i]) and uses_earlier(graph, branches, i)
    }

    if not only_uses_its_leaves(graph, branch) { return false }
    if not take_leaves(branch, edit is_free) { return false }
    is_free[branch.head()] = true
  }

  branches.last() is some(last) and last.head() == graph.root()
}

fn only_uses_its_leaves(graph: Graph, branch: Branch) -> Bool {
  claim if result {
    branch.gates.size > 0 and every gate in branch.gates { is_made_of(graph, gate, branch.leaves) }
  }

  var inside = Set.of(branch.leaves)
  for at, gate in branch.gates {
    invariant every id in inside { is_made_of(graph, id, branch.leaves) }
    invariant every done in branch.gates[..at] { is_made_of(graph, done, branch.leaves) }

    if graph.is_event(gate) or not graph.nodes[gate].inputs.all(input => inside.has(input)) {
      return false
    }

    inside.add(gate)
  }

  not branch.gates.is_empty()
}

// Returns false if one of them isn't free.
fn take_leaves(branch: Branch, edit is_free: List<Bool>) -> Bool {
  claim if result { were_taken(branch.leaves, old is_free, is_free) }

  for leaf in branch.leaves {
    if not is_free[leaf] { return false }
    is_free[leaf] = false
  }

  true
}

// The claims above are written in terms of these definitions.

// No event is under two leaves of the same branch.
pub spec fn are_independent(graph: Graph, branches: [Branch]) -> Bool {
  every branch in branches { has_independent_leaves(graph, branch) }
}

pub spec fn has_independent_leaves(graph: Graph, branch: Branch) -> Bool {
  every i, leaf in branch.leaves {
    every j in 0..i { are_apart(graph, leaf, branch.leaves[j]) }
  }
}

pub spec fn are_apart(graph: Graph, a: Size, b: Size) -> Bool {
  every event in 0..graph.events.size {
    not (is_under(graph, event, a) and is_under(graph, event, b))
  }
}

pub spec fn is_under(graph: Graph, event: Int, id: Size) -> Bool {
  decreases id

  if not graph.events.size <= id < graph.nodes.size { return id == event }
  any input in graph.nodes[id].inputs { input < id and is_under(graph, event, input) }
}

// Each branch comes after those that it uses, and the last is the root's.
pub spec fn are_in_order(graph: Graph, branches: [Branch]) -> Bool {
  branches.size > 0
    and is_head(branches[branches.size - 1], graph.nodes.size - 1)
    and every at in 0..branches.size { uses_earlier(graph, branches, at) }
}

pub spec fn uses_earlier(graph: Graph, branches: [Branch], at: Int) -> Bool {
  branches.get(at) is some(branch)
    and branch.gates.size > 0
    and every leaf in branch.leaves { is_known(graph, branches, at, leaf) }
}

// The node is an event, or the head of one of the branches before `end`.
pub spec fn is_known(graph: Graph, branches: [Branch], end: Int, id: Size) -> Bool {
  id < graph.events.size or any at, branch in branches { at < end and is_head(branch, id) }
}

pub spec fn is_head(branch: Branch, id: Int) -> Bool {
  branch.gates.size > 0 and branch.gates[branch.gates.size - 1] == id
}

spec fn share_no_event(graph: Graph, is_free: [Bool]) -> Bool {
  is_free.size == graph.nodes.size and every a in 0..is_free.size {
    every b in 0..is_free.size {
      if a != b and is_free[a] and is_free[b] { are_apart(graph, a, b) }
    }
  }
}

spec fn is_made_of(graph: Graph, id: Size, leaves: [Size]) -> Bool {
  every event in 0..graph.events.size {
    if is_under(graph, event, id) {
      any leaf in leaves { is_under(graph, event, leaf) }
    }
  }
}

spec fn were_taken(leaves: [Size], was_free: [Bool], is_free: [Bool]) -> Bool {
  is_free.size == was_free.size
    and leaves.all_distinct(leaf => leaf)
    and (every leaf in leaves { leaf < is_free.size and was_free[leaf] and not is_free[leaf] })
    and every id, free in is_free {
      if free { was_free[id] }
    }
}
