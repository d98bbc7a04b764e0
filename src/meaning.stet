// What a fault tree means, in the terms that the claims use. None of this is compiled.
import ./graph { Graph }

// Whether a node fails when exactly these events do.
pub spec fn happens(graph: Graph, failed: [Size], id: Int) -> Bool {
  decreases (max(id, 0), 1, 0)

  if not graph.events.size <= id < graph.nodes.size { return failed.any(event => event == id) }
  failures_among(graph, failed, id, graph.nodes[id].inputs) >= graph.nodes[id].needed
}

// Counts those of a gate's inputs that fail. Inputs always come before their gate, and testing that
// shows that the recursion ends.
pub spec fn failures_among(graph: Graph, failed: [Size], gate: Int, inputs: [Size]) -> Int {
  decreases (max(gate, 0), 0, inputs.size)

  last = inputs.last() else return 0
  others = failures_among(graph, failed, gate, inputs[..inputs.size - 1])
  if last < gate and happens(graph, failed, last) { others + 1 } else { others }
}

pub spec fn causes_top(graph: Graph, failed: [Size]) -> Bool {
  happens(graph, failed, graph.nodes.size - 1)
}

pub spec fn leaving_out(members: [Size], member: Int) -> [Size] {
  members.filter(other => other != member)
}

// The set causes the top event, and no member can be left out. One that's there twice could be.
pub spec fn is_minimal_cut(graph: Graph, members: [Size]) -> Bool {
  members.all(member => member < graph.events.size)
    and members.all_distinct(member => member)
    and causes_top(graph, members)
    and every member in members { not causes_top(graph, leaving_out(members, member)) }
}

// Nobody is told that it takes a whole set of failures when some part of it would do, however many
// members that part leaves out.
pub proof fn no_part_is_enough(graph: Graph, members: [Size], part: [Size], missing: Size) {
  require is_minimal_cut(graph, members)
  require every event in part { members.has(event) }
  require members.has(missing) and not part.has(missing)
  claim not causes_top(graph, part)

  more_failures_never_help(graph, part, leaving_out(members, missing), graph.nodes.size - 1)
}

// In particular, no other failure can stop a cut set from causing the top event.
pub proof fn more_failures_never_help(graph: Graph, fewer: [Size], more: [Size], id: Int) {
  require every event in fewer { more.has(event) }
  claim if happens(graph, fewer, id) { happens(graph, more, id) }
  decreases id

  if graph.events.size <= id < graph.nodes.size {
    prove every input in graph.nodes[id].inputs {
      if happens(graph, fewer, input) { happens(graph, more, input) }
    } by {
      more_failures_never_help(graph, fewer, more, input)
    }
  }
}

pub proof fn nothing_happens_by_itself(graph: Graph, id: Int) {
  claim not happens(graph, [], id)
  decreases id

  if graph.events.size <= id < graph.nodes.size {
    prove every input in graph.nodes[id].inputs { not happens(graph, [], input) } by {
      nothing_happens_by_itself(graph, input)
    }
  }
}
