// The definitions and lemmas behind the claim of `Graph.given`.
part of graph

// `rest` has the graph's other events, and they cause its top just when they do so together with
// those in `out`. It's none only if those need no others.
pub spec fn leaves_the_rest(graph: Graph, out: [Text], rest: Graph?) -> Bool {
  left = rest else return meaning.causes_top(graph, translation.ids_of(graph, out))
  are_names_left(graph.events, out, left.events)
    and every failures: translation.Failures { acts_with(graph, out, left, failures) }
}

spec fn are_names_left(events: [Event], out: [Text], left: [Event]) -> Bool {
  left.map(event => event.name) == events.map(event => event.name).filter(name => not out.has(name))
}

spec fn acts_with(graph: Graph, out: [Text], rest: Graph, failures: translation.Failures) -> Bool {
  if translation.are_same_events(rest, failures.ids, failures.names) {
    meaning.causes_top(rest, failures.ids)
      == meaning.causes_top(graph, translation.ids_of(graph, out + failures.names))
  }
}

// Each event so far is out, or is in `left` under its new id.
spec fn are_events_left(graph: Graph, out: [Text], left: [Event], new_ids: [Size?]) -> Bool {
  new_ids.size <= graph.events.size and every id, new_id in new_ids {
    name = graph.events[id].name
    match new_id {
      none => out.has(name)
      some(at) => not out.has(name) and at < left.size and left[at].name == name
    }
  }
}

// Each gate so far has enough inputs that have failed, or is a gate over the others that needs as
// many fewer.
spec fn are_gates_left(graph: Graph, events: Int, nodes: [Node], new_ids: [Size?]) -> Bool {
  events <= nodes.size
    and new_ids.size <= graph.nodes.size
    and every id in graph.events.size..new_ids.size {
      is_gate_left(graph, events, nodes, new_ids, id)
    }
}

spec fn is_gate_left(graph: Graph, events: Int, nodes: [Node], new_ids: [Size?], id: Int) -> Bool {
  gate = graph.nodes.get(id) else return false
  inputs = inputs_left(gate.inputs, new_ids)
  needed = gate.needed - (gate.inputs.size - inputs.size)
  id < new_ids.size and match new_ids[id] {
    none => needed <= 0
    some(at) =>
      events <= at < nodes.size and nodes[at].needed == needed and nodes[at].inputs == inputs
  }
}

spec fn inputs_left(inputs: [Size], new_ids: [Size?]) -> [Size] {
  inputs.filter_map(input => if input < new_ids.size { new_ids[input] } else { none })
}

// Numbering another gate leaves the earlier ones as they were.
proof fn one_more_gate(
  graph: Graph,
  events: Int,
  nodes: [Node],
  new_ids: [Size?],
  more_nodes: [Node],
  more_ids: [Size?],
) {
  require are_gates_left(graph, events, nodes, new_ids) and new_ids.size < graph.nodes.size
  require more_ids.size == new_ids.size + 1 and more_ids[..new_ids.size] == new_ids
  require more_nodes.size >= nodes.size and more_nodes[..nodes.size] == nodes
  claim every id in graph.events.size..=new_ids.size {
    inputs_left(graph.nodes[id].inputs, more_ids) == inputs_left(graph.nodes[id].inputs, new_ids)
  }

  claim every id in graph.events.size..new_ids.size {
    is_gate_left(graph, events, more_nodes, more_ids, id)
  }
}

// `graph` was reduced to these events and nodes.
spec fn is_reduced(
  graph: Graph,
  out: [Text],
  left: [Event],
  nodes: [Node],
  new_ids: [Size?],
) -> Bool {
  new_ids.size == graph.nodes.size
    and are_events_left(graph, out, left, new_ids[..graph.events.size])
    and are_gates_left(graph, left.size, nodes, new_ids)
}

// A node that has no new id happens, whatever else fails.
proof fn a_dropped_node_has_failed(
  graph: Graph,
  out: [Text],
  left: [Event],
  nodes: [Node],
  new_ids: [Size?],
  failed: [Size],
  id: Size,
) {
  require is_reduced(graph, out, left, nodes, new_ids) and id < new_ids.size
  require every at, event in graph.events {
    if out.has(event.name) { failed.has(at) }
  }

  claim if new_ids[id] is none { meaning.happens(graph, failed, id) }
  decreases id

  if id >= graph.events.size {
    inputs = graph.nodes[id].inputs
    prove every input in inputs {
      if new_ids[input] is none { meaning.happens(graph, failed, input) }
    } by {
      a_dropped_node_has_failed(graph, out, left, nodes, new_ids, failed, input)
    }

    dropped_inputs_are_counted(graph, failed, id, inputs, new_ids)
  }
}

proof fn dropped_inputs_are_counted(
  graph: Graph,
  failed: [Size],
  gate: Size,
  inputs: [Size],
  new_ids: [Size?],
) {
  require gate <= new_ids.size and every input in inputs {
    input < gate and if new_ids[input] is none { meaning.happens(graph, failed, input) }
  }

  claim meaning.failures_among(graph, failed, gate, inputs)
    >= inputs.size - inputs_left(inputs, new_ids).size
  decreases inputs.size

  if inputs.size > 0 {
    dropped_inputs_are_counted(graph, failed, gate, inputs[..inputs.size - 1], new_ids)
  }
}

// The node `id` happens in `graph` just if it was dropped, or what's left of it happens in `rest`.
spec fn is_kept(
  graph: Graph,
  all: [Size],
  rest: Graph,
  failed: [Size],
  new_ids: [Size?],
  id: Size,
) -> Bool {
  id < new_ids.size
    and meaning.happens(graph, all, id) == match new_ids[id] {
      none => true
      some(at) => meaning.happens(rest, failed, at)
    }
}

proof fn reducing_keeps_a_node(
  graph: Graph,
  out: [Text],
  rest: Graph,
  new_ids: [Size?],
  all: [Size],
  failures: translation.Failures,
  id: Size,
) {
  require is_reduced(graph, out, rest.events, rest.nodes, new_ids) and id < new_ids.size
  require translation.are_same_events(rest, failures.ids, failures.names)
  require translation.are_same_events(graph, all, out + failures.names)
  claim is_kept(graph, all, rest, failures.ids, new_ids, id)
  decreases id

  a_dropped_node_has_failed(graph, out, rest.events, rest.nodes, new_ids, all, id)
  if id >= graph.events.size and new_ids[id] is some(at) {
    inputs = graph.nodes[id].inputs
    prove every input in inputs { is_kept(graph, all, rest, failures.ids, new_ids, input) } by {
      reducing_keeps_a_node(graph, out, rest, new_ids, all, failures, input)
    }

    failures_are_counted(graph, all, id, inputs)
    kept_inputs_are_counted(graph, all, rest, failures.ids, new_ids, inputs)
  }
}

proof fn kept_inputs_are_counted(
  graph: Graph,
  all: [Size],
  rest: Graph,
  failed: [Size],
  new_ids: [Size?],
  inputs: [Size],
) {
  require every input in inputs { is_kept(graph, all, rest, failed, new_ids, input) }
  claim inputs.count(input => meaning.happens(graph, all, input))
    == inputs.size
      - inputs_left(inputs, new_ids).size
      + inputs_left(inputs, new_ids).count(input => meaning.happens(rest, failed, input))
  decreases inputs.size

  if inputs.size > 0 {
    kept_inputs_are_counted(graph, all, rest, failed, new_ids, inputs[..inputs.size - 1])
  }
}

proof fn reducing_keeps_the_top(graph: Graph, out: [Text], rest: Graph, new_ids: [Size?]) {
  require is_reduced(graph, out, rest.events, rest.nodes, new_ids)
  require new_ids[new_ids.size - 1] is some(root) and root == rest.nodes.size - 1
  claim every failures: translation.Failures { acts_with(graph, out, rest, failures) } by {
    if translation.are_same_events(rest, failures.ids, failures.names) {
      all = translation.ids_of(graph, out + failures.names)
      reducing_keeps_a_node(graph, out, rest, new_ids, all, failures, graph.nodes.size - 1)
    }
  }
}

pub proof fn only_the_rest_has_to_fail(graph: Graph, tree: Tree, out: [Text], rest: Graph?) {
  require graph.describes(tree, []) and leaves_the_rest(graph, out, rest)
  claim match rest {
    none => causes_top(tree, out)
    some(left) => left.describes(tree, out)
  }

  translation.same_top(graph, tree, [], translation.ids_of(graph, out), out)
  if rest is some(left) {
    names_left_are_distinct(graph.events.map(event => event.name), out)

    // What's left acts as the whole graph does with `out` failed too, and that acts as the tree
    // does.
    prove every failures: translation.Failures {
      translation.agree_on(left, tree, out, failures)
    } by {
      names = out + failures.names
      translation.same_top(graph, tree, [], translation.ids_of(graph, names), names)
    }
  }
}

proof fn names_left_are_distinct(names: [Text], out: [Text]) {
  require names.all_distinct(name => name)
  claim names.filter(name => not out.has(name)).all_distinct(name => name)
  decreases names.size

  if names.size > 0 { names_left_are_distinct(names[..names.size - 1], out) }
}
