// Why the numbered tree means the same as the one that was written. None of this is compiled.
import ./graph { Graph }
import ./meaning
import ./tree { Tree }
import ./written

// The two lists have the same events, in any order.
pub spec fn are_same_events(graph: Graph, ids: [Size], names: [Text]) -> Bool {
  every id, event in graph.events { ids.has(id) == names.has(event.name) }
}

pub spec fn ids_of(graph: Graph, names: [Text]) -> [Size] {
  claim are_same_events(graph, result, names)
  claim result.size <= graph.events.size and every id in result { id < graph.events.size }

  var ids: [Size] = []
  for id, event in graph.events {
    invariant ids.size <= id and every each in ids { each < id }
    invariant every each in 0..id { ids.has(each) == names.has(graph.events[each].name) }

    if names.has(event.name) { ids = ids + [Size(id)] }
  }

  ids
}

// Some failures, by id and by name.
pub spec data Failures { ids: List<Size>, names: List<Text> }

pub spec fn have_the_same_outages(graph: Graph, tree: Tree, out: [Text]) -> Bool {
  opaque
  every failures: Failures { agree_on(graph, tree, out, failures) }
}

pub spec fn agree_on(graph: Graph, tree: Tree, out: [Text], failures: Failures) -> Bool {
  if are_same_events(graph, failures.ids, failures.names) {
    meaning.causes_top(graph, failures.ids) == written.causes_top(tree, out + failures.names)
  }
}

pub proof fn same_top(graph: Graph, tree: Tree, out: [Text], ids: [Size], names: [Text]) {
  require graph.describes(tree, out) and are_same_events(graph, ids, names)
  claim meaning.causes_top(graph, ids) == written.causes_top(tree, out + names)
}

pub proof fn something_has_to_fail(graph: Graph, tree: Tree, out: [Text]) {
  require graph.describes(tree, out)
  claim not written.causes_top(tree, out)

  same_top(graph, tree, out, [], [])
  meaning.nothing_happens_by_itself(graph, graph.nodes.size - 1)
}

pub proof fn the_gates_are_enough(graph: Graph, tree: Tree) {
  require graph.has_gates_of(tree) and tree.groups.is_empty()
  claim graph.describes(tree, [])

  prove every failures: Failures { agree_on(graph, tree, [], failures) } by {
    if are_same_events(graph, failures.ids, failures.names) {
      same_gates(graph, tree, failures.ids, failures.names)
    }
  }
}

// `ids` has the events that fail, alone or jointly, when the failures in `names` happen.
pub spec fn have_failed(graph: Graph, tree: Tree, ids: [Size], names: [Text]) -> Bool {
  every id, event in graph.events { ids.has(id) == written.has_failed(tree, names, event.name) }
}

pub proof fn same_gates(graph: Graph, tree: Tree, ids: [Size], names: [Text]) {
  require graph.has_gates_of(tree) and have_failed(graph, tree, ids, names)
  claim meaning.causes_top(graph, ids) == written.causes_top(tree, names)

  root = graph.nodes.size - 1
  inputs = graph.nodes[root].inputs
  same_node(graph, tree, ids, names, inputs[0], tree.gates.size)
}

proof fn same_node(graph: Graph, tree: Tree, ids: [Size], names: [Text], id: Size, depth: Int) {
  require graph.has_gates_of(tree) and have_failed(graph, tree, ids, names)
  require id < graph.names.size and depth > id - graph.events.size
  claim meaning.happens(graph, ids, id) == written.happens(tree, names, graph.names[id], depth)
  decreases id

  if id >= graph.events.size
      and tree.gates.first_where(each => each.name == graph.names[id]) is some(gate) {
    inputs = graph.nodes[id].inputs
    prove every at, input in inputs {
      meaning.happens(graph, ids, input) == written.happens(tree, names, gate.inputs[at], depth - 1)
    } by {
      same_node(graph, tree, ids, names, input, depth - 1)
    }
  }
}

// `names` has the name of each of the members, in any order.
pub spec fn are_names_of(graph: Graph, members: [Size], names: [Text]) -> Bool {
  members.all(member => member < graph.events.size)
    and is_permutation(names, members.map(member => graph.events[member].name))
}

pub proof fn names_are_same_events(
  graph: Graph,
  tree: Tree,
  out: [Text],
  members: [Size],
  names: [Text],
) {
  require graph.describes(tree, out) and are_names_of(graph, members, names)
  claim are_same_events(graph, members, names)
  claim every name in names {
    any member in members { graph.events[member].name == name }
  }
}

pub proof fn minimal_by_name(
  graph: Graph,
  tree: Tree,
  out: [Text],
  members: [Size],
  names: [Text],
) {
  require graph.describes(tree, out) and are_names_of(graph, members, names)
  require meaning.is_minimal_cut(graph, members)
  claim written.is_minimal_cut(tree, out, names)

  same_top(graph, tree, out, members, names)
  prove every others: List<Text> {
    if others.all(other => names.has(other)) and written.causes_top(tree, out + others) {
      names.all(name => others.has(name))
    }
  } by {
    part = ids_of(graph, others)
    prove every member in members { part.has(member) } by {
      if not part.has(member) { meaning.no_part_is_enough(graph, members, part, member) }
    }
  }
}
