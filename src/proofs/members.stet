// The definitions and lemmas behind the claims of `Graph.with_groups`.
part of graph

spec fn are_probabilities(events: [Event]) -> Bool {
  every event in events { 0.0 <= event.probability <= 1.0 }
}

spec fn is_sound(group: Group) -> Bool {
  makes_sense(group) and every reason: Reason { not group_has_fault(group, reason) }
}

// The groups have no faults of their own, and these are their joint failures.
spec fn are_joints_of(groups: [Group], joints: [JointFailure]) -> Bool {
  (every group in groups { is_sound(group) })
    and are_joints(joints, groups.flat_map(joints_of))
    and every joint in joints {
      any group in groups { joint.is_of(group) }
    }
}

spec fn are_events(tree: Tree, names: [Text], positions: Map<Text, Size>) -> Bool {
  every name in names { positions.get(name) is some(at) and at < tree.events.size }
}

spec fn has_like_events(tree: Tree, group: Group, positions: Map<Text, Size>) -> Bool {
  are_events(tree, group.members, positions)
    and every reason: Reason { not members_have_fault(tree, group, reason) }
}

spec fn has_events(tree: Tree, joint: JointFailure, positions: Map<Text, Size>) -> Bool {
  0.0 <= joint.share <= 1.0
    and joint.members.size >= 2
    and are_events(tree, joint.members, positions)
}

proof fn nothing_else_is_wrong_with_groups(tree: Tree, positions: Map<Text, Size>) {
  require are_positions_of(names_in(tree), positions)
  require all_names_in(tree).all_distinct(name => name)
  require every group in tree.groups { is_sound(group) and has_like_events(tree, group, positions) }

  require every name: Text { tree.groups.count(group => group.members.has(name)) <= 1 }
  claim has_no_fault_in_groups(tree)

  prove every name: Text { not has_fault_in_groups(tree, name, :defined_twice) }
}

spec fn are_joints_by_event(tree: Tree, joints: [JointFailure], found: [List<Size>]) -> Bool {
  first = tree.events.size
  found.size == first and every id, event in tree.events {
    every other: Size {
      found[id].has(other)
        == (first <= other < first + joints.size and joints[other - first].members.has(event.name))
    }
  }
}

// Each node so far has one that stands for it: itself, an or gate over it and its others, or the
// same gate over those that stand for its inputs.
spec fn are_renumbered(
  graph: Graph,
  others: [List<Size>],
  events: Int,
  nodes: [Node],
  new_ids: [Size],
) -> Bool {
  others.size == graph.events.size <= events <= nodes.size
    and new_ids.size <= graph.nodes.size
    and (every id, node in nodes {
      every input in node.inputs { input < id }
    })
    and (every new_id in new_ids { new_id < nodes.size })
    and every id, new_id in new_ids {
      if id >= graph.events.size {
        new_id >= events
          and nodes[new_id].needed == graph.nodes[id].needed
          and nodes[new_id].inputs.size == graph.nodes[id].inputs.size
          and every at, input in graph.nodes[id].inputs {
            nodes[new_id].inputs[at] == new_ids[input]
          }
      } else if others[id].is_empty() {
        new_id == id
      } else {
        new_id >= events
          and nodes[new_id].needed == 1
          and nodes[new_id].inputs == [Size(id)] + others[id]
      }
    }
}

// The events that fail in a graph with or gates, and those of the graph that it was made from.
spec data Passing { with_gates: List<Size>, without: List<Size> }

spec fn is_passed_on(others: [List<Size>], passing: Passing) -> Bool {
  every id, ids in others {
    passing.without.has(id)
      == (passing.with_gates.has(id) or ids.any(other => passing.with_gates.has(other)))
  }
}

spec fn acts_through(graph: Graph, with_gates: Graph, others: [List<Size>]) -> Bool {
  opaque
  every passing: Passing { acts_alike(graph, with_gates, others, passing) }
}

spec fn acts_alike(
  graph: Graph,
  with_gates: Graph,
  others: [List<Size>],
  passing: Passing,
) -> Bool {
  if is_passed_on(others, passing) {
    meaning.causes_top(with_gates, passing.with_gates) == meaning.causes_top(graph, passing.without)
  }
}

proof fn renumbering_keeps_the_top(
  graph: Graph,
  with_gates: Graph,
  others: [List<Size>],
  new_ids: [Size],
) {
  require are_renumbered(graph, others, with_gates.events.size, with_gates.nodes, new_ids)
  require every ids in others {
    every id in ids { id < with_gates.events.size }
  }

  require new_ids.size == graph.nodes.size
    and new_ids[new_ids.size - 1] == with_gates.nodes.size - 1
  claim acts_through(graph, with_gates, others)

  prove every passing: Passing { acts_alike(graph, with_gates, others, passing) } by {
    if is_passed_on(others, passing) {
      renumbering_keeps_a_node(graph, with_gates, others, new_ids, passing, graph.nodes.size - 1)
    }
  }
}

proof fn renumbering_keeps_a_node(
  graph: Graph,
  with_gates: Graph,
  others: [List<Size>],
  new_ids: [Size],
  passing: Passing,
  id: Size,
) {
  require are_renumbered(graph, others, with_gates.events.size, with_gates.nodes, new_ids)
  require every ids in others {
    every other in ids { other < with_gates.events.size }
  }

  require id < new_ids.size and is_passed_on(others, passing)
  claim meaning.happens(with_gates, passing.with_gates, new_ids[id])
    == meaning.happens(graph, passing.without, id)
  decreases id

  new_id = new_ids[id]
  new_inputs = with_gates.nodes[new_id].inputs
  if id >= graph.events.size {
    inputs = graph.nodes[id].inputs
    prove every at, input in inputs {
      meaning.happens(with_gates, passing.with_gates, new_inputs[at])
        == meaning.happens(graph, passing.without, input)
    } by {
      renumbering_keeps_a_node(graph, with_gates, others, new_ids, passing, input)
    }
  } else if not others[id].is_empty() {
    failures_are_counted(with_gates, passing.with_gates, new_id, new_inputs)
  }
}

proof fn failures_are_counted(graph: Graph, failed: [Size], gate: Size, inputs: [Size]) {
  require every input in inputs { input < gate }
  claim meaning.failures_among(graph, failed, gate, inputs)
    == inputs.count(input => meaning.happens(graph, failed, input))
}

proof fn or_gates_are_members(
  graph: Graph,
  with_gates: Graph,
  tree: Tree,
  joints: [JointFailure],
  others: [List<Size>],
) {
  require graph.has_gates_of(tree) and are_joints(joints, joints_in(tree))
  require all_names_in(tree).all_distinct(name => name)
  require with_gates.events.map(event => event.name)
    == tree.events.map(event => event.name) + joints.map(joint => joint.name)
  require are_joints_by_event(tree, joints, others) and acts_through(graph, with_gates, others)
  claim with_gates.describes(tree, [])

  prove every failures: translation.Failures {
    translation.agree_on(with_gates, tree, [], failures)
  } by {
    if translation.are_same_events(with_gates, failures.ids, failures.names) {
      down =
        tree.events.map(event => event.name).filter(name => has_failed(tree, failures.names, name))
      passing = Passing { with_gates: failures.ids, without: translation.ids_of(graph, down) }
      translation.same_gates(graph, tree, passing.without, failures.names)
      prove every at, joint in joints_in(tree) {
        failures.ids.has(tree.events.size + at) == failures.names.has(joint.name)
      }

      prove is_passed_on(others, passing)
    }
  }
}
