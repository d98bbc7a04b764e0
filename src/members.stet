// Checks a tree's common-cause groups, and puts an or gate in each member's place.
part of graph

// The graph is of the tree without its groups. A member's own event becomes its lone failure.
fn Graph.with_groups(self, tree: Tree) -> Graph fails InvalidTree {
  positions = check_groups(tree)

  var events = copy @events, joints = List<JointFailure>(), groups = List<List<Size>>()
  for group in tree.groups {
    whole = @events[positions[group.members[0]]].probability
    for member in group.members {
      events[positions[member]].probability = whole * share(group, 1)
    }

    var ids = List<Size>()
    for joint in joint_failures(group) {
      ids.push(events.size)
      events.push(Event(joint.name, whole * share(group, joint.members.size)))
      joints.push(joint)
    }

    groups.push(ids)
  }

  nodes = @with_or_gates(joints_by_event(tree, joints, positions), events.size)
  Graph { events, nodes, groups, names: proof_only([]) }
}

// Returns the ids of the joint failures that include each of the tree's own events.
fn joints_by_event(
  tree: Tree,
  joints: [JointFailure],
  positions: Map<Text, Size>,
) -> List<List<Size>> {
  var found = List.filled(tree.events.size, List<Size>())
  for at, joint in joints {
    for member in joint.members { found[positions[member]].push(tree.events.size + at) }
  }

  found
}

// Returns the nodes of a graph with more events, in which any of `others[id]` does what the event
// `id` does here.
fn Graph.with_or_gates(self, others: [List<Size>], event_count: Size) -> List<Node> {
  var nodes = List.filled(event_count, Node { needed: 1, inputs: [] }), new_ids = List<Size>()
  for id, node in @nodes {
    if not @is_event(id) {
      nodes.push(Node { ..node, inputs: node.inputs.map(input => new_ids[input]) })
      new_ids.push(nodes.size - 1)
    } else if others[id].is_empty() {
      new_ids.push(id)
    } else {
      nodes.push(Node { needed: 1, inputs: [Size(id)] + others[id] })
      new_ids.push(nodes.size - 1)
    }
  }

  nodes
}

// Returns the positions of the events and the gates.
fn check_groups(tree: Tree) -> Map<Text, Size> fails InvalidTree {
  // This comes first, since a group with too many members has too many joint failures to list.
  for group in tree.groups { common_cause.check(group) }

  joints = tree.groups.flat_map(joint_failures)
  names = tree.events.map(event => event.name) + tree.gates.map(gate => gate.name)
  _ = positions_by_name(names + joints.map(joint => joint.name))

  positions = positions_by_name(names)
  var is_member = Set<Text>()
  for group in tree.groups {
    check_members(tree, group, positions)
    for name in group.members {
      if is_member.has(name) { fail InvalidTree { name, reason: :in_two_groups } }
      is_member.add(name)
    }
  }

  positions
}

fn check_members(tree: Tree, group: Group, positions: Map<Text, Size>) fails InvalidTree {
  probabilities = group.members.map(member => {
    event = tree.events.get(position_of(positions, member))
      else fail InvalidTree { name: group.name, reason: :member_is_gate(member) }
    event.probability
  })

  if probabilities.any(probability => probability != probabilities[0]) {
    fail InvalidTree { name: group.name, reason: :unequal_probabilities }
  }
}
