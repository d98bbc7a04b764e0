// Checks a tree's common-cause groups, and puts an or gate in each member's place.
part of graph

// The graph is of the tree without its groups. A member's own event becomes its lone failure.
fn Graph.with_groups(self, tree: Tree) -> Graph fails InvalidTree {
  proved require @has_gates_of(tree) and has_no_basic_fault(tree)
  claim if fails refusal { has_fault_in_groups(tree, refusal.name, refusal.reason) }
  claim if succeeds { has_no_fault_in_groups(tree) and result.describes(tree, []) }
  claim terminates
  claim never panics

  (joints, groups) = all_joint_failures(tree)
  positions = check_names(tree, joints)
  check_members(tree, positions)
  proof nothing_else_is_wrong_with_groups(tree, positions)

  events = events_of(tree, joints, positions)
  others = joints_by_event(tree, joints, positions)
  graph = @with_or_gates(others, events, groups)
  proof or_gates_are_members(self, graph, tree, joints, others)
  graph
}

// Returns the joint failures of all the groups, and the ids that they'll have, group by group.
fn all_joint_failures(tree: Tree) -> (List<JointFailure>, List<List<Size>>) fails InvalidTree {
  claim if fails refusal { has_fault_in_groups(tree, refusal.name, refusal.reason) }
  claim if succeeds { are_joints_of(tree.groups, result.0) }
  claim never panics

  var joints = List<JointFailure>(), ids = List<List<Size>>()
  for group in tree.groups {
    common_cause.check(group)
    own = joint_failures(group)
    ids.push(List<Size>.filled_by(own.size, at => tree.events.size + joints.size + at))
    joints.append(own)
  }

  (joints, ids)
}

// Returns the positions of the events and the gates.
fn check_names(tree: Tree, joints: [JointFailure]) -> Map<Text, Size> fails InvalidTree {
  proved require are_joints(joints, joints_in(tree))
  claim if fails refusal { has_fault_in_groups(tree, refusal.name, refusal.reason) }
  claim if succeeds {
    are_positions_of(names_in(tree), result) and all_names_in(tree).all_distinct(name => name)
  }

  names = tree.events.map(event => event.name) + tree.gates.map(gate => gate.name)
  all_names = names + joints.map(joint => joint.name)
  prove all_names == all_names_in(tree)
  _ = positions_by_name(all_names)
  positions_by_name(names)
}

fn check_members(tree: Tree, positions: Map<Text, Size>) fails InvalidTree {
  proved require are_positions_of(names_in(tree), positions) and are_probabilities(tree.events)
  proved require every group in tree.groups { is_sound(group) }
  claim if fails refusal { has_fault_in_groups(tree, refusal.name, refusal.reason) }
  claim if succeeds {
    every group in tree.groups { has_like_events(tree, group, positions) }
  }

  claim if succeeds {
    every name: Text { tree.groups.count(group => group.members.has(name)) <= 1 }
  }

  var is_member = Set<Text>()
  for done, group in tree.groups {
    invariant every each in tree.groups[..done] { has_like_events(tree, each, positions) }
    invariant every name: Text {
      tree.groups[..done].count(each => each.members.has(name))
        == if is_member.has(name) { 1 } else { 0 }
    }

    check_events(tree, group, positions)
    if group.members.first_where(member => is_member.has(member)) is some(name) {
      fail InvalidTree { name, reason: :in_two_groups }
    }

    is_member.extend(group.members)
  }
}

fn check_events(tree: Tree, group: Group, positions: Map<Text, Size>) fails InvalidTree {
  proved require are_positions_of(names_in(tree), positions) and are_probabilities(tree.events)
  claim if succeeds { has_like_events(tree, group, positions) }
  claim if fails refusal {
    (refusal.name == group.name and members_have_fault(tree, group, refusal.reason))
      or (refusal.reason == :undefined
        and group.members.has(refusal.name)
        and not names_in(tree).has(refusal.name))
  }

  probabilities = group.members.map(member => {
    event = tree.events.get(position_of(positions, member))
      else fail InvalidTree { name: group.name, reason: :member_is_gate(member) }
    event.probability
  })

  if probabilities.any(probability => probability != probabilities[0]) {
    fail InvalidTree { name: group.name, reason: :unequal_probabilities }
  }
}

// Returns the tree's events, with only their lone failures' probabilities, and then the joint ones.
fn events_of(tree: Tree, joints: [JointFailure], positions: Map<Text, Size>) -> List<Event> {
  proved require are_probabilities(tree.events)
  proved require every group in tree.groups {
    makes_sense(group) and are_events(tree, group.members, positions)
  }

  proved require every joint in joints { has_events(tree, joint, positions) }
  claim are_probabilities(result)
  claim result.map(event => event.name)
    == tree.events.map(event => event.name) + joints.map(joint => joint.name)
  claim never panics

  var shares = List.filled(tree.events.size, 1.0)
  for group in tree.groups {
    invariant shares.size == tree.events.size and every each in shares { 0.0 <= each <= 1.0 }

    lone = share(group, 1)
    for member in group.members { shares[positions[member]] = lone }
  }

  List.filled_by(shares.size, id => part_of(tree.events[id], tree.events[id].name, shares[id]))
    + joints.map(
      joint => part_of(tree.events[positions[joint.members[0]]], joint.name, joint.share)
    )
}

fn part_of(member: Event, name: Str, part: F64) -> Event {
  proved require 0.0 <= member.probability <= 1.0 and 0.0 <= part <= 1.0
  claim result.name == name and 0.0 <= result.probability <= 1.0

  Event(name, member.probability * part)
}

// Returns the ids of the joint failures that include each of the tree's own events.
fn joints_by_event(
  tree: Tree,
  joints: [JointFailure],
  positions: Map<Text, Size>,
) -> List<List<Size>> {
  proved require are_positions_of(names_in(tree), positions)
  proved require every joint in joints { has_events(tree, joint, positions) }
  claim are_joints_by_event(tree, joints, result)
  claim never panics

  var found = List.filled(tree.events.size, List<Size>())
  for at, joint in joints {
    invariant are_joints_by_event(tree, joints[..at], found)

    spec before = found
    for done, member in joint.members {
      invariant found.size == tree.events.size and every id, event in tree.events {
        every other: Size {
          found[id].has(other)
            == (before[id].has(other)
              or (other == tree.events.size + at and joint.members[..done].has(event.name)))
        }
      }

      found[positions[member]].push(tree.events.size + at)
    }
  }

  found
}

// Returns a graph with more events, in which any of `others[id]` does what the event `id` does.
fn Graph.with_or_gates(
  self,
  others: [List<Size>],
  take events: List<Event>,
  take groups: List<List<Size>>,
) -> Graph {
  proved require others.size == @events.size <= events.size and are_probabilities(events)
  proved require every ids in others {
    every id in ids { id < events.size }
  }

  claim identical(result.events, events) and acts_through(self, result, others)
  claim never panics

  var nodes = List.filled(events.size, Node { needed: 1, inputs: [] }), new_ids = List<Size>()
  for id, node in @nodes {
    invariant new_ids.size == id and are_renumbered(self, others, events.size, nodes, new_ids)

    if not @is_event(id) {
      nodes.push(Node { ..node, inputs: node.inputs.map(input => new_ids[input]) })
      new_ids.push(nodes.size - 1)
    } else if others[id].is_empty() {
      new_ids.push(id)
    } else {
      nodes.push(Node { needed: 1, inputs: [Size(id)] + others[id] })
      new_ids.push(nodes.size - 1)
    }
  }

  graph = Graph { events, nodes, groups, names: proof_only([]) }
  proof renumbering_keeps_the_top(self, graph, others, new_ids)
  graph
}
