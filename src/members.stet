// Checks a tree's common-cause groups against the rest of it.
part of graph

fn check_groups(tree: Tree) fails InvalidTree {
  // This comes first, since a group with too many members has too many joint failures to list.
  for group in tree.groups { common_cause.check(group) }

  joints = tree.groups.flat_map(joint_failures)
  names = tree.events.map(event => event.name) + tree.gates.map(gate => gate.name)
  _ = positions_by_name(names + joints.map(joint => joint.name))

  positions = positions_by_name(names)
  var is_member = Set<Text>()
  for group in tree.groups {
    check_members(tree, group, positions)
    for name in group.members {
      if is_member.has(name) { fail InvalidTree { name, reason: :in_two_groups } }
      is_member.add(name)
    }
  }
}

fn check_members(tree: Tree, group: Group, positions: Map<Text, Size>) fails InvalidTree {
  probabilities = group.members.map(member => {
    event = tree.events.get(position_of(positions, member))
      else fail InvalidTree { name: group.name, reason: :member_is_gate(member) }
    event.probability
  })

  if probabilities.any(probability => probability != probabilities[0]) {
    fail InvalidTree { name: group.name, reason: :unequal_probabilities }
  }
}
