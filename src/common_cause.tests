import random

fn names_in(group: Group) -> List<Text> { joint_failures(group).map(joint => joint.name) }

test "with one factor, the only joint failure is of all the members" {
  group = Group("batch", List.filled_by(each(2, 3, 100), i => "disk {i}"), [0.25])
  of_all = JointFailure { name: "batch", members: group.members.sorted(), share: 0.25 }
  expect joint_failures(group) == [of_all]
  expect share(group, 1) == 0.75 and share(group, group.members.size) == 0.25
}

test "with several, every two or more members have one, which has their names in order" {
  group = Group("pumps", ["c", "b", "a"], [0.2, 0.5])
  expect names_in(group) == ["pumps", "pumps[a+b]", "pumps[a+c]", "pumps[b+c]"]
  expect share(group, 1).is_near(0.8, 1e-15)
  expect share(group, 2).is_near(0.05, 1e-15)
  expect share(group, 3).is_near(0.1, 1e-15)
}

test "a member's failures share all of its probability, and no more" (seed: Int) {
  var rng = random.new(seed)
  members = List.filled_by(each(2..=8), i => "m{i}")
  group = Group("g", members, List.filled_by(members.size - 1, _ => rng.float()))
  expect Set.of(names_in(group)).size == (1 << members.size) - members.size - 1

  member = members[rng.below(members.size)]
  joint = joint_failures(group).filter(failure => failure.members.has(member))
  total = share(group, 1) + joint.sum(failure => failure.share)
  expect total.is_near(1.0, 1e-14)
}
