// Divides the failures of a common-cause group's members into lone failures and joint ones.
import ./tree { Group, InvalidTree, Reason, max_members }
import ./validity { group_has_fault }
import ./written { Joint, joints_of, parts_of }

// Some members fail together. They're in order of name. `share` is this failure's part of a
// member's probability.
pub data JointFailure { name: Text, members: List<Text>, share: F64 }

// Refuses a group that would make no sense in any tree.
pub fn check(group: Group) fails InvalidTree {
  claim if succeeds {
    makes_sense(group) and every reason: Reason { not group_has_fault(group, reason) }
  }

  claim if fails refusal {
    refusal.name == group.name and group_has_fault(group, refusal.reason)
  }

  Group { name, members, factors } = group
  if members.size < 2 { fail InvalidTree { name, reason: :too_few_members } }

  var seen = Set<Text>()
  for at, member in members {
    invariant every each: Text {
      members[..at].count_of(each) == if seen.has(each) { 1 } else { 0 }
    }

    if seen.has(member) { fail InvalidTree { name, reason: :repeated_member(member) } }
    seen.add(member)
  }

  if not factors.all(factor => 0.0 <= factor <= 1.0) {
    fail InvalidTree { name, reason: :bad_factor }
  }

  if factors.size > 1 and members.size > max_members {
    fail InvalidTree { name, reason: :too_many_members }
  }

  if factors.size != 1 and factors.size != members.size - 1 {
    fail InvalidTree { name, reason: :bad_factor_count }
  }
}

// The failure of all the members comes first.
pub fn joint_failures(group: Group) -> List<JointFailure> {
  proved require makes_sense(group)
  claim are_joints(result, joints_of(group))
  claim every joint in result { joint.is_of(group) }
  claim never panics

  members = group.members.sorted()

  // Without this, the proof takes a long search.
  prove every member in members { group.members.has(member) }

  of_all = JointFailure { name: group.name, members, share: share(group, members.size) }
  if group.factors.size == 1 { return [of_all] }

  parts = subsets(members).filter(part => 2 <= part.size < members.size)
  [of_all] + parts.map(part => JointFailure {
    name: "{group.name}[{part.join("+")}]",
    members: part,
    share: share(group, part.size),
  })
}

// Each keeps the members' order.
fn subsets(members: [Text]) -> List<List<Text>> {
  claim result == parts_of(members)

  var found: List<List<Text>> = [[]]
  for member in members { found.append(found.map(others => others + [member])) }

  found
}

// The part of a member's probability that goes to one of its failures, of `size` given members.
pub fn share(group: Group, size: Size) -> F64 {
  proved require makes_sense(group) and 1 <= size <= group.members.size
  claim 0.0 <= result <= 1.0
  claim never panics

  if group.factors is [beta] {
    return if size == 1 { 1.0 - beta } else { beta }
  }

  // Each factor is the chance that a failure spreads to one more member.
  var product = 1.0
  for factor in group.factors[..size - 1] {
    invariant 0.0 <= product <= 1.0

    product *= factor
  }

  if size < group.members.size { product *= 1.0 - group.factors[size - 1] }
  product / F64(combinations(group.members.size - 1, size - 1))
}

const factorials = [1, 1, 2, 6, 24, 120, 720, 5040]

fn combinations(count: Size, chosen: Size) -> Int {
  proved require chosen <= count < max_members
  claim 1 <= result <= 35
  claim never panics

  factorials[count] / (factorials[chosen] * factorials[count - chosen])
}

// The claims above, and those of the graph, are written in terms of these definitions.

pub spec fn makes_sense(group: Group) -> Bool {
  Group { members, factors, .. } = group
  members.size >= 2
    and factors.all(factor => 0.0 <= factor <= 1.0)
    and (factors.size == 1 or factors.size + 1 == members.size <= max_members)
}

pub spec fn are_joints(found: [JointFailure], joints: [Joint]) -> Bool {
  found.size == joints.size and every at, joint in joints {
    found[at].name == joint.name and found[at].members == joint.members
  }
}

pub spec fn JointFailure.is_of(self, group: Group) -> Bool {
  0.0 <= @share <= 1.0 and @members.size >= 2 and @members.all(member => group.members.has(member))
}
