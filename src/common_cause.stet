// Divides the failures of a common-cause group's members into lone failures and joint ones.
import ./tree { Group, InvalidTree, max_members }

// Some members fail together. They're in order of name.
pub data JointFailure { name: Text, members: List<Text> }

// Refuses a group that would make no sense in any tree.
pub fn check(group: Group) fails InvalidTree {
  Group { name, members, factors } = group
  if members.size < 2 { fail InvalidTree { name, reason: :too_few_members } }

  var seen = Set<Text>()
  for member in members {
    if seen.has(member) { fail InvalidTree { name, reason: :repeated_member(member) } }
    seen.add(member)
  }

  if not factors.all(factor => 0.0 <= factor <= 1.0) {
    fail InvalidTree { name, reason: :bad_factor }
  }

  if factors.size > 1 and members.size > max_members {
    fail InvalidTree { name, reason: :too_many_members }
  }

  if factors.size != 1 and factors.size != members.size - 1 {
    fail InvalidTree { name, reason: :bad_factor_count }
  }
}

// The failure of all the members comes first.
pub fn joint_failures(group: Group) -> List<JointFailure> {
  members = group.members.sorted()
  of_all = JointFailure { name: group.name, members }
  if group.factors.size == 1 { return [of_all] }

  parts = subsets(members).filter(part => 2 <= part.size < members.size)
  [of_all]
    + parts.map(part => JointFailure { name: "{group.name}[{part.join("+")}]", members: part })
}

// Each keeps the members' order.
fn subsets(members: [Text]) -> List<List<Text>> {
  var found: List<List<Text>> = [[]]
  for member in members { found.append(found.map(others => others + [member])) }
  found
}

// The part of a member's probability that goes to one of its failures, of `size` given members.
pub fn share(group: Group, size: Size) -> F64 {
  if group.factors is [beta] {
    return if size == 1 { 1.0 - beta } else { beta }
  }

  // Each factor is the chance that a failure spreads to one more member.
  var product = 1.0
  for factor in group.factors[..size - 1] { product *= factor }
  if size < group.members.size { product *= 1.0 - group.factors[size - 1] }
  product / F64(combinations(group.members.size - 1, size - 1))
}

const factorials = [1, 1, 2, 6, 24, 120, 720, 5040]

fn combinations(count: Size, chosen: Size) -> Int {
  factorials[count] / (factorials[chosen] * factorials[count - chosen])
}
