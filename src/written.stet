// What a fault tree means as its author wrote it, with names, groups and the three kinds of
// gate. The claims of `analyze` are in these terms. None of this is compiled.
import ./tree { Group, Tree }

// A failure of several members together.
pub spec data Joint { name: Text, members: List<Text> }

// With one factor, only all of the members fail together. With more, any two or more can.
pub spec fn joints_of(group: Group) -> [Joint] {
  members = group.members.sorted()
  of_all = Joint { name: group.name, members }
  if group.factors.size == 1 { return [of_all] }

  parts = parts_of(members).filter(part => 2 <= part.size < members.size)
  [of_all] + parts.map(part => Joint { name: "{group.name}[{part.join("+")}]", members: part })
}

// Each part either has the last member or doesn't.
pub spec fn parts_of(members: [Text]) -> [List<Text>] {
  claim every part in result {
    every member in part { members.has(member) }
  }

  last = members.last() else return [[]]
  others = parts_of(members[..members.size - 1])
  others + others.map(part => part + [last])
}

pub spec fn joints_in(tree: Tree) -> [Joint] { tree.groups.flat_map(joints_of) }

// The names of the independent failures. A member's name stands for its lone failure.
pub spec fn failures_in(tree: Tree) -> [Text] {
  tree.events.map(event => event.name) + joints_in(tree).map(joint => joint.name)
}

// Those that have yet to happen, while the parts in `out` are out of service.
pub spec fn failures_left(tree: Tree, out: [Text]) -> [Text] {
  claim if out.is_empty() { result == failures_in(tree) }

  failures_in(tree).filter(name => not out.has(name))
}

// An event fails alone, or with a joint failure that includes it.
pub spec fn has_failed(tree: Tree, failed: [Text], event: Text) -> Bool {
  failed.has(event)
    or joints_in(tree).any(joint => joint.members.has(event) and failed.has(joint.name))
}

// Whether an event or a gate fails when exactly these failures happen. `depth` is how many levels
// of gates to look through, and only serves to show that the recursion ends.
pub spec fn happens(tree: Tree, failed: [Text], name: Text, depth: Int) -> Bool {
  decreases (max(depth, 0), 0, 0)

  gate =
    tree.gates.first_where(each => each.name == name) else return has_failed(tree, failed, name)
  if depth <= 0 { return false }
  failures = failures_among(tree, failed, gate.inputs, depth - 1)
  match gate.kind {
    :all_of => failures == gate.inputs.size
    :any_of => failures > 0
    :at_least(votes) => failures >= votes
  }
}

pub spec fn failures_among(tree: Tree, failed: [Text], inputs: [Text], depth: Int) -> Int {
  claim 0 <= result <= inputs.size
  decreases (max(depth, 0), 1, inputs.size)

  last = inputs.last() else return 0
  others = failures_among(tree, failed, inputs[..inputs.size - 1], depth)
  if happens(tree, failed, last, depth) { others + 1 } else { others }
}

// A valid tree has no more levels than gates.
pub spec fn causes_top(tree: Tree, failed: [Text]) -> Bool {
  happens(tree, failed, tree.top, tree.gates.size)
}

// Given that the parts in `out` have failed, the members are other, different failures that
// together cause the top event, and no part of them does, however many members it leaves out.
pub spec fn is_minimal_cut(tree: Tree, out: [Text], members: [Text]) -> Bool {
  members.all(member => failures_left(tree, out).has(member))
    and members.all_distinct(member => member)
    and causes_top(tree, out + members)
    and every others: List<Text> {
      if others.all(other => members.has(other)) and causes_top(tree, out + others) {
        members.all(member => others.has(member))
      }
    }
}
