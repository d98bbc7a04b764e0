// What a fault tree means as its author wrote it, with names and the three kinds of gate. The
// claims of `analyze` are in these terms. None of this is compiled.
import ./tree { Tree }

// Whether an event or a gate fails when exactly these events do. `depth` is how many levels of
// gates to look through, and only serves to show that the recursion ends.
pub spec fn happens(tree: Tree, failed: [Text], name: Text, depth: Int) -> Bool {
  decreases (max(depth, 0), 0, 0)

  gate = tree.gates.first_where(each => each.name == name) else return failed.has(name)
  if depth <= 0 { return false }
  failures = failures_among(tree, failed, gate.inputs, depth - 1)
  match gate.kind {
    :all_of => failures == gate.inputs.size
    :any_of => failures > 0
    :at_least(votes) => failures >= votes
  }
}

pub spec fn failures_among(tree: Tree, failed: [Text], inputs: [Text], depth: Int) -> Int {
  claim 0 <= result <= inputs.size
  decreases (max(depth, 0), 1, inputs.size)

  last = inputs.last() else return 0
  others = failures_among(tree, failed, inputs[..inputs.size - 1], depth)
  if happens(tree, failed, last, depth) { others + 1 } else { others }
}

// A valid tree has no more levels than gates.
pub spec fn causes_top(tree: Tree, failed: [Text]) -> Bool {
  happens(tree, failed, tree.top, tree.gates.size)
}

// The members are different events that together cause the top event, and no part of them does,
// however many members it leaves out.
pub spec fn is_minimal_cut(tree: Tree, members: [Text]) -> Bool {
  members.all(member => tree.events.any(event => event.name == member))
    and members.all_distinct(member => member)
    and causes_top(tree, members)
    and every others: List<Text> {
      if others.all(other => members.has(other)) and causes_top(tree, others) {
        members.all(member => others.has(member))
      }
    }
}
