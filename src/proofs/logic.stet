// What the builder keeps true as it works, and why.
part of logic

spec fn Builder.is_right(self) -> Bool {
  levels_rise(@store.splits)
    and every task, solved in @solved { solves(@store.splits, task, solved.id) }
}

spec fn is_in(splits: [Split], task: Task) -> Bool {
  task.left < splits.size and task.right < splits.size
}

// An operator's answer is yes or no only if it would be that whatever an unknown operand is.
spec fn follows(operator: Operator, left: Id, right: Id, outcome: Id) -> Bool {
  match operator {
    :both => (outcome != yes or (left == yes and right == yes))
      and (outcome != no or left == no or right == no)
    :either => (outcome != yes or left == yes or right == yes)
      and (outcome != no or (left == no and right == no))
  }
}

spec fn solves(splits: [Split], task: Task, id: Id) -> Bool {
  is_in(splits, task)
    and id < splits.size
    and splits[id].level >= min(splits[task.left].level, splits[task.right].level)
    and every state: State {
      follows(
        task.operator,
        answer(splits, task.left, state),
        answer(splits, task.right, state),
        answer(splits, id, state),
      )
    }
}

// `id` is the split itself, or the one place that both of its halves lead to.
spec fn stands_for(splits: [Split], id: Id, split: Split) -> Bool {
  id < splits.size and splits[id].level >= split.level and every state: State {
    answer(splits, id, state) == answer(
      splits,
      if state.has_failed(split.level) { split.if_failed } else { split.if_working },
      state,
    )
  }
}

spec fn half(splits: [Split], id: Id, level: Size, has_failed: Bool) -> Id {
  split = splits.get(id) else return id
  if split.level != level { id } else if has_failed { split.if_failed } else { split.if_working }
}

spec fn half_of(splits: [Split], task: Task, level: Size, has_failed: Bool) -> Task {
  Task {
    ..task,
    left: half(splits, task.left, level, has_failed),
    right: half(splits, task.right, level, has_failed),
  }
}

// Shannon's expansion.
proof fn halves_make_the_whole(
  earlier: [Split],
  splits: [Split],
  task: Task,
  level: Size,
  if_working: Id,
  if_failed: Id,
  id: Id,
) {
  require are_well_formed(earlier) and extends(splits, earlier) and is_in(earlier, task)
  require level == min(earlier[task.left].level, earlier[task.right].level)
  require solves(earlier, half_of(earlier, task, level, false), if_working)
  require solves(earlier, half_of(earlier, task, level, true), if_failed)
  require stands_for(splits, id, Split { level, if_working, if_failed })
  claim solves(splits, task, id)
}

spec fn surely_failed(splits: [Split], inputs: [Id], state: State) -> Int {
  inputs.count(input => answer(splits, input, state) == yes)
}

spec fn maybe_failed(splits: [Split], inputs: [Id], state: State) -> Int {
  inputs.count(input => answer(splits, input, state) != no)
}

// `id` says whether `needed` or more of the inputs, which are diagrams in `first`, have failed.
spec fn is_vote(first: [Split], inputs: [Id], needed: Int, splits: [Split], id: Id) -> Bool {
  opaque

  claim if result { id < splits.size }

  id < splits.size and every state: State {
    is_outcome(first, inputs, needed, state, answer(splits, id, state))
  }
}

spec fn is_outcome(first: [Split], inputs: [Id], needed: Int, state: State, outcome: Id) -> Bool {
  (outcome != yes or surely_failed(first, inputs, state) >= needed)
    and (outcome != no or maybe_failed(first, inputs, state) < needed)
}

// A gate's inputs, in the store as it was when the gate was begun.
spec data Voters { splits: List<Split>, ids: List<Id> }

// The counts from `updated` up take in the voters from `at` on. The lower ones have yet to take in
// the voter at `at`.
spec fn Voters.are_counted(self, at: Int, updated: Int, splits: [Split], reached: [Id]) -> Bool {
  every count, id in reached {
    @is_count(if 0 < count < updated { at + 1 } else { at }, count, reached.size - 1, splits, id)
  }
}

// A count is only kept up to date if the voters before `at` could still bring it to `needed`.
spec fn Voters.is_count(self, at: Int, count: Int, needed: Int, splits: [Split], id: Id) -> Bool {
  if count == 0 { return id == yes }
  if at < 0 or count > @ids.size - at { return id == no }
  count + at < needed or (at <= @ids.size and is_vote(@splits, @ids[at..], count, splits, id))
}

spec fn adds_voter(
  before: [Split],
  input: Id,
  one_fewer: Id,
  as_many: Id,
  splits: [Split],
  id: Id,
) -> Bool {
  id < splits.size and every state: State {
    voter = answer(before, input, state)
    fewer = answer(before, one_fewer, state)
    others = answer(before, as_many, state)
    outcome = answer(splits, id, state)
    (outcome != yes or others == yes or (voter == yes and fewer == yes))
      and (outcome != no or (others == no and (voter == no or fewer == no)))
  }
}

proof fn a_settled_vote(first: [Split], inputs: [Id], needed: Int, splits: [Split], id: Id) {
  require are_well_formed(splits)
  require (needed == 0 and id == yes) or (needed > inputs.size and id == no)
  claim is_vote(first, inputs, needed, splits, id)
}

proof fn a_vote_stays(
  first: [Split],
  inputs: [Id],
  needed: Int,
  before: [Split],
  splits: [Split],
  id: Id,
) {
  require extends(splits, before) and is_vote(first, inputs, needed, before, id)

  about extends(splits, before), is_vote(first, inputs, needed, before, id)
  claim is_vote(first, inputs, needed, splits, id)
}

proof fn one_more_voter(
  voters: Voters,
  at: Int,
  count: Int,
  before: [Split],
  reached: [Id],
  splits: [Split],
  id: Id,
) {
  require 0 <= at < voters.ids.size and voters.ids[at] < voters.splits.size
  require 1 <= count < reached.size and reached.size - 1 - at <= count <= voters.ids.size - at
  require are_well_formed(before) and extends(before, voters.splits) and extends(splits, before)
  require voters.are_counted(at, count + 1, before, reached)
  require adds_voter(before, voters.ids[at], reached[count - 1], reached[count], splits, id)
  claim voters.are_counted(at, count, splits, reached.with_item_at(count, id))

  first = voters.splits
  inputs = voters.ids[at..]
  if count == 1 { a_settled_vote(first, inputs[1..], 0, before, reached[0]) }
  if count == inputs.size {
    a_settled_vote(first, inputs[1..], count, before, reached[count])
  }
}

spec fn are_roots(graph: Graph, branch: Branch, splits: [Split], roots: Map<Size, Id>) -> Bool {
  every node, root in roots { is_root_of(graph, branch, node, splits, root) }
}

proof fn roots_stay(
  graph: Graph,
  branch: Branch,
  before: [Split],
  splits: [Split],
  roots: Map<Size, Id>,
) {
  require extends(splits, before) and are_roots(graph, branch, before, roots)

  about extends(splits, before), are_roots(graph, branch, before, roots)
  claim are_roots(graph, branch, splits, roots)
}

proof fn a_leaf_is_its_split(graph: Graph, branch: Branch, splits: [Split], level: Size, root: Id) {
  require level < branch.leaves.size
    and stands_for(splits, root, Split { level, if_working: no, if_failed: yes })
  claim is_root_of(graph, branch, branch.leaves[level], splits, root)
}

proof fn a_gate_is_its_vote(
  graph: Graph,
  branch: Branch,
  before: [Split],
  splits: [Split],
  gate: Size,
  inputs: [Size],
  roots: [Id],
  root: Id,
) {
  require graph.events.size <= gate < graph.nodes.size
  require is_permutation(inputs, graph.nodes[gate].inputs) and roots.size == inputs.size
  require every at, input in inputs { is_root_of(graph, branch, input, before, roots[at]) }

  require is_vote(before, roots, graph.nodes[gate].needed, splits, root)
  claim is_root_of(graph, branch, gate, splits, root)

  prove every failed: List<Size> {
    failures_among(graph, failed, gate, graph.nodes[gate].inputs)
      == inputs.count(input => happens(graph, failed, input))
  } by {
    prove failures_among(graph, failed, gate, graph.nodes[gate].inputs)
      == graph.nodes[gate].inputs.count(input => happens(graph, failed, input))
  }
}
