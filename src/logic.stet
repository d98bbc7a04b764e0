// Works out when a branch fails, as a decision diagram. A path splits on each leaf at most once,
// which is how a cause that several gates share is treated as one event.
part proofs/logic

import ./branches { Branch }
import ./budget { Budget }
import ./diagram {
  Diagram, Id, Split, State, Store, answer, are_well_formed, extends, is_above, levels_rise, no,
  unknown, yes,
}
import ./graph { Graph }
import ./meaning { failures_among, happens }
import ./probability { rarity }
import ./report { Bounds }

// Says which paths are too unlikely to work out. Each split on a path takes a toll from the
// allowance, and the path ends at `unknown` once that's overdrawn.
pub type Cutoff { allowance: Int, tolls: List<Toll> }

// The rarity of each of a leaf's two states.
data Toll { if_working: Int, if_failed: Int }

// Follows every path to its end.
pub fn Cutoff.exact(branch: Branch) -> Cutoff {
  Cutoff {
    allowance: 0,
    tolls: List.filled(branch.leaves.size, Toll { if_working: 0, if_failed: 0 }),
  }
}

// Gives up on a path when its probability falls below about 2^-allowance. Where a leaf's
// probability is uncertain, each state is taken to be as likely as it could be.
pub fn Cutoff.new(allowance: Int, leaves: [Bounds]) -> Cutoff {
  tolls = leaves.map(leaf => Toll { if_working: toll(1.0 - leaf.low), if_failed: toll(leaf.high) })
  Cutoff { allowance, tolls }
}

// Lets rarer paths through. A rise of less than the smallest toll would often let none through, and
// only repeat the same work.
pub fn Cutoff.loosen(edit self) {
  smallest =
    @tolls.map(each => max(each.if_working, each.if_failed)).min() else panic("a branch has a leaf")
  @allowance += max(smallest, 2 + @allowance / 5)
}

// Whole numbers let more of the paths that meet reuse each other's work.
fn toll(probability: F64) -> Int {
  rarity(probability).round().to_int() else panic("a rarity is finite")
}

// The steps that a branch's diagram takes even if nothing has to be split.
pub fn fewest_steps(graph: Graph, branch: Branch) -> Int {
  branch.gates.sum(gate => {
    node = graph.nodes[gate]
    node.needed * (node.inputs.size - node.needed + 1)
  })
}

pub fn diagram_of(graph: Graph, branch: Branch, cutoff: Cutoff, edit budget: Budget) -> Diagram {
  require branch.gates.all(gate => not graph.is_event(gate))
  claim if succeeds { is_diagram_of(graph, branch, result) }

  var builder = Builder { cutoff, store: Store(), solved: Map() }, roots = Map<Size, Id>()
  for level, leaf in branch.leaves {
    root = builder.split(level, no, yes)
    proof a_leaf_is_its_split(graph, branch, builder.store.splits, level, root)
    roots[leaf] = root
  }

  places = branch.places(graph)
  for gate in branch.gates {
    invariant builder.is_right() and are_roots(graph, branch, builder.store.splits, roots)

    // The last inputs are taken first, so in this order each goes on top of what's built.
    node = graph.nodes[gate]
    in_order = node.inputs.sorted_by(input => places[input])
    inputs = in_order.map(input => root_of(roots, input))
    spec before = builder.store.splits
    root = builder.at_least(node.needed, inputs, edit budget)
    proof a_gate_is_its_vote(
      graph, branch, before, builder.store.splits, gate, in_order, inputs, root,
    )
    roots[gate] = root
  }

  builder.store.extract(root_of(roots, branch.head()))
}

fn root_of(roots: Map<Size, Id>, node: Size) -> Id {
  roots.get(node) else panic("a branch lists each gate after its inputs")
}

type Operator = both | either

data Task { operator: Operator, left: Id, right: Id }

// A task's result, and the allowance that it was worked out with.
data Solved { id: Id, allowance: Int }

type Builder { cutoff: read Cutoff, store: Store, solved: Map<Task, Solved> }

fn Builder.at_least(edit self, needed: Size, inputs: [Id], edit budget: Budget) -> Id {
  proved require @is_right() and every input in inputs { input < @store.splits.size }
  claim if succeeds { @is_right() and extends(@store.splits, old @store.splits) }
  claim if succeeds {
    is_vote(old @store.splits, inputs, needed, @store.splits, result)
  }

  spec voters = Voters { splits: @store.splits, ids: inputs }

  // reached[n] is whether n or more of the inputs so far have failed. Only the counts that can
  // still decide the gate are updated, which for an and gate or an or gate is just one.
  var reached = List.filled(needed + 1, no)
  reached[0] = yes
  for inputs_left, input in reverse inputs {
    // Between inputs, all the counts that matter are up to date.
    invariant voters.are_counted(inputs_left, 0, @store.splits, reached)

    fewest = max(1, needed - inputs_left)
    most = min(needed, inputs.size - inputs_left)
    for count in reverse fewest..most + 1 {
      // The higher counts have taken in this input, and the lower ones have yet to.
      invariant voters.are_counted(inputs_left, count, @store.splits, reached)

      budget.spend()
      spec before = @store.splits
      id = @with_voter(input, reached[count - 1], reached[count], edit budget)
      proof one_more_voter(voters, inputs_left, count, before, reached, @store.splits, id)
      reached[count] = id
    }
  }

  reached[needed]
}

// Some number of inputs fail if this one does and one fewer of the others, or if as many others do.
fn Builder.with_voter(edit self, input: Id, one_fewer: Id, as_many: Id, edit budget: Budget) -> Id {
  proved require @is_right() and max(input, max(one_fewer, as_many)) < @store.splits.size
  claim if succeeds { @is_right() and extends(@store.splits, old @store.splits) }
  claim if succeeds {
    adds_voter(old @store.splits, input, one_fewer, as_many, @store.splits, result)
  }

  with_input = @combine(Task { operator: :both, left: input, right: one_fewer }, edit budget)
  @combine(Task { operator: :either, left: with_input, right: as_many }, edit budget)
}

// Splits both operands on their first leaf, and combines the halves. It keeps its own stack, since
// a path can be as long as the branch has leaves.
fn Builder.combine(edit self, goal: Task, edit budget: Budget) -> Id {
  proved require @is_right() and is_in(@store.splits, goal)
  claim if succeeds { @is_right() and extends(@store.splits, old @store.splits) }
  claim if succeeds { solves(@store.splits, goal, result) }

  if @known(goal, @cutoff.allowance) is some(id) { return id }

  var task = goal, allowance = @cutoff.allowance, waiting = List<(Task, Int)>()
  loop {
    invariant @is_right() and extends(@store.splits, old @store.splits)
    invariant is_in(@store.splits, task) and every each in waiting { is_in(@store.splits, each.0) }
    invariant goal == if waiting.is_empty() { task } else { waiting[0].0 }

    level = min(@store.splits[task.left].level, @store.splits[task.right].level)
    left = @halves(task.left, level)
    right = @halves(task.right, level)
    working = Task { ..task, left: left.if_working, right: right.if_working }
    failed = Task { ..task, left: left.if_failed, right: right.if_failed }

    tolls = @cutoff.tolls[level]
    if_working = @known(working, allowance - tolls.if_working) else {
      waiting.push((task, allowance))
      (task, allowance) = (working, allowance - tolls.if_working)
      continue
    }

    if_failed = @known(failed, allowance - tolls.if_failed) else {
      waiting.push((task, allowance))
      (task, allowance) = (failed, allowance - tolls.if_failed)
      continue
    }

    budget.spend()
    spec before = @store.splits
    id = @split(level, if_working, if_failed)
    proof halves_make_the_whole(before, @store.splits, task, level, if_working, if_failed, id)
    @solved[task] = Solved { id, allowance }
    (task, allowance) = waiting.pop() else return id
  }
}

// Returns a task's result if it takes no more splitting.
fn Builder.known(self, task: Task, allowance: Int) -> Id? {
  proved require @is_right() and is_in(@store.splits, task)
  claim if result is some(id) { solves(@store.splits, task, id) }

  (decisive, neutral) = match task.operator {
    :both => (no, yes)
    :either => (yes, no)
  }

  if task.left == decisive or task.right == decisive { return decisive }
  if task.left == neutral or task.left == task.right { return task.right }
  if task.right == neutral { return task.left }
  if @solved.get(task) is some(solved) and solved.allowance >= allowance { return solved.id }
  if allowance < 0 { unknown } else { none }
}

// A diagram that doesn't start at this level is the same either way.
fn Builder.halves(self, id: Id, level: Size) -> Split {
  split = @store.splits[id]
  if split.level == level { split } else { Split { level, if_working: id, if_failed: id } }
}

fn Builder.split(edit self, level: Size, if_working: Id, if_failed: Id) -> Id {
  spec wanted = Split { level, if_working, if_failed }
  proved require @is_right() and is_above(wanted, @store.splits)
  claim @is_right() and extends(@store.splits, old @store.splits)
  claim stands_for(@store.splits, result, wanted)

  if if_working == if_failed { return if_working }
  @store.add(Split { level, if_working, if_failed })
}

// The claims above are written in terms of these definitions.

// No path splits on a leaf twice. Whichever events fail, the diagram says what the tree's own gates
// say, unless it says that it doesn't know.
pub spec fn is_diagram_of(graph: Graph, branch: Branch, diagram: Diagram) -> Bool {
  diagram.is_well_formed()
    and levels_rise(diagram.splits)
    and branch.gates.size > 0
    and is_root_of(graph, branch, branch.gates[branch.gates.size - 1], diagram.splits, diagram.root)
}

pub spec fn is_root_of(
  graph: Graph,
  branch: Branch,
  node: Size,
  splits: [Split],
  root: Id,
) -> Bool {
  root < splits.size and every failed: List<Size> {
    answer(splits, root, state_of(graph, branch, failed))
      != if happens(graph, failed, node) { no } else { yes }
  }
}

pub spec fn state_of(graph: Graph, branch: Branch, failed: [Size]) -> State {
  opaque

  claim result.leaves.size == branch.leaves.size
  claim every level, leaf in branch.leaves { result.leaves[level] == happens(graph, failed, leaf) }

  State { leaves: branch.leaves.map(leaf => happens(graph, failed, leaf)) }
}
