// Works out when a branch fails, as a decision diagram. A path splits on each leaf at most once,
// which is how a cause that several gates share is treated as one event.
import ./branches { Branch }
import ./budget { Budget }
import ./diagram { Diagram, Id, Split, Store, no, unknown, yes }
import ./graph { Graph }
import ./probability { rarity }
import ./report { Bounds }

// Says which paths are too unlikely to work out. Each split on a path takes a toll from the
// allowance, and the path ends at `unknown` once that's overdrawn.
pub type Cutoff { allowance: Int, tolls: List<Toll> }

// The rarity of each of a leaf's two states.
data Toll { if_working: Int, if_failed: Int }

// Follows every path to its end.
pub fn Cutoff.exact(branch: Branch) -> Cutoff {
  Cutoff {
    allowance: 0,
    tolls: List.filled(branch.leaves.size, Toll { if_working: 0, if_failed: 0 }),
  }
}

// Gives up on a path when its probability falls below about 2^-allowance. Where a leaf's
// probability is uncertain, each state is taken to be as likely as it could be.
pub fn Cutoff.new(allowance: Int, leaves: [Bounds]) -> Cutoff {
  tolls = leaves.map(leaf => Toll { if_working: toll(1.0 - leaf.low), if_failed: toll(leaf.high) })
  Cutoff { allowance, tolls }
}

// Lets rarer paths through. A rise of less than the smallest toll would often let none through, and
// only repeat the same work.
pub fn Cutoff.loosen(edit self) {
  smallest =
    @tolls.map(each => max(each.if_working, each.if_failed)).min() else panic("a branch has a leaf")
  @allowance += max(smallest, 2 + @allowance / 5)
}

// Whole numbers let more of the paths that meet reuse each other's work.
fn toll(probability: F64) -> Int {
  rarity(probability).round().to_int() else panic("a rarity is finite")
}

// The steps that a branch's diagram takes even if nothing has to be split.
pub fn fewest_steps(graph: Graph, branch: Branch) -> Int {
  branch.gates.sum(gate => {
    node = graph.nodes[gate]
    node.needed * (node.inputs.size - node.needed + 1)
  })
}

pub fn diagram_of(graph: Graph, branch: Branch, cutoff: Cutoff, edit budget: Budget) -> Diagram {
  var builder = Builder { cutoff, store: Store(), solved: Map() }, roots = Map<Size, Id>()
  for level, leaf in branch.leaves { roots[leaf] = builder.split(level, no, yes) }

  for gate in branch.gates {
    node = graph.nodes[gate]
    inputs = node.inputs.map(input => root_of(roots, input))
    roots[gate] = builder.at_least(node.needed, inputs, edit budget)
  }

  builder.store.extract(root_of(roots, branch.head()))
}

fn root_of(roots: Map<Size, Id>, node: Size) -> Id {
  roots.get(node) else panic("a branch lists each gate after its inputs")
}

type Operator = both | either

data Task { operator: Operator, left: Id, right: Id }

// A task's result, and the allowance that it was worked out with.
data Solved { id: Id, allowance: Int }

type Builder { cutoff: read Cutoff, store: Store, solved: Map<Task, Solved> }

fn Builder.at_least(edit self, needed: Size, take inputs: List<Id>, edit budget: Budget) -> Id {
  // The deepest inputs are taken first, so that each of the others goes on top of what's built.
  inputs.sort_by_int(input => @store.splits[input].level)

  // reached[n] is whether n or more of the inputs so far have failed. Only the counts that can
  // still decide the gate are updated, which for an and gate or an or gate is just one.
  var reached = List.filled(needed + 1, no)
  reached[0] = yes
  for inputs_left, input in reverse inputs {
    fewest = max(1, needed - inputs_left)
    most = min(needed, inputs.size - inputs_left)
    for count in reverse fewest..most + 1 {
      budget.spend()
      with_input =
        @combine(Task { operator: :both, left: input, right: reached[count - 1] }, edit budget)
      reached[count] =
        @combine(Task { operator: :either, left: with_input, right: reached[count] }, edit budget)
    }
  }

  reached[needed]
}

// Splits both operands on their first leaf, and combines the halves. It keeps its own stack, since
// a path can be as long as the branch has leaves.
fn Builder.combine(edit self, goal: Task, edit budget: Budget) -> Id {
  if @known(goal, @cutoff.allowance) is some(id) { return id }

  var task = goal, allowance = @cutoff.allowance, waiting = List<(Task, Int)>()
  loop {
    level = min(@store.splits[task.left].level, @store.splits[task.right].level)
    left = @halves(task.left, level)
    right = @halves(task.right, level)
    working = Task { ..task, left: left.if_working, right: right.if_working }
    failed = Task { ..task, left: left.if_failed, right: right.if_failed }

    tolls = @cutoff.tolls[level]
    if_working = @known(working, allowance - tolls.if_working) else {
      waiting.push((task, allowance))
      (task, allowance) = (working, allowance - tolls.if_working)
      continue
    }

    if_failed = @known(failed, allowance - tolls.if_failed) else {
      waiting.push((task, allowance))
      (task, allowance) = (failed, allowance - tolls.if_failed)
      continue
    }

    budget.spend()
    id = @split(level, if_working, if_failed)
    @solved[task] = Solved { id, allowance }
    (task, allowance) = waiting.pop() else return id
  }
}

// Returns a task's result if it takes no more splitting.
fn Builder.known(self, task: Task, allowance: Int) -> Id? {
  (decisive, neutral) = match task.operator {
    :both => (no, yes)
    :either => (yes, no)
  }

  if task.left == decisive or task.right == decisive { return decisive }
  if task.left == neutral or task.left == task.right { return task.right }
  if task.right == neutral { return task.left }
  if @solved.get(task) is some(solved) and solved.allowance >= allowance { return solved.id }
  if allowance < 0 { unknown } else { none }
}

// A diagram that doesn't start at this level is the same either way.
fn Builder.halves(self, id: Id, level: Size) -> Split {
  split = @store.splits[id]
  if split.level == level { split } else { Split { level, if_working: id, if_failed: id } }
}

fn Builder.split(edit self, level: Size, if_working: Id, if_failed: Id) -> Id {
  if if_working == if_failed { return if_working }
  @store.add(Split { level, if_working, if_failed })
}
