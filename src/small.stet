// Seeks the small sets that the solver didn't find, however unlikely they are. It builds each
// gate's sets straight from its inputs' sets, and drops those that are too large. That needs no
// diagram of when the gate fails, which can be far larger than its small sets.
import ./branches { Branch }
import ./budget { Budget }
import ./diagram { Diagram, Id, Split, Store, answer_count, no, yes }
import ./graph { Graph }
import ./minimal { Family }

// Adds ever larger sets to the families that lack some, until none does or the steps run out. Every
// branch is searched for one size before any is searched for the next.
pub fn seek(graph: Graph, branches: [Branch], edit families: List<Family>, steps: Size) {
  var budget = Budget(steps), size = 1
  var lacking = List<Size>.filled_by(branches.size, at => at)
  while not lacking.is_empty() {
    due = lacking.filter(at => families[at].smallest_missing is some(missing) and missing <= size)
    unfinished = budget.share_among(due, (at, edit share) => {
      families[at] = with_sets_up_to(graph, branches[at], families[at], size, edit share)
    })

    if not unfinished.is_empty() { return }
    lacking.retain(at => families[at].smallest_missing is not none)
    size += 1 + size / 4
  }
}

// Returns the sets that were already found, and all of the branch's that have up to `size` leaves.
fn with_sets_up_to(
  graph: Graph,
  branch: Branch,
  found: Family,
  size: Int,
  edit budget: Budget,
) -> Family {
  var seeker = Seeker { size, store: Store(), solved: Map() }, roots = Map<Size, Id>()
  for level, leaf in branch.leaves { roots[leaf] = seeker.split(level, no, yes) }

  places = branch.places(graph)
  for gate in branch.gates {
    node = graph.nodes[gate]
    inputs = node.inputs.sorted_by(input => places[input]).map(input => roots[input])
    roots[gate] = seeker.at_least(node.needed, inputs, edit budget)
  }

  // Both have only minimal sets, so none of one's is part of a larger one of the other's.
  earlier = seeker.copy_in(found.diagram, edit budget)
  root = seeker.solve(:either(roots[branch.head()], earlier), edit budget)
  Family {
    diagram: seeker.store.extract(root),
    smallest_missing: if seeker.has_dropped_sets { size + 1 } else { none },
  }
}

// Each is an operation on families. One that has the empty set is always just yes, since none of
// its other sets could be minimal.
type Task =
  // The sets of the two.
  | either(Id, Id)
  // Each set of one joined to each of the other, if that makes no more than this many leaves.
  | both(Id, Id, Int)
  // The sets of the first that don't contain a set of the second.
  | without(Id, Id)
  // The sets that don't contain another.
  | minimal(Id)

// A task needs the result of this one first.
data Needs { task: Task }

type Seeker { size: Int, store: Store, solved: Map<Task, Id>, has_dropped_sets: Bool = false }

// reached[n] has the sets that fail n or more of the inputs so far. It only grows as far as small
// sets reach, so a vote that needs many inputs costs little.
fn Seeker.at_least(edit self, needed: Size, inputs: [Id], edit budget: Budget) -> Id {
  var reached: List<Id> = [yes]
  for inputs_left, input in reverse inputs {
    if reached.size <= needed and reached.last() != no { reached.push(no) }
    budget.spend()
    for count in reverse max(1, needed - inputs_left)..reached.size {
      budget.spend()
      with_input = @solve(:both(input, reached[count - 1], @size), edit budget)
      reached[count] = @solve(:either(with_input, reached[count]), edit budget)
    }
  }

  if needed < reached.size { @solve(:minimal(reached[needed]), edit budget) } else { no }
}

fn Seeker.copy_in(edit self, diagram: Diagram, edit budget: Budget) -> Id {
  var ids = List<Id>.filled_by(answer_count, id => id)
  for split in diagram.splits[answer_count..] {
    budget.spend()
    ids.push(@split(split.level, ids[split.if_working], ids[split.if_failed]))
  }

  ids[diagram.root]
}

// This keeps its own stack, since a path can be as long as the branch has leaves.
fn Seeker.solve(edit self, goal: Task, edit budget: Budget) -> Id {
  if @known(goal) is some(id) { return id }

  var task = goal, waiting = List<Task>()
  loop {
    id = @from_halves(task) catch Needs(needs) {
      waiting.push(replace(edit task, needs.task))
      continue
    }

    budget.spend()
    @solved[task] = id
    task = waiting.pop() else return id
  }
}

// Splits a task's families on their first leaf, into the sets without it and the sets with it.
fn Seeker.from_halves(edit self, task: Task) -> Id fails Needs {
  match task {
    :either(left, right) => {
      (a, b) = @halves(left, right)
      if_working = @get(:either(a.if_working, b.if_working))
      @split(a.level, if_working, @get(:either(a.if_failed, b.if_failed)))
    }
    :both(left, right, room) => {
      (a, b) = @halves(left, right)
      if_working = @get(:both(a.if_working, b.if_working, room))
      in_left = @get(:both(a.if_failed, b.if_working, room - 1))
      in_right = @get(:both(a.if_working, b.if_failed, room - 1))
      in_both = @get(:both(a.if_failed, b.if_failed, room - 1))
      @split(a.level, if_working, @get(:either(@get(:either(in_left, in_right)), in_both)))
    }
    :without(sets, parts) => {
      (a, b) = @halves(sets, parts)
      if_working = @get(:without(a.if_working, b.if_working))
      left = @get(:without(a.if_failed, b.if_failed))
      @split(a.level, if_working, @get(:without(left, b.if_working)))
    }
    :minimal(sets) => {
      a = @store.splits[sets]
      if_working = @get(:minimal(a.if_working))
      @split(a.level, if_working, @get(:without(@get(:minimal(a.if_failed)), if_working)))
    }
  }
}

fn Seeker.get(edit self, task: Task) -> Id fails Needs { @known(task) else fail Needs { task } }

// Returns a task's result if it takes no more splitting.
fn Seeker.known(edit self, task: Task) -> Id? {
  match task {
    :either(left, right) => {
      if left == yes or right == no or left == right { return left }
      if right == yes or left == no { return right }
    }
    :both(left, right, room) => {
      if left == no or right == no { return no }

      // No family has a set that's larger than the size.
      if right == yes and (left == yes or room == @size) { return left }
      if room == 0 {
        @has_dropped_sets = true
        return no
      }
    }
    :without(sets, parts) => {
      if parts == yes or parts == sets { return no }
      if parts == no or sets < answer_count { return sets }
    }
    :minimal(sets) => if sets < answer_count { return sets }
  }

  @solved.get(task)
}

// A family that doesn't start at the first of the two levels has no set with that leaf.
fn Seeker.halves(self, left: Id, right: Id) -> (Split, Split) {
  (a, b) = (@store.splits[left], @store.splits[right])
  if a.level < b.level {
    return (a, Split { level: a.level, if_working: right, if_failed: no })
  }

  if b.level < a.level {
    return (Split { level: b.level, if_working: left, if_failed: no }, b)
  }

  (a, b)
}

fn Seeker.split(edit self, level: Size, if_working: Id, if_failed: Id) -> Id {
  require max(if_working, if_failed) < @store.splits.size

  if if_failed == no { return if_working }
  @store.add(Split { level, if_working, if_failed })
}
