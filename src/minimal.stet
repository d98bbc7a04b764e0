// Expands a branch's diagram into its minimal sets of failures, by Rauzy's method.
part proofs/minimal

import ./branches { Branch }
import ./budget { Budget }
import ./diagram {
  Diagram, Id, Split, State, Store, an_exact_diagram_covers, answer_count, are_well_formed,
  avoid_unknown, covers, extends, no, unknown, yes,
}
import ./graph { Graph }
import ./logic { is_diagram_of, state_of }
import ./meaning { happens }

// A family of sets of leaves, as a zero-suppressed diagram. Each path to yes is one set: the leaves
// at which it took `if_failed`. A small diagram can hold more sets than could ever be listed.
pub data Family {
  diagram: Diagram,
  // It has each of its branch's sets with fewer leaves than this, or if this is none, all of them.
  smallest_missing: Int?,
}

// If the diagram isn't exact, this leaves out any set that it can't show to be minimal. That only
// happens if the answer is unknown for the set or for some part of it.
pub fn sets_of(diagram: Diagram, edit budget: Budget) -> Family {
  proved require diagram.is_well_formed()
  claim if succeeds { result.diagram.is_well_formed() }

  // Wherever an exact diagram has a path to yes, the family has a set.
  claim if succeeds and diagram.always_knows() { result.covers_all_of(diagram) }

  var expander = Expander { conditions: diagram.splits, store: Store(), solved: Map() }
  var families: List<Id> = [no, yes, no]  // By answer. As a family, yes is just the empty set.
  for id in answer_count..diagram.splits.size {
    // Each split so far has a family with a set for every way that it can lead to yes.
    invariant families.size == id and lose_nothing(diagram.splits, expander.store.splits, families)

    split = diagram.splits[id]
    spec before = expander.store.splits

    // A set only needs this leaf if the rest of the set isn't enough.
    task = Task { family: families[split.if_failed], unless: split.if_working }
    needing_leaf = expander.sift(task, edit budget)
    spec between = expander.store.splits
    family = expander.split(split.level, families[split.if_working], needing_leaf)
    proof one_more_family(
      diagram.splits, families, before, between, needing_leaf, expander.store.splits, family,
    )
    families.push(family)
  }

  Family {
    diagram: expander.store.extract(families[diagram.root]),
    // No set is empty.
    smallest_missing: diagram.failures_to_unknown().map(failures => max(failures, 1)),
  }
}

// Asks for the sets of `family` for which the condition `unless` answers no.
data Task { family: Id, unless: Id }

type Expander { conditions: [Split], store: Store, solved: Map<Task, Id> }

fn Expander.sift(edit self, goal: Task, edit budget: Budget) -> Id {
  proved require @is_right() and @has(goal)
  claim @conditions == old @conditions
  claim if succeeds { @is_right() and extends(@store.splits, old @store.splits) }
  claim if succeeds { sifts(@conditions, @store.splits, goal, result) }

  if @known(goal) is some(id) { return id }

  var task = goal, waiting = List<Task>()
  loop {
    invariant @is_right()
      and extends(@store.splits, old @store.splits)
      and @conditions == old @conditions
    invariant goal == if waiting.is_empty() { task } else { waiting[0] }

    (level, working, failed) = @divide(task)
    if_working = @known(working) else {
      waiting.push(replace(edit task, working))
      continue
    }

    if_failed = @known(failed) else {
      waiting.push(replace(edit task, failed))
      continue
    }

    budget.spend()
    spec before = @store.splits
    id = @split(level, if_working, if_failed)
    proof halves_sift_the_whole(
      @conditions, before, @store.splits, task, level, if_working, if_failed, id,
    )
    @solved[task] = id
    task = waiting.pop() else return id
  }
}

// Returns a task's first level, and its tasks for the sets without and with that leaf.
fn Expander.divide(self, task: Task) -> (Size, Task, Task) {
  family = @store.splits[task.family]
  unless = @conditions[task.unless]
  level = min(family.level, unless.level)

  var working = task, failed = Task { ..task, family: no }
  if family.level == level {
    working.family = family.if_working
    failed.family = family.if_failed
  }

  if unless.level == level {
    working.unless = unless.if_working
    failed.unless = unless.if_failed
  }

  (level, working, failed)
}

// Returns a task's result if it takes no more splitting.
fn Expander.known(self, task: Task) -> Id? {
  proved require @is_right() and @has(task)
  claim if result is some(id) { sifts(@conditions, @store.splits, task, id) }

  if task.unless == no { return task.family }
  if task.family == no or task.unless == yes or task.unless == unknown { return no }
  @solved.get(task)
}

fn Expander.split(edit self, level: Size, if_working: Id, if_failed: Id) -> Id {
  proved require @is_right() and max(if_working, if_failed) < @store.splits.size
  claim @is_right() and extends(@store.splits, old @store.splits) and @conditions == old @conditions
  claim joins(@store.splits, result, level, if_working, if_failed)

  if if_failed == no { return if_working }
  @store.add(Split { level, if_working, if_failed })
}

// The claims above, and those of the solver, are written in terms of these definitions.

pub spec fn Family.covers_all_of(self, diagram: Diagram) -> Bool {
  every state: State {
    if covers(diagram.splits, diagram.root, state) { covers(@diagram.splits, @diagram.root, state) }
  }
}

// Whenever the branch's head fails, so do all the leaves in one of the family's sets.
pub spec fn has_every_set(graph: Graph, branch: Branch, family: Family) -> Bool {
  branch.gates.size > 0 and every failed: List<Size> {
    if happens(graph, failed, branch.gates[branch.gates.size - 1]) {
      covers(family.diagram.splits, family.diagram.root, state_of(graph, branch, failed))
    }
  }
}

pub proof fn no_outage_is_lost(graph: Graph, branch: Branch, diagram: Diagram, family: Family) {
  require is_diagram_of(graph, branch, diagram)
  claim if diagram.always_knows() and family.covers_all_of(diagram) {
    has_every_set(graph, branch, family)
  }

  if diagram.always_knows() {
    prove every failed: List<Size> {
      if happens(graph, failed, branch.gates[branch.gates.size - 1]) {
        covers(diagram.splits, diagram.root, state_of(graph, branch, failed))
      }
    } by {
      an_exact_diagram_covers(diagram.splits, diagram.root, state_of(graph, branch, failed))
    }
  }
}
