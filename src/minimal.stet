// Expands a branch's diagram into its minimal sets of failures, by Rauzy's method.
import ./budget { Budget }
import ./diagram { Diagram, Id, Split, Store, answer_count, no, unknown, yes }

// A family of sets of leaves, as a zero-suppressed diagram. Each path to yes is one set: the leaves
// at which it took `if_failed`. A small diagram can hold more sets than could ever be listed.
pub data Family { diagram: Diagram }

// If the diagram isn't exact, this leaves out any set that it can't show to be minimal.
pub fn sets_of(diagram: Diagram, edit budget: Budget) -> Family {
  var expander = Expander { conditions: diagram.splits, store: Store(), solved: Map() }
  var families: List<Id> = [no, yes, no]  // By answer. As a family, yes is just the empty set.
  for split in diagram.splits[answer_count..] {
    // A set only needs this leaf if the rest of the set isn't enough.
    task = Task { family: families[split.if_failed], unless: split.if_working }
    needing_leaf = expander.sift(task, edit budget)
    families.push(expander.split(split.level, families[split.if_working], needing_leaf))
  }

  Family { diagram: expander.store.extract(families[diagram.root]) }
}

// Asks for the sets of `family` for which the condition `unless` answers no.
data Task { family: Id, unless: Id }

type Expander { conditions: [Split], store: Store, solved: Map<Task, Id> }

fn Expander.sift(edit self, goal: Task, edit budget: Budget) -> Id {
  if @known(goal) is some(id) { return id }

  var task = goal, waiting = List<Task>()
  loop {
    (level, working, failed) = @divide(task)
    if_working = @known(working) else {
      waiting.push(replace(edit task, working))
      continue
    }

    if_failed = @known(failed) else {
      waiting.push(replace(edit task, failed))
      continue
    }

    budget.spend()
    id = @split(level, if_working, if_failed)
    @solved[task] = id
    task = waiting.pop() else return id
  }
}

// Returns a task's first level, and its tasks for the sets without and with that leaf.
fn Expander.divide(self, task: Task) -> (Size, Task, Task) {
  family = @store.splits[task.family]
  unless = @conditions[task.unless]
  level = min(family.level, unless.level)

  var working = task, failed = Task { ..task, family: no }
  if family.level == level {
    working.family = family.if_working
    failed.family = family.if_failed
  }

  if unless.level == level {
    working.unless = unless.if_working
    failed.unless = unless.if_failed
  }

  (level, working, failed)
}

// Returns a task's result if it takes no more splitting.
fn Expander.known(self, task: Task) -> Id? {
  if task.unless == no { return task.family }
  if task.family == no or task.unless == yes or task.unless == unknown { return no }
  @solved.get(task)
}

fn Expander.split(edit self, level: Size, if_working: Id, if_failed: Id) -> Id {
  if if_failed == no { return if_working }
  @store.add(Split { level, if_working, if_failed })
}
