// What the expander keeps true as it works, and why.
part of minimal

spec fn Expander.is_right(self) -> Bool {
  are_well_formed(@conditions)
    and every task, id in @solved { sifts(@conditions, @store.splits, task, id) }
}

spec fn Expander.has(self, task: Task) -> Bool {
  task.family < @store.splits.size and task.unless < @conditions.size
}

// A set is only dropped if the condition makes up for it.
spec fn sifts(conditions: [Split], splits: [Split], task: Task, id: Id) -> Bool {
  task.family < splits.size
    and id < splits.size
    and if avoid_unknown(conditions) and task.unless != unknown {
      every state: State {
        if covers(splits, task.family, state) {
          covers(splits, id, state) or covers(conditions, task.unless, state)
        }
      }
    }
}

// `id` has the sets of `if_working`, and those of `if_failed` with the leaf added.
spec fn joins(splits: [Split], id: Id, level: Size, if_working: Id, if_failed: Id) -> Bool {
  id < splits.size and every state: State {
    covers(splits, id, state)
      == (covers(splits, if_working, state)
        or (state.has_failed(level) and covers(splits, if_failed, state)))
  }
}

spec fn half_of(
  conditions: [Split],
  splits: [Split],
  task: Task,
  level: Size,
  has_failed: Bool,
) -> Task {
  family = splits.get(task.family) else return task
  unless = conditions.get(task.unless) else return task
  if has_failed {
    Task {
      family: if family.level == level { family.if_failed } else { no },
      unless: if unless.level == level { unless.if_failed } else { task.unless },
    }
  } else {
    Task {
      family: if family.level == level { family.if_working } else { task.family },
      unless: if unless.level == level { unless.if_working } else { task.unless },
    }
  }
}

proof fn halves_sift_the_whole(
  conditions: [Split],
  before: [Split],
  splits: [Split],
  task: Task,
  level: Size,
  if_working: Id,
  if_failed: Id,
  id: Id,
) {
  require are_well_formed(conditions) and are_well_formed(before) and extends(splits, before)
  require task.family < before.size and task.unless < conditions.size
  require sifts(conditions, before, half_of(conditions, before, task, level, false), if_working)
  require sifts(conditions, before, half_of(conditions, before, task, level, true), if_failed)
  require joins(splits, id, level, if_working, if_failed)
  claim sifts(conditions, splits, task, id)
}

// `families` has a family in `splits` for each of the first conditions.
spec fn lose_nothing(conditions: [Split], splits: [Split], families: [Id]) -> Bool {
  every id, family in families {
    family < splits.size
      and if avoid_unknown(conditions) {
        every state: State {
          if covers(conditions, Size(id), state) { covers(splits, family, state) }
        }
      }
  }
}

proof fn one_more_family(
  conditions: [Split],
  families: [Id],
  before: [Split],
  between: [Split],
  needing_leaf: Id,
  splits: [Split],
  family: Id,
) {
  require are_well_formed(conditions) and answer_count <= families.size < conditions.size
  require extends(between, before)
    and extends(splits, between)
    and lose_nothing(conditions, before, families)

  split = conditions[families.size]

  require sifts(
    conditions,
    between,
    Task { family: families[split.if_failed], unless: split.if_working },
    needing_leaf,
  )
  require joins(splits, family, split.level, families[split.if_working], needing_leaf)

  claim lose_nothing(conditions, splits, families + [family])
}
