// Decision diagrams. Each split asks whether one of a branch's leaves has failed, and equal splits
// are stored once.
part proofs/diagram

// A split's position in its diagram.
pub type Id = Size

// The first positions hold the answers. `unknown` ends a path that wasn't worked out.
pub const no: Id = 0
pub const yes: Id = 1
pub const unknown: Id = 2
pub const answer_count: Size = 3

// An answer sorts below every leaf.
pub const answer_level: Size = 1 << 50

// `level` is the leaf's position in its branch. Levels only rise along a path.
pub data Split { level: Size, if_working: Id, if_failed: Id }

// Each split comes after those that it leads to, and all but the answers are under the root.
pub data Diagram { splits: List<Split>, root: Id }

pub fn Diagram.always(answer: Id) -> Diagram {
  require answer < answer_count
  claim result.is_well_formed() and levels_rise(result.splits) and result.root == answer

  Diagram { splits: answers(), root: answer }
}

pub fn Diagram.is_exact(self) -> Bool {
  claim result == @always_knows()

  @root != unknown
    and @splits[answer_count..].all(
      split => split.if_working != unknown and split.if_failed != unknown
    )
}

// The fewest leaves that have to fail for the answer to be unknown, if it ever is.
pub fn Diagram.failures_to_unknown(self) -> Int? {
  var fewest = List<Int?>.filled(answer_count, none)
  fewest[unknown] = 0
  for split in @splits[answer_count..] {
    (if_working, if_failed) = (fewest[split.if_working], fewest[split.if_failed].map(n => n + 1))
    fewest.push(
      if if_working is some(a) and if_failed is some(b) {
        min(a, b)
      } else {
        if_working else if_failed
      }
    )
  }

  fewest[@root]
}

// Holds the splits of diagrams that are being built.
pub type Store { pub readonly splits: List<Split>, ids: Map<Split, Id> }
  claim are_well_formed(@splits)
  claim every split, id in @ids { answer_count <= id < @splits.size and @splits[id] == split }

fn answers() -> List<Split> {
  List.filled_by(answer_count, id => Split { level: answer_level, if_working: id, if_failed: id })
}

pub fn Store.new() -> Store {
  claim result.splits.size == answer_count

  Store { splits: answers(), ids: Map() }
}

pub fn Store.add(edit self, split: Split) -> Id {
  proved require split.if_working < @splits.size and split.if_failed < @splits.size
  claim answer_count <= result < @splits.size and @splits[result] == split
  claim @splits == old @splits or @splits == old @splits + [split]
  claim extends(@splits, old @splits)

  id = @ids.get_or_insert(split, @splits.size)
  if id == @splits.size { @splits.push(split) }
  id
}

// Copies out one diagram, leaving behind the splits that were only needed on the way to it.
pub fn Store.extract(self, root: Id) -> Diagram {
  claim result.is_well_formed() and if levels_rise(@splits) { levels_rise(result.splits) }
  claim every state: State { agree(result.splits, result.root, @splits, root, state) }

  is_used = @under(root)
  var splits = answers(), new_ids = List<Id>.filled_by(@splits.size, id => id)
  for id in answer_count..@splits.size {
    invariant are_copied(@splits, id, is_used, splits, new_ids)

    if not is_used[id] { continue }
    Split { level, if_working, if_failed } = @splits[id]
    new_ids[id] = splits.size
    splits.push(Split { level, if_working: new_ids[if_working], if_failed: new_ids[if_failed] })
  }

  prove every state: State { agree(splits, new_ids[root], @splits, root, state) } by {
    a_copy_is_the_same(@splits, is_used, splits, new_ids, root, state)
  }

  Diagram { splits, root: new_ids[root] }
}

// Marks the root and the splits that it leads to.
fn Store.under(self, root: Id) -> List<Bool> {
  claim root < @splits.size and is_closed(@splits, result, 0) and result[root]

  var is_used = List.filled(@splits.size, false)
  is_used[root] = true
  for id, split in reverse @splits {
    if is_used[id] {
      is_used[split.if_working] = true
      is_used[split.if_failed] = true
    }
  }

  is_used
}

// The claims above, and those about diagrams elsewhere, are written in terms of these definitions.

// Which of a branch's leaves have failed, by level.
pub spec data State { leaves: List<Bool> }

pub spec fn State.has_failed(self, level: Int) -> Bool {
  0 <= level < @leaves.size and @leaves[level]
}

// The answer at the end of the path that this state takes from a split.
pub spec fn answer(splits: [Split], id: Id, state: State) -> Id {
  claim result < answer_count
  decreases id

  if id < answer_count { return id }
  split = splits.get(id) else return unknown
  next = if state.has_failed(split.level) { split.if_failed } else { split.if_working }
  if next < id { answer(splits, next, state) } else { unknown }
}

// Whether some path from a split to yes only takes `if_failed` at leaves that have failed. In a
// family of sets, that's a set whose members have all failed.
pub spec fn covers(splits: [Split], id: Id, state: State) -> Bool {
  decreases id

  if id < answer_count { return id == yes }
  Split { level, if_working, if_failed } = splits.get(id) else return false
  (if_working < id and covers(splits, if_working, state))
    or (if_failed < id and state.has_failed(level) and covers(splits, if_failed, state))
}

// The two mean the same, whether they're read as diagrams or as families.
pub spec fn agree(splits: [Split], id: Id, others: [Split], other: Id, state: State) -> Bool {
  answer(splits, id, state) == answer(others, other, state)
    and covers(splits, id, state) == covers(others, other, state)
}

pub spec fn are_well_formed(splits: [Split]) -> Bool {
  splits.size >= answer_count and every id, split in splits {
    if id < answer_count {
      split.level == answer_level and split.if_working == id and split.if_failed == id
    } else {
      split.if_working < id and split.if_failed < id
    }
  }
}

pub spec fn Diagram.is_well_formed(self) -> Bool {
  are_well_formed(@splits) and @root < @splits.size
}

// So no path splits on the same leaf twice.
pub spec fn levels_rise(splits: [Split]) -> Bool {
  every id in answer_count..splits.size { is_above(splits[id], splits) }
}

pub spec fn is_above(split: Split, splits: [Split]) -> Bool {
  split.level < answer_level
    and split.if_working < splits.size
    and split.level < splits[split.if_working].level
    and split.if_failed < splits.size
    and split.level < splits[split.if_failed].level
}

// All of the earlier splits are still there, and mean what they did.
pub spec fn extends(splits: [Split], earlier: [Split]) -> Bool {
  earlier.size <= splits.size
    and (every id, split in earlier { splits[id] == split })
    and every id: Id {
      every state: State {
        if id < earlier.size { agree(splits, id, earlier, id, state) }
      }
    }
}

pub spec fn Diagram.always_knows(self) -> Bool { @root != unknown and avoid_unknown(@splits) }

pub spec fn avoid_unknown(splits: [Split]) -> Bool {
  every id in answer_count..splits.size {
    splits[id].if_working != unknown and splits[id].if_failed != unknown
  }
}

pub proof fn an_exact_diagram_covers(splits: [Split], id: Id, state: State) {
  require are_well_formed(splits) and avoid_unknown(splits) and id < splits.size and id != unknown
  claim answer(splits, id, state) == no or covers(splits, id, state)
  decreases id
}
