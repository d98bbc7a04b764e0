// Decision diagrams. Each split asks whether one of a branch's leaves has failed, and equal splits
// are stored once.

// A split's position in its diagram.
pub type Id = Size

// The first positions hold the answers. `unknown` ends a path that wasn't worked out.
pub const no: Id = 0
pub const yes: Id = 1
pub const unknown: Id = 2
pub const answer_count: Size = 3

// An answer sorts below every leaf.
const answer_level: Size = 1 << 50

// `level` is the leaf's position in its branch. Levels only rise along a path.
pub data Split { level: Size, if_working: Id, if_failed: Id }

// Each split comes after those that it leads to, and all but the answers are under the root.
pub data Diagram { splits: List<Split>, root: Id }

pub fn Diagram.always(answer: Id) -> Diagram { Diagram { splits: answers(), root: answer } }

pub fn Diagram.is_exact(self) -> Bool {
  @root != unknown
    and @splits[answer_count..].all(
      split => split.if_working != unknown and split.if_failed != unknown
    )
}

// Holds the splits of diagrams that are being built.
pub type Store { pub readonly splits: List<Split>, ids: Map<Split, Id> }

fn answers() -> List<Split> {
  List.filled_by(answer_count, id => Split { level: answer_level, if_working: id, if_failed: id })
}

pub fn Store.new() -> Store { Store { splits: answers(), ids: Map() } }

pub fn Store.add(edit self, split: Split) -> Id {
  id = @ids.get_or_insert(split, @splits.size)
  if id == @splits.size { @splits.push(split) }
  id
}

// Copies out one diagram, leaving behind the splits that were only needed on the way to it.
pub fn Store.extract(self, root: Id) -> Diagram {
  var is_used = List.filled(@splits.size, false)
  is_used[root] = true
  for id, split in reverse @splits {
    if is_used[id] {
      is_used[split.if_working] = true
      is_used[split.if_failed] = true
    }
  }

  var splits = answers(), new_ids = List<Id>.filled_by(@splits.size, id => id)
  for id in answer_count..@splits.size {
    if not is_used[id] { continue }
    Split { level, if_working, if_failed } = @splits[id]
    new_ids[id] = splits.size
    splits.push(Split { level, if_working: new_ids[if_working], if_failed: new_ids[if_failed] })
  }

  Diagram { splits, root: new_ids[root] }
}
