// The lemmas behind the claims of `Store`.
part of diagram

// Each used split, from `first` on, only leads to used ones.
spec fn is_closed(splits: [Split], is_used: [Bool], first: Int) -> Bool {
  is_used.size == splits.size and every id, split in splits {
    if id >= first and is_used[id] {
      is_used.get(split.if_working) == true and is_used.get(split.if_failed) == true
    }
  }
}

// Each used split before `end` is in `copies`, at its new id.
spec fn are_copied(
  splits: [Split],
  end: Int,
  is_used: [Bool],
  copies: [Split],
  new_ids: [Id],
) -> Bool {
  is_used.size == splits.size and new_ids.size == splits.size and every id, split in splits {
    if id < answer_count {
      new_ids[id] == id
    } else if id < end and is_used[id] {
      answer_count <= new_ids[id] < copies.size
        and copies[new_ids[id]].level == split.level
        and new_ids.get(split.if_working) == copies[new_ids[id]].if_working
        and new_ids.get(split.if_failed) == copies[new_ids[id]].if_failed
    } else {
      true
    }
  }
}

proof fn a_copy_is_the_same(
  splits: [Split],
  is_used: [Bool],
  copies: [Split],
  new_ids: [Id],
  id: Id,
  state: State,
) {
  require are_well_formed(splits) and are_well_formed(copies) and is_closed(splits, is_used, 0)
  require are_copied(splits, splits.size, is_used, copies, new_ids)
    and id < splits.size
    and is_used[id]
  claim agree(copies, new_ids[id], splits, id, state)
  decreases id

  if id >= answer_count {
    a_copy_is_the_same(splits, is_used, copies, new_ids, splits[id].if_working, state)
    a_copy_is_the_same(splits, is_used, copies, new_ids, splits[id].if_failed, state)
  }
}
