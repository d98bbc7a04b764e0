// Numbers a tree's gates so that each comes after its inputs, or finds a cycle.
import ./tree { InvalidTree, Tree }
import ./validity { an_input_is_a_cause, has_input, is_caused_by, so_is_its_input }

// A step of a depth-first walk. Walks keep their own stacks, so that a tree may have any depth.
pub type Visit = enter(Size) | leave(Size)

type Progress = unseen | open | placed

// `positions` has each node's position in the written tree, by its new id. `ids` is the reverse.
pub data Numbering { positions: List<Size>, ids: List<Size> }

// `inputs` and `names` are by position, with the events first. The events stay where they are.
pub fn inputs_first(tree: Tree, inputs: [List<Size>], names: [Text]) -> Numbering
    fails InvalidTree {
  proved require are_inputs_in(tree, inputs, names)
  claim if succeeds { result.is_right_for(inputs, tree.events.size) }
  claim if fails refusal {
    refusal.reason == :cycle and is_caused_by(tree, refusal.name, refusal.name)
  }

  claim terminates

  events = tree.events.size
  var walk = Walk {
    numbering: Numbering {
      positions: List<Size>.filled_by(events, at => at),
      ids: List<Size>.filled_by(inputs.size, at => at),
    },
    progress: List.filled_by(inputs.size, at => if at < events {
      Progress.placed
    } else {
      :unseen
    }),
  }

  for start in events..inputs.size {
    invariant every at, progress in walk.progress {
      progress != :open and (at >= start or progress == :placed)
    }

    walk.place(start, tree, inputs, names)
  }

  take walk.numbering
}

type Walk { numbering: Numbering, progress: List<Progress> }

// Places a node, after all that's under it.
fn Walk.place(edit self, start: Size, tree: Tree, inputs: [List<Size>], names: [Text])
    fails InvalidTree {
  proved require are_inputs_in(tree, inputs, names) and start < inputs.size
  proved require @is_right_so_far(inputs, tree.events.size)
  proved require every progress in @progress { progress != :open }
  claim if succeeds { @is_right_so_far(inputs, tree.events.size) }
  claim if succeeds {
    every at, progress in @progress {
      progress != :open and if at == start or (old @progress)[at] == :placed { progress == :placed }
    }
  }

  claim if fails refusal {
    refusal.reason == :cycle and is_caused_by(tree, refusal.name, refusal.name)
  }

  claim terminates

  var visits: List<Visit> = [:enter(start)]
  while visits.pop() is some(visit) {
    invariant @is_right_so_far(inputs, tree.events.size)
    invariant every at, progress in old @progress {
      if progress == :placed { @progress[at] == :placed }
    }

    invariant @progress[start] == :placed or (visits.size > 0 and node_of(visits[0]) == start)
    invariant open_nodes_will_be_left(visits, @progress)
    invariant inputs_will_be_placed(visits, @progress, inputs)
    invariant later_visits_are_causes(visits, tree, names)
    decreases (@progress.count(progress => progress == :unseen), visits.size)

    match visit {
      :enter(at) => match @progress[at] {
        :unseen => {
          proof entering_keeps_causes(visits, at, inputs, tree, names)
          proof entering_keeps_inputs(visits, at, @progress, inputs)
          proof entering_keeps_open(visits, at, @progress, inputs)
          @progress[at] = :open
          spec below = visits
          visits.push(:leave(at))
          for done, input in inputs[at] {
            invariant visits == entered(below, at, inputs[at][..done])

            visits.push(:enter(input))
          }
        }
        :open => fail InvalidTree { name: names[at], reason: :cycle }
        :placed => {}
      }
      :leave(at) => {
        @progress[at] = :placed
        @numbering.ids[at] = @numbering.positions.size
        @numbering.positions.push(at)
      }
    }
  }
}

// The claims above are written in terms of these definitions.

pub spec fn are_inputs_in(tree: Tree, inputs: [List<Size>], names: [Text]) -> Bool {
  tree.events.size <= inputs.size and names.size == inputs.size and every at in 0..inputs.size {
    every input in inputs[at] {
      at >= tree.events.size and input < inputs.size and has_input(tree, names[at], names[input])
    }
  }
}

// Each node has one id, which is above those of its inputs.
pub spec fn Numbering.is_right_for(self, inputs: [List<Size>], events: Int) -> Bool {
  @positions.size == inputs.size
    and @ids.size == inputs.size
    and (every id, at in @positions {
      at < inputs.size and @ids[at] == id and (id >= events or at == id)
    })
    and every at, id in @ids {
      id < inputs.size
        and @positions[id] == at
        and every input in inputs[at] { input < inputs.size and @ids[input] < id }
    }
}

spec fn Walk.is_right_so_far(self, inputs: [List<Size>], events: Int) -> Bool {
  Numbering { positions, ids } = @numbering
  ids.size == inputs.size
    and @progress.size == inputs.size
    and events <= positions.size
    and positions.size == @progress.count(progress => progress == :placed)
    and (every id, at in positions {
      at < inputs.size and @progress[at] == :placed and ids[at] == id and (id >= events or at == id)
    })
    and every at, id in ids {
      if @progress[at] == :placed {
        id < positions.size and positions[id] == at and every input in inputs[at] {
          input < inputs.size and @progress[input] == :placed and ids[input] < id
        }
      }
    }
}

spec fn node_of(visit: Visit) -> Size {
  match visit {
    :enter(at) | :leave(at) => at
  }
}

spec fn entered(visits: [Visit], at: Size, inputs: [Size]) -> [Visit] {
  visits + [Visit.leave(at)] + inputs.map(input => Visit.enter(input))
}

// The stack has one `leave` for each node that's open, and no other.
spec fn open_nodes_will_be_left(visits: [Visit], progress: [Progress]) -> Bool {
  (every visit in visits { node_of(visit) < progress.size }) and every at, state in progress {
    visits.count_of(Visit.leave(at)) == if state == :open { 1 } else { 0 }
  }
}

spec fn inputs_will_be_placed(visits: [Visit], progress: [Progress], inputs: [List<Size>]) -> Bool {
  every i, visit in visits {
    if visit is :leave(at) and at < inputs.size {
      every input in inputs[at] {
        progress.get(input) == Progress.placed
          or any j in i + 1..visits.size { node_of(visits[j]) == input }
      }
    }
  }
}

// So coming to an open node again shows that it's among its own causes.
spec fn later_visits_are_causes(visits: [Visit], tree: Tree, names: [Text]) -> Bool {
  every j, later in visits {
    node_of(later) < names.size and every i in 0..j {
      if visits[i] is :leave(at) and at < names.size {
        is_caused_by(tree, names[at], names[node_of(later)])
      }
    }
  }
}

proof fn entering_keeps_causes(
  visits: [Visit],
  at: Size,
  inputs: [List<Size>],
  tree: Tree,
  names: [Text],
) {
  require are_inputs_in(tree, inputs, names) and at < inputs.size
  require later_visits_are_causes(visits + [Visit.enter(at)], tree, names)
  claim later_visits_are_causes(entered(visits, at, inputs[at]), tree, names)

  prove every input in inputs[at] { is_caused_by(tree, names[at], names[input]) } by {
    an_input_is_a_cause(tree, names[at], names[input])
  }

  prove every visit in visits {
    if visit is :leave(above) {
      is_caused_by(tree, names[above], names[at])
        and every input in inputs[at] { is_caused_by(tree, names[above], names[input]) }
    }
  } by {
    if visit is :leave(above) {
      prove every input in inputs[at] { is_caused_by(tree, names[above], names[input]) } by {
        so_is_its_input(tree, names[above], names[at], names[input])
      }
    }
  }
}

proof fn entering_keeps_inputs(
  visits: [Visit],
  at: Size,
  progress: [Progress],
  inputs: [List<Size>],
) {
  require at < inputs.size and at < progress.size and progress[at] == :unseen
  require inputs_will_be_placed(visits + [Visit.enter(at)], progress, inputs)
  claim inputs_will_be_placed(
    entered(visits, at, inputs[at]),
    progress.with_item_at(at, :open),
    inputs,
  )
}

proof fn entering_keeps_open(
  visits: [Visit],
  at: Size,
  progress: [Progress],
  inputs: [List<Size>],
) {
  require at < inputs.size and at < progress.size and progress[at] == :unseen
  require every input in inputs[at] { input < progress.size }
  require open_nodes_will_be_left(visits + [Visit.enter(at)], progress)
  claim open_nodes_will_be_left(entered(visits, at, inputs[at]), progress.with_item_at(at, :open))
}
