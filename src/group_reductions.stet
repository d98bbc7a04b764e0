// How far the top event's probability falls if none of a group's joint failures ever happens.
//
// Every member's or gate uses the failure of all the members, so those that are under the top are
// in one branch. The group's joint failures are then leaves of that branch, or aren't under the
// top.
part of probability

// Going over a split again is about this many times quicker than a step of building a diagram.
const splits_per_step = 16

// The bounds are by group. They're looser than they need be if the steps ran out.
pub data GroupReductions { bounds: List<Bounds>, is_complete: Bool }

// The diagrams are those that the estimates took in. The small ones go first, so that a large one
// can't use up the steps that they need.
pub fn Estimates.group_reductions(
  self,
  graph: Graph,
  branches: [Branch],
  diagrams: [Diagram],
  steps: Size,
) -> GroupReductions {
  var group_of = List<Size?>.filled(graph.nodes.size, none)
  for group, joints in graph.groups {
    for joint in joints { group_of[joint] = group }
  }

  decides_top = @decides_top(graph, branches)
  var bounds = List.filled(graph.groups.size, Bounds { low: 0.0, high: 0.0 })
  var budget = Budget(steps), is_complete = true
  for at in List<Size>
      .filled_by(branches.size, at => at)
      .sorted_by(at => diagrams[at].splits.size) {
    branch = branches[at]
    var levels_of = Map<Size, List<Size>>()
    for level, leaf in branch.leaves {
      if group_of[leaf] is some(group) { levels_of.get_or_insert(group, []).push(level) }
    }

    if levels_of.is_empty() { continue }
    var reworker = Reworker(self, branch, diagrams[at])
    for group, levels in levels_of {
      joints = levels.map(level => branch.leaves[level])
      own = joints.map(joint => product(@probability(joint), decides_top[joint]))
      if own is [only] {
        bounds[group] = only
        continue
      }

      above = decides_top[branch.head()]
      bounds[group] = product(reworker.fall(levels, edit budget), above) catch OutOfSteps(_) {
        // Stopping them all saves no less than stopping one, and nothing unless one would happen.
        is_complete = false
        low = own.map(each => each.low).max() else panic("a group has a joint failure")
        between(low, reworker.any_of(levels).failed * above.high)
      }
    }
  }

  GroupReductions { bounds, is_complete }
}

// Works out a branch's probability again, without some of its events.
type Reworker {
  diagram: read Diagram,
  // The splits, in order of level.
  ids: List<Id>,
  best: Case,
  worst: Case,
  gap: F64,
}

// The best case or the worst. The leaves are by level, and the other lists are by split.
type Case { leaves: List<Chance>, reach: List<F64>, outcomes: List<Chance> }

fn Reworker.new(estimates: Estimates, branch: Branch, diagram: Diagram) -> Reworker {
  var ids = List<Id>.filled_by(diagram.splits.size - answer_count, at => answer_count + at)
  ids.sort_by_int(id => diagram.splits[id].level)
  Reworker {
    diagram,
    ids,
    best: Case(estimates.best, branch, diagram),
    worst: Case(estimates.worst, branch, diagram),
    gap: estimates.gap(branch.head()),
  }
}

fn Case.new(estimate: Estimate, branch: Branch, diagram: Diagram) -> Case {
  leaves = branch.leaves.map(leaf => estimate.chances[leaf])
  Case {
    reach: chances_of_reaching(diagram, leaves),
    outcomes: split_chances(diagram, leaves, estimate.if_unknown),
    leaves,
  }
}

// The chance that any of the events at these levels fails, which is the same in both cases.
fn Reworker.any_of(self, levels: [Size]) -> Chance {
  var chance = Chance.of_failing(0.0)
  for level in levels {
    chance = @best.leaves[level].choose(Chance.of_failing(1.0), chance)
  }

  chance
}

// How far the branch's probability falls if the events at these rising levels never fail. Only the
// splits from the first of those to the last have to be gone over.
fn Reworker.fall(edit self, levels: [Size], edit budget: Budget) -> Bounds {
  start = @ids.partition_point(id => @diagram.splits[id].level < levels[0])
  end = @ids.partition_point(id => @diagram.splits[id].level <= levels[levels.size - 1])
  budget.spend((end - start).ceil_div(splits_per_step))
  best = @best.fall(@diagram, @ids[start..end], levels)
  worst = @worst.fall(@diagram, @ids[start..end], levels)

  // These are the bounds of `Estimates.decides` for one leaf that fails when any of the events
  // does, times its probability.
  Chance { failed, working } = @any_of(levels)
  low = working * best + failed * worst - failed * @gap
  high = working * worst + failed * best + failed * @gap
  between(low.clamp(0.0, failed), high.clamp(0.0, failed))
}

// Stops the events one by one, from the last, and adds up what each saves. That changes nothing
// about reaching the earlier ones, and avoids subtracting two totals that are nearly equal.
fn Case.fall(edit self, diagram: Diagram, ids: [Id], levels: [Size]) -> F64 {
  before = ids.map(id => @outcomes[id])
  var fall = 0.0, next = levels.size - 1
  for id in reverse ids {
    Split { level, if_working, if_failed } = diagram.splits[id]
    while levels[next] > level { next -= 1 }
    if level == levels[next] {
      fall += @reach[id] * @leaves[level].failed * @outcomes[if_failed].minus(@outcomes[if_working])
      @outcomes[id] = @outcomes[if_working]
    } else {
      @outcomes[id] = @leaves[level].choose(@outcomes[if_failed], @outcomes[if_working])
    }
  }

  for at, id in ids { @outcomes[id] = before[at] }
  fall
}
