// What the stages of an analysis find, and how that becomes its result.
import ./catalog { Order }
import ./report {
  Analysis, Bounds, Cause, CutSet, Limit, RankedGroup, Report, bounds_in, causes_in, groups_in,
  is_probability, saves_no_more_than_all, sets_in,
}
import ./tree { Group }

pub data Findings { figures: Figures, list: SetList, complete_up_to: Size }

// The reductions are in the order of the causes and the groups that they belong to.
pub data Figures {
  probability: Bounds,
  cause_reductions: List<Bounds>,
  group_reductions: List<Bounds>,
  // Whether solving and ranking groups had all the steps that they needed.
  is_complete: Bool,
}

// The sets as they were listed. If that stopped early, `limit` is what stopped it, and none of the
// sets that were found and left out is smaller than `next_size`.
pub data SetList { sets: List<CutSet>, limit: Limit? = none, next_size: Int? = none }

// Puts names to the reductions, ranks them, and says which limits were reached.
pub fn Findings.into_analysis(
  take self,
  causes: [Text],
  groups: [Group],
  order: Order,
) -> Analysis {
  spec list = old @list
  spec top = old @figures.probability
  claim is_permutation(sets_in(result), list.sets)
  claim sets_in(result).all_distinct(set => set.events)
  claim is_permutation(causes_in(result), causes)
  claim is_permutation(groups_in(result), groups.map(group => group.name))
  claim if is_probability(top) { is_probability(bounds_in(result)) }
  claim if top.low == 1.0 and top.high == 1.0 {
    bounds_in(result).low == 1.0 and bounds_in(result).high == 1.0
  }

  claim (result is :complete(_)) == ((old @figures.is_complete) and list.limit is none)
  claim if result is :cut_short(found, limits) {
    saves_no_more_than_all(found) and limits == (old self).limits_reached()
  }

  reached = @limits_reached()
  ranking = List.filled_by(causes.size, at => {
    Cause<Bounds> { event: causes[at], reduction: @figures.cause_reductions[at] }
  })

  group_ranking = List.filled_by(groups.size, at => {
    RankedGroup<Bounds> { group: groups[at].name, reduction: @figures.group_reductions[at] }
  })

  found = Report<Bounds> {
    probability: @figures.probability,
    cut_sets: take @list.sets,
    ranking,
    complete_up_to: @complete_up_to,
    group_ranking,
  }

  report.conclude(found, order, reached)
}

fn Findings.limits_reached(self) -> List<Limit> {
  var reached = List<Limit>()
  if not @figures.is_complete { reached.push(:max_steps) }
  if @list.limit is some(limit) { reached.push_unique(limit) }
  reached
}
