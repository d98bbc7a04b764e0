// What an analysis returns, and the order that it's put in.
import ./catalog { Order }
import ./graph { Graph }
import ./meaning { is_minimal_cut }
import ./translation { are_names_of }

pub type Analysis =
  | complete(Report<F64>)
  // Every set in the report is right, but there may be others. The list has the limits that were
  // reached.
  | cut_short(Report<Bounds>, List<Limit>)

// Each is named for the option that sets it.
pub type Limit = max_steps | max_sets

pub data Report<Number: Owned> {
  // The probability of the top event.
  probability: Number,
  cut_sets: List<CutSet>,
  // Each of the tree's joint failures, and its events that are in service, with the greatest
  // reduction first.
  ranking: List<Cause<Number>>,
  // Every minimal cut set of this many events or fewer is listed. It's 0 if nothing can be said. In
  // a complete result, it's the number of causes that are ranked.
  complete_up_to: Size = 0,
  // Each of the tree's common-cause groups, with the greatest reduction first.
  group_ranking: List<RankedGroup<Number>> = [],
}

// Events that cause the top event if they all fail, and of which none can be left out. They're in
// order of name. `probability` is that of their all failing. There are none if the parts that are
// out of service are enough.
pub data CutSet { events: List<Text>, probability: F64 }

// `reduction` is how far the top event's probability falls if this event never fails.
pub data Cause<Number: Owned> { event: Text, reduction: Number }

// `reduction` is how far the top event's probability falls if none of this group's joint failures
// ever happens, and its lone failures stay as they are.
pub data RankedGroup<Number: Owned> { group: Text, reduction: Number }

// The true value is from `low` to `high`, apart from floating-point rounding.
pub data Bounds { low: F64, high: F64 }

pub Bounds is Shown {
  fn text(self) -> Text { "{@low} to {@high}" }
}

fn Bounds.limit_to(edit self, most: F64) {
  @low = min(@low, most)
  @high = min(@high, most)
}

pub spec fn sets_in(analysis: Analysis) -> [CutSet] {
  match analysis {
    :complete(report) => report.cut_sets
    :cut_short(report, _) => report.cut_sets
  }
}

pub spec fn causes_in(analysis: Analysis) -> [Text] {
  match analysis {
    :complete(report) => report.ranking.map(cause => cause.event)
    :cut_short(report, _) => report.ranking.map(cause => cause.event)
  }
}

pub spec fn groups_in(analysis: Analysis) -> [Text] {
  match analysis {
    :complete(report) => report.group_ranking.map(each => each.group)
    :cut_short(report, _) => report.group_ranking.map(each => each.group)
  }
}

// No reduction's high bound is above the top event's.
pub spec fn saves_no_more_than_all(report: Report<Bounds>) -> Bool {
  not report.ranking.any(cause => cause.reduction.high > report.probability.high)
    and not report.group_ranking.any(each => each.reduction.high > report.probability.high)
}

pub spec fn bounds_in(analysis: Analysis) -> Bounds {
  match analysis {
    :complete(report) => Bounds { low: report.probability, high: report.probability }
    :cut_short(report, _) => report.probability
  }
}

pub spec fn is_probability(bounds: Bounds) -> Bool { 0.0 <= bounds.low <= bounds.high <= 1.0 }

pub fn cut_set_of(graph: Graph, members: [Size]) -> CutSet {
  proved require is_minimal_cut(graph, members)
  claim are_names_of(graph, members, result.events) and result.events.is_sorted()

  // The factors are sorted so that sets with the same ones round alike, and tie.
  var product = 1.0
  for factor in members.map(id => graph.events[id].probability).sorted() { product *= factor }
  CutSet { events: members.map(id => graph.events[id].name).sorted(), probability: product }
}

// Puts what was found in order, and says whether it's the whole answer.
pub fn conclude(take found: Report<Bounds>, order: Order, take reached: List<Limit>) -> Analysis {
  claim is_permutation(sets_in(result), found.cut_sets)
  claim sets_in(result).all_distinct(set => set.events)
  claim is_permutation(causes_in(result), found.ranking.map(cause => cause.event))
  claim is_permutation(groups_in(result), found.group_ranking.map(each => each.group))
  claim if result is :cut_short(report, _) { saves_no_more_than_all(report) }
  claim if result is :cut_short(_, limits) { limits == reached }
  claim if is_probability(found.probability) { is_probability(bounds_in(result)) }
  claim if found.probability.low == 1.0 and found.probability.high == 1.0 {
    bounds_in(result).low == 1.0 and bounds_in(result).high == 1.0
  }

  claim (result is :complete(_)) == reached.is_empty()

  if not are_all_different(found.cut_sets) { panic("the lister finds each set once") }

  sort_sets(edit found.cut_sets, order)

  // No fix can save more than the top event's whole probability.
  most = found.probability.high
  for edit cause in found.ranking { cause.reduction.limit_to(most) }
  found.ranking.sort_by(cause => (-cause.reduction.low, -cause.reduction.high, cause.event[..]))
  for edit each in found.group_ranking { each.reduction.limit_to(most) }
  found.group_ranking.sort_by(each => (-each.reduction.low, -each.reduction.high, each.group[..]))
  if not reached.is_empty() { return :cut_short(found, reached) }

  // With no limit reached, each pair of bounds is one number.
  :complete(Report {
    probability: found.probability.low,
    ranking: found.ranking.map(cause => Cause {
      event: cause.event,
      reduction: cause.reduction.low,
    }),
    group_ranking: found.group_ranking.map(each => RankedGroup {
      group: each.group,
      reduction: each.reduction.low,
    }),
    complete_up_to: found.complete_up_to,
    cut_sets: take found.cut_sets,
  })
}

fn are_all_different(sets: [CutSet]) -> Bool {
  claim result == sets.all_distinct(set => set.events)

  var seen = Set<[Text]>()
  for at, set in sets {
    invariant every events in seen {
      any i in 0..at { sets[i].events == events }
    }

    if seen.has(set.events) { return false }
    seen.add(set.events)
  }

  true
}

// The lister goes by logarithms and doesn't break ties, so this settles the exact order.
fn sort_sets(edit sets: List<CutSet>, order: Order) {
  claim is_permutation(sets, old sets)

  match order {
    :smallest_first => sets.sort_by(set => (set.events.size, -set.probability, set.events[..]))
    :likeliest_first => sets.sort_by(set => (-set.probability, set.events.size, set.events[..]))
  }
}
