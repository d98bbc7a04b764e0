// Helpers that check a result. A caller passes in the true figures, and how far rounding may take
// those outside their bounds.
import faulttree { Bounds, Cause, CutSet, Order, Report, Tree }
import ./results { probability_of, report_without_sets }

pub fn expect_within(bounds: Bounds, truth: F64, rounding: F64) {
  expect bounds.low - rounding <= truth <= bounds.high + rounding
}

// Checks the top event's probability and each cause's reduction. `savings` has those by name.
pub fn expect_bounds_to_hold(
  report: Report<Bounds>,
  truth: F64,
  savings: Map<Text, F64>,
  rounding: F64,
) {
  expect_within(report.probability, truth, rounding)
  ranked = report.ranking.map(each => (each.event, each.reduction))
  expect_reductions(ranked, report.probability, savings, rounding)
}

// The same, for each group's reduction.
pub fn expect_group_bounds_to_hold(report: Report<Bounds>, savings: Map<Text, F64>, rounding: F64) {
  ranked = report.group_ranking.map(each => (each.group, each.reduction))
  expect_reductions(ranked, report.probability, savings, rounding)
}

// Just the names in `savings` are ranked, once each.
fn expect_reductions(
  ranked: [(Text, Bounds)],
  top: Bounds,
  savings: Map<Text, F64>,
  rounding: F64,
) {
  expect ranked.map(each => each.0).sorted() == savings.keys().sorted()
  for (name, bounds) in ranked {
    expect_within(bounds, savings[name], rounding)
    expect 0.0 <= bounds.low <= bounds.high <= top.high
  }
}

// With enough steps the result is exact, and with any fewer its bounds hold.
pub fn expect_answers(tree: Tree, truth: F64, savings: Map<Text, F64>) {
  rounding = 1e-12 * truth
  expect probability_of(tree).is_near(truth, rounding)
  for cause in report_without_sets(tree).ranking {
    expect cause.reduction.low == cause.reduction.high
  }

  for max_steps in [Size(0), 30, 60, 100, 150, 250, 400, 700, 1200, 5_000_000] {
    expect_bounds_to_hold(report_without_sets(tree, max_steps), truth, savings, rounding)
  }
}

// This is the order that NOTES.md gives. Each comparison is strict, so nothing can be listed twice.
pub fn expect_in_order(report: Report<Bounds>, order: Order) {
  Report { cut_sets, ranking, group_ranking, .. } = report
  for set in cut_sets {
    for at in 1..set.events.size { expect set.events[at - 1] < set.events[at] }
  }

  for at in 1..cut_sets.size {
    expect set_comes_first(cut_sets[at - 1], cut_sets[at], order)
  }

  groups = group_ranking.map(each => Cause { event: each.group, reduction: each.reduction })
  for at in 1..ranking.size { expect cause_comes_first(ranking[at - 1], ranking[at]) }
  for at in 1..groups.size { expect cause_comes_first(groups[at - 1], groups[at]) }
}

fn set_comes_first(a: CutSet, b: CutSet, order: Order) -> Bool {
  if order == :smallest_first and a.events.size != b.events.size {
    return a.events.size < b.events.size
  }

  if a.probability != b.probability { return a.probability > b.probability }
  if a.events.size != b.events.size { return a.events.size < b.events.size }
  a.events < b.events
}

fn cause_comes_first(a: Cause<Bounds>, b: Cause<Bounds>) -> Bool {
  if a.reduction.low != b.reduction.low { return a.reduction.low > b.reduction.low }
  if a.reduction.high != b.reduction.high { return a.reduction.high > b.reduction.high }
  a.event < b.event
}
