// Helpers that run an analysis and read its result.
import faulttree { Analysis, Bounds, Cause, Options, RankedGroup, Report, Tree, analyze }

pub fn complete_report(tree: Tree, options: Options = Options {}) -> Report<F64> {
  :complete(report) = analyze(tree, options) else panic("a limit was reached")
  report
}

// For a tree that may have very many sets.
pub fn report_without_sets(tree: Tree, max_steps: Size = 5_000_000) -> Report<Bounds> {
  analysis = analyze(tree, Options { max_sets: 0, max_steps })
  :cut_short(report, _) = analysis else panic("every tree has a set")
  report
}

pub fn probability_of(tree: Tree) -> F64 {
  Bounds { low, high } = report_without_sets(tree).probability
  expect low == high
  low
}

// The report of either kind of analysis. Each of a complete one's figures is both of its bounds.
pub fn report_in(analysis: Analysis) -> Report<Bounds> {
  match analysis {
    :complete(report) => Report {
      probability: exactly(report.probability),
      cut_sets: report.cut_sets,
      ranking: report.ranking.map(each => {
        Cause { event: each.event, reduction: exactly(each.reduction) }
      }),
      complete_up_to: report.complete_up_to,
      group_ranking: report.group_ranking.map(each => {
        RankedGroup { group: each.group, reduction: exactly(each.reduction) }
      }),
    }
    :cut_short(report, _) => report
  }
}

fn exactly(value: F64) -> Bounds { Bounds { low: value, high: value } }

// Each set is the list of its members.
pub fn members_of(report: Report<Bounds>) -> List<List<Text>> {
  report.cut_sets.map(set => set.events)
}

// Each set is one text, with spaces between its members.
pub fn sets_of<Number: Owned>(report: Report<Number>) -> List<Text> {
  report.cut_sets.map(set => set.events.join(" "))
}

pub fn reduction_of(report: Report<F64>, event: Str) -> F64 {
  report.ranking.first_where(cause => cause.event == event)?.reduction else panic("it's ranked")
}
