// Fault tree analysis: finds the smallest combinations of failures that cause a top event, how
// likely that event is, and which failure is most worth fixing.

pub module

import ./src/branches { Branch }
import ./src/budget { Budget, OutOfSteps }
import ./src/catalog
import ./src/checker { Checker }
import ./src/completeness {
  explains_every_outage, has_every_minimal_cut, nothing_is_left, one_more_set, sorting_loses_no_set,
  will_explain_all, will_explain_the_rest,
}
import ./src/coverage
import ./src/findings { Figures, Findings, SetList }
import ./src/graph { Graph }
import ./src/independence { are_in_order, are_independent, are_self_contained }
import ./src/listing { Lister }
import ./src/meaning { is_minimal_cut }
import ./src/problem { Problem }
import ./src/report {
  bounds_in, causes_in, groups_in, is_probability, saves_no_more_than_all, sets_in,
}
import ./src/small
import ./src/solver
import ./src/split_order
import ./src/stages { StageSteps, TrialSteps }
import ./src/translation
import ./src/tree as trees
import ./src/validity { are_basic_events, has_fault, is_valid, is_wrongly_out }
import ./src/written

pub type Tree = trees.Tree
pub type Event = trees.Event
pub type Gate = trees.Gate
pub type GateKind = trees.GateKind
pub type Group = trees.Group
pub type InvalidTree = trees.InvalidTree
pub type Reason = trees.Reason

pub type Order = catalog.Order

pub type Analysis = report.Analysis
pub type Limit = report.Limit
pub type Report<Number: Owned> = report.Report<Number>
pub type CutSet = report.CutSet
pub type Cause<Number: Owned> = report.Cause<Number>
pub type RankedGroup<Number: Owned> = report.RankedGroup<Number>
pub type Bounds = report.Bounds

pub data Options {
  // The order of the sets, which also decides which are kept if there are too many.
  order: Order = :smallest_first,
  // The most sets to list. A tree of a hundred events can have billions. The probability and the
  // ranking don't depend on the list, so this limit leaves them exact.
  max_sets: Size = 10_000,
  // The most work to do in each of six stages: trying orders to split in, solving exactly, closing
  // in on what that left unsolved, ranking groups, seeking small sets, and listing sets. This
  // bounds both time and memory.
  max_steps: Size = 5_000_000,
  // The basic events that count as having failed already. The result is about what else has to
  // fail, so these are in no set and aren't ranked.
  out_of_service: List<Text> = [],
}

// Finds a tree's minimal cut sets, the probability of its top event, and rankings of its events and
// its groups.
pub fn analyze(tree: Tree, options: Options = Options {}) -> Analysis fails InvalidTree {
  spec out = options.out_of_service

  // Only a tree that makes sense gets an answer, with only basic events out of service. A refusal
  // names a fault that's really there, and it's the tree's own if that has any.
  claim if succeeds { is_valid(tree) and are_basic_events(tree, out) }
  claim if fails refusal {
    if is_valid(tree) {
      is_wrongly_out(tree, out, refusal.name, refusal.reason)
    } else {
      has_fault(tree, refusal.name, refusal.reason)
    }
  }

  // Every set that's listed causes the top event, and no member can be left out.
  claim if succeeds {
    every set in sets_in(result) { written.is_minimal_cut(tree, out, set.events) }
  }

  // Members are in order of name, so a set can't be listed twice in different orders either.
  claim if succeeds {
    sets_in(result).all_distinct(set => set.events)
      and every set in sets_in(result) { set.events.is_sorted() }
  }

  // Only a result that names a limit may leave a set out. No outage goes unexplained in any other.
  claim if succeeds and result is :complete(found) {
    has_every_minimal_cut(tree, out, found.cut_sets)
      and explains_every_outage(tree, out, found.cut_sets)
  }

  // However the arithmetic rounds, the probability is a number from 0 to 1, and its bounds don't
  // cross.
  claim if succeeds { is_probability(bounds_in(result)) }

  // If the parts that are out cause the top event by themselves, it's said to be certain.
  claim if succeeds and written.causes_top(tree, out) { bounds_in(result).low == 1.0 }

  // A part that's out of service is in no set, and isn't ranked.
  claim if succeeds {
    every name in out {
      not causes_in(result).has(name) and not sets_in(result).any(set => set.events.has(name))
    }
  }

  // Every other event and each joint failure is ranked once, and so is each group.
  claim if succeeds {
    is_permutation(causes_in(result), written.failures_left(tree, out))
  }

  claim if succeeds {
    is_permutation(groups_in(result), tree.groups.map(group => group.name))
  }

  // No fix is said to save more than the top event's probability could be.
  claim if succeeds and result is :cut_short(found, _) { saves_no_more_than_all(found) }

  // The list keeps to `max_sets`. A partial result names a limit, and only blames that one if the
  // list is full.
  claim if succeeds { sets_in(result).size <= options.max_sets }
  claim if succeeds and result is :cut_short(found, limits) {
    not limits.is_empty() and if limits.has(:max_sets) { found.cut_sets.size == options.max_sets }
  }

  problem = Problem(tree, options.out_of_service)
  graph = problem.graph else return already_failed(problem.causes, tree.groups, options)
  proof translation.something_has_to_fail(graph, tree, out)

  steps = StageSteps(options.max_steps)
  branches = branches_to_solve(graph, problem.whole, steps.trying_orders)
  var solution = solver.solve(graph, branches, steps)
  if not solution.is_complete and options.order == :smallest_first {
    small.seek(graph, branches, edit solution.families, steps.seeking_small_sets)
  }

  lister = Lister(graph, branches, solution.families, options.order)
  list = list_sets(tree, graph, lister, options, steps.listing)
  complete_up_to =
    coverage.complete_up_to(graph, branches, solution.families, list, options.order, steps.listing)

  spec listed = list.sets
  findings = Findings { figures: solution.figures(graph, branches), list, complete_up_to }
  analysis = findings.into_analysis(problem.causes, tree.groups, options.order)

  // A list of minimal cut sets that explains every outage has them all, in any order.
  proof sorting_loses_no_set(tree, out, listed, sets_in(analysis))
  analysis
}

// The parts that are out cause the top event by themselves. Nothing else has to fail, so the only
// set is the empty one, and no other fix would help.
fn already_failed(causes: [Text], groups: [Group], options: Options) -> Analysis {
  claim is_permutation(causes_in(result), causes)
  claim is_permutation(groups_in(result), groups.map(group => group.name))
  claim bounds_in(result).low == 1.0 and bounds_in(result).high == 1.0
  claim match result {
    :complete(found) => options.max_sets > 0 and found.cut_sets is [only] and only.events.is_empty()
    :cut_short(found, limits) => options.max_sets == 0
      and found.cut_sets.is_empty()
      and limits == [:max_sets]
      and saves_no_more_than_all(found)
  }

  nothing = Bounds { low: 0.0, high: 0.0 }
  figures = Figures {
    probability: Bounds { low: 1.0, high: 1.0 },
    cause_reductions: List.filled(causes.size, nothing),
    group_reductions: List.filled(groups.size, nothing),
    is_complete: true,
  }

  findings = if options.max_sets == 0 {
    Findings {
      figures,
      list: SetList { sets: [], limit: :max_sets, next_size: 0 },
      complete_up_to: 0,
    }
  } else {
    empty = CutSet { events: [], probability: 1.0 }
    Findings { figures, list: SetList { sets: [empty] }, complete_up_to: causes.size }
  }

  findings.into_analysis(causes, groups, options.order)
}

// Separates out the self-contained branches, each in the order that it's to be split in.
fn branches_to_solve(graph: Graph, whole: Graph?, steps: TrialSteps) -> List<Branch> {
  claim are_independent(graph, result) and are_in_order(graph, result)

  var trying_orders = Budget(steps.tree)
  branches = split_order.choose(graph, edit trying_orders, whole, extra_steps: steps.parts_out)
  if not are_self_contained(graph, branches) { panic("only self-contained branches are separated") }
  branches
}

// Lists sets until none is left or a limit is reached, and checks each on the gates.
fn list_sets(
  tree: Tree,
  graph: Graph,
  take lister: Lister,
  options: Options,
  steps: Size,
) -> SetList {
  spec out = options.out_of_service
  proved require graph.describes(tree, out) and lister.is_right()
  claim every set in result.sets {
    written.is_minimal_cut(tree, out, set.events) and set.events.is_sorted()
  }

  claim result.sets.size <= options.max_sets
  claim if result.limit is none and will_explain_all(graph, lister) {
    explains_every_outage(tree, out, result.sets)
  }

  claim if result.limit == Limit.max_sets { result.sets.size == options.max_sets }

  var sets = List<CutSet>(), checker = Checker(graph), budget = Budget(steps)
  spec is_whole = will_explain_all(graph, lister)
  while lister.has_next() {
    invariant if is_whole { will_explain_the_rest(graph, lister, sets) }

    next_size = lister.next_size()
    if sets.size == options.max_sets { return SetList { sets, limit: :max_sets, next_size } }
    spec before = lister
    members = next_set(graph, edit lister, edit checker, edit budget) catch OutOfSteps(_) {
      return SetList { sets, limit: :max_steps, next_size }
    }

    set = report.cut_set_of(graph, members)
    proof translation.minimal_by_name(graph, tree, out, members, set.events)
    proof if is_whole {
      one_more_set(tree, out, graph, before, lister, sets, members, set)
    }

    sets.push(set)
  }

  proof if is_whole { nothing_is_left(tree, out, graph, lister, sets) }
  SetList { sets }
}

fn next_set(
  graph: Graph,
  edit lister: Lister,
  edit checker: Checker,
  edit budget: Budget,
) -> List<Size> {
  proved require checker.shows(graph, []) and lister.is_right()
  claim if succeeds {
    lister.is_right() and checker.shows(graph, []) and is_minimal_cut(graph, result)
  }

  claim if succeeds { lister.only_gave_up(old lister, result) }

  members = lister.next(edit budget)
  if not checker.accepts(graph, members, edit budget) {
    panic("the lister only finds minimal cut sets")
  }

  members
}
