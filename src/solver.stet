// Solves all of a tree's branches within a limit on the work: exactly where it can, and otherwise
// as closely as it can.
import ./branches { Branch }
import ./budget { Budget, OutOfSteps }
import ./diagram { Diagram, no, unknown }
import ./findings { Figures }
import ./graph { Graph }
import ./independence { are_in_order, are_independent }
import ./inputs { SolvedInputs }
import ./logic { Cutoff, is_diagram_of }
import ./minimal { Family, has_every_set }
import ./probability { Estimates, GroupReductions }
import ./report { Bounds, is_probability }
import ./stages { StageSteps }

pub data Solution {
  // The minimal sets that were found, for each branch.
  families: List<Family>,
  estimates: Estimates,
  // Whether those are all the sets, and the estimates are exact.
  is_complete: Bool,
  groups: GroupReductions,
}

pub fn Solution.figures(self, graph: Graph, branches: [Branch]) -> Figures {
  claim is_probability(result.probability) and (@is_complete or not result.is_complete)

  Figures {
    probability: @estimates.probability(graph.root()),
    cause_reductions: @estimates.reductions(graph, branches),
    group_reductions: @groups.bounds,
    is_complete: @is_complete and @groups.is_complete,
  }
}

// Runs three of the stages: solving exactly, closing in and ranking groups.
pub fn solve(graph: Graph, branches: [Branch], steps: StageSteps) -> Solution {
  proved require are_independent(graph, branches) and are_in_order(graph, branches)

  // The estimates are given diagrams that agree with the gates, and the solution isn't called
  // complete if any of those gave up on a path.
  claim are_from_diagrams(graph, branches, result.estimates, result.is_complete)

  claim result.families.size == branches.size
  claim every family in result.families { family.diagram.is_well_formed() }
  claim if result.is_complete {
    every at, branch in branches { has_every_set(graph, branch, result.families[at]) }
  }

  sizes = branches.map(branch => logic.fewest_steps(graph, branch))
  by_size = positions(branches).sorted_by(at => sizes[at])

  var solving_exactly = Budget(steps.solving_exactly)
  var attempts = solve_exactly(graph, branches, by_size, edit solving_exactly)
  estimates = close_in(graph, branches, by_size, edit attempts, edit solving_exactly, steps)
  groups = rank_groups(graph, branches, attempts, estimates, steps.ranking_groups)

  is_complete = attempts.all(attempt => attempt.is_complete)
  Solution { families: attempts.map(attempt => attempt.family), estimates, is_complete, groups }
}

// Finds exact diagrams. Small branches go first, so that a large one can't use up the steps that
// they need.
fn solve_exactly(
  graph: Graph,
  branches: [Branch],
  by_size: [Size],
  edit budget: Budget,
) -> List<Attempt> {
  proved require every branch in branches { branch.gates.size > 0 }
  claim are_right(graph, branches, result)

  var attempts = List.filled(branches.size, Attempt())
  for at in by_size {
    invariant are_right(graph, branches, attempts)

    attempts[at].solve_exactly(graph, branches[at], edit budget) catch OutOfSteps(_) { break }
  }

  attempts
}

// Finishes what solving exactly left, as far as the steps allow. The probabilities come before the
// sets, so that no expansion can take the steps that they need. Of this stage's steps:
// - the branches that were starved of steps get up to three quarters
// - the inputs of hard or gates get half of the rest, and have their own steps for trying orders
// - expanding gets half of what's then left, unless solving exactly has as many to spare
// - estimating gets all that remain
fn close_in(
  graph: Graph,
  branches: [Branch],
  by_size: [Size],
  edit attempts: List<Attempt>,
  edit solving_exactly: Budget,
  steps: StageSteps,
) -> Estimates {
  proved require are_right(graph, branches, attempts)
  claim are_right(graph, branches, attempts) and are_from_attempts(branches, attempts, result)

  var closing_in = Budget(steps.closing_in)
  solve_the_starved(graph, branches, by_size, edit attempts, edit closing_in)

  trying_orders = Budget(steps.trying_orders.inputs)
  inputs = solve_inputs(graph, branches, attempts, trying_orders, edit closing_in)

  if solving_exactly.steps_left >= closing_in.steps_left / 2 {
    expand(graph, branches, by_size, edit attempts, edit solving_exactly)
  } else {
    var half = closing_in.lend(closing_in.steps_left / 2)
    expand(graph, branches, by_size, edit attempts, edit half)
    closing_in.take_back(half)
  }

  estimate(graph, branches, edit attempts, inputs, edit closing_in)
}

// A branch can look small and be hard, and then solving exactly never gets to easy ones that look
// larger. This gives each of those up to a third of the steps, and leaves a quarter for the rest of
// the stage. It gives up at a second hard branch, since each costs the bounds a third of theirs.
fn solve_the_starved(
  graph: Graph,
  branches: [Branch],
  by_size: [Size],
  edit attempts: List<Attempt>,
  edit budget: Budget,
) {
  proved require are_right(graph, branches, attempts)
  claim are_right(graph, branches, attempts)

  third = budget.steps_left / 3
  reserve = budget.steps_left / 4
  unsolved = by_size.filter(at => not attempts[at].diagram.is_exact())
  starved = unsolved.filter(at => attempts[at].exact_steps < third)
  var hard = unsolved.size - starved.size

  nearness = nearness_to_the_work(graph, branches, attempts)
  for at in starved.sorted_by(each => nearness[branches[each].head()]) {
    var share = budget.lend(min(third, budget.steps_left - reserve))
    attempts[at].solve_exactly(graph, branches[at], edit share) catch OutOfSteps(_) { hard += 1 }
    budget.take_back(share)
    if hard >= 2 { break }
  }
}

// A hard branch may be made of many smaller ones, which mustn't all be tried before an easy one
// beside it. For each head, this counts the branches, from the root's down to its own, that had
// most of the work of solving exactly under them.
fn nearness_to_the_work(graph: Graph, branches: [Branch], attempts: [Attempt]) -> List<Int> {
  var work = List.filled(graph.nodes.size, 0), nearness = List.filled(graph.nodes.size, 0)
  for at, branch in branches {
    work[branch.head()] = attempts[at].exact_steps + branch.leaves.sum(leaf => work[leaf])
  }

  for branch in reverse branches {
    head = branch.head()
    if 2 * work[head] > work[graph.root()] { nearness[head] += 1 }
    for leaf in branch.leaves { nearness[leaf] = nearness[head] }
  }

  nearness
}

// An input can be hard too, so this leaves half of the steps.
fn solve_inputs(
  graph: Graph,
  branches: [Branch],
  attempts: [Attempt],
  take trying_orders: Budget,
  edit budget: Budget,
) -> SolvedInputs {
  var inputs = SolvedInputs(trying_orders), half = budget.lend(budget.steps_left / 2)
  hard = positions(branches).filter(at => attempts[at].needs_inputs(graph, branches[at]))
  _ = half.share_among(hard, (at, edit share) => inputs.solve(graph, branches[at], edit share))
  budget.take_back(half)
  inputs
}

// Expands the exact diagrams into sets.
fn expand(
  graph: Graph,
  branches: [Branch],
  by_size: [Size],
  edit attempts: List<Attempt>,
  edit budget: Budget,
) {
  proved require are_right(graph, branches, attempts)
  claim are_right(graph, branches, attempts)

  for at in by_size {
    diagram = attempts[at].diagram
    if not diagram.is_exact() { continue }
    attempts[at].expand(graph, branches[at], diagram, edit budget) catch OutOfSteps(_) { break }
  }
}

// Estimates each branch's probability, from the lowest up. An unfinished one is first approximated,
// which needs its leaves' estimates. Each gets an equal share, and passes on what it doesn't use.
fn estimate(
  graph: Graph,
  branches: [Branch],
  edit attempts: List<Attempt>,
  inputs: SolvedInputs,
  edit budget: Budget,
) -> Estimates {
  proved require are_right(graph, branches, attempts)
  claim are_right(graph, branches, attempts) and are_from_attempts(branches, attempts, result)

  var estimates = Estimates(graph)
  var unfinished = attempts.count(attempt => not attempt.is_complete)
  for at, branch in branches {
    // A diagram is never changed once the estimates have taken it in.
    invariant are_right(graph, branches, attempts) and estimates.sources.size == at
    invariant every i, source in estimates.sources {
      source.0 == branches[i] and source.1 == attempts[i].diagram
    }

    if not attempts[at].is_complete {
      var share = budget.lend(budget.steps_left / unfinished)
      attempts[at].approximate(graph, branch, estimates.of_leaves(branch), edit share)
      budget.take_back(share)
      unfinished -= 1
    }

    estimates.add(branch, attempts[at].diagram)
    if attempts[at].needs_inputs(graph, branch) { inputs.narrow(graph, branch, edit estimates) }
  }

  estimates
}

fn rank_groups(
  graph: Graph,
  branches: [Branch],
  attempts: [Attempt],
  estimates: Estimates,
  steps: Size,
) -> GroupReductions {
  if graph.groups.is_empty() { return GroupReductions { bounds: [], is_complete: true } }
  estimates.group_reductions(graph, branches, attempts.map(attempt => attempt.diagram), steps)
}

fn positions(branches: [Branch]) -> List<Size> { List<Size>.filled_by(branches.size, at => at) }

// The most that's known so far about one branch.
data Attempt {
  diagram: Diagram,
  family: Family,
  is_complete: Bool,
  // What the last try at an exact diagram took, whether or not it finished.
  exact_steps: Int = 0,
}

fn Attempt.new() -> Attempt {
  Attempt {
    diagram: Diagram.always(unknown),
    family: Family { diagram: Diagram.always(no), smallest_missing: 1 },
    is_complete: false,
  }
}

// Whether the branch is headed by an or gate, and has no exact diagram.
fn Attempt.needs_inputs(self, graph: Graph, branch: Branch) -> Bool {
  graph.nodes[branch.head()].needed == 1 and not @diagram.is_exact()
}

fn Attempt.solve_exactly(edit self, graph: Graph, branch: Branch, edit budget: Budget) {
  proved require @is_right(graph, branch)
  claim @is_right(graph, branch)

  offered = budget.steps_left
  @exact_steps = offered  // This stands if the steps run out.
  @diagram = logic.diagram_of(graph, branch, Cutoff.exact(branch), edit budget)
  @is_complete = false
  @exact_steps = offered - budget.steps_left
}

fn Attempt.improve(edit self, graph: Graph, branch: Branch, cutoff: Cutoff, edit budget: Budget) {
  proved require @is_right(graph, branch)
  claim @is_right(graph, branch)

  diagram = logic.diagram_of(graph, branch, cutoff, edit budget)

  // An exact diagram is kept for its probabilities, even if it was too large to expand into sets.
  if not @diagram.is_exact() { @diagram = diagram }
  @expand(graph, branch, diagram, edit budget)
}

fn Attempt.expand(edit self, graph: Graph, branch: Branch, diagram: Diagram, edit budget: Budget) {
  proved require @is_right(graph, branch) and is_diagram_of(graph, branch, diagram)
  proved require @diagram.always_knows() or not diagram.always_knows()
  claim @is_right(graph, branch)

  @family = minimal.sets_of(diagram, edit budget)
  proof minimal.no_outage_is_lost(graph, branch, diagram, @family)
  @is_complete = diagram.is_exact()
}

// Works out ever rarer paths, until the steps run out or no path is left.
fn Attempt.approximate(
  edit self,
  graph: Graph,
  branch: Branch,
  leaves: [Bounds],
  edit budget: Budget,
) {
  proved require @is_right(graph, branch)
  claim @is_right(graph, branch)

  var cutoff = Cutoff(0, leaves)
  while not @is_complete {
    @improve(graph, branch, cutoff, edit budget) catch OutOfSteps(_) { return }
    cutoff.loosen()
  }
}

// The claims above are written in terms of these definitions.

spec fn are_from_diagrams(
  graph: Graph,
  branches: [Branch],
  estimates: Estimates,
  are_exact: Bool,
) -> Bool {
  estimates.sources.size == branches.size and every at, source in estimates.sources {
    (branch, diagram) = source
    branch == branches[at]
      and is_diagram_of(graph, branch, diagram)
      and if are_exact { diagram.always_knows() }
  }
}

spec fn are_from_attempts(branches: [Branch], attempts: [Attempt], estimates: Estimates) -> Bool {
  estimates.sources.size == branches.size and every at, source in estimates.sources {
    source.0 == branches[at] and source.1 == attempts[at].diagram
  }
}

spec fn Attempt.is_right(self, graph: Graph, branch: Branch) -> Bool {
  is_diagram_of(graph, branch, @diagram)
    and @family.diagram.is_well_formed()
    and if @is_complete {
      @diagram.always_knows() and has_every_set(graph, branch, @family)
    }
}

spec fn are_right(graph: Graph, branches: [Branch], attempts: [Attempt]) -> Bool {
  attempts.size == branches.size
    and every at, attempt in attempts { attempt.is_right(graph, branches[at]) }
}
