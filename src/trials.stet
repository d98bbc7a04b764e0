// Settles the order that each branch is split in, by trying a few. The same branch can be easy in
// one order and far too hard in another, and its shape doesn't reliably tell which.
import ./branches { Branch, separate }
import ./budget { Budget, OutOfSteps }
import ./graph { Graph }
import ./logic { Cutoff, fewest_steps }
import ./sequences { Sequence }
import ./stages { TrialSteps }

// The steps that each order gets in each round, as a multiple of the branch's fewest. Most easy
// branches pass their first trial, and a hard one isn't worth more than the last.
const rounds = [8, 32, 128, 512]

// Returns the branches that `separate` does, with the order of each one's leaves settled.
pub fn branches_of(graph: Graph, edit budget: Budget) -> List<Branch> {
  settle(graph, separate(graph), edit budget)
}

// The same, for a tree that's being analyzed. If parts are out of service, `whole` is its graph
// from before they were taken out.
pub fn branches_to_solve(graph: Graph, whole: Graph?, steps: TrialSteps) -> List<Branch> {
  var half = Budget(steps.tree), quarter = Budget(steps.parts_out)
  before = whole else return branches_of(graph, edit half)

  // The whole graph may be hard, so it's left alone if what remains is plainly easy.
  var branches = separate(graph)
  if are_plainly_easy(graph, branches, edit quarter) { return branches }

  // In the whole graph's order, no gate's diagram is larger for having parts out.
  sequence = sequences.carried_over(before, branches_of(before, edit half), graph)
  as_before = branches.map(each => Branch { gates: each.gates, leaves: sequence.leaves_of(each) })
  var unspent = Budget(half.steps_left + quarter.steps_left)
  if are_plainly_easy(graph, as_before, edit unspent) { return as_before }

  for at, branch in as_before {
    if has_a_choice(branch) { branches[at].prefer(branch, graph) }
  }

  settle(graph, branches, edit unspent)
}

// Whether each branch would pass its first trial. One that doesn't leaves half of the steps.
fn are_plainly_easy(graph: Graph, branches: [Branch], edit budget: Budget) -> Bool {
  branches.all(branch => {
    steps = min(rounds[0] * fewest_steps(graph, branch), budget.steps_left / 2)
    not has_a_choice(branch) or is_solved_within(graph, branch, steps, edit budget)
  })
}

fn settle(graph: Graph, take branches: List<Branch>, edit budget: Budget) -> List<Branch> {
  if not branches.any(has_a_choice) { return branches }
  written = sequences.as_written(graph)

  // The small shares go first, and pass on what they don't use.
  shares = shares_of(graph, branches).sorted_by(share => share.weight)
  var weight_left = shares.sum(share => share.weight)
  for share in shares {
    steps = F64(budget.steps_left) * share.weight / weight_left
    var lent = budget.lend(steps.to_int_clamped(0, budget.steps_left))
    try_orders(graph, edit branches[share.branch], written, edit lent)
    budget.take_back(lent)
    weight_left -= share.weight
  }

  branches
}

// A lone gate costs the same in any order.
fn has_a_choice(branch: Branch) -> Bool { branch.gates.size > 1 }

data Share { branch: Size, weight: F64 }

// Weighs the branches that have a choice. Two thirds of the weight is divided equally at each fork
// on the way down from the root, so that a hard branch can't starve an easy one beside it, however
// many smaller ones it's made of. The rest goes by size.
fn shares_of(graph: Graph, branches: [Branch]) -> List<Share> {
  var forks = List.filled(graph.nodes.size, 0), total_size = 0
  for branch in branches {
    forks[branch.head()] = branch.leaves.count(leaf => forks[leaf] > 0)
    if has_a_choice(branch) {
      forks[branch.head()] += 1
      total_size += fewest_steps(graph, branch)
    }
  }

  var handed_down = List.filled(graph.nodes.size, 1.0), shares = List<Share>()
  for at, branch in reverse branches {
    if forks[branch.head()] == 0 { continue }
    by_forks = handed_down[branch.head()] / F64(forks[branch.head()])
    for leaf in branch.leaves { handed_down[leaf] = by_forks }
    if has_a_choice(branch) {
      by_size = F64(fewest_steps(graph, branch)) / F64(total_size)
      shares.push(Share { branch: at, weight: 2.0 * by_forks + by_size })
    }
  }

  shares
}

// Takes the first order whose diagram gets finished. The branch's own goes first in each round, and
// stays if none does, so it only ever gives way to a cheaper one.
fn try_orders(graph: Graph, edit branch: Branch, written: [Sequence], edit budget: Budget) {
  var orders: List<List<Size>> = [branch.leaves]
  for leaves in replace(edit branch.other_orders, []) { orders.push_unique(leaves) }
  for sequence in written { orders.push_unique(sequence.leaves_of(branch)) }
  if orders.size == 1 { return }

  fewest = fewest_steps(graph, branch)
  for multiple in rounds {
    // A round takes all that's left if that wouldn't pay for the next.
    affordable = budget.steps_left / orders.size
    steps = if 4 * multiple * fewest <= affordable { multiple * fewest } else { affordable }
    if steps < fewest { break }
    for leaves in orders {
      branch.leaves = leaves
      if is_solved_within(graph, branch, steps, edit budget) { return }
    }
  }

  branch.leaves = orders[0]
}

fn is_solved_within(graph: Graph, branch: Branch, steps: Size, edit budget: Budget) -> Bool {
  var lent = budget.lend(steps), is_solved = true
  _ = logic.diagram_of(graph, branch, Cutoff.exact(branch), edit lent) catch OutOfSteps(_) {
    is_solved = false
  }

  budget.take_back(lent)
  is_solved
}
