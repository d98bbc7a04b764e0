// Finds which of a branch's orders is cheap, by building its diagram in each with a few steps, and
// then with ever more.
import ../branches { Branch }
import ../budget { Budget, OutOfSteps }
import ../graph { Graph }
import ../logic { Cutoff, fewest_steps }
import ./candidates { Candidates, SplitOrder, has_a_choice }

// In the first round, each order gets this many times the branch's fewest steps. Each later round
// gives it `growth` times more. Most easy branches pass their first trial, and a hard one isn't
// worth more than the last.
const first_multiple = 8
const growth = 4
const rounds = 4

// Whether each branch would pass its first trial. One that doesn't leaves half of the steps.
pub fn are_plainly_easy(graph: Graph, branches: [Branch], edit budget: Budget) -> Bool {
  branches.all(branch => {
    steps = min(first_multiple * fewest_steps(graph, branch), budget.steps_left / 2)
    not has_a_choice(branch.gates) or is_solved_within(graph, branch, steps, edit budget)
  })
}

// Returns each branch in the order that wins its trials.
pub fn settle(graph: Graph, by_branch: [Candidates], edit budget: Budget) -> List<Branch> {
  var branches = by_branch.map(candidates => candidates.favorite())
  if not branches.any(branch => has_a_choice(branch.gates)) { return branches }

  // The small shares go first, and pass on what they don't use.
  shares = shares_of(graph, branches).sorted_by(share => share.weight)
  var weight_left = shares.sum(share => share.weight)
  for share in shares {
    steps = F64(budget.steps_left) * share.weight / weight_left
    var lent = budget.lend(steps.to_int_clamped(0, budget.steps_left))
    try_orders(graph, edit branches[share.branch], by_branch[share.branch].orders, edit lent)
    budget.take_back(lent)
    weight_left -= share.weight
  }

  branches
}

data Share { branch: Size, weight: F64 }

// Weighs the branches that have a choice. Two thirds of the weight is divided equally at each fork
// on the way down from the root, so that a hard branch can't starve an easy one beside it, however
// many smaller ones it's made of. The rest goes by size.
fn shares_of(graph: Graph, branches: [Branch]) -> List<Share> {
  var forks = List.filled(graph.nodes.size, 0), total_size = 0
  for branch in branches {
    forks[branch.head()] = branch.leaves.count(leaf => forks[leaf] > 0)
    if has_a_choice(branch.gates) {
      forks[branch.head()] += 1
      total_size += fewest_steps(graph, branch)
    }
  }

  var handed_down = List.filled(graph.nodes.size, 1.0), shares = List<Share>()
  for at, branch in reverse branches {
    if forks[branch.head()] == 0 { continue }
    by_forks = handed_down[branch.head()] / F64(forks[branch.head()])
    for leaf in branch.leaves { handed_down[leaf] = by_forks }
    if has_a_choice(branch.gates) {
      by_size = F64(fewest_steps(graph, branch)) / F64(total_size)
      shares.push(Share { branch: at, weight: 2.0 * by_forks + by_size })
    }
  }

  shares
}

// Takes the first order whose diagram gets finished. The favorite goes first in each round, and
// stays if none does, so it only ever gives way to a cheaper one.
fn try_orders(graph: Graph, edit branch: Branch, orders: [SplitOrder], edit budget: Budget) {
  if orders.size == 1 { return }

  fewest = fewest_steps(graph, branch)
  for round in 0..rounds {
    planned = first_multiple * growth.pow(round) * fewest

    // A round takes all that's left if that wouldn't pay for the next.
    affordable = budget.steps_left / orders.size
    steps = if growth * planned <= affordable { planned } else { affordable }
    if steps < fewest { break }
    for leaves in orders {
      branch.leaves = leaves
      if is_solved_within(graph, branch, steps, edit budget) { return }
    }
  }

  branch.leaves = orders[0]
}

fn is_solved_within(graph: Graph, branch: Branch, steps: Size, edit budget: Budget) -> Bool {
  var lent = budget.lend(steps), is_solved = true
  _ = logic.diagram_of(graph, branch, Cutoff.exact(branch), edit lent) catch OutOfSteps(_) {
    is_solved = false
  }

  budget.take_back(lent)
  is_solved
}
