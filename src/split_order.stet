// Chooses the order that each branch is split in. The same branch can be easy in one order and far
// too hard in another, and its shape doesn't reliably tell which. So these are tried in turn, and
// the first that proves cheap is taken:
// 1. With parts out of service, the order that the whole tree gets.
// 2. Each gate's inputs cluster by cluster, where a cluster is some inputs that share a cause.
// 3. Each gate's lightest inputs first.
// 4. The inputs as they're written, stage by stage, forward and then backward.
// 5. The inputs just as they're written, forward and then backward.
//
// If the first or the second looks wider than the next in line, it's put off until after the third.
// The first isn't worked out at all if every branch is plainly easy without it.
import ./branches { Branch, find_heads }
import ./budget { Budget }
import ./graph { Graph }
import ./split_order/candidates { Candidates, has_a_choice }
import ./split_order/sequences
import ./split_order/trials { are_plainly_easy }
import ./split_order/walker { Walker }

// Returns the branches under the root, each after those that it uses. The last is the root's own.
// If parts are out of service, `whole` is the graph from before they were taken out, and the trials
// get `extra_steps` too.
pub fn choose(
  graph: Graph,
  edit budget: Budget,
  whole: Graph? = none,
  extra_steps: Size = 0,
) -> List<Branch> {
  var by_branch = first_guesses(graph)

  if whole is some(before) {
    // The whole graph may be hard, so it's left alone if what remains is plainly easy.
    var extra = Budget(extra_steps)
    guessed = by_branch.map(candidates => candidates.favorite())
    if are_plainly_easy(graph, guessed, edit extra) { return guessed }

    // In the whole graph's order, no gate's diagram is larger for having parts out.
    settled = try_with_written_orders(before, first_guesses(before), edit budget)
    as_before = sequences.carried_over(before, settled, graph, by_branch)
    budget.take_back(extra)
    if are_plainly_easy(graph, as_before, edit budget) { return as_before }
    for at, branch in as_before {
      if has_a_choice(branch.gates) { by_branch[at].prefer(branch, graph) }
    }
  }

  try_with_written_orders(graph, by_branch, edit budget)
}

fn try_with_written_orders(
  graph: Graph,
  take by_branch: List<Candidates>,
  edit budget: Budget,
) -> List<Branch> {
  sequences.add_written_orders(graph, edit by_branch)
  trials.settle(graph, by_branch, edit budget)
}

// The orders that each branch's own shape suggests. These take no steps to find.
pub fn first_guesses(graph: Graph) -> List<Candidates> {
  is_head = find_heads(graph)
  var walker = Walker(graph, is_head), by_branch = List<Candidates>()
  for head in 0..graph.nodes.size {
    if not is_head[head] { continue }
    (lightest_first, clustered) = walker.branch_at(head)
    var candidates = Candidates(lightest_first)

    // Clustering one gate's inputs can part leaves that other gates need together.
    if clustered is some(branch) { candidates.prefer(branch, graph) }
    by_branch.push(candidates)
  }

  by_branch
}
