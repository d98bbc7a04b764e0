// The orders that one branch is to be tried in.
import ../branches { Branch }
import ../graph { Graph }

// A branch's leaves, from the first that's split on to the last.
pub type SplitOrder = List<Size>

// The orders all differ. The first is the favorite, which is tried first, and is kept if none
// passes its trial.
pub type Candidates { pub readonly gates: List<Size>, pub readonly orders: List<SplitOrder> }

pub fn Candidates.new(take branch: Branch) -> Candidates {
  Candidates { gates: take branch.gates, orders: [take branch.leaves] }
}

pub fn Candidates.branch_in(self, take order: SplitOrder) -> Branch {
  Branch { gates: @gates, leaves: order }
}

pub fn Candidates.favorite(self) -> Branch { @branch_in(@orders[0]) }

// A lone gate costs the same in any order.
pub fn has_a_choice(gates: [Size]) -> Bool { gates.size > 1 }

// Adds an order to be tried last.
pub fn Candidates.add(edit self, take order: SplitOrder) { @orders.push_unique(order) }

// Makes the same branch in another order the favorite, unless it looks wider. That's only a guess,
// so whichever loses is still tried.
pub fn Candidates.prefer(edit self, take other: Branch, graph: Graph) {
  // A difference of one is too small to tell by.
  if width_of(graph, other.gates, other.leaves) <= width_of(graph, @gates, @orders[0]) + 1 {
    @gates = take other.gates
    @orders.retain(order => order != other.leaves)
    @orders.insert(0, take other.leaves)
  } else {
    @add(take other.leaves)
  }
}

// Roughly the most that a diagram has to remember at once. Between a gate and an input, that's the
// input if it has more users than the gate has inputs, and otherwise the gate's count so far.
fn width_of(graph: Graph, gates: [Size], order: SplitOrder) -> Int {
  var users = Map<Size, Int>(), decided_at = Map<Size, Size>()
  for level, leaf in order { decided_at[leaf] = level }
  for gate in gates {
    inputs = graph.nodes[gate].inputs
    for input in inputs { users.increment(input) }
    decided_at[gate] =
      inputs.map(input => decided_at[input]).max() else panic("a gate has an input")
  }

  // The levels over which each node is remembered.
  var spans = Map<Size, (Size, Size)>()
  for gate in gates {
    inputs = graph.nodes[gate].inputs
    for input in inputs {
      (from, to) = (decided_at[input], decided_at[gate])
      edit span =
        spans.get_or_insert(if users[input] >= inputs.size { input } else { gate }, (from, to))
      span = (min(span.0, from), max(span.1, to))
    }
  }

  var changes = List.filled(order.size, 0)
  for _, (from, to) in spans {
    changes[from] += 1
    changes[to] -= 1
  }

  var width = 0, widest = 0
  for change in changes {
    width += change
    widest = max(widest, width)
  }

  widest
}
