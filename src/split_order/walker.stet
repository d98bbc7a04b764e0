// Finds a branch's gates and leaves, by walking down from its head. A depth-first order keeps
// related leaves together, which keeps decision diagrams small.
import ../branches { Branch }
import ../graph { Graph }
import ./clusters { Link, in_clusters }

pub type Walker {
  graph: read Graph,
  is_head: [Bool],
  weights: List<F64>,
  // When each node was last visited, by a clock that runs on from one walk to the next.
  visited_at: List<Int>,
  now: Int = 0,
}

pub fn Walker.new(graph: Graph, is_head: [Bool]) -> Walker {
  Walker {
    graph,
    is_head,
    weights: leaf_counts(graph),
    visited_at: List.filled(graph.nodes.size, 0),
  }
}

// A gate that a walk has entered, with its inputs in the order that they're taken.
data Entered {
  gate: Size,
  inputs: List<Size>,
  entered_at: Int,
  // When the walk came to each input so far.
  starts: List<Int> = [],
  links: List<Link> = [],
}

// Returns the branch with each gate's lightest inputs first. That walk shows what the inputs share.
// If it left any out of their clusters, this also returns the branch taken cluster by cluster.
pub fn Walker.branch_at(edit self, head: Size) -> (Branch, Branch?) {
  (lightest_first, linked) = @walk(head, Map())
  var orders = Map<Size, List<Size>>()
  for entered in linked {
    positions = in_clusters(entered.inputs.size, entered.links)
    if not positions.is_sorted() {
      orders[entered.gate] = positions.map(at => entered.inputs[at])
    }
  }

  if orders.is_empty() { return (lightest_first, none) }
  (clustered, _) = @walk(head, orders)
  (lightest_first, clustered)
}

// `orders` has the inputs of the gates that are to be taken in an order of their own. This also
// returns the gates whose inputs share something, if they have enough to be out of their clusters.
fn Walker.walk(edit self, head: Size, orders: Map<Size, List<Size>>) -> (Branch, List<Entered>) {
  since = @now
  var branch = Branch { gates: [], leaves: [] }, linked = List<Entered>()
  var path: List<Entered> = [@enter(head, orders)]
  while not path.is_empty() {
    edit current = path[path.size - 1]
    input = current.inputs.get(current.starts.size) else {
      done = path.remove(path.size - 1)
      branch.gates.push(done.gate)
      if done.inputs.size > 2 and not done.links.is_empty() { linked.push(done) }
      continue
    }

    @now += 1
    current.starts.push(@now)
    before = replace(edit @visited_at[input], @now)
    if before > since {
      link_users(edit path, input, before)
    } else if @graph.is_event(input) or @is_head[input] {
      branch.leaves.push(input)
    } else {
      path.push(@enter(input, orders))
    }
  }

  (branch, linked)
}

// A gate's lighter inputs go first, since it's cheap to add to a diagram's top and costly to add to
// its end.
fn Walker.enter(self, gate: Size, orders: Map<Size, List<Size>>) -> Entered {
  inputs = orders.get(gate) else @graph.nodes[gate].inputs.sorted_by(input => @weights[input])
  Entered { gate, inputs, entered_at: @now }
}

// The walk has come to `cause` again. The last gate that's above both visits had them under two of
// its inputs, so those share it.
fn link_users(edit path: List<Entered>, cause: Size, before: Int) {
  edit above = path[path.partition_point(entered => entered.entered_at < before) - 1]
  above.links.push(Link {
    input: above.starts.partition_point(start => start <= before) - 1,
    cause,
  })

  above.links.push(Link { input: above.starts.size - 1, cause })
}

// Counts the events under each node, once for each path. Sharing can make that too many for an Int.
fn leaf_counts(graph: Graph) -> List<F64> {
  var counts = List.filled(graph.events.size, 1.0)
  for gate in graph.nodes[graph.events.size..] {
    counts.push(gate.inputs.sum(input => counts[input]))
  }

  counts
}
