// The orders that come from looking at a whole tree, and not at one branch. Each puts all of the
// tree's events in a sequence, and sorts every branch's leaves by that.
import ../branches { Branch }
import ../graph { Graph }
import ./candidates { Candidates, SplitOrder, has_a_choice }

// Where each node comes. A gate is where the first event under it is.
type Sequence { positions: List<Int> }

// This is given the events' positions.
fn Sequence.new(graph: Graph, take positions: List<Int>) -> Sequence {
  for gate in graph.nodes[graph.events.size..] {
    first = gate.inputs.min_by(input => positions[input]) else panic("a gate has an input")
    positions.push(positions[first])
  }

  Sequence { positions }
}

fn Sequence.order_for(self, candidates: Candidates) -> SplitOrder {
  candidates.orders[0].sorted_by(leaf => @positions[leaf])
}

// Returns `rest`'s branches in the order that `whole`'s have. It has only some of `whole`'s events.
pub fn carried_over(
  whole: Graph,
  settled: [Branch],
  rest: Graph,
  by_branch: [Candidates],
) -> List<Branch> {
  sequence = sequence_of(whole, settled, rest)
  by_branch.map(candidates => candidates.branch_in(sequence.order_for(candidates)))
}

fn sequence_of(whole: Graph, branches: [Branch], rest: Graph) -> Sequence {
  var counts = List.filled(whole.nodes.size, 1)
  for branch in branches {
    counts[branch.head()] = branch.leaves.sum(leaf => counts[leaf])
  }

  // The events under a smaller branch go in its head's place.
  var positions = List.filled(whole.nodes.size, 0)
  for branch in reverse branches {
    var next = positions[branch.head()]
    for leaf in branch.leaves {
      positions[leaf] = next
      next += counts[leaf]
    }
  }

  var by_name = Map<Text, Int>()
  for id, event in whole.events { by_name[event.name] = positions[id] }
  Sequence(rest, rest.events.map(event => by_name[event.name]))
}

// Each of these takes a gate's inputs as they're written, from the first or from the last. That
// keeps a plant's racks or stages together, whatever their sizes.
pub fn add_written_orders(graph: Graph, edit by_branch: List<Candidates>) {
  if not by_branch.any(candidates => has_a_choice(candidates.gates)) { return }

  forward = Walk(graph, gate => Direction.forward.inputs(graph, gate))
  backward = Walk(graph, gate => Direction.backward.inputs(graph, gate))
  walks = [
    stage_by_stage(graph, :forward, opposite: backward),
    stage_by_stage(graph, :backward, opposite: forward),
    forward,
    backward,
  ]

  for walk in walks {
    sequence = walk.sequence(graph)
    for edit candidates in by_branch {
      if has_a_choice(candidates.gates) { candidates.add(sequence.order_for(candidates)) }
    }
  }
}

// Where each stage is under the next, a plain walk goes all the way down before it has finished the
// first. This one finishes each stage on the way:
// - It enters a shared gate from its last user, which is the first for the opposite walk.
// - It leaves an input until last if that leads to over two thirds of the gate's nodes. At just a
//   half, the two halves of a line would change places for the smallest difference.
// An event is taken at its first use, so that a supply comes before the stages that it feeds.
fn stage_by_stage(graph: Graph, direction: Direction, opposite: Walk) -> Walk {
  var sizes = List.filled(graph.nodes.size, 1)
  for node in reverse opposite.nodes {
    if opposite.reached_from[node] is some(gate) { sizes[gate] += sizes[node] }
  }

  Walk(graph, gate => {
    var inputs = direction.inputs(graph, gate)
    inputs.retain(input => graph.is_event(input) or opposite.reached_from[input] == gate)
    inputs.sort_by(input => 3 * sizes[input] > 2 * sizes[gate])
    inputs
  })
}

type Direction = forward | backward

fn Direction.inputs(self, graph: Graph, gate: Size) -> List<Size> {
  match self {
    :forward => graph.nodes[gate].inputs
    :backward => graph.nodes[gate].inputs.reversed()
  }
}

// The nodes in the order that a depth-first walk from the root came to them, and the gate that it
// first came to each from.
data Walk { nodes: List<Size>, reached_from: List<Size?> }

// `next` gives the nodes to go on to from a gate.
fn Walk.new(graph: Graph, next: fn(Size) -> List<Size>) -> Walk {
  var nodes = List<Size>(), reached_from = List<Size?>.filled(graph.nodes.size, none)
  var pending: List<(Size, Size?)> = [(graph.root(), none)]
  while pending.pop() is some((node, from)) {
    if reached_from[node] is not none { continue }
    reached_from[node] = from
    nodes.push(node)
    for input in reverse next(node) { pending.push((input, node)) }
  }

  Walk { nodes, reached_from }
}

fn Walk.sequence(self, graph: Graph) -> Sequence {
  var positions = List.filled(graph.events.size, 0)
  for position, node in @nodes {
    if graph.is_event(node) { positions[node] = position }
  }

  Sequence(graph, positions)
}
