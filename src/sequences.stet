// Orders of all of a graph's events, each of which gives an order to split its branches in.
import ./branches { Branch }
import ./graph { Graph }

// Where each node comes. A gate is where the first event under it is.
pub type Sequence { positions: List<Int> }

// This is given the events' positions.
fn Sequence.new(graph: Graph, take positions: List<Int>) -> Sequence {
  for gate in graph.nodes[graph.events.size..] {
    first = gate.inputs.min_by(input => positions[input]) else panic("a gate has an input")
    positions.push(positions[first])
  }

  Sequence { positions }
}

pub fn Sequence.leaves_of(self, branch: Branch) -> List<Size> {
  branch.leaves.sorted_by(leaf => @positions[leaf])
}

// Keeps the order of `whole`'s branches for `rest`, which has only some of its events.
pub fn carried_over(whole: Graph, branches: [Branch], rest: Graph) -> Sequence {
  var counts = List.filled(whole.nodes.size, 1)
  for branch in branches {
    counts[branch.head()] = branch.leaves.sum(leaf => counts[leaf])
  }

  // The events under a smaller branch go in its head's place.
  var positions = List.filled(whole.nodes.size, 0)
  for branch in reverse branches {
    var next = positions[branch.head()]
    for leaf in branch.leaves {
      positions[leaf] = next
      next += counts[leaf]
    }
  }

  var by_name = Map<Text, Int>()
  for id, event in whole.events { by_name[event.name] = positions[id] }
  Sequence(rest, rest.events.map(event => by_name[event.name]))
}

// Takes each gate's inputs as they're written, from the first or from the last. That keeps a
// plant's racks or stages together, whatever their sizes.
pub fn as_written(graph: Graph) -> List<Sequence> {
  Direction.all.map(direction => Walk(graph, gate => direction.inputs(graph, gate)).sequence(graph))
}

type Direction = forward | backward

fn Direction.inputs(self, graph: Graph, gate: Size) -> List<Size> {
  match self {
    :forward => graph.nodes[gate].inputs
    :backward => graph.nodes[gate].inputs.reversed()
  }
}

// The nodes in the order that a depth-first walk from the root first came to them.
data Walk { nodes: List<Size> }

// `next` gives the nodes to go on to from a gate.
fn Walk.new(graph: Graph, next: fn(Size) -> List<Size>) -> Walk {
  var nodes = List<Size>(), is_reached = List.filled(graph.nodes.size, false)
  var pending: List<Size> = [graph.root()]
  while pending.pop() is some(node) {
    if replace(edit is_reached[node], true) { continue }
    nodes.push(node)
    for input in reverse next(node) { pending.push(input) }
  }

  Walk { nodes }
}

fn Walk.sequence(self, graph: Graph) -> Sequence {
  var positions = List.filled(graph.events.size, 0)
  for position, node in @nodes {
    if graph.is_event(node) { positions[node] = position }
  }

  Sequence(graph, positions)
}
