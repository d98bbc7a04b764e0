// Finds the heads of a tree's self-contained branches, which the literature calls modules. Nothing
// under such a branch is used outside it, so it can be solved alone, and then stands in the branch
// above as if it were one independent event.
import ./graph { Graph }
import ./numbering { Visit }

pub data Branch {
  // Each gate comes after its inputs, so the last is the branch's head.
  gates: List<Size>,
  // The events and the heads of smaller branches that those gates use, in the order to split on.
  leaves: List<Size>,
}

pub fn Branch.head(self) -> Size { @gates[@gates.size - 1] }

// Says where each of the branch's leaves and gates belongs among a gate's inputs, as a level.
//
// That's its first leaf's level, which keeps the users of a cause together, and so keeps diagrams
// small along the way. But n inputs that all begin with one cause can take n² steps to combine. So
// an input that begins with a widely shared cause goes by its least shared leaf instead.
pub fn Branch.places(self, graph: Graph) -> Map<Size, Size> {
  paths = @paths_to_leaves(graph)
  many = F64(@leaves.size).sqrt()

  var under = Map<Size, Landmarks>()
  for level, leaf in @leaves {
    under[leaf] = Landmarks { first: level, least_shared: level }
  }

  for gate in @gates {
    inputs = graph.nodes[gate].inputs
    var found = under[inputs[0]]
    for input in inputs[1..] {
      Landmarks { first, least_shared } = under[input]
      found.first = min(found.first, first)
      if (paths[least_shared], least_shared) < (paths[found.least_shared], found.least_shared) {
        found.least_shared = least_shared
      }
    }

    under[gate] = found
  }

  Map.of_pairs(under.map((node, found) => {
    (node, if paths[found.first] > many { found.least_shared } else { found.first })
  }))
}

// The levels of two of the leaves under a node.
data Landmarks { first: Size, least_shared: Size }

// Counts the paths from the head to each leaf. Sharing can make that too many for an Int.
fn Branch.paths_to_leaves(self, graph: Graph) -> List<F64> {
  var counts = Map.of_pairs([(@head(), 1.0)])
  for gate in reverse @gates {
    count = counts[gate]
    for input in graph.nodes[gate].inputs { counts.get_or_insert(input, 0.0) += count }
  }

  @leaves.map(leaf => counts[leaf])
}

// When a depth-first walk first came to a node, finished with its inputs, and last came to it.
data Times { first: Int, finished: Int, last: Int }

// Says which nodes head a branch. The root always does, and a gate that isn't under it never does.
//
// This is Dutuit and Rauzy's test: a gate is self-contained if the walk only ever came to the nodes
// below it between its first coming to the gate and its finishing with it.
pub fn find_heads(graph: Graph) -> List<Bool> {
  var is_head = List.filled(graph.nodes.size, false)

  // These cover a node and all that's below it.
  var earliest = List.filled(graph.nodes.size, 0), latest = List.filled(graph.nodes.size, 0)
  for id, visited in walk_times(graph) {
    times = visited else continue
    inputs = graph.nodes[id].inputs
    is_head[id] = not graph.is_event(id)
      and inputs.all(input => times.first < earliest[input] and latest[input] < times.finished)

    earliest[id] = times.first
    latest[id] = times.last
    for input in inputs {
      earliest[id] = min(earliest[id], earliest[input])
      latest[id] = max(latest[id], latest[input])
    }
  }

  is_head
}

// A node that isn't under the root has no times.
fn walk_times(graph: Graph) -> List<Times?> {
  var all_times = List<Times?>.filled(graph.nodes.size, none), now = 0
  var visits: List<Visit> = [:enter(graph.root())]
  while visits.pop() is some(visit) {
    now += 1
    match visit {
      :enter(id) => if edit all_times[id] is some(times) {
        times.last = now
      } else {
        all_times[id] = Times { first: now, finished: now, last: now }
        visits.push(:leave(id))
        for input in graph.nodes[id].inputs { visits.push(:enter(input)) }
      }
      :leave(id) => if edit all_times[id] is some(times) { times.finished = now }
    }
  }

  all_times
}
