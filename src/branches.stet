// Separates out a tree's self-contained branches, which the literature calls modules. Nothing under
// such a branch is used outside it, so it can be solved alone, and then stands in the branch above
// as if it were one independent event.
import ./graph { Graph }
import ./clusters { Link, in_clusters }
import ./numbering { Visit }

pub data Branch {
  // Each gate comes after its inputs, so the last is the branch's head.
  gates: List<Size>,
  // The events and the heads of smaller branches that those gates use, in the order to split on.
  leaves: List<Size>,
  // Other orders of those leaves, which are yet to be tried.
  other_orders: List<List<Size>> = [],
}

pub fn Branch.head(self) -> Size { @gates[@gates.size - 1] }

// Says where each of the branch's leaves and gates belongs among a gate's inputs, as a level.
//
// That's its first leaf's level, which keeps the users of a cause together, and so keeps diagrams
// small along the way. But n inputs that all begin with one cause can take n² steps to combine. So
// an input that begins with a widely shared cause goes by its least shared leaf instead.
pub fn Branch.places(self, graph: Graph) -> Map<Size, Size> {
  paths = @paths_to_leaves(graph)
  many = F64(@leaves.size).sqrt()

  var under = Map<Size, Landmarks>()
  for level, leaf in @leaves {
    under[leaf] = Landmarks { first: level, least_shared: level }
  }

  for gate in @gates {
    inputs = graph.nodes[gate].inputs
    var found = under[inputs[0]]
    for input in inputs[1..] {
      Landmarks { first, least_shared } = under[input]
      found.first = min(found.first, first)
      if (paths[least_shared], least_shared) < (paths[found.least_shared], found.least_shared) {
        found.least_shared = least_shared
      }
    }

    under[gate] = found
  }

  Map.of_pairs(under.map((node, found) => {
    (node, if paths[found.first] > many { found.least_shared } else { found.first })
  }))
}

// The levels of two of the leaves under a node.
data Landmarks { first: Size, least_shared: Size }

// Counts the paths from the head to each leaf. Sharing can make that too many for an Int.
fn Branch.paths_to_leaves(self, graph: Graph) -> List<F64> {
  var counts = Map.of_pairs([(@head(), 1.0)])
  for gate in reverse @gates {
    count = counts[gate]
    for input in graph.nodes[gate].inputs { counts.get_or_insert(input, 0.0) += count }
  }

  @leaves.map(leaf => counts[leaf])
}

// Changes to the same branch in another order, unless that looks wider. It's only a guess, so the
// order that loses is kept to be tried.
pub fn Branch.prefer(edit self, take other: Branch, graph: Graph) {
  // A difference of one is too small to tell by.
  if other.width(graph) <= @width(graph) + 1 { swap(edit self, edit other) }
  @other_orders.push(other.leaves)
  @other_orders.append(other.other_orders)
}

// Roughly the most that a diagram has to remember at once. Between a gate and an input, that's the
// input if it has more users than the gate has inputs, and otherwise the gate's count so far.
fn Branch.width(self, graph: Graph) -> Int {
  var users = Map<Size, Int>(), decided_at = Map<Size, Size>()
  for level, leaf in @leaves { decided_at[leaf] = level }
  for gate in @gates {
    inputs = graph.nodes[gate].inputs
    for input in inputs { users.increment(input) }
    decided_at[gate] =
      inputs.map(input => decided_at[input]).max() else panic("a gate has an input")
  }

  // The levels over which each node is remembered.
  var spans = Map<Size, (Size, Size)>()
  for gate in @gates {
    inputs = graph.nodes[gate].inputs
    for input in inputs {
      (from, to) = (decided_at[input], decided_at[gate])
      edit span =
        spans.get_or_insert(if users[input] >= inputs.size { input } else { gate }, (from, to))
      span = (min(span.0, from), max(span.1, to))
    }
  }

  var changes = List.filled(@leaves.size, 0)
  for _, (from, to) in spans {
    changes[from] += 1
    changes[to] -= 1
  }

  var width = 0, widest = 0
  for change in changes {
    width += change
    widest = max(widest, width)
  }

  widest
}

// Returns the branches under the root, each after those that it uses. The last is the root's own.
pub fn separate(graph: Graph) -> List<Branch> {
  var walker = Walker {
    graph,
    is_head: find_heads(graph),
    weights: leaf_counts(graph),
    visited_at: List.filled(graph.nodes.size, 0),
  }

  var branches = List<Branch>()
  for head in 0..graph.nodes.size {
    if walker.is_head[head] { branches.push(walker.branch_at(head)) }
  }

  branches
}

// Finds a branch's gates and leaves. A depth-first order keeps related leaves together, which keeps
// decision diagrams small.
type Walker {
  graph: read Graph,
  is_head: List<Bool>,
  weights: List<F64>,
  // When each node was last visited, by a clock that runs on from one walk to the next.
  visited_at: List<Int>,
  now: Int = 0,
}

// A gate that a walk has entered, with its inputs in the order that they're taken.
data Entered {
  gate: Size,
  inputs: List<Size>,
  entered_at: Int,
  // When the walk came to each input so far.
  starts: List<Int> = [],
  links: List<Link> = [],
}

// The first walk shows what each gate's inputs share, and a second takes them cluster by cluster.
fn Walker.branch_at(edit self, head: Size) -> Branch {
  (lightest_first, linked) = @walk(head, Map())
  var orders = Map<Size, List<Size>>()
  for entered in linked {
    positions = in_clusters(entered.inputs.size, entered.links)
    if not positions.is_sorted() {
      orders[entered.gate] = positions.map(at => entered.inputs[at])
    }
  }

  if orders.is_empty() { return lightest_first }
  (clustered, _) = @walk(head, orders)

  // Clustering one gate's inputs can part leaves that other gates need together.
  var branch = lightest_first
  branch.prefer(clustered, @graph)
  branch
}

// `orders` has the inputs of the gates that are to be taken in an order of their own. This also
// returns the gates whose inputs share something, if they have enough to be out of their clusters.
fn Walker.walk(edit self, head: Size, orders: Map<Size, List<Size>>) -> (Branch, List<Entered>) {
  since = @now
  var branch = Branch { gates: [], leaves: [] }, linked = List<Entered>()
  var path: List<Entered> = [@enter(head, orders)]
  while not path.is_empty() {
    edit current = path[path.size - 1]
    input = current.inputs.get(current.starts.size) else {
      done = path.remove(path.size - 1)
      branch.gates.push(done.gate)
      if done.inputs.size > 2 and not done.links.is_empty() { linked.push(done) }
      continue
    }

    @now += 1
    current.starts.push(@now)
    before = replace(edit @visited_at[input], @now)
    if before > since {
      link_users(edit path, input, before)
    } else if @graph.is_event(input) or @is_head[input] {
      branch.leaves.push(input)
    } else {
      path.push(@enter(input, orders))
    }
  }

  (branch, linked)
}

// A gate's lighter inputs go first, since it's cheap to add to a diagram's top and costly to add to
// its end.
fn Walker.enter(self, gate: Size, orders: Map<Size, List<Size>>) -> Entered {
  inputs = orders.get(gate) else @graph.nodes[gate].inputs.sorted_by(input => @weights[input])
  Entered { gate, inputs, entered_at: @now }
}

// The walk has come to `cause` again. The last gate that's above both visits had them under two of
// its inputs, so those share it.
fn link_users(edit path: List<Entered>, cause: Size, before: Int) {
  edit above = path[path.partition_point(entered => entered.entered_at < before) - 1]
  above.links.push(Link {
    input: above.starts.partition_point(start => start <= before) - 1,
    cause,
  })

  above.links.push(Link { input: above.starts.size - 1, cause })
}

// Counts the events under each node, once for each path. Sharing can make that too many for an Int.
fn leaf_counts(graph: Graph) -> List<F64> {
  var counts = List.filled(graph.events.size, 1.0)
  for gate in graph.nodes[graph.events.size..] {
    counts.push(gate.inputs.sum(input => counts[input]))
  }

  counts
}

// When a depth-first walk first came to a node, finished with its inputs, and last came to it.
data Times { first: Int, finished: Int, last: Int }

// Dutuit and Rauzy's test: a gate is self-contained if the walk only ever came to the nodes below
// it between its first coming to the gate and its finishing with it.
fn find_heads(graph: Graph) -> List<Bool> {
  var is_head = List.filled(graph.nodes.size, false)

  // These cover a node and all that's below it.
  var earliest = List.filled(graph.nodes.size, 0), latest = List.filled(graph.nodes.size, 0)
  for id, visited in walk_times(graph) {
    times = visited else continue
    inputs = graph.nodes[id].inputs
    is_head[id] = not graph.is_event(id)
      and inputs.all(input => times.first < earliest[input] and latest[input] < times.finished)

    earliest[id] = times.first
    latest[id] = times.last
    for input in inputs {
      earliest[id] = min(earliest[id], earliest[input])
      latest[id] = max(latest[id], latest[input])
    }
  }

  is_head
}

// A node that isn't under the root has no times.
fn walk_times(graph: Graph) -> List<Times?> {
  var all_times = List<Times?>.filled(graph.nodes.size, none), now = 0
  var visits: List<Visit> = [:enter(graph.root())]
  while visits.pop() is some(visit) {
    now += 1
    match visit {
      :enter(id) => if edit all_times[id] is some(times) {
        times.last = now
      } else {
        all_times[id] = Times { first: now, finished: now, last: now }
        visits.push(:leave(id))
        for input in graph.nodes[id].inputs { visits.push(:enter(input)) }
      }
      :leave(id) => if edit all_times[id] is some(times) { times.finished = now }
    }
  }

  all_times
}
