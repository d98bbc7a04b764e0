// Puts a gate's inputs in clusters, each of which is held together by the causes that its inputs
// share. A diagram has to remember a shared cause from its first user to its last, and each that it
// remembers can double the work.

// A gate's input, by its position, uses a node that another of its inputs does.
pub data Link { input: Size, cause: Size }

// Splitting in halves never goes this deep. It stops a large tangle from being searched again for
// each of the many small clusters that may hang from it.
const max_rounds = 40

// Returns the positions of the inputs, cluster by cluster. Inputs that all hold together are split
// at the one shared cause that divides them best, if any does, and each cluster is then split in
// turn.
pub fn in_clusters(count: Size, links: [Link]) -> List<Size> {
  var sharing = Sharing(count, links), ordered = List<Size>()
  var pending: List<(List<Size>, Int)> = [(List<Size>.filled_by(count, at => at), 0)]
  while pending.pop() is some((inputs, round)) {
    if inputs.size <= 2 or round == max_rounds {
      ordered.extend(inputs)
      continue
    }

    Division { clusters, best_cut } = sharing.divide(inputs)
    if clusters.size > 1 {
      for cluster in reverse clusters { pending.push((cluster, round + 1)) }
    } else if best_cut is some(cause) {
      sharing.is_cut[cause] = true
      pending.push((inputs, round + 1))
    } else {
      ordered.extend(inputs)
    }
  }

  ordered
}

// An undirected graph, whose vertices are the inputs and then the causes.
type Sharing {
  input_count: Size,
  neighbors: List<List<Size>>,
  // The causes that no longer hold their users together.
  is_cut: List<Bool>,
  // When each vertex was last reached, by a clock that runs on from one search to the next.
  reached_at: List<Int>,
  now: Int = 0,
}

fn Sharing.new(input_count: Size, links: [Link]) -> Sharing {
  var neighbors = List.filled(input_count, List<Size>()), vertices = Map<Size, Size>()
  for link in links {
    vertex = vertices.get_or_insert(link.cause, neighbors.size)
    if vertex == neighbors.size { neighbors.push([]) }
    neighbors[vertex].push(link.input)
    neighbors[link.input].push(vertex)
  }

  size = neighbors.size
  Sharing {
    input_count,
    neighbors,
    is_cut: List.filled(size, false),
    reached_at: List.filled(size, 0),
  }
}

// If there's only one cluster, `best_cut` is the cause whose removal leaves the smallest largest
// one.
data Division { clusters: List<List<Size>>, best_cut: Size? }

// A vertex on the search's path. The counts are of the inputs that were reached through it.
data Stop {
  vertex: Size,
  next_neighbor: Size = 0,
  // The earliest time of a vertex that's next to this one, or to one that was reached through it.
  earliest: Int,
  inputs: Int = 0,
  // Those that only this vertex connects to the rest, and the largest cluster of them.
  hanging: Int = 0,
  largest_hanging: Int = 0,
}

// Each cluster keeps its order, and they go by their last inputs. So an order that's already
// cluster by cluster stays as it is, and the last input stays last.
fn Sharing.divide(edit self, inputs: [Size]) -> Division {
  since = @now
  var clusters = List<List<Size>>(), best_cut: Size? = none
  for input in reverse inputs {
    if @reached_at[input] > since { continue }
    (cluster, cut) = @search(input, since, inputs.size)
    clusters.push(cluster.sorted())
    best_cut = cut
  }

  Division { clusters: clusters.reversed(), best_cut }
}

// Returns the inputs that are connected to `start`, and the best cut if there are `count` of them.
// This is Hopcroft and Tarjan's search for cut vertices.
fn Sharing.search(edit self, start: Size, since: Int, count: Size) -> (List<Size>, Size?) {
  var cluster: List<Size> = [start], path: List<Stop> = [@reach(start)]
  var best_cut: Size? = none, best_largest: Int = count
  while path.pop() is some(stop) {
    if @neighbors[stop.vertex].get(stop.next_neighbor) is some(neighbor) {
      is_new = @reached_at[neighbor] <= since
      earliest = if is_new { stop.earliest } else { min(stop.earliest, @reached_at[neighbor]) }
      path.push(Stop { ..stop, next_neighbor: stop.next_neighbor + 1, earliest })
      if is_new and not @is_cut[neighbor] {
        path.push(@reach(neighbor))
        if neighbor < @input_count { cluster.push(neighbor) }
      }

      continue
    }

    largest = max(stop.largest_hanging, count - stop.hanging)
    if stop.vertex >= @input_count and largest < best_largest {
      (best_cut, best_largest) = (stop.vertex, largest)
    }

    if path.is_empty() { break }
    edit parent = path[path.size - 1]
    parent.inputs += stop.inputs
    parent.earliest = min(parent.earliest, stop.earliest)
    if stop.earliest >= @reached_at[parent.vertex] {
      parent.hanging += stop.inputs
      parent.largest_hanging = max(parent.largest_hanging, stop.inputs)
    }
  }

  (cluster, best_cut)
}

fn Sharing.reach(edit self, vertex: Size) -> Stop {
  @now += 1
  @reached_at[vertex] = @now
  Stop { vertex, earliest: @now, inputs: if vertex < @input_count { 1 } else { 0 } }
}
