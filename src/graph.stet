// Checks a tree, and turns its names into numbers.
import ./tree { Event, Gate, InvalidTree, Tree }

// A gate fails when at least `needed` of its inputs do, which covers all three kinds. An event is a
// node with no inputs.
pub data Node { needed: Size, inputs: List<Size> } where needed >= 1

// The first nodes are the events, in the tree's order. Each gate comes after its inputs. The last
// node is an extra gate that passes on the tree's top, so the root is a gate even if the top isn't.
pub type Graph { pub readonly events: List<Event>, pub readonly nodes: List<Node> }
  where events.size < nodes.size and every id, node in nodes {
    every input in node.inputs { input < id }
  }

pub fn Graph.root(self) -> Size { @nodes.size - 1 }

pub fn Graph.is_event(self, id: Size) -> Bool { id < @events.size }

pub fn Graph.new(tree: Tree) -> Graph fails InvalidTree {
  for event in tree.events {
    if not 0.0 <= event.probability <= 1.0 {
      fail InvalidTree { name: event.name, reason: :bad_probability }
    }
  }

  names = tree.events.map(event => event.name) + tree.gates.map(gate => gate.name)
  positions = positions_by_name(names)
  top = position_of(positions, tree.top)

  var written = List.filled(tree.events.size, Node { needed: 1, inputs: [] })
  for gate in tree.gates {
    inputs = gate.inputs.map(input => position_of(positions, input))
    written.push(Node { needed: failures_needed(gate), inputs })
  }

  order = inputs_first(written, names)
  var ids = List<Size>.filled(written.size, 0)
  for id, position in order { ids[position] = id }

  var nodes = order.map(position => {
    Node { needed: written[position].needed, inputs: written[position].inputs.map(at => ids[at]) }
  })

  nodes.push(Node { needed: 1, inputs: [ids[top]] })
  Graph { events: tree.events, nodes }
}

fn positions_by_name(names: [Text]) -> Map<Text, Size> {
  var positions = Map<Text, Size>()
  for position, name in names {
    if positions.has(name) { fail InvalidTree { name, reason: :defined_twice } }
    positions[name] = position
  }

  positions
}

fn position_of(positions: Map<Text, Size>, name: Str) -> Size {
  positions.get(name) else fail InvalidTree { name, reason: :undefined }
}

fn failures_needed(gate: Gate) -> Size {
  name = gate.name

  // An empty gate is an unfinished branch. To say that it never fails would hide a risk.
  if gate.inputs.is_empty() { fail InvalidTree { name, reason: :no_inputs } }

  match gate.kind {
    :all_of => gate.inputs.size
    :any_of => 1
    :at_least(votes) => {
      if not 1 <= votes <= gate.inputs.size { fail InvalidTree { name, reason: :bad_vote_count } }

      // A repeated input could mean one vote or two, and the answers differ.
      var voters = Set<Text>()
      for input in gate.inputs {
        if voters.has(input) { fail InvalidTree { name, reason: :repeated_voter(input) } }
        voters.add(input)
      }

      votes
    }
  }
}

// A step of a depth-first walk. Walks keep their own stacks, so that a tree may have any depth.
pub type Visit = enter(Size) | leave(Size)

type Progress = unseen | open | placed

// Orders the nodes' positions so that each comes after its inputs. The events stay where they are.
fn inputs_first(nodes: [Node], names: [Text]) -> List<Size> {
  var order = List<Size>(), progress = List.filled(nodes.size, Progress.unseen)
  var visits = List<Visit>()
  for at in reverse 0..nodes.size { visits.push(:enter(at)) }

  while visits.pop() is some(visit) {
    match visit {
      :enter(at) => match progress[at] {
        :unseen => {
          progress[at] = :open
          visits.push(:leave(at))
          for input in nodes[at].inputs { visits.push(:enter(input)) }
        }
        :open => fail InvalidTree { name: names[at], reason: :cycle }
        :placed => {}
      }
      :leave(at) => {
        progress[at] = :placed
        order.push(at)
      }
    }
  }

  order
}
