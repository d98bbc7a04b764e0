// Checks a tree, and turns its names into numbers.
part members, out_of_service, proofs/graph, proofs/members, proofs/out_of_service

import ./common_cause { JointFailure, are_joints, joint_failures, makes_sense, share }
import ./meaning
import ./numbering as ordering { Numbering, inputs_first }
import ./translation
import ./tree { Event, Gate, Group, InvalidTree, Reason, Tree }
import ./validity {
  Chain, all_names_in, are_basic_events, gate_has_fault, group_has_fault, has_basic_fault,
  has_fault, has_fault_in_groups, has_input, has_no_basic_fault, has_no_fault_in_groups,
  is_caused_by, is_valid, is_wrongly_out, links, members_have_fault, names_in,
}
import ./written { causes_top, failures_left, has_failed, joints_in, joints_of }

// A gate fails when at least `needed` of its inputs do, which covers all three kinds. An event is a
// node with no inputs.
pub data Node { needed: Size, inputs: List<Size> } where needed >= 1

// The first nodes are the events, in the tree's order, and then its groups' joint failures. Each
// gate comes after its inputs. The last node is an extra gate that passes on the tree's top, so the
// root is a gate even if the top isn't.
pub type Graph {
  pub readonly events: List<Event>,
  pub readonly nodes: List<Node>,
  // The ids of each group's joint failures.
  pub readonly groups: List<List<Size>> = [],
  // The name of each node but the root, until the groups are added.
  pub readonly names: ProofOnly<List<Text>>,
}
  where events.size < nodes.size and every id, node in nodes {
    every input in node.inputs { input < id }
  }
  claim every event in @events { 0.0 <= event.probability <= 1.0 }

pub fn Graph.root(self) -> Size { @nodes.size - 1 }

pub fn Graph.is_event(self, id: Size) -> Bool { id < @events.size }

pub fn Graph.new(tree: Tree) -> Graph fails InvalidTree {
  claim if fails refusal { has_fault(tree, refusal.name, refusal.reason) }
  claim if succeeds { is_valid(tree) and result.describes(tree, []) }
  claim terminates
  claim never panics

  graph = without_groups(tree)
  if not tree.groups.is_empty() { return graph.with_groups(tree) }
  proof translation.the_gates_are_enough(graph, tree)
  graph
}

fn without_groups(tree: Tree) -> Graph fails InvalidTree {
  claim if fails refusal { has_basic_fault(tree, refusal.name, refusal.reason) }
  claim if succeeds { has_no_basic_fault(tree) and result.has_gates_of(tree) }
  claim terminates
  claim never panics

  for event in tree.events {
    if not 0.0 <= event.probability <= 1.0 {
      fail InvalidTree { name: event.name, reason: :bad_probability }
    }
  }

  names = tree.events.map(event => event.name) + tree.gates.map(gate => gate.name)
  positions = positions_by_name(names)
  top = position_of(positions, tree.top)
  written = nodes_as_written(tree, positions)
  numbering = inputs_first(tree, written.map(node => node.inputs), names)
  proof nothing_else_can_be_wrong(tree, positions, written, numbering)

  var nodes = numbering.positions.map(position => {
    Node {
      needed: written[position].needed,
      inputs: written[position].inputs.map(at => numbering.ids[at]),
    }
  })

  nodes.push(Node { needed: 1, inputs: [numbering.ids[top]] })
  spec new_names = numbering.positions.map(position => names[position])
  proof renumbering_keeps_the_gates(tree, written, numbering, nodes, new_names)
  Graph { events: tree.events, nodes, names: proof_only(new_names) }
}

// Copies out a gate and what's under it, down to the nodes in `stops`. Those become its events, and
// are returned too. Nothing is known here of their names or probabilities.
pub fn Graph.part(self, gate: Size, stops: Set<Size>) -> (Graph, List<Size>) {
  var under = Set.of([gate]), pending: List<Size> = [gate]
  while pending.pop() is some(id) {
    if stops.has(id) { continue }
    for input in @nodes[id].inputs {
      if not under.has(input) { pending.push(input) }
      under.add(input)
    }
  }

  leaves = under.keys().filter(id => stops.has(id))
  gates = under.keys().filter(id => not stops.has(id)).sorted()
  var new_ids = Map<Size, Size>()
  for new_id, id in leaves + gates { new_ids[id] = new_id }

  nodes = List.filled(leaves.size, Node { needed: 1, inputs: [] }) + gates.map(id => {
    Node { ..@nodes[id], inputs: @nodes[id].inputs.map(input => new_ids[input]) }
  })

  events = List.filled(leaves.size, Event("", 0.0))
  (Graph { events, nodes, names: proof_only([]) }, leaves)
}

// Returns a node for each of the tree's names, whose inputs are positions among those names.
fn nodes_as_written(tree: Tree, positions: Map<Text, Size>) -> List<Node> fails InvalidTree {
  proved require are_positions_of(names_in(tree), positions)
  claim if succeeds { are_as_written(tree, result) }
  claim if fails refusal { has_basic_fault(tree, refusal.name, refusal.reason) }

  var nodes = List.filled(tree.events.size, Node { needed: 1, inputs: [] })
  for done, gate in tree.gates {
    invariant nodes.size == tree.events.size + done
    invariant every at in 0..tree.events.size { nodes[at].inputs.is_empty() }
    invariant every at in 0..done {
      stands_for(nodes[tree.events.size + at], tree.gates[at], names_in(tree))
    }

    inputs = gate.inputs.map(input => position_of(positions, input))
    nodes.push(Node { needed: failures_needed(gate), inputs })
  }

  nodes
}

fn positions_by_name(names: [Text]) -> Map<Text, Size> fails InvalidTree {
  claim if succeeds { are_positions_of(names, result) }
  claim if fails refusal {
    refusal.reason == :defined_twice and names.count_of(refusal.name) > 1
  }

  var positions = Map<Text, Size>()
  for position, name in names {
    invariant are_positions_of(names[..position], positions)

    if positions.has(name) { fail InvalidTree { name, reason: :defined_twice } }
    positions[name] = position
  }

  positions
}

fn position_of(positions: Map<Text, Size>, name: Str) -> Size {
  positions.get(name) else fail InvalidTree { name, reason: :undefined }
}

fn failures_needed(gate: Gate) -> Size fails InvalidTree {
  claim if succeeds {
    result == votes_of(gate) and every reason: Reason { not gate_has_fault(gate, reason) }
  }

  claim if fails refusal {
    refusal.name == gate.name and gate_has_fault(gate, refusal.reason)
  }

  name = gate.name

  // An empty gate is an unfinished branch. To say that it never fails would hide a risk.
  if gate.inputs.is_empty() { fail InvalidTree { name, reason: :no_inputs } }

  match gate.kind {
    :all_of => gate.inputs.size
    :any_of => 1
    :at_least(votes) => {
      if not 1 <= votes <= gate.inputs.size { fail InvalidTree { name, reason: :bad_vote_count } }

      // A repeated input could mean one vote or two, and the answers differ.
      var voters = Set<Text>()
      for at, input in gate.inputs {
        invariant every voter: Text {
          gate.inputs[..at].count_of(voter) == if voters.has(voter) { 1 } else { 0 }
        }

        if voters.has(input) { fail InvalidTree { name, reason: :repeated_voter(input) } }
        voters.add(input)
      }

      votes
    }
  }
}

// The claims above are written in terms of these definitions.

// Given that the parts in `out` have failed, the graph's events are the tree's other independent
// failures, and the same ones cause the top event.
pub spec fn Graph.describes(self, tree: Tree, out: [Text]) -> Bool {
  @events.map(event => event.name) == failures_left(tree, out)
    and @events.all_distinct(event => event.name)
    and translation.have_the_same_outages(self, tree, out)
}

// The graph has the tree's events, gates and top, and nothing else.
pub spec fn Graph.has_gates_of(self, tree: Tree) -> Bool {
  identical(@events, tree.events)
    and @events.all_distinct(event => event.name)
    and @names.size == tree.events.size + tree.gates.size
    and @nodes.size == @names.size + 1
    and (every id, event in @events {
      @names[id] == event.name and not tree.gates.any(gate => gate.name == event.name)
    })
    and (every id in @events.size..@names.size {
      tree.gates.first_where(each => each.name == @names[id]) is some(gate)
        and stands_for(@nodes[id], gate, @names)
    })
    and @nodes[@names.size].needed == 1
    and @nodes[@names.size].inputs is [top]
    and @names[top] == tree.top
}

spec fn are_positions_of(names: [Text], positions: Map<Text, Size>) -> Bool {
  (every at, name in names { positions.get(name) == at })
    and every name, at in positions { at < names.size and names[at] == name }
}

spec fn are_as_written(tree: Tree, nodes: [Node]) -> Bool {
  nodes.size == tree.events.size + tree.gates.size
    and (every at in 0..tree.events.size { nodes[at].inputs.is_empty() })
    and every at, gate in tree.gates {
      stands_for(nodes[tree.events.size + at], gate, names_in(tree))
    }
}

// The gate has no fault of its own, and the node is the same gate with numbers in place of `names`.
pub spec fn stands_for(node: Node, gate: Gate, names: [Text]) -> Bool {
  (every reason: Reason { not gate_has_fault(gate, reason) })
    and node.needed == votes_of(gate)
    and node.inputs.size == gate.inputs.size
    and every at, input in node.inputs { input < names.size and names[input] == gate.inputs[at] }
}

spec fn votes_of(gate: Gate) -> Int {
  match gate.kind {
    :all_of => gate.inputs.size
    :any_of => 1
    :at_least(votes) => votes
  }
}
