// Takes the parts that are out of service out of a graph, as events that have failed already.
part of graph

// Refuses a name that isn't one of the tree's basic events. It's the first such by name, so that
// their order doesn't matter.
pub fn check_out_of_service(tree: Tree, names: [Text]) fails InvalidTree {
  claim if succeeds { are_basic_events(tree, names) }
  claim if fails refusal { is_wrongly_out(tree, names, refusal.name, refusal.reason) }
  claim terminates
  claim never panics

  events = Set.of(tree.events.map(event => event.name))
  name = names.filter(each => not events.has(each)).min() else return
  is_gate = tree.gates.any(gate => gate.name == name)
  fail InvalidTree { name, reason: if is_gate { :gate_out_of_service } else { :undefined } }
}

pub fn in_service(names: [Text], out: [Text]) -> List<Text> {
  claim result == names.filter(name => not out.has(name))

  is_out = Set.of(out)
  names.filter(name => not is_out.has(name))
}

// Returns the graph of what else has to fail, or none if these events cause the top event by
// themselves. A group's member fails with its lone failure, so the joint ones stay as they are.
pub fn Graph.given(self, out: [Text]) -> Graph? {
  claim leaves_the_rest(self, out, result)

  is_out = Set.of(out)

  // A node that has failed already gets no new id.
  var events = List<Event>(), new_ids = List<Size?>()
  for id, event in @events {
    invariant new_ids.size == id and are_events_left(self, out, events, new_ids)
    invariant are_names_left(@events[..id], out, events) and are_probabilities(events)

    if is_out.has(event.name) {
      new_ids.push(none)
    } else {
      new_ids.push(events.size)
      events.push(event)
    }
  }

  var nodes = List.filled(events.size, Node { needed: 1, inputs: [] })
  spec event_ids = new_ids
  for id in @events.size..@nodes.size {
    invariant new_ids.size == id and new_ids[..@events.size] == event_ids
    invariant are_gates_left(self, events.size, nodes, new_ids)
    invariant if id > @events.size and new_ids[id - 1] is some(last) { last == nodes.size - 1 }

    gate = @nodes[id]
    inputs = gate.inputs.filter_map(input => new_ids[input])
    needed = gate.needed - (gate.inputs.size - inputs.size)
    spec before = (nodes, new_ids)
    if needed <= 0 {
      new_ids.push(none)
    } else {
      new_ids.push(nodes.size)
      nodes.push(Node { needed, inputs })
    }

    proof one_more_gate(self, events.size, before.0, before.1, nodes, new_ids)
  }

  spec failed = translation.ids_of(self, out)
  proof a_dropped_node_has_failed(self, out, events, nodes, new_ids, failed, @root())
  if new_ids[@root()] is none { return none }
  groups = @groups.map(joints => {
    joints.map(joint => new_ids[joint] else panic("a joint failure can't be out of service"))
  })

  rest = Graph { events, nodes, groups, names: proof_only([]) }
  proof reducing_keeps_the_top(self, out, rest, new_ids)
  rest
}
