// Takes the parts that are out of service out of a graph, as events that have failed already.
part of graph

// Refuses a name that isn't one of the tree's basic events. It's the first such by name, so that
// their order doesn't matter.
pub fn check_out_of_service(tree: Tree, names: [Text]) fails InvalidTree {
  events = Set.of(tree.events.map(event => event.name))
  name = names.filter(each => not events.has(each)).min() else return
  is_gate = tree.gates.any(gate => gate.name == name)
  fail InvalidTree { name, reason: if is_gate { :gate_out_of_service } else { :undefined } }
}

// Returns the graph of what else has to fail, or none if these events cause the top event by
// themselves. A group's member fails with its lone failure, so the joint ones stay as they are.
pub fn Graph.given(self, out: [Text]) -> Graph? {
  is_out = Set.of(out)

  // A node that has failed already gets no new id.
  var events = List<Event>(), new_ids = List<Size?>()
  for event in @events {
    if is_out.has(event.name) {
      new_ids.push(none)
    } else {
      new_ids.push(events.size)
      events.push(event)
    }
  }

  var nodes = List.filled(events.size, Node { needed: 1, inputs: [] })
  for gate in @nodes[@events.size..] {
    inputs = gate.inputs.filter_map(input => new_ids[input])
    needed = gate.needed - (gate.inputs.size - inputs.size)
    if needed <= 0 {
      new_ids.push(none)
    } else {
      new_ids.push(nodes.size)
      nodes.push(Node { needed, inputs })
    }
  }

  if new_ids[@root()] is none { return none }
  groups = @groups.map(joints => {
    joints.map(joint => new_ids[joint] else panic("a joint failure can't be out of service"))
  })

  Graph { events, nodes, groups, names: proof_only([]) }
}
