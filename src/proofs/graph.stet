// The lemmas behind the claims of `Graph.new`.
part of graph

proof fn nothing_else_can_be_wrong(
  tree: Tree,
  positions: Map<Text, Size>,
  written: [Node],
  numbering: Numbering,
) {
  require every event in tree.events { 0.0 <= event.probability <= 1.0 }
  require are_positions_of(names_in(tree), positions) and positions.has(tree.top)
  require are_as_written(tree, written)
  require numbering.is_right_for(written.map(node => node.inputs), tree.events.size)
  claim has_no_basic_fault(tree)

  names = names_in(tree)
  prove names.all_distinct(name => name)
  prove every name: Text { not has_basic_fault(tree, name, :defined_twice) }

  prove every name: Text { not has_basic_fault(tree, name, :undefined) }

  prove every name: Text {
    every input: Text {
      if has_input(tree, name, input) {
        id_of(input, positions, numbering) < id_of(name, positions, numbering)
      }
    }
  }

  prove every name: Text { not is_caused_by(tree, name, name) } by {
    prove every chain: Chain { not links(tree, chain, name, name) } by {
      if links(tree, chain, name, name) {
        prove every at in 1..chain.names.size {
          id_of(chain.names[at], positions, numbering) < id_of(chain.names[0], positions, numbering)
        }
      }
    }
  }
}

spec fn id_of(name: Text, positions: Map<Text, Size>, numbering: Numbering) -> Int {
  position = positions.get(name) else return -1
  if position < numbering.ids.size { numbering.ids[position] } else { -1 }
}

proof fn renumbering_keeps_the_gates(
  tree: Tree,
  written: [Node],
  numbering: Numbering,
  nodes: [Node],
  names: [Text],
) {
  require names_in(tree).all_distinct(name => name) and are_as_written(tree, written)
  require numbering.is_right_for(written.map(node => node.inputs), tree.events.size)
  require names == numbering.positions.map(position => names_in(tree)[position])
  require nodes.size > names.size and every id, position in numbering.positions {
    nodes[id].needed == written[position].needed
      and nodes[id].inputs == written[position].inputs.map(at => numbering.ids[at])
  }

  claim every id in tree.events.size..names.size {
    tree.gates.first_where(each => each.name == names[id]) is some(gate)
      and stands_for(nodes[id], gate, names)
  } by {
    at = numbering.positions[id] - tree.events.size
    prove at >= 0
  }
}
