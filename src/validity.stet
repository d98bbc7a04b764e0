// What it takes for a tree to make no sense, in the terms that the claims use. None of this is
// compiled.
import ./tree { Gate, Group, Reason, Tree }
import ./written { joints_in }

// There's nothing that the tree could truly be refused for.
pub spec fn is_valid(tree: Tree) -> Bool {
  every name: Text {
    every reason: Reason { not has_fault(tree, name, reason) }
  }
}

pub spec fn has_fault(tree: Tree, name: Text, reason: Reason) -> Bool {
  has_basic_fault(tree, name, reason) or has_fault_in_groups(tree, name, reason)
}

pub spec fn are_basic_events(tree: Tree, names: [Text]) -> Bool {
  every name in names { tree.events.any(event => event.name == name) }
}

// The name is said to be out of service, and isn't a basic event.
pub spec fn is_wrongly_out(tree: Tree, out: [Text], name: Text, reason: Reason) -> Bool {
  out.has(name) and not are_basic_events(tree, [name]) and match reason {
    :gate_out_of_service => tree.gates.any(gate => gate.name == name)
    :undefined => not names_in(tree).has(name)
    else => false
  }
}

pub spec fn has_no_basic_fault(tree: Tree) -> Bool {
  every name: Text {
    every reason: Reason { not has_basic_fault(tree, name, reason) }
  }
}

// The tree would have this fault even without its groups.
pub spec fn has_basic_fault(tree: Tree, name: Text, reason: Reason) -> Bool {
  match reason {
    :defined_twice => names_in(tree).count_of(name) > 1
    :undefined => not names_in(tree).has(name)
      and (name == tree.top or tree.gates.any(gate => gate.inputs.has(name)))
    :bad_probability =>
      tree.events.any(event => { event.name == name and not 0.0 <= event.probability <= 1.0 })
    :no_inputs | :bad_vote_count | :repeated_voter(_) =>
      tree.gates.any(gate => { gate.name == name and gate_has_fault(gate, reason) })
    :cycle => is_caused_by(tree, name, name)
    else => false
  }
}

pub spec fn gate_has_fault(gate: Gate, reason: Reason) -> Bool {
  match reason {
    :no_inputs => gate.inputs.is_empty()
    :bad_vote_count => gate.kind is :at_least(votes) and not 1 <= votes <= gate.inputs.size
    :repeated_voter(input) => gate.kind is :at_least(_) and gate.inputs.count_of(input) > 1
    else => false
  }
}

pub spec fn has_no_fault_in_groups(tree: Tree) -> Bool {
  every name: Text {
    every reason: Reason { not has_fault_in_groups(tree, name, reason) }
  }
}

pub spec fn has_fault_in_groups(tree: Tree, name: Text, reason: Reason) -> Bool {
  match reason {
    :defined_twice => all_names_in(tree).count_of(name) > 1
    :undefined => not names_in(tree).has(name) and tree.groups.any(group => group.members.has(name))
    :in_two_groups => tree.groups.count(group => group.members.has(name)) > 1
    else => tree.groups.any(group => {
      group.name == name
        and (group_has_fault(group, reason) or members_have_fault(tree, group, reason))
    })
  }
}

pub spec fn group_has_fault(group: Group, reason: Reason) -> Bool {
  Group { members, factors, .. } = group
  match reason {
    :too_few_members => members.size < 2
    :repeated_member(member) => members.count_of(member) > 1
    :bad_factor => factors.any(factor => not 0.0 <= factor <= 1.0)
    :bad_factor_count => factors.size != 1 and factors.size != members.size - 1
    :too_many_members => factors.size > 1 and members.size > 8
    else => false
  }
}

pub spec fn members_have_fault(tree: Tree, group: Group, reason: Reason) -> Bool {
  match reason {
    :member_is_gate(member) =>
      group.members.has(member) and tree.gates.any(gate => gate.name == member)
    :unequal_probabilities => any a in tree.events {
      any b in tree.events {
        group.members.has(a.name) and group.members.has(b.name) and a.probability != b.probability
      }
    }
    else => false
  }
}

// A group's own name is that of one of its joint failures.
pub spec fn all_names_in(tree: Tree) -> [Text] {
  names_in(tree) + joints_in(tree).map(joint => joint.name)
}

// The names that an input, a member or the top may have.
pub spec fn names_in(tree: Tree) -> [Text] {
  tree.events.map(event => event.name) + tree.gates.map(gate => gate.name)
}

pub spec fn has_input(tree: Tree, name: Text, input: Text) -> Bool {
  opaque
  tree.gates.any(gate => gate.name == name and gate.inputs.has(input))
}

pub spec data Chain { names: List<Text> }

// A chain of one or more inputs leads down from `effect` to `cause`.
pub spec fn is_caused_by(tree: Tree, effect: Text, cause: Text) -> Bool {
  opaque
  any chain: Chain { links(tree, chain, effect, cause) }
}

pub spec fn links(tree: Tree, chain: Chain, effect: Text, cause: Text) -> Bool {
  chain.names.size >= 2
    and chain.names[0] == effect
    and chain.names[chain.names.size - 1] == cause
    and every at in 1..chain.names.size { has_input(tree, chain.names[at - 1], chain.names[at]) }
}

pub proof fn an_input_is_a_cause(tree: Tree, name: Text, input: Text) {
  require has_input(tree, name, input)
  claim is_caused_by(tree, name, input)

  prove links(tree, Chain { names: [name, input] }, name, input)
}

pub proof fn so_is_its_input(tree: Tree, effect: Text, cause: Text, input: Text) {
  require is_caused_by(tree, effect, cause) and has_input(tree, cause, input)
  claim is_caused_by(tree, effect, input)

  prove every chain: Chain {
    if links(tree, chain, effect, cause) { is_caused_by(tree, effect, input) }
  } by {
    prove links(tree, Chain { names: chain.names + [input] }, effect, input)
  }
}
