// What SPEC.md asks for, worked out by trying every combination of failures. It calls none of the
// package's code.
import /src/tree { Event, Gate, Group, Tree }

pub fn happens(tree: Tree, name: Str, failed: [Text]) -> Bool {
  gate = tree.gates.first_where(each => each.name == name) else return failed.has(name)
  count = gate.inputs.count(input => happens(tree, input, failed))
  match gate.kind {
    :all_of => count == gate.inputs.size
    :any_of => count > 0
    :at_least(votes) => count >= votes
  }
}

// Every combination of failures that causes the top event, each in order of name. The names in
// `out` have failed already.
pub fn outages(tree: Tree, out: [Text] = []) -> List<List<Text>> {
  var combinations: List<List<Text>> = [[]]
  for name in tree.events.map(event => event.name).sorted() {
    combinations.append(combinations.map(others => others + [name]))
  }

  combinations.filter(failed => happens(tree, tree.top, failed + out))
}

// Leaves only the events that have yet to fail. The gates still name those that are out.
pub fn in_service(tree: Tree, out: [Text]) -> Tree {
  Tree { ..tree, events: tree.events.filter(event => not out.has(event.name)) }
}

// The probability of any of the outages, when the event named `fixed`, if any, never fails.
pub fn probability(tree: Tree, all_outages: [List<Text>], fixed: Str? = none) -> F64 {
  all_outages.sum(failed => {
    var product = 1.0
    for event in tree.events {
      chance = if fixed == event.name { 0.0 } else { event.probability }
      product *= if failed.has(event.name) { chance } else { 1.0 - chance }
    }

    product
  })
}

// The outages that contain no other outage, in order of their names.
pub fn minimal_sets(all_outages: [List<Text>]) -> List<List<Text>> {
  minimal = all_outages.filter(outage => {
    not all_outages.any(other => other.size < outage.size and other.all(name => outage.has(name)))
  })

  minimal.sorted()
}

pub fn probability_of_all(tree: Tree, failed: [Text]) -> F64 {
  var product = 1.0
  for event in tree.events {
    if failed.has(event.name) { product *= event.probability }
  }

  product
}

// The top event's probability in a tree that's too large for that, but shares few events. Once it's
// settled which of those have failed, every gate's inputs are independent.
pub fn probability_by_conditioning(tree: Tree, fixed: Str? = none) -> F64 {
  gates = Map.of(tree.gates, gate => (gate.name, gate))
  var chances = Map.of(tree.events, event => {
    (event.name, if fixed == event.name { 0.0 } else { event.probability })
  })

  reached = events_under(gates, tree.top)
  shared =
    tree.events.map(event => event.name).filter(name => reached.count(each => each == name) > 1)
  conditioned(gates, tree.top, shared, edit chances)
}

// Lists an event once for each path to it.
fn events_under(gates: Map<Text, Gate>, name: Text) -> List<Text> {
  gate = gates.get(name) else return [name]
  gate.inputs.flat_map(input => events_under(gates, input))
}

fn conditioned(
  gates: Map<Text, Gate>,
  top: Str,
  shared: [Text],
  edit chances: Map<Text, F64>,
) -> F64 {
  name = shared.first() else return if_independent(gates, top, chances)
  chance = chances.get(name) else panic("only events are shared")
  var total = 0.0
  for (outcome, weight) in [(0.0, 1.0 - chance), (1.0, chance)] {
    chances[name] = outcome
    if weight > 0.0 {
      total += weight * conditioned(gates, top, shared[1..], edit chances)
    }
  }

  chances[name] = chance
  total
}

fn if_independent(gates: Map<Text, Gate>, name: Str, chances: Map<Text, F64>) -> F64 {
  gate = gates.get(name) else return chances.get(name) else panic("every name is defined")

  // The probability of each number of failed inputs.
  var counts: List<F64> = [1.0]
  for input in gate.inputs {
    chance = if_independent(gates, input, chances)
    counts.push(0.0)
    for n in reverse 1..counts.size {
      counts[n] = counts[n] * (1.0 - chance) + counts[n - 1] * chance
    }

    counts[0] *= 1.0 - chance
  }

  match gate.kind {
    :all_of => counts[gate.inputs.size]
    :any_of => counts[1..].sum()
    :at_least(votes) => counts[votes..].sum()
  }
}

// The same tree with no groups, as its author would write it out by hand. The rest of this model
// only takes trees that have none.
pub fn written_out(tree: Tree) -> Tree {
  var events = copy tree.events, gates = List<Gate>(), stand_ins = Map<Text, Text>()
  for group in tree.groups {
    q = events.first_where(event => event.name == group.members[0])?.probability
      else panic("a member is an event")
    events.retain(event => not group.members.has(event.name))
    failures = failures_of(group)
    events.append(
      failures.map(((name, members)) => Event(name, q * part_of_q(group, members.size)))
    )
    for member in group.members {
      stand_ins[member] = "{member} fails"
      own = failures.filter(((_, members)) => members.has(member))
      gates.push(Gate.any_of("{member} fails", own.map(((name, _)) => name)))
    }
  }

  for gate in tree.gates {
    gates.push(Gate { ..gate, inputs: gate.inputs.map(input => stand_ins.get(input) else input) })
  }

  Tree { top: stand_ins.get(tree.top) else tree.top, gates, events }
}

// The tree written out by hand, when none of one group's joint failures ever happens.
pub fn defended(tree: Tree, group: Group) -> Tree {
  joint = failures_of(group).filter(((_, members)) => members.size > 1).map(((name, _)) => name)
  var by_hand = written_out(tree)
  for edit event in by_hand.events {
    if joint.has(event.name) { event.probability = 0.0 }
  }

  by_hand
}

// The name and the members of each of a group's failures, lone or joint.
fn failures_of(group: Group) -> List<(Text, List<Text>)> {
  n = group.members.size
  var failures = List<(Text, List<Text>)>()
  for bits in 1..1 << n {
    var members = List<Text>()
    for i, member in group.members {
      if (bits >> i) % 2 == 1 { members.push(member) }
    }

    if members.size == 1 {
      failures.push((members[0], members))
    } else if members.size == n {
      failures.push((group.name, members))
    } else if group.factors.size > 1 {
      failures.push((group.name + "[" + members.sorted().join("+") + "]", members))
    }
  }

  failures
}

fn part_of_q(group: Group, k: Int) -> F64 {
  if group.factors.size == 1 {
    return if k == 1 { 1.0 - group.factors[0] } else { group.factors[0] }
  }

  // f[0] only pads the list, so that it's numbered as the factors are.
  f = [F64.nan(), 1.0] + group.factors + [0.0]
  var part = 1.0 - f[k + 1]
  for i in 1..=k { part *= f[i] }
  for i in 1..k { part *= F64(i) / F64(group.members.size - i) }
  part
}
