// Trees for tests to analyze.
import random
import /src/tree { Event, Gate, GateKind, Group, Tree }
import ./model

// A tree of up to nine events, in which events and gates are often shared, and sometimes repeated
// in a gate or left unused. Its probabilities include 0, 1 and ties.
pub fn small_tree(seed: Int) -> Tree {
  var rng = random.new(seed)
  random_tree(Size(3 + rng.below(7)), edit rng, _ => true)
}

// The same, with 15 to 30 events.
pub fn tangled_tree(seed: Int) -> Tree {
  var rng = random.new(seed)
  random_tree(Size(15 + rng.below(16)), edit rng, _ => true)
}

// A tree of 20 to 60 events, which only shares three of them and its first gate. That gate has at
// most three more.
pub fn large_tree(seed: Int) -> Tree {
  var rng = random.new(seed)
  size = Size(20 + rng.below(41))
  random_tree(size, edit rng, at => at < 3 or at == size)
}

// A tree of three to five events, with groups that bring that to at most nine.
pub fn small_tree_with_groups(seed: Int) -> Tree {
  var rng = random.new(seed)
  with_groups(random_tree(Size(3 + rng.below(3)), edit rng, _ => true), 3, edit rng)
}

// A tree of 8 to 15 events, with groups of up to five.
pub fn tangled_tree_with_groups(seed: Int) -> Tree {
  var rng = random.new(seed)
  with_groups(random_tree(Size(8 + rng.below(8)), edit rng, _ => true), 5, edit rng)
}

// Puts most of the events in groups of either model, in any order. The factors include 0 and 1.
pub fn with_groups(take tree: Tree, most_members: Size, edit rng: random.Rng) -> Tree {
  var free = List<Size>.filled_by(tree.events.size, at => at)
  rng.shuffle(edit free)
  while free.size >= 2 and (tree.groups.is_empty() or rng.chance(0.8)) {
    members = free.split_off(free.size - min(free.size, 2 + rng.below(most_members - 1)))
    for at in members {
      tree.events[at].probability = tree.events[members[0]].probability
    }

    count = if rng.chance(0.3) { 1 } else { members.size - 1 }
    factors = List.filled_by(count, _ => [0.0, 1.0, 0.05].get(rng.below(10)) else rng.float())
    names = members.map(at => tree.events[at].name)
    tree.groups.push(Group("like {names[0]}", names, factors))
  }

  tree
}

// Names up to four of the tree's events, in any order and sometimes twice. They seldom cause the
// top event by themselves, since that leaves nothing to solve.
pub fn parts_out(tree: Tree, seed: Int) -> List<Text> {
  var rng = random.new(~seed), out = List<Text>()
  names = tree.events.map(event => event.name)
  for _ in 0..1 + rng.below(4) {
    spared = names.filter(name => not model.happens(tree, tree.top, out + [name]))
    choices = if rng.chance(0.1) { names } else { spared }
    if rng.choice(choices) is some(name) { out.push(name) }
  }

  out
}

// Sets some events to a probability of 1. In a tree without groups, that gives the same figures as
// taking them out of service, though not the same sets.
pub fn with_certain(take tree: Tree, out: [Text]) -> Tree {
  for edit event in tree.events {
    if out.has(event.name) { event.probability = 1.0 }
  }

  tree
}

// The or gate "any" is over some trees that each use the same 24 events, and share none within
// themselves. So each is easy, and together they're much harder.
pub fn overlapping_trees(seed: Int) -> Tree {
  var rng = random.new(seed), gates = List<Gate>(), tops = List<Text>()
  scale = [1.0, 0.1, 0.001][rng.below(3)]
  events = List.filled_by(24, i => Event("e{i}", scale * rng.float()))
  for i in 0..2 + rng.below(8) {
    var unused = events.map(event => event.name)
    while unused.size > 1 {
      rng.shuffle(edit unused)
      inputs = unused.split_off(unused.size - min(unused.size, 2 + rng.below(3)))
      unused.push("g{gates.size}")
      gates.push(random_gate("g{gates.size}", inputs, edit rng))
    }

    tops.push(unused[0])
  }

  if rng.chance(0.3) { tops.push("e0") }
  gates.push(Gate.any_of("any", tops))
  Tree { top: "any", gates, events }
}

// A gate over some trees, which are renamed so that they share nothing. The names in each begin
// with its position.
pub fn side_by_side(kind: GateKind, trees: [Tree]) -> Tree {
  var gates = List<Gate>(), events = List<Event>(), inputs = List<Text>()
  for i, tree in trees {
    inputs.push("{i} {tree.top}")
    events.append(tree.events.map(event => Event("{i} {event.name}", event.probability)))
    gates.append(tree.gates.map(gate => {
      Gate { ..gate, name: "{i} {gate.name}", inputs: gate.inputs.map(input => "{i} {input}") }
    }))
  }

  gates.push(Gate { name: "top", kind, inputs })
  Tree { top: "top", gates, events }
}

// `can_share` is given a position among the events and then the gates.
fn random_tree(size: Size, edit rng: random.Rng, can_share: fn(Size) -> Bool) -> Tree {
  events = List.filled_by(size, i => {
    odd_probabilities = [0.0, 1.0, 0.5, 0.01, 0.01, 0.001, 0.999]
    Event("e{i}", odd_probabilities.get(rng.below(14)) else rng.float())
  })

  // Gates mostly take inputs that nothing uses yet, so that some branches are self-contained.
  var names = events.map(event => event.name), unused = copy names, gates = List<Gate>()
  sharing = rng.float()
  while unused.size > 1 {
    rng.shuffle(edit unused)
    var inputs = unused.split_off(unused.size - min(unused.size, 1 + rng.below(3)))
    shareable = List<Size>.filled_by(names.size, at => at).filter(can_share)
    for _ in 0..2 {
      if rng.chance(sharing) { inputs.push(names[shareable[rng.below(shareable.size)]]) }
    }

    name = "g{gates.size}"
    gates.push(random_gate(name, inputs, edit rng))
    names.push(name)
    unused.push(name)
  }

  rng.shuffle(edit gates)
  top = if rng.chance(0.1) { names[rng.below(names.size)] } else { unused[0] }
  Tree { top, gates, events }
}

fn random_gate(name: Str, take inputs: List<Text>, edit rng: random.Rng) -> Gate {
  match rng.below(3) {
    0 => Gate.all_of(name, inputs)
    1 => Gate.any_of(name, inputs)
    else => {
      voters = Set.of(inputs).keys()
      Gate.at_least(name, 1 + rng.below(voters.size), voters)
    }
  }
}

// Many units of uneven size, in any order, each of which is on one of up to three supplies. Another
// gate may use their parts too, which changes the order that they're split on.
pub fn wide_tree(seed: Int, units: Size) -> Tree {
  var rng = random.new(seed)
  supplies = List.filled_by(Size(1 + rng.below(3)), i => Event("supply {i}", 0.001))
  var events = copy supplies, gates = List<Gate>()
  for unit in 0..units {
    parts = List.filled_by(Size(1 + rng.below(3)), i => Event("part {unit}.{i}", 0.01))
    gates.push(random_gate("parts {unit}", parts.map(part => part.name), edit rng))
    events.append(parts)

    var inputs: List<Text> = ["parts {unit}", supplies[rng.below(supplies.size)].name]
    rng.shuffle(edit inputs)
    gates.push(random_gate("unit {unit}", inputs, edit rng))
  }

  var names = List.filled_by(units, unit => "unit {unit}")
  rng.shuffle(edit names)
  gates.push(Gate.at_least("units", [1, 2, units - 1, units][rng.below(4)], names))
  gates.push(Gate.any_of("any parts", List.filled_by(units, unit => "parts {unit}")))
  gates.push(Gate.all_of("both", ["any parts", "units"]))
  Tree { top: if rng.chance(0.5) { "both" } else { "units" }, gates, events }
}

// The gate "units" has uneven inputs of every kind, written cluster by cluster. A cluster's units
// share its one or two causes. The clusters share nothing, or one supply, which they reach through
// their causes, through every unit, or through only one unit each. Other gates may use these too.
pub fn clustered_tree(seed: Int) -> Tree {
  var rng = random.new(seed), gates = List<Gate>(), units = List<Text>()
  var events: List<Event> = [Event("mains", 0.01), Event("diesel", 0.1), Event("other", 0.1)]
  gates.push(random_gate("supply", ["mains", "diesel"], edit rng))
  supplied = ["nothing", "causes", "units", "one unit"][rng.below(4)]
  most_units = 2 + rng.below(30)
  clusters = 15 + rng.below(10)
  for cluster in 0..clusters {
    var causes = List.filled_by(Size(1 + rng.below(2)), i => "cause {cluster}.{i}")
    events.append(causes.map(name => Event(name, 0.001)))
    if supplied == "causes" {
      gates.push(random_gate("supplied {cluster}", [causes[0], "supply"], edit rng))
      causes[0] = "supplied {cluster}"
    }

    for unit in 0..1 + rng.below(most_units) {
      var inputs = List.filled_by(Size(1 + rng.below(2)), i => "part {cluster}.{unit}.{i}")
      events.append(inputs.map(name => Event(name, 0.01)))
      inputs.extend(causes[..1 + rng.below(causes.size)])
      if supplied == "units" or (supplied == "one unit" and unit == 0) { inputs.push("supply") }
      gates.push(random_gate("unit {cluster}.{unit}", inputs, edit rng))
      units.push("unit {cluster}.{unit}")
    }
  }

  gates.push(Gate.at_least("units", [1, 2, units.size - 1, units.size][rng.below(4)], units))
  gates.push(Gate.at_least("three units", 3, units))

  // This cause is split on early, and remembered until its cluster. That costs most if it's the
  // last.
  gates.push(Gate.all_of("elsewhere", ["other", "mains", "cause {clusters - 1}.0"]))
  gates.push(random_gate("both", ["units", ["elsewhere", "three units"][rng.below(2)]], edit rng))
  Tree { top: if rng.chance(0.5) { "both" } else { "units" }, gates, events }
}

// An outage needs a server and its rack to fail. The servers take turns on the racks, as they do in
// an inventory. If `power` is given, every rack also fails with one shared supply.
pub fn site(servers: Size, racks: Size, power: F64? = none) -> Tree {
  var events = List.filled_by(servers, i => Event("server {i}", 0.01)), gates = List<Gate>()
  events.append(List.filled_by(racks, i => Event("rack {i}", 0.001)))
  if power is some(probability) {
    events.push(Event("power", probability))
    gates = List.filled_by(racks, i => Gate.any_of("rack {i} down", ["rack {i}", "power"]))
  }

  suffix = if power is none { "" } else { " down" }
  gates.append(List.filled_by(servers, i => {
    Gate.all_of("unit {i}", ["server {i}", "rack {i % racks}{suffix}"])
  }))

  gates.push(Gate.any_of("top", List.filled_by(servers, i => "unit {i}")))
  Tree { top: "top", gates, events }
}

// A vote of two among three pumps, which can fail together.
pub fn three_pumps() -> Tree {
  Tree {
    top: "vote",
    gates: [Gate.at_least("vote", 2, ["a", "b", "c"])],
    events: [Event("a", 0.1), Event("b", 0.1), Event("c", 0.1)],
    groups: [Group("pumps", ["a", "b", "c"], [0.2, 0.5])],
  }
}

pub fn two_pumps(factor: F64) -> Tree {
  Tree {
    top: "both",
    gates: [Gate.all_of("both", ["a", "b"])],
    events: [Event("a", 0.01), Event("b", 0.01)],
    groups: [Group("pumps", ["a", "b"], [factor])],
  }
}

pub fn two_of_three_pumps() -> Tree {
  Tree {
    ..three_pumps(),
    top: "both",
    gates: [Gate.all_of("both", ["a", "b"])],
    groups: [Group("pumps", ["c", "b", "a"], [0.2, 0.5])],
  }
}

pub fn pumps_and_valves() -> Tree {
  Tree {
    top: "both",
    gates: [
      Gate.all_of("both", ["left", "right"]),
      Gate.any_of("left", ["a", "v"]),
      Gate.any_of("right", ["b", "w"]),
    ],
    events: [Event("a", 0.1), Event("b", 0.1), Event("v", 0.2), Event("w", 0.2)],
    groups: [Group("valves", ["v", "w"], [0.1]), Group("pumps", ["a", "b"], [0.5])],
  }
}

pub fn triple() -> Tree {
  Tree {
    top: "all",
    gates: [Gate.all_of("all", ["a", "b", "c"])],
    events: [Event("a", 0.1), Event("b", 0.2), Event("c", 0.3)],
  }
}

pub fn triple_of_pumps() -> Tree {
  Tree {
    ..triple(),
    events: [Event("a", 0.1), Event("b", 0.1), Event("c", 0.1)],
    groups: [Group("pumps", ["a", "b", "c"], [0.2])],
  }
}

// An or gate over votes of two among three, each of which has a group of its own.
pub fn many_votes(count: Size) -> Tree {
  var gates = List<Gate>(), events = List<Event>(), groups = List<Group>()
  for vote in 0..count {
    members = List.filled_by(3, i => "part {vote}.{i}")
    events.append(members.map(name => Event(name, 0.001)))
    gates.push(Gate.at_least("vote {vote}", 2, members))
    groups.push(Group("parts {vote}", members, [0.1, 0.5]))
  }

  gates.push(Gate.any_of("top", gates.map(gate => gate.name)))
  Tree { top: "top", gates, events, groups }
}

// An outage needs a failure in each of the trains, so there are size^trains minimal sets.
pub fn redundant_trains(trains: Size, size: Size) -> Tree {
  var gates = List<Gate>(), events = List<Event>()
  for train in 0..trains {
    parts = List.filled_by(size, i => Event("part {train}.{i}", 0.1 / F64(i + 1)))
    gates.push(Gate.any_of("train {train}", parts.map(each => each.name)))
    events.append(parts)
  }

  gates.push(Gate.all_of("top", gates.map(gate => gate.name)))
  Tree { top: "top", gates, events }
}

// A square of disks, which loses data if two fail in the same row or column. Every disk is shared,
// and the exact diagram grows exponentially with `side`, whatever order it splits in.
pub fn disk_grid(side: Size, probability: F64) -> Tree {
  var gates = List<Gate>(), events = List<Event>()
  for i in 0..side {
    events.append(List.filled_by(side, j => Event("disk {i}.{j}", probability)))
    gates.push(Gate.at_least("row {i}", 2, List.filled_by(side, j => "disk {i}.{j}")))
    gates.push(Gate.at_least("column {i}", 2, List.filled_by(side, j => "disk {j}.{i}")))
  }

  gates.push(Gate.any_of("data loss", gates.map(gate => gate.name)))
  Tree { top: "data loss", gates, events }
}

pub fn disk_grid_probability(side: Size, probability: F64) -> F64 {
  1.0 - survivals(side, probability).sum()
}

// How far that falls if one of the disks never fails.
pub fn disk_grid_reduction(side: Size, probability: F64) -> F64 {
  var reduction = 0.0
  for failed, survival in survivals(side, probability) {
    given_that_it_works = survival * (1.0 - F64(failed) / F64(side * side)) / (1.0 - probability)
    reduction += given_that_it_works - survival
  }

  reduction
}

// The probability that the grid survives with each number of failed disks. It does when they stand
// like rooks that don't attack each other, and the ways to place those can be counted.
fn survivals(side: Size, probability: F64) -> List<F64> {
  var terms = List<F64>(), term = (1.0 - probability).powi(side * side)
  for rooks in 0..=side {
    terms.push(term)
    term *= F64((side - rooks) * (side - rooks)) / F64(rooks + 1) * probability
      / (1.0 - probability)
  }

  terms
}
