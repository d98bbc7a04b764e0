// What `analyze` refuses: gates, common-cause groups and names out of service that make no sense.
// src/graph.tests has more on the faults of events and gates.
import faulttree { Event, Gate, Group, InvalidTree, Options, Reason, Tree, analyze }
import ./samples { three_pumps, triple, triple_of_pumps }

fn expect_refusal(tree: Tree, name: Str, reason: Reason) {
  expect analyze(tree) fails refusal and refusal == InvalidTree { name, reason }
}

test "a space is part of a name" {
  gates: List<Gate> = [Gate.any_of("top", ["pump "])]
  expect_refusal(Tree { top: "top", gates, events: [Event("pump", 0.1)] }, "pump ", :undefined)
}

test "a gate's refusal reads as a sentence" {
  (gate, sentence) = each(
    (Gate.any_of("top", []), `"top" has no inputs`),
    (
      Gate.at_least("top", 3, ["a", "b"]),
      `"top" needs a number of votes from 1 to its number of inputs`,
    ),
    (Gate.at_least("top", 2, ["a", "a"]), `"top" is a voting gate that lists "a" twice`),
    (Gate.any_of("top", ["a", "top"]), `"top" is among its own causes`),
    (Gate.any_of("top", ["a", "z"]), `"z" is used, but isn't an event or a gate`),
  )

  tree = Tree { top: "top", gates: [gate], events: [Event("a", 0.1), Event("b", 0.1)] }
  expect analyze(tree) fails refusal and "{refusal}" == sentence
}

fn with_pumps(take members: List<Text>, take factors: List<F64>) -> Tree {
  Tree { ..three_pumps(), groups: [Group("pumps", members, factors)] }
}

test "a group needs two or more different members" {
  expect_refusal(with_pumps([], [0.1]), "pumps", :too_few_members)
  expect_refusal(with_pumps(["a"], [0.1]), "pumps", :too_few_members)
  expect_refusal(with_pumps(["a", "b", "a"], [0.1]), "pumps", :repeated_member("a"))
}

test "a member has to be a basic event" {
  expect_refusal(with_pumps(["a", "vote"], [0.1]), "pumps", :member_is_gate("vote"))
  expect_refusal(with_pumps(["a", "d"], [0.1]), "d", :undefined)
}

test "members need the same probability" {
  var tree = three_pumps()
  tree.events[each(0..3)].probability = 0.2
  expect_refusal(tree, "pumps", :unequal_probabilities)
}

test "a factor has to be from 0 to 1" {
  var tree = three_pumps()
  tree.groups[0].factors[each(0, 1)] = each(1.5, -0.001, F64.nan(), F64.infinity())
  expect_refusal(tree, "pumps", :bad_factor)
}

test "there's one factor, or one fewer than there are members" {
  expect_refusal(with_pumps(["a", "b", "c"], [0.2, 0.5, 0.5]), "pumps", :bad_factor_count)
  expect_refusal(with_pumps(["a", "b", "c"], []), "pumps", :bad_factor_count)
  expect_refusal(with_pumps(["a", "b"], [0.2, 0.5]), "pumps", :bad_factor_count)
}

fn batch(size: Size, factors: Size) -> Tree {
  events = List.filled_by(size, i => Event("disk {i}", 0.1))
  group = Group("batch", events.map(event => event.name), List.filled(factors, 0.5))
  Tree { top: "disk 0", gates: [], events, groups: [group] }
}

test "only a group with one factor may have over 8 members" {
  expect_refusal(batch(9, 8), "batch", :too_many_members)
  expect_refusal(batch(100, 99), "batch", :too_many_members)
  expect_refusal(batch(8, 6), "batch", :bad_factor_count)
  expect analyze(batch(8, 7)) is :complete(_) and analyze(batch(9, 1)) is :complete(_)
}

test "an event is in at most one group" {
  var tree = three_pumps()
  tree.events.push(Event("d", 0.1))
  tree.groups.push(Group("spares", ["c", "d"], [0.1]))
  expect_refusal(tree, "c", :in_two_groups)
}

test "groups and joint failures share the names of events and gates" {
  var tree = three_pumps()
  name = each("pumps", "pumps[a+b]")
  tree.events.append([Event("d", 0.1), Event("e", 0.1)])
  match each(0..3) {
    0 => tree.events.push(Event(name, 0.1))
    1 => tree.gates.push(Gate.any_of(name, ["d"]))
    else => tree.groups.push(Group(name, ["d", "e"], [0.1]))
  }

  expect_refusal(tree, name, :defined_twice)
}

test "two joint failures of one group can't read the same" {
  members: List<Text> = ["a", "a+b", "b+c", "c"]
  tree = Tree {
    top: "a",
    gates: [],
    events: members.map(name => Event(name, 0.1)),
    groups: [Group("g", members, [0.1, 0.1, 0.1])],
  }

  expect_refusal(tree, "g[a+b+c]", :defined_twice)
}

test "neither can be an input, a member or the top" {
  var tree = three_pumps()
  name = each("pumps", "pumps[a+b]")
  tree.events.push(Event("d", 0.1))
  match each(0..3) {
    0 => tree.gates[0].inputs.push(name)
    1 => tree.groups.push(Group("spares", ["d", name], [0.1]))
    else => tree.top = name
  }

  expect_refusal(tree, name, :undefined)
}

test "a group's refusal reads as a sentence" {
  refusal = InvalidTree { name: "pumps", reason: :member_is_gate("vote") }
  expect "{refusal}" == `"pumps" is a group whose member "vote" is a gate`
}

test "a gate can't be out of service" {
  expect analyze(triple_of_pumps(), Options { out_of_service: ["a", "all"] }) fails refusal
    and refusal == InvalidTree { name: "all", reason: :gate_out_of_service }
    and "{refusal}" == `"all" is a gate, and only a basic event can be out of service`
}

test "a group, a joint failure or an unknown name that's out is undefined" {
  name = each("pumps", "pumps[a+b]", "z", "")
  for tree in [triple_of_pumps(), three_pumps()] {
    expect analyze(tree, Options { out_of_service: [name] }) fails refusal
      and refusal == InvalidTree { name, reason: :undefined }
  }
}

test "of several wrong names that are out, the same one is refused in any order" {
  expect analyze(triple(), Options { out_of_service: ["z", "all"] }) fails InvalidTree {
    name: "all",
    ..,
  }

  expect analyze(triple(), Options { out_of_service: ["all", "z"] }) fails InvalidTree {
    name: "all",
    ..,
  }
}

test "with parts out, the tree still has to be valid as written" {
  var tree = triple()
  tree.events[0].probability = 1.5
  expect analyze(tree, Options { out_of_service: ["a"] }) fails InvalidTree {
    name: "a",
    reason: :bad_probability,
  }

  tree = triple_of_pumps()
  tree.events[0].probability = 1.0
  expect analyze(tree, Options { out_of_service: ["a"] }) fails InvalidTree {
    reason: :unequal_probabilities,
    ..,
  }
}
