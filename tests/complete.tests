// Analyses that no limit cuts short.
import faulttree { Event, Gate, InvalidTree, Tree, analyze }
import ./model
import ./samples

fn two_servers() -> Tree {
  Tree {
    top: "outage",
    gates: [
      Gate.all_of("outage", ["a down", "b down"]),
      Gate.any_of("a down", ["a", "power"]),
      Gate.any_of("b down", ["b", "power"]),
    ],
    events: [Event("a", 0.5), Event("b", 0.25), Event("power", 0.0625)],
  }
}

test "a power supply under two branches is one event" {
  expect analyze(two_servers()).probability == 0.0625 + 0.9375 * 0.5 * 0.25
}

test "an invalid tree gets no answer" {
  expect analyze(Tree { ..two_servers(), top: "x" }) fails InvalidTree { name: "x", .. }
}

test "a tiny probability keeps its precision" {
  events: List<Event> = [Event("a", 1e-30), Event("b", 1e-30), Event("power", 1e-60)]
  expect analyze(Tree { ..two_servers(), events }).probability.is_near(2e-60, 1e-74)
}

test "the probability is that of all the outages together" (seed: Int) {
  tree = samples.small_tree(seed)
  expected = model.probability(tree, model.outages(tree))
  expect analyze(tree).probability.is_near(expected, 1e-13 * expected)
}
