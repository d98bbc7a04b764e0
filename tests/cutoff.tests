// Diagrams whose unlikely paths weren't worked out. Each branch gets a cutoff of its own, so that
// uncertain branches are often nested.
import /src/budget { Budget }
import /src/coverage
import /src/graph { Graph }
import /src/listing { Lister }
import /src/logic { Cutoff }
import /src/minimal { Family }
import /src/probability { Estimates }
import ./expectations { expect_within }
import ./model
import ./samples
import ./step_counts { untried_branches }

test "at any cutoff, the sets are minimal, none of the small ones is missing and the bounds hold" (
  seed: Int,
) {
  check_cutoffs(seed)
}

test "rounding in a wide gap doesn't make a useless fix look useful" { check_cutoffs(518) }

fn check_cutoffs(seed: Int) {
  tree = samples.small_tree(seed)
  outages = model.outages(tree)
  minimal_sets = model.minimal_sets(outages)
  truth = model.probability(tree, outages)
  savings = tree.events.map(event => truth - model.probability(tree, outages, fixed: event.name))
  rounding = 1e-13 * truth

  graph = Graph(tree)
  branches = untried_branches(graph)
  for allowance in -1..10 {
    var estimates = Estimates(graph), families = List<Family>(), budget = Budget(1_000_000)
    for at, branch in branches {
      cutoff = Cutoff(allowance + at % 3, estimates.of_leaves(branch))
      diagram = logic.diagram_of(graph, branch, cutoff, edit budget)
      estimates.add(branch, diagram)
      families.push(minimal.sets_of(diagram, edit budget))
    }

    expect_within(estimates.probability(graph.root()), truth, rounding)
    for event, bounds in estimates.reductions(graph, branches) {
      expect_within(bounds, savings[event], rounding)
    }

    var lister = Lister(graph, branches, families, :smallest_first), listed = List<List<Text>>()
    while lister.has_next() {
      listed.push(lister.next(edit budget).map(id => tree.events[id].name).sorted())
    }

    expect listed.all(set => minimal_sets.has(set))
    not_found = coverage.smallest_not_found(graph, branches, families)
    expect minimal_sets.all(set => set.size >= not_found or listed.has(set))
  }
}
