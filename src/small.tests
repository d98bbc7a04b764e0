import /tests/model
import /tests/samples
import /tests/step_counts { untried_branches }
import ./listing { Lister }

test "the search finds just the minimal sets up to its size, and says so if there are more" (
  seed: Int,
) {
  tree = samples.small_tree(seed)
  minimal_sets = model.minimal_sets(model.outages(tree))
  graph = Graph(tree)

  // The whole tree is taken as one branch, so that each leaf is an event.
  parts = untried_branches(graph)
  whole = Branch {
    gates: parts.flat_map(branch => branch.gates),
    leaves: parts.flat_map(branch => branch.leaves).filter(leaf => graph.is_event(leaf)),
  }

  var family = Family { diagram: Diagram.always(no), smallest_missing: 1 }
  var budget = Budget(1_000_000)
  for size in 1..=tree.events.size {
    family = with_sets_up_to(graph, whole, family, size, edit budget)
    var lister = Lister(graph, [whole], [family], :smallest_first), listed = List<List<Text>>()
    while lister.has_next() {
      listed.push(lister.next(edit budget).map(id => tree.events[id].name).sorted())
    }

    expect listed.sorted() == minimal_sets.filter(set => set.size <= size)
    expect listed.size == minimal_sets.size or family.smallest_missing == size + 1
  }

  expect family.smallest_missing is none
}
