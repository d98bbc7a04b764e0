// Works out how small a set that isn't listed could be. A set is either in no family, because the
// solver ran out of steps, or is in the families and past where the list stopped.
import ./branches { Branch }
import ./budget { Budget, OutOfSteps }
import ./catalog { Order }
import ./diagram { answer_count, yes }
import ./findings { SetList }
import ./graph { Graph }
import ./listing { Lister }
import ./minimal { Family }
import ./report { CutSet }

// The list has every minimal cut set of this many events or fewer.
pub fn complete_up_to(
  graph: Graph,
  branches: [Branch],
  families: [Family],
  list: SetList,
  order: Order,
  steps: Size,
) -> Size {
  not_found = smallest_not_found(graph, branches, families)
  not_listed = if list.limit is none or order == :smallest_first {
    list.next_size
  } else {
    smallest_not_listed(graph, branches, families, list.sets, steps)
  }

  min(not_found, not_listed else not_found) - 1
}

// No set has fewer events than `of_all`, and none that the families lack has fewer than
// `of_missing`.
data Fewest { of_all: Int, of_missing: Int }

// The families have every set of the whole tree that's smaller than this. It's one more than the
// number of events if they lack none.
pub fn smallest_not_found(graph: Graph, branches: [Branch], families: [Family]) -> Int {
  too_large = graph.events.size + 1
  var by_node = List.filled(graph.nodes.size, Fewest { of_all: 1, of_missing: too_large })
  for at, branch in branches {
    family = families[at]
    var by_split = List.filled(answer_count, Fewest { of_all: too_large, of_missing: too_large })
    by_split[yes].of_all = 0

    // Each of a family's sets of leaves stands for sets of events, and one of those is missing if
    // any leaf's part of it is.
    for split in family.diagram.splits[answer_count..] {
      leaf = by_node[branch.leaves[split.level]]
      (without, rest) = (by_split[split.if_working], by_split[split.if_failed])
      missing = min(leaf.of_missing + rest.of_all, leaf.of_all + rest.of_missing)
      by_split.push(Fewest {
        of_all: min(without.of_all, leaf.of_all + rest.of_all),
        of_missing: min(without.of_missing, missing),
      })
    }

    // A set of leaves that the family lacks has at least one event for each leaf.
    found = by_split[family.diagram.root]
    lacked = family.smallest_missing else too_large
    by_node[branch.head()] = Fewest {
      of_all: min(found.of_all, lacked),
      of_missing: min(found.of_missing, lacked),
    }
  }

  by_node[graph.root()].of_missing
}

// For a list that isn't in order of size. This goes through the families' sets, smallest first, and
// returns the first size of which they have more than the list does, or at which the steps run out.
fn smallest_not_listed(
  graph: Graph,
  branches: [Branch],
  families: [Family],
  sets: [CutSet],
  steps: Size,
) -> Int? {
  var lister = Lister(graph, branches, families, :smallest_first), budget = Budget(steps)
  for listed_size in sets.map(set => set.events.size).sorted() {
    size = lister.next_size()
    if size < listed_size { return size }
    _ = lister.next(edit budget) catch OutOfSteps(_) { return size }
  }

  if lister.has_next() { lister.next_size() } else { none }
}
