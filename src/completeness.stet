// What it means for a list to have every set, and why one that the lister finishes does. None of
// this is compiled.
import ./graph { Graph }
import ./listing { Lister }
import ./meaning
import ./report { CutSet }
import ./translation { are_names_of, ids_of, same_top }
import ./tree { Tree }
import ./written

// Each minimal cut set is listed, in some order of its members.
pub spec fn has_every_minimal_cut(tree: Tree, sets: [CutSet]) -> Bool {
  every members: List<Text> {
    if written.is_minimal_cut(tree, members) {
      any set in sets {
        is_part_of(set.events, members) and is_part_of(members, set.events)
      }
    }
  }
}

// The top event never happens unless all of some listed set has failed.
pub spec fn explains_every_outage(tree: Tree, sets: [CutSet]) -> Bool {
  every failed: List<Text> {
    if written.causes_top(tree, failed) {
      any set in sets { is_part_of(set.events, failed) }
    }
  }
}

pub spec fn is_part_of(part: [Text], whole: [Text]) -> Bool { part.all(name => whole.has(name)) }

pub spec fn will_explain_all(graph: Graph, lister: Lister) -> Bool {
  will_explain_the_rest(graph, lister, [])
}

pub spec fn will_explain_the_rest(graph: Graph, lister: Lister, sets: [CutSet]) -> Bool {
  identical(lister.catalog.graph, graph)
    and lister.catalog.is_whole()
    and every failed: List<Size> {
      if meaning.causes_top(graph, failed) {
        lister.will_explain(failed) or any set in sets { explains(graph, set, failed) }
      }
    }
}

pub spec fn explains(graph: Graph, set: CutSet, failed: [Size]) -> Bool {
  every name in set.events {
    any id, event in graph.events { event.name == name and failed.has(id) }
  }
}

pub proof fn one_more_set(
  tree: Tree,
  graph: Graph,
  before: Lister,
  lister: Lister,
  sets: [CutSet],
  members: [Size],
  set: CutSet,
) {
  require graph.describes(tree) and are_names_of(graph, members, set.events)
  require will_explain_the_rest(graph, before, sets) and lister.only_gave_up(before, members)
  claim will_explain_the_rest(graph, lister, sets + [set])
}

pub proof fn nothing_is_left(tree: Tree, graph: Graph, lister: Lister, sets: [CutSet]) {
  require graph.describes(tree) and will_explain_the_rest(graph, lister, sets)
  require every failed: List<Size> { not lister.will_explain(failed) }
  claim explains_every_outage(tree, sets)

  prove every failed: List<Text> {
    if written.causes_top(tree, failed) {
      any set in sets { is_part_of(set.events, failed) }
    }
  } by {
    ids = ids_of(graph, failed)
    same_top(graph, tree, ids, failed)
  }
}

pub proof fn sorting_loses_no_set(tree: Tree, sets: [CutSet], sorted: [CutSet]) {
  require is_permutation(sorted, sets)
    and every set in sets { written.is_minimal_cut(tree, set.events) }
  claim if explains_every_outage(tree, sets) {
    explains_every_outage(tree, sorted) and has_every_minimal_cut(tree, sorted)
  }
}
