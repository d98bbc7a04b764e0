// What it means for a list to have every set, and why one that the lister finishes does. None of
// this is compiled.
import ./graph { Graph }
import ./listing { Lister }
import ./meaning
import ./report { CutSet }
import ./translation { are_names_of, ids_of, same_top }
import ./tree { Tree }
import ./written

// Each minimal cut set is listed, in some order of its members.
pub spec fn has_every_minimal_cut(tree: Tree, out: [Text], sets: [CutSet]) -> Bool {
  every members: List<Text> {
    if written.is_minimal_cut(tree, out, members) {
      any set in sets {
        is_part_of(set.events, members) and is_part_of(members, set.events)
      }
    }
  }
}

// While the parts in `out` are out of service, the top event never happens unless all of some
// listed set has failed.
pub spec fn explains_every_outage(tree: Tree, out: [Text], sets: [CutSet]) -> Bool {
  every failed: List<Text> {
    if written.causes_top(tree, out + failed) {
      any set in sets { is_part_of(set.events, failed) }
    }
  }
}

pub spec fn is_part_of(part: [Text], whole: [Text]) -> Bool { part.all(name => whole.has(name)) }

pub spec fn will_explain_all(graph: Graph, lister: Lister) -> Bool {
  will_explain_the_rest(graph, lister, [])
}

pub spec fn will_explain_the_rest(graph: Graph, lister: Lister, sets: [CutSet]) -> Bool {
  identical(lister.catalog.graph, graph)
    and lister.catalog.is_whole()
    and every failed: List<Size> {
      if meaning.causes_top(graph, failed) {
        lister.will_explain(failed) or any set in sets { explains(graph, set, failed) }
      }
    }
}

pub spec fn explains(graph: Graph, set: CutSet, failed: [Size]) -> Bool {
  every name in set.events {
    any id, event in graph.events { event.name == name and failed.has(id) }
  }
}

pub proof fn one_more_set(
  tree: Tree,
  out: [Text],
  graph: Graph,
  before: Lister,
  lister: Lister,
  sets: [CutSet],
  members: [Size],
  set: CutSet,
) {
  require graph.describes(tree, out) and are_names_of(graph, members, set.events)
  require will_explain_the_rest(graph, before, sets) and lister.only_gave_up(before, members)
  claim will_explain_the_rest(graph, lister, sets + [set])
}

pub proof fn nothing_is_left(
  tree: Tree,
  out: [Text],
  graph: Graph,
  lister: Lister,
  sets: [CutSet],
) {
  require graph.describes(tree, out) and will_explain_the_rest(graph, lister, sets)
  require every failed: List<Size> { not lister.will_explain(failed) }
  claim explains_every_outage(tree, out, sets)

  prove every failed: List<Text> {
    if written.causes_top(tree, out + failed) {
      any set in sets { is_part_of(set.events, failed) }
    }
  } by {
    ids = ids_of(graph, failed)
    same_top(graph, tree, out, ids, failed)
  }
}

pub proof fn sorting_loses_no_set(tree: Tree, out: [Text], sets: [CutSet], sorted: [CutSet]) {
  require is_permutation(sorted, sets)
    and every set in sets { written.is_minimal_cut(tree, out, set.events) }
  claim if explains_every_outage(tree, out, sets) {
    explains_every_outage(tree, out, sorted) and has_every_minimal_cut(tree, out, sorted)
  }
}
