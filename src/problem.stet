// What's to be solved, once a tree has been checked and any parts out of service are taken out.
import ./graph { Graph, check_out_of_service, in_service, only_the_rest_has_to_fail }
import ./tree { InvalidTree, Tree }
import ./validity { are_basic_events, has_fault, is_valid, is_wrongly_out }
import ./written { causes_top, failures_left }

pub data Problem {
  // What has yet to fail. It's none if the parts that are out cause the top event by themselves.
  graph: Graph?,
  // The graph from before those parts were taken out, if there are any.
  whole: Graph?,
  // The names to rank, which are those of `graph`'s events if there is one.
  causes: List<Text>,
}

pub fn Problem.new(tree: Tree, out: [Text]) -> Problem fails InvalidTree {
  claim if succeeds { is_valid(tree) and are_basic_events(tree, out) }
  claim if fails refusal {
    if is_valid(tree) {
      is_wrongly_out(tree, out, refusal.name, refusal.reason)
    } else {
      has_fault(tree, refusal.name, refusal.reason)
    }
  }

  claim if succeeds { result.causes == failures_left(tree, out) }
  claim if succeeds {
    if result.graph is some(graph) { graph.describes(tree, out) } else { causes_top(tree, out) }
  }

  whole = Graph(tree)
  names = whole.events.map(event => event.name)
  if out.is_empty() { return Problem { graph: whole, whole: none, causes: names } }

  check_out_of_service(tree, out)
  rest = whole.given(out)
  proof only_the_rest_has_to_fail(whole, tree, out, rest)
  Problem { graph: rest, whole, causes: in_service(names, out) }
}
