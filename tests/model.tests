// What SPEC.md asks for, worked out by trying every combination of failures. It calls none of the
// package's code.
import /src/tree { Tree }

pub fn happens(tree: Tree, name: Str, failed: [Text]) -> Bool {
  gate = tree.gates.first_where(each => each.name == name) else return failed.has(name)
  count = gate.inputs.count(input => happens(tree, input, failed))
  match gate.kind {
    :all_of => count == gate.inputs.size
    :any_of => count > 0
    :at_least(votes) => count >= votes
  }
}

// Every combination of failures that causes the top event, each in order of name.
pub fn outages(tree: Tree) -> List<List<Text>> {
  var combinations: List<List<Text>> = [[]]
  for name in tree.events.map(event => event.name).sorted() {
    combinations.append(combinations.map(others => others + [name]))
  }

  combinations.filter(failed => happens(tree, tree.top, failed))
}

// The probability of any of the outages, when the event named `fixed`, if any, never fails.
pub fn probability(tree: Tree, all_outages: [List<Text>], fixed: Str? = none) -> F64 {
  all_outages.sum(failed => {
    var product = 1.0
    for event in tree.events {
      chance = if fixed == event.name { 0.0 } else { event.probability }
      product *= if failed.has(event.name) { chance } else { 1.0 - chance }
    }

    product
  })
}

// The outages that contain no other outage, in order of their names.
pub fn minimal_sets(all_outages: [List<Text>]) -> List<List<Text>> {
  minimal = all_outages.filter(outage => {
    not all_outages.any(other => other.size < outage.size and other.all(name => outage.has(name)))
  })

  minimal.sorted()
}

pub fn probability_of_all(tree: Tree, failed: [Text]) -> F64 {
  var product = 1.0
  for event in tree.events {
    if failed.has(event.name) { product *= event.probability }
  }

  product
}
