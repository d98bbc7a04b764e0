// Solves the inputs of an or gate that heads a hard branch, so that they can bound it. Each is
// taken as a tree of its own, since an input that's easy alone can be hard in its branch's order.
import ./branches { Branch }
import ./budget { Budget }
import ./diagram { Diagram }
import ./graph { Graph }
import ./independence { are_self_contained }
import ./logic { Cutoff }
import ./probability { Estimates }
import ./report { Bounds }
import ./split_order

// The inputs that have been solved so far, by gate. Those that are leaves need no solving.
pub type SolvedInputs { gates: Map<Size, Solved> = Map(), trying_orders: Budget }

// `leaves` has the node of the whole tree that each of the graph's events stands for.
data Solved { graph: Graph, leaves: List<Size>, branches: List<Branch>, diagrams: List<Diagram> }

pub fn SolvedInputs.new(take trying_orders: Budget) -> SolvedInputs {
  SolvedInputs { trying_orders }
}

// If the steps run out, another call carries on from the input that this one was at.
pub fn SolvedInputs.solve(edit self, graph: Graph, branch: Branch, edit budget: Budget) {
  is_leaf = Set.of(branch.leaves)
  for input in graph.nodes[branch.head()].inputs {
    if is_leaf.has(input) or @gates.has(input) { continue }

    (part, leaves) = graph.part(input, is_leaf)
    branches = split_order.choose(part, edit @trying_orders)
    if not are_self_contained(part, branches) {
      panic("only self-contained branches are separated")
    }

    diagrams = branches.map(each => logic.diagram_of(part, each, Cutoff.exact(each), edit budget))
    @gates[input] = Solved { graph: part, leaves, branches, diagrams }
  }
}

// The estimates have to have the branch and its leaves already.
pub fn SolvedInputs.narrow(self, graph: Graph, branch: Branch, edit estimates: Estimates) {
  claim estimates.sources == old estimates.sources

  inputs = Set.of(graph.nodes[branch.head()].inputs).keys()
  estimates.narrow_to_any_of(branch.head(), inputs.map(input => @bounds(input, estimates)))
}

// An input that wasn't solved has bounds of 0 and 1.
fn SolvedInputs.bounds(self, input: Size, estimates: Estimates) -> Bounds {
  solved = @gates.get(input) else return estimates.probability(input)
  var own = estimates.for_part(solved.graph, solved.leaves)
  for at, branch in solved.branches { own.add(branch, solved.diagrams[at]) }
  own.probability(solved.graph.root())
}
