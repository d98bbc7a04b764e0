// Probabilities, from the branches' decision diagrams.
import ./branches { Branch }
import ./diagram { Diagram, answer_count }
import ./graph { Graph }

// Returns the probability of each event and each branch's head, by node. There's a diagram for each
// branch.
pub fn of_nodes(graph: Graph, branches: [Branch], diagrams: [Diagram]) -> List<F64> {
  var chances = graph.events.map(event => event.probability)
  chances.grow_to(graph.nodes.size, 0.0)
  for at, branch in branches {
    diagram = diagrams[at]
    leaves = branch.leaves.map(leaf => chances[leaf])
    chances[branch.head()] = of_splits(diagram, leaves)[diagram.root]
  }

  chances
}

// Returns the probability of ending at yes from each split, given that of each leaf.
fn of_splits(diagram: Diagram, leaves: [F64]) -> List<F64> {
  var chances: List<F64> = [0.0, 1.0]
  for split in diagram.splits[answer_count..] {
    leaf = leaves[split.level]
    chances.push(leaf * chances[split.if_failed] + (1.0 - leaf) * chances[split.if_working])
  }

  chances
}
