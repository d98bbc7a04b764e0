import random
import /tests/samples
import /tests/step_counts { untried_branches }

// A leaf's probability, and how many halvings it takes to get to the most that each state's can be.
data Leaf { bounds: Bounds, if_working: Int, if_failed: Int }

const kinds: List<Leaf> = [
  Leaf { bounds: Bounds { low: 0.5, high: 0.5 }, if_working: 1, if_failed: 1 },
  Leaf { bounds: Bounds { low: 0.125, high: 0.125 }, if_working: 0, if_failed: 3 },
  Leaf { bounds: Bounds { low: 0.001, high: 0.25 }, if_working: 0, if_failed: 2 },
  Leaf { bounds: Bounds { low: 0.75, high: 0.999 }, if_working: 2, if_failed: 0 },
]

test "a diagram only gives up on a combination that's rarer than its cutoff" (seed: Int) {
  graph = Graph(samples.small_tree(seed))
  var rng = random.new(seed), budget = Budget(1_000_000)
  for branch in untried_branches(graph) {
    leaves = branch.leaves.map(_ => kinds[rng.below(kinds.size)])
    for allowance in 0..10 {
      cutoff = Cutoff(allowance, leaves.map(leaf => leaf.bounds))
      found = diagram_of(graph, branch, cutoff, edit budget)
      for bits in 0..1 << leaves.size {
        var halvings = 0, id = found.root
        for level, leaf in leaves {
          has_failed = (bits >> level) % 2 == 1
          halvings += if has_failed { leaf.if_failed } else { leaf.if_working }
          split = found.splits[id]
          if split.level == level {
            id = if has_failed { split.if_failed } else { split.if_working }
          }
        }

        expect id != unknown or halvings > allowance
      }
    }
  }
}
