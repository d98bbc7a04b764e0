// What's left of the probability when part of a tree is too hard to solve.
import faulttree { Bounds, Event, Gate, Tree }
import random
import ./results { probability_of, report_without_sets }
import ./samples
import ./step_counts { untried_steps }

// The inputs of the tree's last gate, each as a tree of its own.
fn inputs_of(tree: Tree) -> List<Tree> {
  tree.gates[tree.gates.size - 1].inputs.map(input => Tree { ..tree, top: input })
}

// An and gate over several such branches multiplies their bounds.
test "a hard or gate is bounded by its likeliest input and their sum, in any branch" (seed: Int) {
  trees = List.filled_by(each(1, 3), i => samples.overlapping_trees(seed ^ i))
  var by_hand = Bounds { low: 1.0, high: 1.0 }, truth = 1.0, steps: Size = 0
  for tree in trees {
    own = inputs_of(tree).map(probability_of)
    by_hand.low *= own.max() else panic("a gate has an input")
    by_hand.high *= own.sum()
    truth *= probability_of(tree)
    steps += inputs_of(tree).sum(input => {
      untried_steps(input, :diagrams) else panic("each input is easy")
    })
  }

  max_steps = 3 * trees.size * steps
  Bounds { low, high } =
    report_without_sets(samples.side_by_side(:all_of, trees), max_steps).probability
  rounding = 1.0 + 1e-12
  expect by_hand.low <= low * rounding and high <= by_hand.high * rounding
  expect low <= truth * rounding and truth <= high * rounding
}

fn vote(votes: Int, voters: Size) -> Tree {
  events = List.filled_by(voters, i => Event("voter {i}", 0.4))
  Tree {
    top: "vote",
    gates: [Gate.at_least("vote", votes, events.map(event => event.name))],
    events,
  }
}

// One branch or several.
fn easy_tree(edit rng: random.Rng) -> Tree {
  var parts =
    List.filled_by(Size(1 + rng.below(3)), _ => vote(10 + rng.below(10), Size(30 + rng.below(30))))
  if rng.chance(0.5) { parts.push(samples.disk_grid(Size(3 + rng.below(3)), 0.3)) }
  samples.side_by_side(:all_of, parts)
}

// It looks small or large, and is one piece, two, or many that are each easy.
fn hard_tree(max_steps: Size, edit rng: random.Rng) -> Tree {
  small = samples.disk_grid(14, 0.01)
  match rng.below(4) {
    0 => small
    1 => vote(max_steps.isqrt(), 2 * max_steps.isqrt())
    2 => samples.side_by_side(:any_of, [small, small])
    else => samples.side_by_side(:any_of, List.filled(max_steps / 100, vote(8, 16)))
  }
}

test "a branch that's exact in a third of the steps stays exact beside a hard one" (seed: Int) {
  var rng = random.new(seed)
  easy = easy_tree(edit rng)
  max_steps = 3 * (untried_steps(easy, :diagrams) else panic("the tree is easy"))

  // The hard branch is behind an event that never happens, so it adds nothing to the bounds.
  never_fails = Tree { top: "never", gates: [], events: [Event("never", 0.0)] }
  var trees: List<Tree> = [
    easy,
    samples.side_by_side(:all_of, [hard_tree(max_steps, edit rng), never_fails]),
  ]
  rng.shuffle(edit trees)

  truth = probability_of(easy)
  Bounds { low, high } =
    report_without_sets(samples.side_by_side(:any_of, trees), max_steps).probability
  expect low.is_near(truth, 1e-12 * truth) and high.is_near(truth, 1e-12 * truth)
}
