// Divides `max_steps` among the six stages of an analysis, by the names that `Options` gives them.
// Each stage has that many steps of its own, so one that runs out leaves the others theirs.

pub data StageSteps {
  trying_orders: TrialSteps,
  // For exact diagrams, and then for expanding them into sets.
  solving_exactly: Size,
  // For whatever that left unsolved. The shares of its jobs depend on what the earlier ones took,
  // so `solver.close_in` gives those out.
  closing_in: Size,
  ranking_groups: Size,
  seeking_small_sets: Size,
  // If a list isn't in order of size and stops early, it takes a second listing to find its
  // `complete_up_to`. That gets as many steps again.
  listing: Size,
}

// Orders are tried at three points, each of which has its own part of the stage.
pub data TrialSteps {
  // For the tree's branches.
  tree: Size,
  // These are extra for a tree with parts out of service, which is tried with and without them.
  parts_out: Size,
  // For the inputs of hard or gates, which are solved as trees of their own while closing in.
  inputs: Size,
}

pub fn StageSteps.new(max_steps: Size) -> StageSteps {
  StageSteps {
    trying_orders: TrialSteps {
      tree: max_steps / 2,
      parts_out: max_steps / 4,
      inputs: max_steps / 4,
    },
    solving_exactly: max_steps,
    closing_in: max_steps,
    ranking_groups: max_steps,
    seeking_small_sets: max_steps,
    listing: max_steps,
  }
}
