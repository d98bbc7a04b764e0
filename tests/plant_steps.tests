// A plant that's listed rack by rack or stage by stage is easy, however it's worded.
import faulttree { Options, Tree, analyze }
import ./plant_samples

// The sets aren't listed, so only the solver can run out of steps.
fn is_solved(tree: Tree, options: Options) -> Bool {
  analyze(tree, Options { ..options, max_sets: 0 }) is :cut_short(_, reached)
    and reached == [:max_sets]
}

// The default limit has this many steps for each input in a plant of 1,000 small racks.
fn expect_to_be_easy(tree: Tree) {
  expect is_solved(tree, Options { max_steps: 500 * tree.gates.sum(gate => gate.inputs.size) })
}

test "racks of like servers are easy, however they reach their feeds" (seed: Int) {
  expect_to_be_easy(plant_samples.racks(seed, each(2, 3), servers_differ: false))
}

test "racks on one supply are easy, however their servers reach it" (seed: Int) {
  expect_to_be_easy(plant_samples.racks(seed, 1, servers_differ: true))
}
