// A plant that's listed rack by rack or stage by stage is easy, however it's worded.
import faulttree { Bounds, Gate, Options, Tree, analyze }
import random
import ./plant_samples
import ./results { probability_of, report_without_sets }
import ./samples { with_certain }

// The sets aren't listed, so only the solver can run out of steps.
fn is_solved(tree: Tree, options: Options) -> Bool {
  analyze(tree, Options { ..options, max_sets: 0 }) is :cut_short(_, reached)
    and reached == [:max_sets]
}

// The default limit has this many steps for each input in a plant of 1,000 small racks.
fn limit_for(tree: Tree) -> Size { 500 * tree.gates.sum(gate => gate.inputs.size) }

fn expect_to_be_easy(tree: Tree) {
  expect is_solved(tree, Options { max_steps: limit_for(tree) })
}

test "racks of like servers are easy, however they reach their feeds" (seed: Int) {
  expect_to_be_easy(plant_samples.racks(seed, each(2, 3), servers_differ: false))
}

test "racks on one supply are easy, however their servers reach it" (seed: Int) {
  expect_to_be_easy(plant_samples.racks(seed, 1, servers_differ: true))
}

test "racks on several feeds are easy when their servers differ" (seed: Int) {
  expect_to_be_easy(plant_samples.racks(seed, each(2, 3), servers_differ: true))
}

test "a line is easy, whether or not its stations are alike" (seed: Int) {
  expect_to_be_easy(plant_samples.line(seed))
}

test "cross-connected trains are easy, whether or not their stages are alike" (seed: Int) {
  expect_to_be_easy(plant_samples.trains(seed))
}

// To within a quarter, the lowest limit at which the tree is solved.
fn lowest_limit(tree: Tree) -> Size {
  var max_steps: Size = 20
  while not is_solved(tree, Options { max_steps }) {
    expect max_steps < 5_000_000
    max_steps += max_steps / 4
  }

  max_steps
}

test "a plant keeps its probability beside a hard branch, of one piece or of many" {
  plant = plant_samples.racks(each(0..4), 2, servers_differ: false)
  (pieces, side) = each((Size(1), Size(30)), (Size(200), Size(4)))
  hard = samples.side_by_side(:any_of, List.filled(pieces, samples.disk_grid(side, 0.0)))

  truth = probability_of(plant)
  found = report_without_sets(samples.side_by_side(:any_of, [hard, plant]), 3 * lowest_limit(plant))
  expect found.probability.low.is_near(truth, 1e-12 * truth)
}

test "a hard or gate is bounded by its inputs when one of them is a plant" {
  plant = plant_samples.racks(each(0..4), 2, servers_differ: false)

  // The grid's rows and columns are each easy, and never fail. A feed ties them to the plant.
  var grid = samples.disk_grid(20, 0.0)
  grid.gates[0].inputs.push(plant.events[0].name)
  top = Gate.any_of("top", [plant.top] + grid.gates[grid.gates.size - 1].inputs)
  tree = Tree {
    top: "top",
    gates: plant.gates + grid.gates + [top],
    events: plant.events + grid.events,
  }

  truth = probability_of(plant)
  Bounds { low, high } = report_without_sets(tree, 100_000).probability
  expect low.is_near(truth, 1e-12 * truth) and high.is_near(truth, 1e-12 * truth)
}

// With parts out, the tree has to be solved within `factor` times the limit that it needs with
// those at 1.
fn expect_to_be_as_cheap(seed: Int, factor: Size) {
  tree = match seed.floor_mod(5) {
    0 => plant_samples.line(seed)
    1 => plant_samples.racks(seed, 2, servers_differ: seed % 2 == 0)
    2 => plant_samples.trains(seed)
    3 => samples.wide_tree(seed, 100)
    else => samples.tangled_tree(seed)
  }

  var rng = random.new(~seed)
  out_of_service = List.filled_by(Size(1 + rng.below(tree.events.size / 8)), _ => {
    tree.events[rng.below(tree.events.size)].name
  })

  max_steps = factor * lowest_limit(with_certain(tree, out_of_service))
  expect is_solved(tree, Options { max_steps, out_of_service })
}

test "a tree is about as cheap with parts out of service as with those at 1" (seed: Int) {
  expect_to_be_as_cheap(seed, factor: 3)
}

test "so is one whose good order looks wide" {
  expect_to_be_as_cheap(each(1212, 3697, 3892, 5957), factor: 2)
}
