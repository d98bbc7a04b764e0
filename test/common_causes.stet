// Analyzes large trees with common-cause groups.
import faulttree { Bounds, Event, Gate, Group, Options, Report, Tree, analyze }

data WrongAnswer { tree: Text }

fn main() {
  expect_the_plant_to_agree_with_its_formula(trains: 4, parts: 128, failure: 0.00019)
  expect_the_plant_to_agree_with_its_formula(trains: 4, parts: 1000, failure: 0.00019)
  expect_the_plant_to_agree_with_its_formula(trains: 100_000, parts: 1, failure: 0.1)
  expect_eight_trains_to_be_exact()
  expect_only_the_groups_to_run_out()
}

// The plant is down if all of its trains are, and each train needs all of its parts.
fn plant(trains: Size, parts: Size, failure: F64, factors: List<F64>) -> Tree {
  var gates = List<Gate>(), events = List<Event>()
  for train in 0..trains {
    names = List.filled_by(parts, part => "part {part}.{train}")
    events.append(names.map(name => Event(name, failure)))
    gates.push(Gate.any_of("train {train}", names))
  }

  gates.push(Gate.all_of("top", gates.map(gate => gate.name)))
  groups = List.filled_by(parts, part => {
    Group("part {part}", List.filled_by(trains, train => "part {part}.{train}"), factors)
  })

  Tree { top: "top", gates, events, groups }
}

// Each of these trees has more sets than are listed.
fn exact_report(name: Str, tree: Tree) -> Report<Bounds> {
  :cut_short(report, reached) = analyze(tree, Options { max_sets: 1 })
    else fail WrongAnswer { tree: name }
  if reached != [:max_sets] { fail WrongAnswer { tree: name } }
  report
}

fn is_exactly(bounds: Bounds, expected: F64) -> Bool {
  bounds.low == bounds.high and bounds.low.is_near(expected, 1e-9 * expected)
}

fn expect_the_plant_to_agree_with_its_formula(trains: Size, parts: Size, failure: F64) {
  name = "{trains} trains of {parts}"
  report = exact_report(name, plant(trains, parts, failure, [0.05]))

  joint = 0.05 * failure
  up_without_joints = 1.0 - (1.0 - (1.0 - 0.95 * failure).powi(parts)).powi(trains)
  probability = 1.0 - (1.0 - joint).powi(parts) * up_without_joints
  reduction = joint * (1.0 - joint).powi(parts - 1) * up_without_joints
  is_right = is_exactly(report.probability, probability)
    and report.group_ranking.size == parts
    and report.group_ranking.all(each => is_exactly(each.reduction, reduction))
  if not is_right { fail WrongAnswer { tree: name } }
}

// The steps run out as the sets are expanded, which leaves the numbers exact.
fn expect_eight_trains_to_be_exact() {
  var tree = plant(8, 2, 0.01, List.filled(7, 0.5))
  :cut_short(report, _) = analyze(tree) else panic("there are too many sets")

  // Half of each member's probability is its lone failure's.
  _ = tree.groups.remove(0)
  for edit event in tree.events {
    if event.name.starts_with("part 0.") { event.probability *= 0.5 }
  }

  fall = report.probability.low - exact_report("eight trains, defended", tree).probability.low
  if not report.group_ranking.all(each => is_exactly(each.reduction, fall)) {
    fail WrongAnswer { tree: "eight trains" }
  }
}

// A large vote is split on between the two trains, so it's gone over again for every group.
fn expect_only_the_groups_to_run_out() {
  var tree = plant(3, 400, 0.001, [0.1, 0.5])
  voters = List.filled_by(600, i => Event("voter {i}", 0.5))
  tree.events.extend(voters)
  tree.gates.append([
    Gate.at_least("vote", 300, voters.map(event => event.name) + ["part 0.0"]),
    Gate.any_of("backup", ["vote", "train 1"]),
    Gate.all_of("outage", ["train 0", "backup"]),
  ])
  tree.top = "outage"

  full = exact_report("a vote between trains", tree)
  falls = Map.of(full.group_ranking, each => (each.group, each.reduction.low))
  analysis = analyze(tree, Options { max_sets: 1, max_steps: 1_600_000 })
  is_right = analysis is :cut_short(report, reached)
    and reached == [:max_steps, :max_sets]
    and report == Report { ..full, group_ranking: report.group_ranking }
    and report.group_ranking.any(each => each.reduction.low < each.reduction.high)
    and report.group_ranking.all(each => {
      0.0 < each.reduction.low <= falls[each.group] <= each.reduction.high
    })

  if not is_right { fail WrongAnswer { tree: "too few steps for the groups" } }
}
