// Analyzes very wide and very deep trees at the default limits, and compares each answer with a
// formula.
import faulttree { Event, Gate, Tree, analyze }

const size: Size = 100_000
const rounding = 1e-11

data WrongAnswer { tree: Text }

fn main() {
  expect_complete("wide", wide(10_000), any_unit_fails(10_000), sets: 10_000)
  expect_complete("deep", deep(10_000), any_unit_fails(10_000), sets: 10_000)
  expect_complete("long paths", long_paths(), 0.99999.powi(size), sets: 1)
  expect_complete("ladder", ladder(), 0.75, sets: 2)

  expect_short_list("wider", wide(size), any_unit_fails(size))
  expect_short_list("deeper", deep(size), any_unit_fails(size))
  expect_short_list("majority", majority(), 0.5)
}

fn expect_complete(name: Str, tree: Tree, probability: F64, sets: Size) {
  is_right = analyze(tree) is :complete(report)
    and report.probability.is_near(probability, rounding * probability)
    and report.cut_sets.size == sets
  if not is_right { fail WrongAnswer { tree: name } }
}

// The steps run out after some thousands of sets have been listed, and the probability is exact.
fn expect_short_list(name: Str, tree: Tree, probability: F64) {
  is_right = analyze(tree) is :cut_short(report, reached)
    and reached == [:max_steps]
    and report.probability.low == report.probability.high
    and report.probability.low.is_near(probability, rounding * probability)
    and report.cut_sets.size >= 2000
  if not is_right { fail WrongAnswer { tree: name } }
}

// The power fails, and so does at least one of the parts.
fn any_unit_fails(count: Size) -> F64 { -0.01 * (F64(count) * (-1e-6).log1p()).expm1() }

fn parts(count: Size, probability: F64) -> List<Event> {
  List.filled_by(count, i => Event("part {i}", probability))
}

// Each of the top's many inputs shares one power supply.
fn wide(count: Size) -> Tree {
  var gates = List.filled_by(count, i => Gate.all_of("unit {i}", ["part {i}", "power"]))
  gates.push(Gate.any_of("top", gates.map(gate => gate.name)))
  Tree { top: "top", gates, events: parts(count, 1e-6) + [Event("power", 0.01)] }
}

// The same units, joined one at a time.
fn deep(count: Size) -> Tree {
  var gates = List.filled_by(count, i => Gate.all_of("unit {i}", ["part {i}", "power"]))
  gates.push(Gate.any_of("chain 0", ["unit 0"]))
  for i in 1..count {
    gates.push(Gate.any_of("chain {i}", ["chain {i - 1}", "unit {i}"]))
  }

  Tree { top: "chain {count - 1}", gates, events: parts(count, 1e-6) + [Event("power", 0.01)] }
}

// Two gates share every part, so combining them follows a path through all of those.
fn long_paths() -> Tree {
  events = parts(size, 0.99999)
  names = events.map(event => event.name)
  gates: List<Gate> = [
    Gate.all_of("all", names),
    Gate.any_of("any", names),
    Gate.all_of("top", ["all", "any"]),
  ]
  Tree { top: "top", gates, events }
}

// Both gates on each rung use both on the rung below, so there are 2^size ways down.
fn ladder() -> Tree {
  var gates = List<Gate>()
  for i in 1..=size {
    for side in ["left", "right"] {
      gates.push(Gate.any_of("{side} {i}", ["left {i - 1}", "right {i - 1}"]))
    }
  }

  Tree { top: "left {size}", gates, events: [Event("left 0", 0.5), Event("right 0", 0.5)] }
}

fn majority() -> Tree {
  events = parts(1001, 0.5)
  Tree { top: "vote", gates: [Gate.at_least("vote", 501, events.map(event => event.name))], events }
}
