// Analyzes grids that are too hard to solve at the default limits.
import faulttree { Event, Gate, Tree, analyze }

data WrongAnswer { tree: Text }

fn main() {
  expect_close_bounds()
  expect_every_pair()
  expect_the_fleet_to_be_kept(["fleet", "grid"])
  expect_the_fleet_to_be_kept(["grid", "fleet"])
}

fn expect_close_bounds() {
  :cut_short(report, _) = analyze(grid(40, 0.001)) else panic("the grid is now solved")
  Console.print("grid: {report.probability}")
  if not 0.003 < report.probability.low <= report.probability.high <= 0.00312 {
    fail WrongAnswer { tree: "grid" }
  }
}

fn expect_every_pair() {
  var tree = grid(40, 0.001)
  for edit event in tree.events {
    if event.name == "cell 20.20" or event.name == "cell 20.21" { event.probability = 1e-9 }
  }

  :cut_short(report, _) = analyze(tree) else panic("the grid is now solved")
  Console.print(
    "two rare cells: {report.cut_sets.size} sets, and all up to {report.complete_up_to}"
  )
  if report.cut_sets.size != 3120 or report.complete_up_to < 2 {
    fail WrongAnswer { tree: "two rare cells" }
  }
}

// The fleet is large but easy, and the grid adds less than 1e-10 to it.
fn expect_the_fleet_to_be_kept(inputs: [Text]) {
  var tree = grid(30, 1e-7)
  fleet = List.filled_by(2000, i => Event("vehicle {i}", 0.09))
  tree.events.extend(fleet)
  tree.gates.push(Gate.at_least("fleet", 200, fleet.map(event => event.name)))
  tree.gates.push(Gate.any_of("top", inputs))
  tree.top = "top"

  :cut_short(report, _) = analyze(tree) else panic("the grid is now solved")
  Console.print("{inputs}: {report.probability}")
  if not [report.probability.low, report.probability.high].all(
    bound => bound.is_near(0.0654728503, 1e-9)
  ) {
    fail WrongAnswer { tree: inputs.join(" or ") }
  }
}

// Fails with any two cells that are next to each other in a row or a column.
fn grid(side: Size, probability: F64) -> Tree {
  var gates = List<Gate>(), events = List<Event>()
  for row in 0..side {
    for column in 0..side {
      cell = "cell {row}.{column}"
      events.push(Event(cell, probability))
      if column + 1 < side {
        gates.push(Gate.all_of("{cell} across", [cell, "cell {row}.{column + 1}"]))
      }

      if row + 1 < side {
        gates.push(Gate.all_of("{cell} down", [cell, "cell {row + 1}.{column}"]))
      }
    }
  }

  gates.push(Gate.any_of("grid", gates.map(gate => gate.name)))
  Tree { top: "grid", gates, events }
}
