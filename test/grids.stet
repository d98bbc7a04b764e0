// Analyzes grids that are too hard to solve at the default limits.
import faulttree { Event, Gate, Tree, analyze }

data WrongAnswer { tree: Text }

fn main() {
  :cut_short(report, _) = analyze(grid(40, 0.001)) else panic("the grid is now solved")
  Console.print("grid: {report.probability}")
  if not 0.003 < report.probability.low <= report.probability.high <= 0.00312 {
    fail WrongAnswer { tree: "grid" }
  }
}

// Fails with any two cells that are next to each other in a row or a column.
fn grid(side: Size, probability: F64) -> Tree {
  var gates = List<Gate>(), events = List<Event>()
  for row in 0..side {
    for column in 0..side {
      cell = "cell {row}.{column}"
      events.push(Event(cell, probability))
      if column + 1 < side {
        gates.push(Gate.all_of("{cell} across", [cell, "cell {row}.{column + 1}"]))
      }

      if row + 1 < side {
        gates.push(Gate.all_of("{cell} down", [cell, "cell {row + 1}.{column}"]))
      }
    }
  }

  gates.push(Gate.any_of("grid", gates.map(gate => gate.name)))
  Tree { top: "grid", gates, events }
}
