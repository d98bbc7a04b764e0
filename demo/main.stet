// A program that uses the package. A web site looks well protected, with two web servers and three
// database replicas, but one rack's power supply is under too many of them.
import faulttree { Event, Gate, Options, Report, Tree, analyze }

fn web_site() -> Tree {
  Tree {
    top: "site down",
    gates: [
      Gate.any_of("site down", ["no web server", "no quorum"]),
      Gate.all_of("no web server", ["web 1 down", "web 2 down"]),
      Gate.at_least("no quorum", 2, ["db 1 down", "db 2 down", "db 3 down"]),
      Gate.any_of("web 1 down", ["web 1", "power A"]),
      Gate.any_of("web 2 down", ["web 2", "power B"]),
      Gate.any_of("db 1 down", ["db 1", "power A"]),
      Gate.any_of("db 2 down", ["db 2", "power A"]),
      Gate.any_of("db 3 down", ["db 3", "power B"]),
    ],
    events: [
      Event("power A", 0.001),
      Event("power B", 0.001),
      Event("web 1", 0.02),
      Event("web 2", 0.02),
      Event("db 1", 0.01),
      Event("db 2", 0.008),
      Event("db 3", 0.005),
    ],
  }
}

fn main() {
  print_analysis(web_site(), Options {})

  Console.print("")
  print_analysis(web_site(), Options { max_sets: 2 })
}

fn print_analysis(tree: Tree, options: Options) {
  match analyze(tree, options) {
    :complete(report) => print_report(report, percent)
    :cut_short(report, reached) => {
      Console.print("Cut short by {reached}")
      Console.print("Every combination up to a size of {report.complete_up_to} is listed")
      print_report(report, bounds => "{percent(bounds.low)} to {percent(bounds.high)}")
    }
  }
}

fn print_report<Number: Owned>(report: Report<Number>, show: fn(Number) -> Text) {
  Console.print("Probability of an outage: {show(report.probability)}")

  Console.print("Smallest combinations that cause it:")
  for set in report.cut_sets {
    Console.print("  {percent(set.probability)}  {set.events.join(" and ")}")
  }

  Console.print("What fixing each cause would save:")
  for cause in report.ranking { Console.print("  {show(cause.reduction)}  {cause.event}") }
}

fn percent(probability: F64) -> Text { "{(100.0 * probability).to_fixed(4)}%" }
