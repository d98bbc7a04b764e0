// A site whose failures are all rare, and whose bounds are still far apart at the default limits.
// README.md gives it as an example. They have to hold all the same.
import faulttree { Bounds, Event, Gate, Tree, analyze }
import random

const racks = 100
const services = 300
const power = 0.0001
const switch = 0.0005
const strip = 0.0002
const host = 0.002

data WrongAnswer { found: Bounds, known: Bounds }

fn main() {
  var rng = random.new(1)
  placements = List.filled_by(services, _ => List.filled_by(3, _ => rng.below(racks)))
  :cut_short(report, _) =
    analyze(site(placements, power)) else panic("README.md's example is now solved")
  found = report.probability
  known = known_bounds(placements)
  Console.print("found {found}, known {known}")

  is_right = 0.0 < found.low <= known.high and known.low <= found.high < 0.1
  if not is_right { fail WrongAnswer { found, known } }

  expect_no_more_than_the_sum(site(placements, 0.0))
}

// Each service is analyzed as a top event of its own.
fn expect_no_more_than_the_sum(tree: Tree) {
  var one = copy tree
  own = List.filled_by(services, service => {
    one.top = "service {service}"
    :complete(report) = analyze(one) else panic("one service is easy")
    report.probability
  })

  :cut_short(report, _) = analyze(tree) else panic("README.md's example is now solved")
  found = report.probability
  known = Bounds { low: own.max() else panic("there are services"), high: own.sum() }
  Console.print("with no power failures, found {found}, known {known}")
  if not known.low <= found.low <= found.high <= known.high { fail WrongAnswer { found, known } }
}

// Each service has three hosts, in the given racks, and is lost with two of them.
fn site(placements: [List<Int>], power_failure: F64) -> Tree {
  var gates = List<Gate>(), events: List<Event> = [Event("power", power_failure)]
  for rack in 0..racks {
    events.append([Event("switch {rack}", switch), Event("strip {rack}", strip)])
    gates.push(Gate.any_of("rack {rack}", ["switch {rack}", "strip {rack}", "power"]))
  }

  for service, placement in placements {
    for i, rack in placement {
      events.push(Event("host {service}.{i}", host))
      gates.push(Gate.any_of("down {service}.{i}", ["host {service}.{i}", "rack {rack}"]))
    }

    gates.push(Gate.at_least("service {service}", 2, List.filled_by(3, i => "down {service}.{i}")))
  }

  gates.push(Gate.any_of("any", List.filled_by(services, service => "service {service}")))
  Tree { top: "any", gates, events }
}

// Once it's settled which racks are down, the services are independent. This adds up the cases of
// up to two racks, and leaves the rest open.
fn known_bounds(placements: [List<Int>]) -> Bounds {
  down = 1.0 - (1.0 - switch) * (1.0 - strip)
  var cases: List<List<Int>> = [[]]
  for rack in 0..racks {
    cases.push([rack])
    for other in 0..rack { cases.push([rack, other]) }
  }

  var lost = power, settled = power
  for racks_down in cases {
    weight = (1.0 - power) * down.powi(racks_down.size) * (1.0 - down).powi(racks - racks_down.size)
    lost += weight * any_service_is_lost(placements, racks_down)
    settled += weight
  }

  Bounds { low: lost, high: lost + (1.0 - settled) }
}

fn any_service_is_lost(placements: [List<Int>], racks_down: [Int]) -> F64 {
  var all_survive = 1.0
  for placement in placements {
    all_survive *= match placement.count(rack => racks_down.has(rack)) {
      0 => (1.0 - host).powi(3) + 3.0 * host * (1.0 - host).powi(2)
      1 => (1.0 - host).powi(2)
      else => 0.0
    }
  }

  1.0 - all_survive
}
