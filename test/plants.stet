// Analyzes 1,000 racks on four feeds, listed rack by rack, and compares the answer with a formula.
// At the default limits, there are only enough steps to try each of this plant's orders once.
import faulttree { Event, Gate, Options, Tree, analyze }
import random

const feeds = 4
const failure = 0.01

// A rack goes dark with `votes` of its two feeds. Each server is lost with the rack and all of its
// parts, and `servers` has how many those are.
data Rack { feeds: [Int; 2], votes: Int, servers: List<Size> }

data WrongAnswer {}

fn main() {
  var rng = random.new(1)
  racks = List.filled_by(1000, _ => {
    feed = rng.below(feeds)
    Rack {
      feeds: [feed, (feed + 1 + rng.below(feeds - 1)) % feeds],
      votes: 1 + rng.below(2),
      servers: List.filled_by(Size(1 + rng.below(10)), _ => Size(1 + rng.below(3))),
    }
  })

  is_right = analyze(plant(racks), Options { max_sets: 0 }) is :cut_short(report, reached)
    and reached == [:max_sets]
    and report.probability.low.is_near(any_server_is_lost(racks), 1e-12)
  if not is_right { fail WrongAnswer {} }
}

fn plant(racks: [Rack]) -> Tree {
  var names = List.filled_by(feeds, i => "feed {i}"), gates = List<Gate>(), servers = List<Text>()
  for j, rack in racks {
    names.push("rack {j}")
    gates.push(Gate.at_least("dark {j}", rack.votes, rack.feeds.map(i => "feed {i}")))
    gates.push(Gate.any_of("down {j}", ["rack {j}", "dark {j}"]))
    for i, size in rack.servers {
      parts = List.filled_by(size, at => "part {j}.{i}.{at}")
      gates.push(Gate.all_of("server {j}.{i}", parts + ["down {j}"]))
      servers.push("server {j}.{i}")
      names.append(parts)
    }
  }

  gates.push(Gate.any_of("top", servers))
  Tree { top: "top", gates, events: names.map(name => Event(name, failure)) }
}

// Once it's settled which feeds have failed, the racks are independent.
fn any_server_is_lost(racks: [Rack]) -> F64 {
  var none_is_lost = 0.0
  for bits in 0..1 << feeds {
    has_failed = List.filled_by(feeds, i => (bits >> i) % 2 == 1)
    var chance = 1.0
    for is_down in has_failed {
      chance *= if is_down { failure } else { 1.0 - failure }
    }

    for rack in racks {
      down = if rack.feeds.count(i => has_failed[i]) >= rack.votes { 1.0 } else { failure }
      var all_have_a_part = 1.0
      for size in rack.servers { all_have_a_part *= 1.0 - failure.powi(size) }
      chance *= 1.0 - down * (1.0 - all_have_a_part)
    }

    none_is_lost += chance
  }

  1.0 - none_is_lost
}
