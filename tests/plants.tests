// Plants that are listed rack by rack or stage by stage, at the default limits.
import faulttree { Event, Gate, Options, Report, Tree }
import ./results { complete_report }

// `sets` has the number of sets of each size, from pairs up.
fn expect_sets_and_probability(report: Report<F64>, sets: [Int], probability: F64) {
  expect report.probability.is_near(probability, 5e-11)
  expect report.cut_sets.size == sets.sum()
  for at, count in sets {
    expect report.cut_sets.count(set => set.events.size == at + 2) == count
  }
}

// Each rack is down if it fails, or if its own gate `dark(rack)` does.
fn racks_with_own_gates(racks: Size, servers: Size, dark: fn(Int) -> Gate) -> Tree {
  var events: List<Event> = [Event("feed a", 0.01), Event("feed b", 0.01)]
  var gates = List<Gate>(), units = List<Text>()
  for j in 0..racks {
    events.push(Event("rack {j}", 0.001))
    gates.append([dark(j), Gate.any_of("down {j}", ["rack {j}", "dark {j}"])])
    for i in 0..servers {
      events.push(Event("server {j}.{i}", 0.01))
      gates.push(Gate.all_of("unit {j}.{i}", ["server {j}.{i}", "down {j}"]))
      units.push("unit {j}.{i}")
    }
  }

  gates.push(Gate.any_of("top", units))
  Tree { top: "top", gates, events }
}

test "racks may each have their own gate over the same two feeds" {
  (racks, probability) = each((Size(20), 0.0004309878), (Size(1000), 0.0198015257))
  tree = racks_with_own_gates(racks, 2, j => Gate.all_of("dark {j}", ["feed a", "feed b"]))
  expect_sets_and_probability(complete_report(tree), [2 * racks, 2 * racks], probability)
}

test "that may be an or gate" {
  tree = racks_with_own_gates(20, 2, j => Gate.any_of("dark {j}", ["feed a", "feed b"]))
  expect_sets_and_probability(complete_report(tree), [120], 0.0069774681)
}

test "it may be what's left once a rack's battery is out of service" {
  var tree =
    racks_with_own_gates(100, 10, j => Gate.all_of("dark {j}", ["feed a", "feed b", "ups {j}"]))
  tree.events.append(List.filled_by(100, j => Event("ups {j}", 0.1)))
  report = complete_report(tree, Options { out_of_service: List.filled_by(20, j => "ups {j}") })
  expect_sets_and_probability(report, [1000, 200, 800], 0.0096095561)
}

// The top is an or gate over "A 0", "B 0", "A 1" and so on.
fn any_server(racks: Size, take gates: List<Gate>, take events: List<Event>) -> Tree {
  gates.push(Gate.any_of("top", List.filled_by(2 * racks, i => "{["A", "B"][i % 2]} {i / 2}")))
  Tree { top: "top", gates, events }
}

test "racks may reach their one supply twice" {
  var events: List<Event> = [Event("power", 0.001)], gates = List<Gate>()
  for j in 0..24 {
    events.append([Event("rack {j}", 0.001), Event("a {j}", 0.01), Event("b {j}", 0.01)])
    gates.append([
      Gate.any_of("feed {j}", ["power"]),
      Gate.all_of("x {j}", ["feed {j}", "rack {j}"]),
      Gate.all_of("A {j}", ["a {j}", "feed {j}", "x {j}"]),
      Gate.all_of("B {j}", ["b {j}", "rack {j}"]),
    ])
  }

  expect_sets_and_probability(
    complete_report(any_server(24, gates, events)),
    [24, 24],
    0.0002402099,
  )
}

fn racks_whose_servers_differ(racks: Size) -> Tree {
  var events: List<Event> = [Event("feed a", 0.001), Event("feed b", 0.001)], gates = List<Gate>()
  for j in 0..racks {
    events.push(Event("rack {j}", 0.001))
    events.append(["a", "b", "c"].map(name => Event("{name} {j}", 0.01)))
    gates.append([
      Gate.any_of("down {j}", ["rack {j}", "feed a", "feed b"]),
      Gate.all_of("A {j}", ["a {j}", "down {j}"]),
      Gate.all_of("B {j}", ["b {j}", "down {j}", "c {j}"]),
    ])
  }

  any_server(racks, gates, events)
}

test "the servers in a rack may differ" {
  expect_sets_and_probability(
    complete_report(racks_whose_servers_differ(20)),
    [60, 60],
    0.0005688278,
  )

  report = complete_report(racks_whose_servers_differ(1000))
  expect_sets_and_probability(report, [3000, 3000], 0.0120270623)
  expect report.ranking[..2].map(cause => cause.event).sorted() == ["feed a", "feed b"]
  expect report.ranking[..2].all(cause => cause.reduction.is_near(0.0009889228, 5e-11))
}

// The line is lost with any `run` of the stations "s0", "s1" and so on in a row.
fn line(stations: Size, run: Size, take gates: List<Gate>, take events: List<Event>) -> Tree {
  runs = List.filled_by(stations - run + 1, first => {
    Gate.all_of("from {first}", List.filled_by(run, i => "s{first + i}"))
  })

  gates.append(runs + [Gate.any_of("top", runs.map(gate => gate.name))])
  Tree { top: "top", gates, events }
}

test "a line stays easy with stations out of service" {
  tree = line(1000, 4, [], List.filled_by(1000, i => Event("s{i}", 0.01)))
  four = Options { out_of_service: ["s100", "s300", "s500", "s700"] }
  expect_sets_and_probability(complete_report(tree, four), [0, 16, 973], 0.0000255121)

  fifty = Options { out_of_service: List.filled_by(50, i => "s{10 + 20 * i}") }
  expect_sets_and_probability(complete_report(tree, fifty), [0, 200, 697], 0.0002053747)
}

test "the stations of a line may differ" {
  (stations, triples, probability) =
    each((Size(100), 156, 0.0001536767), (Size(1000), 1596, 0.0015709330))
  var events = List<Event>(), gates = List<Gate>()
  for i in 0..stations {
    parts = List.filled_by(if i % 5 == 0 { 2 } else { 1 }, at => "part {i}.{at}")
    events.append(parts.map(name => Event(name, 0.01)))
    gates.push(Gate.any_of("s{i}", parts))
  }

  expect_sets_and_probability(
    complete_report(line(stations, 3, gates, events)),
    [0, triples],
    probability,
  )
}

// A unit is lost if it fails, or if both units of the stage before are lost.
fn trains(stages: Size, is_event_first: Bool) -> Tree {
  var events = List<Event>(), gates = List<Gate>()
  for stage in 0..stages {
    for unit in ["a {stage}", "b {stage}"] {
      events.push(Event(unit, 0.01))
      var inputs: List<Text> = [unit]
      if stage > 0 {
        gates.push(Gate.all_of("{unit} starved", ["a {stage - 1} lost", "b {stage - 1} lost"]))
        inputs.push("{unit} starved")
      }

      if not is_event_first { inputs.reverse() }
      gates.push(Gate.any_of("{unit} lost", inputs))
    }
  }

  gates.push(Gate.all_of("top", ["a {stages - 1} lost", "b {stages - 1} lost"]))
  Tree { top: "top", gates, events }
}

test "two trains may be cross-connected at every stage" {
  (stages, probability) =
    each((Size(20), 0.0019981011), (Size(100), 0.0099506613), (Size(300), 0.0295559222))
  report = complete_report(trains(stages, each(true, false)))
  expect_sets_and_probability(report, [stages], probability)
  if stages == 100 {
    expect report.ranking.all(cause => cause.reduction.is_near(0.0000990148, 5e-11))
  }
}
