// Draws plants that are listed rack by rack or stage by stage, in the many ways to word those.
import faulttree { Event, Gate, GateKind, Tree }
import random

// How the inputs of the gates within a rack or a stage are ordered.
type Habit = own_parts_first | own_parts_last | any_order

type Plant { rng: random.Rng, habit: Habit, events: List<Event> = [], gates: List<Gate> = [] }

fn Plant.new(seed: Int) -> Plant {
  var rng = random.new(seed)
  habit = Habit.all[rng.below(Habit.all.size)]
  Plant { rng, habit }
}

fn Plant.between(edit self, fewest: Size, most: Size) -> Size {
  Size(fewest + @rng.below(most - fewest + 1))
}

// Adds new events, and returns their names.
fn Plant.parts(edit self, count: Size) -> List<Text> {
  names = List.filled_by(count, i => "e{@events.size + i}")
  @events.append(names.map(name => Event(name, 0.01)))
  names
}

fn Plant.add(edit self, kind: GateKind, take inputs: List<Text>) -> Text {
  name = "g{@gates.size}"
  @gates.push(Gate { name, kind, inputs })
  name
}

// Adds a gate within a rack or a stage.
fn Plant.gate(edit self, kind: GateKind, take inputs: List<Text>) -> Text {
  match @habit {
    :own_parts_first => {}
    :own_parts_last => inputs.reverse()
    :any_order => @rng.shuffle(edit inputs)
  }

  @add(kind, inputs)
}

// Adds an or gate over the units, in order. It's one gate, one over sections, or a chain.
fn Plant.any_of(edit self, units: [Text]) -> Text {
  match @rng.below(4) {
    0 | 1 => @add(:any_of, units)
    2 => {
      size = @between(10, 30)
      sections = units.chunks(size).map(section => @add(:any_of, section))
      @add(:any_of, sections)
    }
    else => {
      var chain = units[0]
      for unit in units[1..] { chain = @gate(:any_of, [unit, chain]) }
      chain
    }
  }
}

fn Plant.tree(self, top: Str) -> Tree { Tree { top, gates: @gates, events: @events } }

// Each rack names the feeds itself, or has a gate of its own over them, and perhaps over a battery.
// Servers that differ do so in their parts, and in how they reach the rack and the feeds.
pub fn racks(seed: Int, feed_count: Size, servers_differ: Bool) -> Tree {
  var plant = Plant(seed), servers = List<Text>()
  feeds = plant.parts(feed_count)
  (with_own_gate, with_battery) = (2.0 * plant.rng.float(), plant.rng.float() - 0.5)
  for _ in 0..plant.between(30, 60) {
    var supplies = copy feeds
    if plant.rng.float() < with_battery { supplies.append(plant.parts(1)) }
    if plant.rng.float() < with_own_gate {
      votes = plant.between(1, supplies.size)
      supplies = [plant.gate(:at_least(votes), supplies)]
    }

    rack = plant.parts(1)
    down: List<Text> = [plant.gate(:any_of, rack + supplies)]
    ways: List<List<Text>> = [down, rack, supplies + down]
    for _ in 0..plant.between(2, 3) {
      (size, way) = if servers_differ { (plant.between(1, 3), plant.between(0, 2)) } else { (1, 0) }
      parts = plant.parts(size)
      servers.push(plant.gate(:all_of, parts + ways[way]))
    }
  }

  top = plant.any_of(servers)
  plant.tree(top)
}

// A line that's lost with all of some stations in a row, or with all but one. Some stations may
// have several parts, or a battery on a supply that they share.
pub fn line(seed: Int) -> Tree {
  var plant = Plant(seed), stations = List<Text>(), runs = List<Text>()
  power = plant.parts(1)
  (with_more, with_battery) = (plant.rng.float() - 0.3, plant.rng.float() - 0.7)
  for _ in 0..plant.between(60, 120) {
    size = if plant.rng.float() < with_more { plant.between(2, 4) } else { 1 }
    var parts = plant.parts(size)
    if plant.rng.float() < with_battery {
      battery = plant.parts(1)
      parts.push(plant.gate(:all_of, battery + power))
    }

    stations.push(plant.gate(:any_of, parts))
  }

  run = plant.between(2, 5)
  votes = plant.between(max(2, run - 1), run)
  for first in 0..=stations.size - run {
    runs.push(plant.gate(:at_least(votes), stations[first..first + run]))
  }

  top = plant.any_of(runs)
  plant.tree(top)
}

// Each stage has two or three units of any size. A unit is lost with its parts, with any supply
// that its train has, or with two or more units of the stage before. Some stages share one gate for
// that.
pub fn trains(seed: Int) -> Tree {
  var plant = Plant(seed), losses = List<Text>()
  supplies = if plant.rng.chance(0.3) { plant.parts(2) } else { List<Text>() }
  (most_units, most_parts) = (plant.between(2, 3), plant.between(1, 3))
  with_one_gate = plant.rng.float() - 0.7
  for _ in 0..plant.between(30, 60) {
    before = replace(edit losses, [])
    has_one_gate = plant.rng.float() < with_one_gate
    var starved = List<Text>()
    for train in 0..plant.between(2, most_units) {
      if not before.is_empty() and (train == 0 or not has_one_gate) {
        votes = plant.between(2, before.size)
        starved = [plant.gate(:at_least(votes), before)]
      }

      size = plant.between(1, most_parts)
      var own = plant.parts(size)
      if supplies.get(train) is some(supply) { own.push(supply) }
      if plant.rng.chance(0.3) { own = [plant.gate(:any_of, own)] }
      losses.push(plant.gate(:any_of, own + starved))
    }
  }

  top = plant.gate(:all_of, losses)
  plant.tree(top)
}
