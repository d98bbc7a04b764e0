// Draws plants that are listed rack by rack or stage by stage, in the many ways to word those.
import faulttree { Event, Gate, GateKind, Tree }
import random

// How the inputs of the gates within a rack or a stage are ordered.
type Habit = own_parts_first | own_parts_last | any_order

type Plant { rng: random.Rng, habit: Habit, events: List<Event> = [], gates: List<Gate> = [] }

fn Plant.new(seed: Int) -> Plant {
  var rng = random.new(seed)
  habit = Habit.all[rng.below(Habit.all.size)]
  Plant { rng, habit }
}

fn Plant.between(edit self, fewest: Size, most: Size) -> Size {
  Size(fewest + @rng.below(most - fewest + 1))
}

// Adds new events, and returns their names.
fn Plant.parts(edit self, count: Size) -> List<Text> {
  names = List.filled_by(count, i => "e{@events.size + i}")
  @events.append(names.map(name => Event(name, 0.01)))
  names
}

fn Plant.add(edit self, kind: GateKind, take inputs: List<Text>) -> Text {
  name = "g{@gates.size}"
  @gates.push(Gate { name, kind, inputs })
  name
}

// Adds a gate within a rack or a stage.
fn Plant.gate(edit self, kind: GateKind, take inputs: List<Text>) -> Text {
  match @habit {
    :own_parts_first => {}
    :own_parts_last => inputs.reverse()
    :any_order => @rng.shuffle(edit inputs)
  }

  @add(kind, inputs)
}

fn Plant.tree(self, top: Str) -> Tree { Tree { top, gates: @gates, events: @events } }

// Each rack names the feeds itself, or has a gate of its own over them, and perhaps over a battery.
// Servers that differ do so in their parts, and in how they reach the rack and the feeds.
pub fn racks(seed: Int, feed_count: Size, servers_differ: Bool) -> Tree {
  var plant = Plant(seed), servers = List<Text>()
  feeds = plant.parts(feed_count)
  (with_own_gate, with_battery) = (2.0 * plant.rng.float(), plant.rng.float() - 0.5)
  for _ in 0..plant.between(30, 60) {
    var supplies = copy feeds
    if plant.rng.float() < with_battery { supplies.append(plant.parts(1)) }
    if plant.rng.float() < with_own_gate {
      votes = plant.between(1, supplies.size)
      supplies = [plant.gate(:at_least(votes), supplies)]
    }

    rack = plant.parts(1)
    down: List<Text> = [plant.gate(:any_of, rack + supplies)]
    ways: List<List<Text>> = [down, rack, supplies + down]
    for _ in 0..plant.between(2, 3) {
      (size, way) = if servers_differ { (plant.between(1, 3), plant.between(0, 2)) } else { (1, 0) }
      parts = plant.parts(size)
      servers.push(plant.gate(:all_of, parts + ways[way]))
    }
  }

  top = plant.add(:any_of, servers)
  plant.tree(top)
}

// A line that's lost with all of some stations in a row, or with all but one. Some stations may
// have several parts, or a battery on a supply that they share.
pub fn line(seed: Int) -> Tree {
  var plant = Plant(seed), stations = List<Text>(), runs = List<Text>()
  power = plant.parts(1)
  (with_more, with_battery) = (plant.rng.float() - 0.3, plant.rng.float() - 0.7)
  for _ in 0..plant.between(60, 120) {
    size = if plant.rng.float() < with_more { plant.between(2, 4) } else { 1 }
    var parts = plant.parts(size)
    if plant.rng.float() < with_battery {
      battery = plant.parts(1)
      parts.push(plant.gate(:all_of, battery + power))
    }

    stations.push(plant.gate(:any_of, parts))
  }

  run = plant.between(2, 5)
  votes = plant.between(max(2, run - 1), run)
  for first in 0..=stations.size - run {
    runs.push(plant.gate(:at_least(votes), stations[first..first + run]))
  }

  top = plant.add(:any_of, runs)
  plant.tree(top)
}
