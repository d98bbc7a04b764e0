// Lists the whole tree's minimal sets from its branches' families, best first, without going
// through the sets that it doesn't list.
//
// A set is made by a series of choices from the catalog. The best set takes the best option every
// time. Any other set differs from one that's no worse by taking the next option at one choice, and
// the best ones after it, so each set that's listed adds those to the candidates. This is Lawler's
// method.
part proofs/listing

import ./branches { Branch }
import ./budget { Budget }
import ./catalog { Catalog, Choice, Cost, Option, Order, are_whole }
import ./diagram { yes }
import ./graph { Graph }
import ./meaning { causes_top, happens }
import ./minimal { Family }

// Repeats the picks of the listed set `parent` up to choice `at`, and takes the next option there.
data Departure { parent: Size, at: Size }

// Only the best set of all has no departure.
data Candidate { cost: Cost, departure: Departure? }

pub type Lister {
  pub readonly catalog: Catalog,
  // The options of the choices that have come up.
  options: Map<Choice, List<Option>>,
  candidates: Heap<Candidate>,
  // For each set that's been listed, the position of the option that it took at each choice.
  listed_picks: List<List<Size>>,
}

// There's a family for each branch.
pub fn Lister.new(graph: Graph, branches: [Branch], families: [Family], order: Order) -> Lister {
  claim result.is_right() and identical(result.catalog.graph, graph)
  claim if are_whole(graph, branches, families) {
    result.catalog.is_whole() and every failed: List<Size> {
      if causes_top(graph, failed) { result.will_explain(failed) }
    }
  }

  catalog = Catalog(graph, branches, families, order)
  var candidates = Heap<Candidate>()
  if catalog.lowest_cost() is some(cost) {
    candidates.push(Candidate { cost, departure: none }, is_cheaper)
  }

  Lister { catalog, options: Map(), candidates, listed_picks: [] }
}

pub fn Lister.has_next(self) -> Bool {
  claim result or every failed: List<Size> { not @will_explain(failed) }

  not @candidates.is_empty()
}

// No set that's yet to be listed is smaller than this. Under `:smallest_first`, the next one is
// this size.
pub fn Lister.next_size(self) -> Int {
  candidate = @candidates.peek() else panic("the caller asks has_next first")
  candidate.cost.size
}

// Returns the events of the next set. If the steps run out, the listing can't be resumed.
pub fn Lister.next(edit self, edit budget: Budget) -> List<Size> {
  proved require @is_right()
  claim if succeeds { @is_right() and @only_gave_up(old self, result) }

  candidate = @candidates.pop(is_cheaper) else panic("the caller asks has_next first")
  var picks: List<Size> = [0]
  if candidate.departure is some(Departure { parent, at }) {
    picks = copy @listed_picks[parent][..at + 1]
    picks[at] += 1
  }

  spec given = picks
  prove given == picks_of(@listed_picks, candidate)
  events = @follow(edit picks, candidate.cost, edit budget)
  spec whole = picks
  @listed_picks.push(picks)
  prove every failed: List<Size> {
    if @catalog.is_whole() and leads_on(@catalog, given, failed) {
      all_happen(@catalog.graph, events, failed) or @will_explain(failed)
    }
  } by {
    prove whole[..given.size] == given
    the_set_or_a_departure(@catalog, whole, events, given.size - 1, failed)
  }

  events
}

// Makes the given picks and then the best ones, and adds the departures from them as candidates.
fn Lister.follow(edit self, edit picks: List<Size>, cost: Cost, edit budget: Budget) -> List<Size> {
  proved require @is_right() and picks.size > 0
  claim if succeeds {
    @has_right_options()
      and identical(@catalog, old @catalog)
      and @listed_picks == old @listed_picks
  }

  claim if succeeds {
    pads(picks, old picks) and ends_with(@catalog, picks, result)
  }

  claim if succeeds {
    @has_offered(old @candidates.items(), picks, (old picks).size - 1, picks.size)
  }

  first = @catalog.first_choices.get(@catalog.graph.root()) else panic("the root heads a branch")
  var events = List<Size>(), choices: List<Choice> = [first], position: Size = 0
  while choices.pop() is some(choice) {
    invariant @has_right_options()
      and identical(@catalog, old @catalog)
      and @listed_picks == old @listed_picks
    invariant pads(picks, old picks) and picks.size == max(position, (old picks).size)
    invariant walk(@catalog, picks[..position]) is some(point)
      and point.choices == choices
      and point.events == events
    invariant @has_offered(old @candidates.items(), picks, (old picks).size - 1, position)

    budget.spend()
    if not @options.has(choice) {
      budget.spend(@catalog.steps_for(choice))
      @options[choice] =
        @catalog.options(choice) else panic("no set in a family is part of another")
    }

    options = @options.get(choice) else panic("the options were just added")
    if position == picks.size { picks.push(0) }
    option = options[picks[position]]

    // An earlier set has already offered the departures before this set's own.
    if position == picks.size - 1 and options.get(picks[position] + 1) is some(runner_up) {
      departure = Departure { parent: @listed_picks.size, at: position }
      @candidates.push(
        Candidate { cost: cost.plus(runner_up.cost.minus(option.cost)), departure },
        is_cheaper,
      )
    }

    if option.rest.id != yes { choices.push(option.rest) }
    match @catalog.first_choices.get(option.leaf) {
      some(inner) => choices.push(inner)
      none => events.push(option.leaf)
    }

    position += 1
  }

  if position < picks.size { panic("a departure comes at one of its set's choices") }
  events
}

fn is_cheaper(a: Candidate, b: Candidate) -> Bool { a.cost.is_below(b.cost) }

// The claims above are written in terms of these definitions, and those in proofs/listing.stet.

pub spec fn all_happen(graph: Graph, events: [Size], failed: [Size]) -> Bool {
  every event in events { happens(graph, failed, event) }
}

// A set that's yet to be listed has only events that are among those that have failed.
pub spec fn Lister.will_explain(self, failed: [Size]) -> Bool {
  any candidate in @candidates.items() {
    leads_on(@catalog, picks_of(@listed_picks, candidate), failed)
  }
}

pub spec fn Lister.is_right(self) -> Bool {
  @has_right_options()
    and every candidate in @candidates.items() { departs_from(candidate, @listed_picks.size) }
}

// An outage that the earlier lister would explain is explained by these events, or still will be.
pub spec fn Lister.only_gave_up(self, earlier: Lister, events: [Size]) -> Bool {
  identical(@catalog, earlier.catalog)
    and if @catalog.is_whole() {
      every failed: List<Size> {
        if earlier.will_explain(failed) {
          all_happen(@catalog.graph, events, failed) or @will_explain(failed)
        }
      }
    }
}
