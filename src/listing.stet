// Lists the whole tree's minimal sets from its branches' families, best first, without going
// through the sets that it doesn't list.
//
// A set is made by a series of choices from the catalog. The best set takes the best option every
// time. Any other set differs from one that's no worse by taking the next option at one choice, and
// the best ones after it, so each set that's listed adds those to the candidates. This is Lawler's
// method.
import ./branches { Branch }
import ./budget { Budget }
import ./catalog { Catalog, Choice, Cost, Option, Order }
import ./diagram { yes }
import ./graph { Graph }
import ./minimal { Family }

// Repeats the picks of the listed set `parent` up to choice `at`, and takes the next option there.
data Departure { parent: Size, at: Size }

// Only the best set of all has no departure.
data Candidate { cost: Cost, departure: Departure? }

pub type Lister {
  pub readonly catalog: Catalog,
  // The options of the choices that have come up.
  options: Map<Choice, List<Option>>,
  candidates: Heap<Candidate>,
  // For each set that's been listed, the position of the option that it took at each choice.
  listed_picks: List<List<Size>>,
}

// There's a family for each branch.
pub fn Lister.new(graph: Graph, branches: [Branch], families: [Family], order: Order) -> Lister {
  catalog = Catalog(graph, branches, families, order)
  var candidates = Heap<Candidate>()
  if catalog.lowest_cost() is some(cost) {
    candidates.push(Candidate { cost, departure: none }, is_cheaper)
  }

  Lister { catalog, options: Map(), candidates, listed_picks: [] }
}

pub fn Lister.has_next(self) -> Bool { not @candidates.is_empty() }

// Returns the events of the next set. If the steps run out, the listing can't be resumed.
pub fn Lister.next(edit self, edit budget: Budget) -> List<Size> {
  candidate = @candidates.pop(is_cheaper) else panic("the caller asks has_next first")
  var picks = List<Size>()
  if candidate.departure is some(Departure { parent, at }) {
    picks.extend(@listed_picks[parent][..at + 1])
    picks[at] += 1
  }

  first = @catalog.first_choices.get(@catalog.graph.root()) else panic("the root heads a branch")
  var events = List<Size>(), choices: List<Choice> = [first], position: Size = 0
  while choices.pop() is some(choice) {
    budget.spend()
    if not @options.has(choice) {
      budget.spend(@catalog.steps_for(choice))
      @options[choice] =
        @catalog.options(choice) else panic("no set in a family is part of another")
    }

    options = @options.get(choice) else panic("the options were just added")
    if position == picks.size { picks.push(0) }
    option = options[picks[position]]

    // An earlier set has already offered the departures before this set's own.
    if position == picks.size - 1 and options.get(picks[position] + 1) is some(runner_up) {
      cost = candidate.cost.plus(runner_up.cost.minus(option.cost))
      departure = Departure { parent: @listed_picks.size, at: position }
      @candidates.push(Candidate { cost, departure }, is_cheaper)
    }

    if option.rest.id != yes { choices.push(option.rest) }
    match @catalog.first_choices.get(option.leaf) {
      some(inner) => choices.push(inner)
      none => events.push(option.leaf)
    }

    position += 1
  }

  @listed_picks.push(picks)
  events
}

fn is_cheaper(a: Candidate, b: Candidate) -> Bool { a.cost.is_below(b.cost) }
