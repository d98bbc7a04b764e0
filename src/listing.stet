// Lists the whole tree's minimal sets from its branches' families, best first, without going
// through the sets that it doesn't list.
//
// A set is made by a series of choices, each of which picks the next leaf from a family. A leaf
// that is a branch leads to more choices, in that branch's family. The best set takes the best
// option every time. Any other set differs from one that's no worse by taking the next option at
// one choice, and the best ones after it, so each set that's listed adds those to the candidates.
// This is Lawler's method.
import ./branches { Branch }
import ./budget { Budget }
import ./diagram { Id, answer_count, no, yes }
import ./graph { Graph }
import ./minimal { Family }
import ./probability { rarity }

// With `smallest_first`, the likelier of two sets of the same size comes first.
pub type Order = smallest_first | likeliest_first

// Sets are listed by rising cost, and a set's cost is the sum of its members'. `size` stays 0 if
// the order ignores it.
data Cost { size: Int, rarity: F64 }

fn Cost.of_event(probability: F64, order: Order) -> Cost {
  size = match order {
    :smallest_first => 1
    :likeliest_first => 0
  }

  Cost { size, rarity: rarity(probability) }
}

fn Cost.plus(self, other: Cost) -> Cost {
  Cost { size: @size + other.size, rarity: @rarity + other.rarity }
}

fn Cost.minus(self, other: Cost) -> Cost {
  Cost { size: @size - other.size, rarity: @rarity - other.rarity }
}

fn Cost.is_below(self, other: Cost) -> Bool {
  if @size == other.size { @rarity < other.rarity } else { @size < other.size }
}

fn lower_cost(first: Cost?, second: Cost?) -> Cost? {
  if first is some(a) and second is some(b) and b.is_below(a) { second } else { first else second }
}

// The sets under one split of one branch's family.
data Choice { branch: Size, id: Id }

// The option of taking split `id`'s leaf next, and the cost of the best set that does.
data Option { id: Id, cost: Cost }

// Repeats the picks of the listed set `parent` up to choice `at`, and takes the next option there.
data Departure { parent: Size, at: Size }

// Only the best set of all has no departure.
data Candidate { cost: Cost, departure: Departure? }

pub type Lister {
  branches: [Branch],
  families: [Family],
  branch_by_head: Map<Size, Size>,
  // The cost of the best set, for each event and head, and for each split of each family. It's none
  // if no set is known.
  node_costs: List<Cost?>,
  split_costs: List<List<Cost?>>,
  // The options of the choices that have come up, best first.
  options: Map<Choice, List<Option>>,
  candidates: Heap<Candidate>,
  // For each set that's been listed, the position of the option that it took at each choice.
  listed_picks: List<List<Size>>,
}

// There's a family for each branch.
pub fn Lister.new(graph: Graph, branches: [Branch], families: [Family], order: Order) -> Lister {
  var lister = Lister {
    branches,
    families,
    branch_by_head: Map(),
    node_costs: graph.events.map(event => some(Cost.of_event(event.probability, order))),
    split_costs: [],
    options: Map(),
    candidates: Heap(),
    listed_picks: [],
  }

  lister.node_costs.grow_to(graph.nodes.size, none)
  for branch in 0..branches.size { lister.add_costs(branch) }
  if lister.node_costs[graph.root()] is some(cost) {
    lister.candidates.push(Candidate { cost, departure: none }, is_cheaper)
  }

  lister
}

fn Lister.add_costs(edit self, branch: Size) {
  diagram = @families[branch].diagram
  @split_costs.push(List<Cost?>.filled(answer_count, none))
  @split_costs[branch][yes] = Cost { size: 0, rarity: 0.0 }
  for id in answer_count..diagram.splits.size {
    without_leaf = @split_costs[branch][diagram.splits[id].if_working]
    best = lower_cost(@cost_with_leaf(branch, id), without_leaf)
    @split_costs[branch].push(best)
  }

  head = @branches[branch].head()
  @node_costs[head] = @split_costs[branch][diagram.root]
  @branch_by_head[head] = branch
}

fn Lister.cost_with_leaf(self, branch: Size, id: Id) -> Cost? {
  split = @families[branch].diagram.splits[id]
  leaf = @branches[branch].leaves[split.level]
  (try @node_costs[leaf]).plus(try @split_costs[branch][split.if_failed])
}

fn Lister.sorted_options(self, choice: Choice, edit budget: Budget) -> List<Option> {
  var options = List<Option>(), id = choice.id
  while id >= answer_count {
    budget.spend()
    if @cost_with_leaf(choice.branch, id) is some(cost) { options.push(Option { id, cost }) }
    id = @families[choice.branch].diagram.splits[id].if_working
  }

  // Stopping here is never an option, since the longer sets then wouldn't be minimal.
  options.sort_with((a, b) => a.cost.is_below(b.cost))
  options
}

pub fn Lister.has_next(self) -> Bool { not @candidates.is_empty() }

// Returns the events of the next set. If the steps run out, the listing can't be resumed.
pub fn Lister.next(edit self, edit budget: Budget) -> List<Size> {
  candidate = @candidates.pop(is_cheaper) else panic("the caller asks has_next first")
  var picks = List<Size>()
  if candidate.departure is some(Departure { parent, at }) {
    picks.extend(@listed_picks[parent][..at + 1])
    picks[at] += 1
  }

  var events = List<Size>(), choices: List<Choice> = [@first_choice(@branches.size - 1)]
  var position: Size = 0
  while choices.pop() is some(choice) {
    if choice.id == yes { continue }
    budget.spend()
    if not @options.has(choice) { @options[choice] = @sorted_options(choice, edit budget) }
    options = @options.get(choice) else panic("the options were just added")

    if position == picks.size { picks.push(0) }
    option = options[picks[position]]

    // An earlier set has already offered the departures before this set's own.
    if position == picks.size - 1 and options.get(picks[position] + 1) is some(runner_up) {
      cost = candidate.cost.plus(runner_up.cost.minus(option.cost))
      departure = Departure { parent: @listed_picks.size, at: position }
      @candidates.push(Candidate { cost, departure }, is_cheaper)
    }

    split = @families[choice.branch].diagram.splits[option.id]
    leaf = @branches[choice.branch].leaves[split.level]
    choices.push(Choice { ..choice, id: split.if_failed })
    match @branch_by_head.get(leaf) {
      some(branch) => choices.push(@first_choice(branch))
      none => events.push(leaf)
    }

    position += 1
  }

  @listed_picks.push(picks)
  events
}

fn Lister.first_choice(self, branch: Size) -> Choice {
  Choice { branch, id: @families[branch].diagram.root }
}

fn is_cheaper(a: Candidate, b: Candidate) -> Bool { a.cost.is_below(b.cost) }
