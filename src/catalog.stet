// The choices that sets are made by, and each one's options, best first. A choice picks the next
// leaf from a family. A leaf that is a branch leads to more choices, in that branch's family.
part proofs/catalog

import ./branches { Branch }
import ./diagram { Id, answer_count, covers, no, yes }
import ./graph { Graph }
import ./independence { are_in_order, is_head }
import ./logic { state_of }
import ./meaning { causes_top, happens }
import ./minimal { Family, has_every_set }
import ./probability { rarity }

// With `smallest_first`, the likelier of two sets of the same size comes first.
pub type Order = smallest_first | likeliest_first

// Sets are listed by rising cost, and a set's cost is the sum of its members'. `size` stays 0 if
// the order ignores it.
pub data Cost { size: Int, rarity: F64 }

fn Cost.of_event(probability: F64, order: Order) -> Cost {
  size = match order {
    :smallest_first => 1
    :likeliest_first => 0
  }

  Cost { size, rarity: rarity(probability) }
}

pub fn Cost.plus(self, other: Cost) -> Cost {
  Cost { size: @size + other.size, rarity: @rarity + other.rarity }
}

pub fn Cost.minus(self, other: Cost) -> Cost {
  Cost { size: @size - other.size, rarity: @rarity - other.rarity }
}

pub fn Cost.is_below(self, other: Cost) -> Bool {
  if @size == other.size { @rarity < other.rarity } else { @size < other.size }
}

fn lower_cost(first: Cost?, second: Cost?) -> Cost? {
  if first is some(a) and second is some(b) and b.is_below(a) { second } else { first else second }
}

// The sets under one split of one branch's family.
pub data Choice { branch: Size, id: Id }

// The option of taking a leaf next, the choice that's then left in its family, and the cost of the
// best set that does so.
pub data Option { leaf: Size, rest: Choice, cost: Cost }

pub type Catalog {
  pub readonly graph: read Graph,
  branches: [Branch],
  families: [Family],
  // The choice that each branch begins with, by its head.
  pub readonly first_choices: Map<Size, Choice>,
  // The cost of the best set, for each event and head, and for each split of each family. It's none
  // if no set is known.
  node_costs: List<Cost?>,
  split_costs: List<List<Cost?>>,
}

// There's a family for each branch.
pub fn Catalog.new(graph: Graph, branches: [Branch], families: [Family], order: Order) -> Catalog {
  claim identical(result.graph, graph)
  claim if are_whole(graph, branches, families) { result.is_whole() }

  var catalog = Catalog {
    graph,
    branches,
    families,
    first_choices: Map(),
    node_costs: graph.events.map(event => some(Cost.of_event(event.probability, order))),
    split_costs: [],
  }

  catalog.node_costs.grow_to(graph.nodes.size, none)
  for branch in 0..branches.size {
    invariant if are_whole(graph, branches, families) { catalog.is_whole_so_far() }

    catalog.add_costs(branch)
  }

  catalog
}

fn Catalog.add_costs(edit self, branch: Size) {
  proved require branch == @split_costs.size
  claim identical(@graph, old @graph) and @branches == old @branches and @families == old @families
  claim @split_costs.size == branch + 1
  claim if (old self).is_whole_so_far() { @is_whole_so_far() }

  costs = @costs_in(branch)
  root = @families[branch].diagram.root
  head = @branches[branch].head()
  @node_costs[head] = costs[root]
  @split_costs.push(costs)
  @first_choices[head] = Choice { branch, id: root }
}

fn Catalog.costs_in(self, branch: Size) -> List<Cost?> {
  claim if @has_leaf_costs(branch) { @are_costs_in(branch, result) }

  splits = @families[branch].diagram.splits
  var costs = List<Cost?>.filled(answer_count, none)
  costs[yes] = Cost { size: 0, rarity: 0.0 }
  for id in answer_count..splits.size {
    invariant costs.size == id

    with_leaf = @option_at(branch, id, costs).map(option => option.cost)
    best = lower_cost(with_leaf, costs[splits[id].if_working])
    costs.push(best)
  }

  costs
}

// The option of taking split `id`'s leaf, if a set is known that does.
fn Catalog.option_at(self, branch: Size, id: Id, costs: [Cost?]) -> Option? {
  split = @families[branch].diagram.splits[id]
  leaf = @branches[branch].leaves[split.level]
  cost = (try @node_costs[leaf]).plus(try costs[split.if_failed])
  Option { leaf, rest: Choice { branch, id: split.if_failed }, cost }
}

// The cost of the best set of all, if any set is known.
pub fn Catalog.lowest_cost(self) -> Cost? {
  claim if @is_whole() and result is none {
    every failed: List<Size> { not causes_top(@graph, failed) }
  }

  @node_costs[@graph.root()]
}

// How many splits have to be looked at to find a choice's options.
pub fn Catalog.steps_for(self, choice: Choice) -> Size {
  var steps: Size = 0, id = choice.id
  while id >= answer_count {
    steps += 1
    id = @families[choice.branch].diagram.splits[id].if_working
  }

  steps
}

// Returns none if the set could end here, since the longer sets then wouldn't be minimal.
pub fn Catalog.options(self, choice: Choice) -> List<Option>? {
  claim if @is_whole() and result is some(options) { @are_all_options(choice, options) }

  proof if @is_whole() and choice.branch < @branches.size { leaves_have_costs(self, choice.branch) }
  var options = List<Option>(), id = choice.id
  while id >= answer_count {
    invariant if @is_whole() {
      every failed: List<Size> {
        if @fits(choice, failed) {
          @fits(Choice { ..choice, id }, failed)
            or any option in options { @allows(option, failed) }
        }
      }
    }

    if @option_at(choice.branch, id, @split_costs[choice.branch]) is some(option) {
      options.push(option)
    }

    id = @families[choice.branch].diagram.splits[id].if_working
  }

  if id == yes { return none }
  options.sort_with((a, b) => a.cost.is_below(b.cost))
  options
}

// The claims above, and those of the lister, are written in terms of these definitions.

pub spec fn are_whole(graph: Graph, branches: [Branch], families: [Family]) -> Bool {
  are_in_order(graph, branches)
    and families.size == branches.size
    and every at, family in families {
      family.diagram.is_well_formed() and has_every_set(graph, branches[at], family)
    }
}

// No way for the top event to happen is missing.
pub spec fn Catalog.is_whole(self) -> Bool {
  opaque

  claim if result { @first_choices.has(@graph.nodes.size - 1) }
  claim if result {
    every head, choice in @first_choices {
      every failed: List<Size> {
        if happens(@graph, failed, head) { @fits(choice, failed) }
      }
    }
  }

  @is_whole_so_far() and @split_costs.size == @branches.size
}

// One of the choice's sets has only leaves that fail when these events do.
pub spec fn Catalog.fits(self, choice: Choice, failed: [Size]) -> Bool {
  choice.branch < min(@branches.size, @families.size)
    and covers(
      @families[choice.branch].diagram.splits,
      choice.id,
      state_of(@graph, @branches[choice.branch], failed),
    )
}

pub spec fn Catalog.allows(self, option: Option, failed: [Size]) -> Bool {
  happens(@graph, failed, option.leaf) and @fits(option.rest, failed)
}

pub spec fn Catalog.are_all_options(self, choice: Choice, options: [Option]) -> Bool {
  every failed: List<Size> {
    if @fits(choice, failed) {
      any option in options { @allows(option, failed) }
    }
  }
}
