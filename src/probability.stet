// Probabilities, from the branches' decision diagrams.
part group_reductions

import ./branches { Branch }
import ./budget { Budget, OutOfSteps }
import ./diagram { Diagram, Id, Split, answer_count }
import ./graph { Graph }
import ./report { Bounds }

// Rarer than any positive F64, but finite, so that it can be subtracted.
const rarity_of_zero = 1100.0

// How many halvings it takes to get from 1 to this probability.
pub fn rarity(probability: F64) -> F64 {
  if probability == 0.0 { rarity_of_zero } else { -probability.log2() }
}

// A probability and its complement. Both are kept so that two probabilities can be told apart as
// well near 1 as near 0.
type Chance { failed: F64, working: F64 }
  claim 0.0 <= @failed <= 1.0 and 0.0 <= @working <= 1.0
  claim (@failed + @working - 1.0).abs() <= 1e-12

fn Chance.of_failing(probability: F64) -> Chance {
  proved require 0.0 <= probability <= 1.0

  Chance { failed: probability, working: 1.0 - probability }
}

// The chance of an outcome that depends on whether this one has failed.
fn Chance.choose(self, if_failed: Chance, if_working: Chance) -> Chance {
  failed = @failed * if_failed.failed + @working * if_working.failed
  working = @failed * if_failed.working + @working * if_working.working

  // The smaller is the more precise. Deriving the other from it keeps their sum from drifting.
  if failed <= working {
    Chance.of_failing(failed)
  } else {
    Chance { failed: 1.0 - working, working }
  }
}

fn Chance.minus(self, other: Chance) -> F64 {
  if @failed <= other.working { @failed - other.failed } else { other.working - @working }
}

// What follows from giving every path that wasn't worked out the same outcome.
type Estimate {
  if_unknown: Chance,
  // The lists are by node, and are filled in for the events and the branches' heads.
  chances: List<Chance>,
  // What a head's own diagram gives, before any narrowing. The slopes are about this.
  by_diagram: List<Chance>,
  // How much likelier a leaf's branch is to fail if the leaf has failed than if it works.
  slopes: List<F64>,
}

fn Estimate.new(graph: Graph, take events: List<Chance>, if_unknown: Chance) -> Estimate {
  size = graph.nodes.size
  events.grow_to(size, if_unknown)
  Estimate {
    if_unknown,
    chances: events,
    by_diagram: List.filled(size, if_unknown),
    slopes: List.filled(size, 0.0),
  }
}

fn Estimate.for_part(self, part: Graph, leaves: [Size]) -> Estimate {
  Estimate(part, leaves.map(leaf => @chances[leaf]), @if_unknown)
}

fn Estimate.add(edit self, branch: Branch, diagram: Diagram) {
  leaves = branch.leaves.map(leaf => @chances[leaf])
  outcomes = split_chances(diagram, leaves, @if_unknown)
  @chances[branch.head()] = outcomes[diagram.root]
  @by_diagram[branch.head()] = outcomes[diagram.root]
  for level, slope in leaf_slopes(diagram, leaves, outcomes) {
    @slopes[branch.leaves[level]] = slope
  }
}

// Returns the chance that the branch fails, from each split.
fn split_chances(diagram: Diagram, leaves: [Chance], if_unknown: Chance) -> List<Chance> {
  var outcomes: List<Chance> = [Chance.of_failing(0.0), Chance.of_failing(1.0), if_unknown]
  for split in diagram.splits[answer_count..] {
    outcomes.push(leaves[split.level].choose(outcomes[split.if_failed], outcomes[split.if_working]))
  }

  outcomes
}

// Each split on a leaf adds the probability of reaching it, times the difference that it makes.
fn leaf_slopes(diagram: Diagram, leaves: [Chance], outcomes: [Chance]) -> List<F64> {
  reach = chances_of_reaching(diagram, leaves)
  var slopes = List.filled(leaves.size, 0.0)
  for id in reverse answer_count..diagram.splits.size {
    Split { level, if_working, if_failed } = diagram.splits[id]
    slopes[level] += reach[id] * outcomes[if_failed].minus(outcomes[if_working])
  }

  slopes
}

fn chances_of_reaching(diagram: Diagram, leaves: [Chance]) -> List<F64> {
  var reach = List.filled(diagram.splits.size, 0.0)
  reach[diagram.root] = 1.0
  for id in reverse answer_count..diagram.splits.size {
    Split { level, if_working, if_failed } = diagram.splits[id]
    reach[if_failed] += reach[id] * leaves[level].failed
    reach[if_working] += reach[id] * leaves[level].working
  }

  reach
}

// The best case and the worst. No failure makes a gate less likely to fail, so the truth is between
// them. They're the same if all the diagrams are exact.
pub type Estimates {
  best: Estimate,
  worst: Estimate,
  // What has been taken in so far.
  pub readonly sources: ProofOnly<List<(Branch, Diagram)>> = proof_only([]),
}

pub fn Estimates.new(graph: Graph) -> Estimates {
  events = graph.events.map(event => Chance.of_failing(event.probability))
  Estimates {
    best: Estimate(graph, events, Chance.of_failing(0.0)),
    worst: Estimate(graph, events, Chance.of_failing(1.0)),
  }
}

// Begins the estimates for a part of the tree, whose events stand for these nodes.
pub fn Estimates.for_part(self, part: Graph, leaves: [Size]) -> Estimates {
  Estimates { best: @best.for_part(part, leaves), worst: @worst.for_part(part, leaves) }
}

// Takes in a branch, after the branches that it uses.
pub fn Estimates.add(edit self, branch: Branch, diagram: Diagram) {
  claim @sources == old @sources + [(branch, diagram)]

  @best.add(branch, diagram)
  @worst.add(branch, diagram)
  @sources = proof_only(@sources + [(branch, diagram)])
}

// An or gate is at least as likely as its likeliest input. Shared causes only make inputs likelier
// to fail together, so it's at most as likely as if they shared none, which is no more than their
// sum.
pub fn Estimates.narrow_to_any_of(edit self, head: Size, inputs: [Bounds]) {
  require inputs.all(input => 0.0 <= input.low <= input.high <= 1.0)
  claim @sources == old @sources

  var if_independent = Chance.of_failing(0.0)
  for input in inputs {
    if input.low > @best.chances[head].failed { @best.chances[head] = Chance.of_failing(input.low) }
    if_independent = Chance.of_failing(input.high).choose(Chance.of_failing(1.0), if_independent)
  }

  if if_independent.failed < @worst.chances[head].failed { @worst.chances[head] = if_independent }
}

pub fn Estimates.of_leaves(self, branch: Branch) -> List<Bounds> {
  branch.leaves.map(leaf => @probability(leaf))
}

pub fn Estimates.probability(self, node: Size) -> Bounds {
  claim 0.0 <= result.low <= result.high <= 1.0

  between(@best.chances[node].failed, @worst.chances[node].failed)
}

// Returns how far the top event's probability falls if each event never fails. That's the event's
// own probability, times the probability that it decides its branch, that its branch decides the
// next one up, and so on.
pub fn Estimates.reductions(self, graph: Graph, branches: [Branch]) -> List<Bounds> {
  decides_top = @decides_top(graph, branches)
  List.filled_by(graph.events.size, event => product(@probability(event), decides_top[event]))
}

// The list is by node, and is filled in for the events and the branches' heads.
fn Estimates.decides_top(self, graph: Graph, branches: [Branch]) -> List<Bounds> {
  var decides_top = List.filled(graph.nodes.size, Bounds { low: 0.0, high: 0.0 })
  decides_top[graph.root()] = Bounds { low: 1.0, high: 1.0 }
  for branch in reverse branches {
    head = branch.head()
    for leaf in branch.leaves {
      decides_top[leaf] = product(@decides(leaf, head), decides_top[head])
    }
  }

  decides_top
}

// The probability that a branch fails if the leaf has failed, less that if the leaf works. The low
// bound takes the first from the best case and the second from the worst, and the high bound does
// the opposite. They're written with slopes, to avoid subtracting numbers that are nearly equal.
fn Estimates.decides(self, leaf: Size, head: Size) -> Bounds {
  (best, best_slope) = (@best.chances[leaf], @best.slopes[leaf])
  (worst, worst_slope) = (@worst.chances[leaf], @worst.slopes[leaf])

  gap = @gap(head)
  low = best.working * best_slope + worst.failed * worst_slope - gap
  high = worst.working * worst_slope + best.failed * best_slope + gap

  // The true value is a probability, so a bound beyond 0 or 1 can be tightened.
  between(low.clamp(0.0, 1.0), high.clamp(0.0, 1.0))
}

// A wide gap can cancel the slopes and leave only their rounding, which would pass for a lower
// bound on a far smaller value. Widening it a little rules that out.
fn Estimates.gap(self, head: Size) -> F64 {
  @worst.by_diagram[head].minus(@best.by_diagram[head]) * (1.0 + 1e-9)
}

// Rounding can cross two bounds that are all but equal.
fn between(low: F64, high: F64) -> Bounds { Bounds { low: min(low, high), high: max(low, high) } }

fn product(a: Bounds, b: Bounds) -> Bounds { Bounds { low: a.low * b.low, high: a.high * b.high } }
