# faulttree
Fault tree analysis for Stet programs. Describe how an outage could happen as a tree of and, or and voting gates, with a probability for each independent basic failure. You get back:
- the **minimal cut sets**, which are the combinations of failures that cause the outage and have no member to spare
- the outage's **probability**, with a cause that's under several branches treated as one event
- a **ranking** of the causes, by how far that probability falls if each never fails

## Using it
Add the package with `stet add PATH/TO/faulttree risk/faulttree`.

```stet
import risk/faulttree { Event, Gate, Tree, analyze }

fn main() {
  tree = Tree {
    top: "outage",
    gates: [
      Gate.all_of("outage", ["a down", "b down"]),
      Gate.any_of("a down", ["server a", "power"]),
      Gate.any_of("b down", ["server b", "power"]),
    ],
    events: [Event("server a", 0.02), Event("server b", 0.02), Event("power", 0.001)],
  }

  match analyze(tree) {
    :complete(report) => {
      Console.print("probability {report.probability.to_fixed(7)}")
      for set in report.cut_sets { Console.print("caused by {set.events.join(" and ")}") }
      Console.print("fix {report.ranking[0].event} first")
    }
    :cut_short(report, limits) => Console.print("probability {report.probability}, at {limits}")
  }
}
```
```text
probability 0.0013996
caused by power
caused by server a and server b
fix power first
```

`Gate.at_least("no quorum", 2, ["a", "b", "c"])` is a voting gate, which fails when two or more of its inputs do. demo/main.stet is a longer example.

`analyze` fails with `InvalidTree { name, reason }` for a name that's undefined or defined twice, a probability outside 0 to 1, a gate with no inputs, a vote that's out of range or repeats an input, or a cycle.

## Limits
Some small trees have billions of sets, and heavy sharing can make the exact answer too costly. To change the limits, import `Options`, and call `analyze(tree, Options { max_sets: 100 })`.

| Option | Default | What it sets |
|-|-|-|
| `max_sets` | 10,000 | The most sets to list. Reaching it leaves the probability and the ranking exact. |
| `max_steps` | 5,000,000 | The most work in each of four stages: solving exactly, closing in on what's left, seeking small sets, and listing. Using up the default takes about 3 to 8 seconds and 800 MB. |
| `order` | `:smallest_first` | Which sets come first, and so are kept. The other choice is `:likeliest_first`. |

If a limit is reached, the result is `:cut_short`, and names it. The probability and each cause's reduction are then `Bounds { low, high }`. Every set that's listed is still a minimal cut set, but others may be missing.

**`report.complete_up_to` says which sizes to trust.** Every minimal cut set of that many events or fewer is listed, so 2 means that every single and double failure was found. It's 0 if nothing can be said, and in a complete result it's the number of events. If only `max_sets` was reached, it's one less than the size of the smallest set that was left out. After `max_steps` it may understate.

**Small sets are sought however unlikely they are,** under `:smallest_first`. If the first two stages leave sets unfound, the third looks for every single failure, then every pair and so on, until its steps run out. They're listed before the larger sets that were found. No size is promised: the default `max_steps` finds every pair of a grid of 100 by 100 events, but only the single failures of one of 300 by 300. Under `:likeliest_first` there's no such search, so the size is often lower.

**The bounds hold, but nothing promises that they're close,** even when every failure is rare, so look at both. They can be as wide as 0 to 1, and more steps may not narrow them. test/racks.stet has 300 services on 100 shared racks, and no failure likelier than 0.002. The loss of any service has a probability of about 0.0124, and is bounded by 0.011 and 0.042. Causes whose bounds overlap may be ranked in the wrong order.

**An or gate that's too hard** is bounded no lower than its likeliest input, and no higher than the sum of its inputs, if it's the top or the head of any self-contained branch. Each input is solved as a tree of its own, and together they have half of what's left of the second stage. That's half of `max_steps` if nothing else was left unsolved, and never less than an eighth. Several such gates share it.

**The written order** hardly matters where a gate's inputs fall into groups that share nothing, or only one supply, as servers do with their racks. The groups are found for you, and so are such groups within them. That's the limit, and the best order of every tree isn't sought:
- Inputs that no one cause divides keep their written order, with the simpler ones first. That includes a grid, and racks that all share two separate supplies. List those that share a cause together.
- Groups that are only formed by several gates together, such as a chain of two-input gates, aren't found.
- Where other gates use the groups' causes too, their order still counts, and the written order is kept if grouping looks worse for them.

**An easy branch keeps its probability beside one hard branch,** whichever is larger or is written first. That's a self-contained branch whose probability is exact within a third of `max_steps`. Finding out that a second branch is hard takes a third of the second stage, which can widen the bounds. With several hard branches, an easy one may be lost: the search for easy ones stops at that second hard one, or after three quarters of the stage. The branches that are left then get equal shares of the remaining steps, and a large easy one among them may only be bounded, as widely as 0 to 1. Analyze it as a top event of its own to get its probability.

Probabilities and bounds are F64s, and hold up to rounding. A reduction below about 10^-15 of the top event's probability may be lost in that rounding.

## How it works
| File in src/ | Its job |
|-|-|
| graph.stet, ordering.stet | Check the tree, and number its gates and events. |
| branches.stet, independence.stet | Separate out the self-contained branches, and check that they are. |
| grouping.stet | Puts a gate's inputs in groups, by the causes that they share. |
| logic.stet | Splits each branch on its causes, into a binary decision diagram. |
| minimal.stet, catalog.stet, listing.stet | Expand the diagrams into minimal sets, and list the first of them. |
| coverage.stet | Works out the size up to which the list has every set. |
| small.stet | Seeks small sets by their size, when the steps ran out before all were found. |
| probability.stet | Finds the probability and the reductions, or their bounds. |
| inputs.stet | Solves the inputs of an or gate that's too hard, to bound it. |
| solver.stet | Shares the steps among the branches. |
| checker.stet | Tries each set on the gates themselves. |
| validity.stet, written.stet, completeness.stet | Define a valid tree, a minimal cut set and a whole list, for the claims of `analyze`. |
| meaning.stet, translation.stet, proofs/ | Hold the rest of the proofs. |

## What's proved, and what's tested
**Proved** of `analyze`, for a tree of any size, by its own names and gates:
- A tree is refused only if it has one of the faults above, and one that has any never gets an answer. The refusal names a fault that's really there. Checking a tree always ends, and never panics.
- A `:complete` result has every minimal cut set. So the top event never happens unless all of some listed set has failed, and a result that lacks a set always says that it was cut short. No check could see that a set is missing, so this is proved of the search itself, though the proof draws on the checks below.
- A result that was cut short names a limit. The list is never longer than `max_sets`, and that limit is only named if the list is full.
- Each event is ranked exactly once, and each set's members are in order of name.
- The top event's probability, or each of its bounds, is a number from 0 to 1, and the bounds don't cross.

**Checked on every call,** by checks that are proved to let nothing wrong through. A failure would be a panic, and not a wrong answer.
- Each listed set is made of different events that together cause the top event, and no part of it does. This is carried through to the names that you get back.
- No set is listed twice.
- No event is under two of the parts that a branch treats as independent.

**Where the proofs stop:**
- They stop short of the arithmetic. It's proved that the diagrams which the solver hands to it agree with the gates for every combination of failures, except on the paths that they give up, and that no path asks about the same part twice. With the last check above, that's what makes a shared cause one event. It's also proved that the solver only calls its work complete if no path was given up. Everything from those diagrams to the numbers in the result is only tested, and so is bounding an or gate by its inputs.
- They're about calls that return. That a valid tree's analysis ends, and doesn't panic, is only tested.

**Only tested:**
- the value of the probability, of each set's probability and of each reduction, and that the true values are within their bounds
- that no set up to the size of `complete_up_to` is missing from a result that was cut short, and that small sets are found
- the order of the sets and of the ranking, and which sets `max_sets` keeps
- that `max_sets` leaves the probability and the ranking exact
- that `max_steps` limits the work, and that an easy tree is solved within it. The proofs would allow every result to be cut short, with no sets and bounds of 0 and 1.

Generated trees of up to nine events are compared with a model that tries every combination of failures, at limits from 0 up. Those of up to 60 events, with a few of them shared, are compared with a second model. Those of up to 30 with any amount of sharing have to obey the law of total probability for each event. Larger trees, up to 100,000 events wide or gates deep, are compared with formulas. Generated trees of 1,000 units on a few shared supplies have to be solved in 40 steps a gate. Those whose inputs fall into groups may take at most twice the steps when they're shuffled. Generated or gates that are too hard have to be bounded by their inputs, and generated easy branches have to stay exact beside hard ones. Generated hard trees with very rare events have to list every pair.
