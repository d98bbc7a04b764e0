# faulttree
Fault tree analysis for Stet programs. Describe how an outage could happen as a tree of and, or and voting gates, with a probability for each independent basic failure. You get back:
- the **minimal cut sets**, which are the combinations of failures that cause the outage and have no member to spare
- the outage's **probability**, with a cause that's under several branches treated as one event
- a **ranking** of the causes, by how far that probability falls if each never fails

## Using it
Add the package with `stet add PATH/TO/faulttree risk/faulttree`.

```stet
import risk/faulttree { Event, Gate, Tree, analyze }

fn main() {
  tree = Tree {
    top: "outage",
    gates: [
      Gate.all_of("outage", ["a down", "b down"]),
      Gate.any_of("a down", ["server a", "power"]),
      Gate.any_of("b down", ["server b", "power"]),
    ],
    events: [Event("server a", 0.02), Event("server b", 0.02), Event("power", 0.001)],
  }

  match analyze(tree) {
    :complete(report) => {
      Console.print("probability {report.probability.to_fixed(7)}")
      for set in report.cut_sets { Console.print("caused by {set.events.join(" and ")}") }
      Console.print("fix {report.ranking[0].event} first")
    }
    :cut_short(report, limits) => Console.print("probability {report.probability}, at {limits}")
  }
}
```
```text
probability 0.0013996
caused by power
caused by server a and server b
fix power first
```

`Gate.at_least("no quorum", 2, ["a", "b", "c"])` is a voting gate, which fails when two or more of its inputs do. demo/main.stet is a longer example.

`analyze` fails with `InvalidTree { name, reason }` for a name that's undefined or defined twice, a probability outside 0 to 1, a gate with no inputs, a vote that's out of range or repeats an input, or a cycle.

## Limits
Some small trees have billions of sets, and heavy sharing can make the exact answer too costly. To change the limits, import `Options`, and call `analyze(tree, Options { max_sets: 100 })`.

| Option | Default | What it sets |
|-|-|-|
| `max_sets` | 10,000 | The most sets to list. Reaching it leaves the probability and the ranking exact. |
| `max_steps` | 5,000,000 | The most work in each of three stages: solving exactly, closing in on what's left, and listing. Using up the default takes about 3 seconds and 700 MB. |
| `order` | `:smallest_first` | Which sets come first, and so are kept. The other choice is `:likeliest_first`. |

If a limit is reached, the result is `:cut_short`, and names it. The probability and each cause's reduction are then `Bounds { low, high }`. Every set that's listed is still a minimal cut set, but others may be missing, and after `max_steps` those may include small ones.

**The bounds hold, but nothing promises that they're close,** even when every failure is rare, so look at both. They can be as wide as 0 to 1, and more steps may not narrow them. test/racks.stet has 300 services on 100 shared racks, and no failure likelier than 0.002. The loss of any service has a probability of about 0.0124, and is bounded by 0.011 and 0.047, both at the default `max_steps` and at eight times that. Causes whose bounds overlap may be ranked in the wrong order.

Probabilities and bounds are F64s, and hold up to rounding. A reduction below about 10^-15 of the top event's probability may be lost in that rounding.

## How it works
| File in src/ | Its job |
|-|-|
| graph.stet | Checks the tree, and numbers its gates and events. |
| branches.stet | Separates out the self-contained branches. |
| logic.stet | Splits each branch on its causes, into a binary decision diagram. |
| minimal.stet, listing.stet | Expand the diagrams into minimal sets, and list the first of them. |
| probability.stet | Finds the probability and the reductions, or their bounds. |
| solver.stet | Shares the steps among the branches. |
| checker.stet | Tries each set on the gates themselves. |

## What's proved, and what's tested
**Checked on every call:** each listed set causes the top event, and no member can be left out. A set that failed the check would cause a panic, and not be listed.

**Proved:**
- When that check finishes within its steps, it accepts a set exactly if it's a minimal cut set.
- No part of such a set causes the top event, however many members it leaves out, and no further failure stops the whole set from causing it.

The check and the proofs are about the tree once its names have been turned into numbers, and each gate into a count of inputs that must fail. That translation, and the one back to names, is only tested.

**Only tested:** that a complete result has every set once, the order of the sets, the probability, the ranking, that reaching a limit is reported, that the bounds hold, and that invalid trees are refused. The tests compare generated trees of up to nine events with a model that tries every combination of failures, at limits from 0 up. Larger trees, up to 100,000 events wide or gates deep, are compared with formulas.
