# faulttree
This package does fault tree analysis for Stet programs. It tells you how an outage could happen, how likely that is, and what is most worth fixing.

You describe the outage, which is called the *top event*, as a tree of and, or and voting gates, with a probability for each independent basic failure. You get back:
- the **minimal cut sets**, which are the combinations of failures that cause the outage and have no member to spare
- the outage's **probability**, with a cause that's under several branches treated as one event
- a **ranking** of the causes, by how far that probability falls if each never fails
- a ranking of any **common-cause groups**, which are like parts that can fail together

## Using it
In your own project, add the package with `stet add PATH/TO/faulttree risk/faulttree`. Then save this program as outage.stet, and run it with `stet run outage.stet`. It describes two servers that share a power supply, and prints the lines below it.

```stet
import risk/faulttree { Event, Gate, Tree, analyze }

fn main() {
  tree = Tree {
    top: "outage",
    gates: [
      Gate.all_of("outage", ["a down", "b down"]),
      Gate.any_of("a down", ["server a", "power"]),
      Gate.any_of("b down", ["server b", "power"]),
    ],
    events: [Event("server a", 0.02), Event("server b", 0.02), Event("power", 0.001)],
  }

  match analyze(tree) {
    :complete(report) => {
      Console.print("probability {report.probability.to_fixed(7)}")
      for set in report.cut_sets { Console.print("caused by {set.events.join(" and ")}") }
      Console.print("fix {report.ranking[0].event} first")
    }
    :cut_short(report, limits) => Console.print("probability {report.probability}, at {limits}")
  }
}
```
```text
probability 0.0013996
caused by power
caused by server a and server b
fix power first
```

A `:complete` result has every set and exact figures. A very large or tangled tree may be `:cut_short` instead, and [Limits](#limits) says what to do then.

`Gate.at_least("no quorum", 2, ["a", "b", "c"])` is a voting gate, which fails when two or more of its inputs do. demo/main.stet is a longer example.

`analyze` fails with `InvalidTree { name, reason }` for a name that's undefined or defined twice, a probability outside 0 to 1, a gate with no inputs, a vote that's out of range or repeats an input, or a cycle.

## Common-cause groups
Redundant parts that share a design can fail together. Put them in a group, and let the gates name them as before.

```stet
import risk/faulttree { Event, Gate, Group, Tree, analyze }

fn main() {
  tree = Tree {
    top: "no flow",
    gates: [Gate.at_least("no flow", 2, ["a", "b", "c"])],
    events: [Event("a", 0.1), Event("b", 0.1), Event("c", 0.1)],
    groups: [Group("pumps", ["a", "b", "c"], [0.2, 0.5])],
  }

  match analyze(tree) {
    :complete(report) => {
      Console.print("probability {report.probability.to_fixed(4)}")
      Console.print("caused by {report.cut_sets.map(set => set.events.join(" and ")).join(", ")}")
      for each in report.group_ranking {
        Console.print("defending {each.group} saves {each.reduction.to_fixed(4)}")
      }
    }
    :cut_short(report, limits) => Console.print("probability {report.probability}, at {limits}")
  }
}
```
```text
probability 0.0425
caused by pumps, pumps[a+b], pumps[a+c], pumps[b+c], a and b, a and c, b and c
defending pumps saves 0.0243
```

A group has n different basic events as its members, two or more, all with the same probability Q. Its factors, each from 0 to 1, divide Q among a member's *lone failure* and the *joint failures* that include it. All of these are independent, and the member fails when any of them happens.
- **One factor, b,** is the beta-factor model, for any n. A lone failure has (1 − b)Q. The only joint failure is of all the members, and has bQ.
- **n − 1 factors, f2 to fn,** are the multiple Greek letter model, for n up to 8. Every two or more members have a joint failure. With f1 = 1 and f(n+1) = 0, the failure of k given members has Q × f1 × … × fk × (1 − f(k+1)) / C(n − 1, k − 1).

In the result, a member's name stands for its lone failure. The joint failure of all the members has the group's name, and any other is named like `pumps[a+c]`, with its members in order of name. Each is an event like any other, even at a probability of 0: it counts as one in a set's size, and is ranked as a cause. Members needn't be under the top, and the top may be a member.

**`report.group_ranking` ranks the groups.** A group's reduction is how far the top event's probability falls if none of its joint failures ever happens, and its lone failures stay as they are. That isn't the sum of those failures' own reductions.

A group is refused for too few members, a repeated one, one that's a gate, unequal probabilities, a bad factor, a wrong number of factors, or several factors with over 8 members. An event is refused if it's in two groups. Groups and joint failures share the names of events and gates, but count as undefined if they're used as an input, a member or the top.

## Parts out of service
To see the risk while some parts are away, name those basic events in the option `out_of_service`. Each counts as having failed already, wherever it appears.

```stet
import risk/faulttree { Event, Gate, Options, Tree, analyze }

fn main() {
  tree = Tree {
    top: "outage",
    gates: [
      Gate.any_of("outage", ["no flow", "no power"]),
      Gate.all_of("no flow", ["pump a", "pump b"]),
      Gate.all_of("no power", ["mains", "diesel"]),
    ],
    events: [Event("pump a", 0.01), Event("pump b", 0.02), Event("mains", 0.1), Event("diesel", 0.3)],
  }

  match analyze(tree, Options { out_of_service: ["pump a"] }) {
    :complete(report) => {
      Console.print("probability {report.probability.to_fixed(4)}")
      for set in report.cut_sets { Console.print("caused by {set.events.join(" and ")}") }
    }
    :cut_short(report, limits) => Console.print("probability {report.probability}, at {limits}")
  }
}
```
```text
probability 0.0494
caused by pump b
caused by diesel and mains
```

The probability and the reductions are those that hold while the parts are out. The sets say what else has to fail, and their sizes, probabilities and order go by the members that they list. A part that's out is in no set, and isn't ranked. A group's member may be out: the other members keep their probabilities, and all of the group's joint failures keep their names and probabilities.

**If the parts that are out cause the top event by themselves,** the probability is 1, every reduction is 0, and the only set is one with no members. The ranking is empty if no cause is left.

The names may be in any order, be repeated, or not be under the top. The tree still has to be valid as written. A gate's name is refused with `:gate_out_of_service`. Any other that isn't a basic event is `:undefined`, including a group's or a joint failure's.

## Limits
Some small trees have billions of sets, and heavy sharing can make the exact answer too costly. So `analyze` limits how many sets it lists, and how many steps of work it does. If it reaches a limit, the result is `:cut_short(report, limits)`.

### Reading a result that was cut short
- **`limits` says which were reached:** `:max_sets`, `:max_steps` or both.
- **Every set that's listed is still a minimal cut set,** but others may be missing.
- **`report.complete_up_to` says which sizes to trust.** Every minimal cut set of that many events or fewer is listed, so 2 means that every single and double failure was found. It's 0 if nothing can be said.
- **The probability and each reduction are `Bounds { low, high }`,** and the true value is within them. If only `:max_sets` was reached, the two are equal, so the probability and the rankings are still exact.
- **After `:max_steps`, look at both bounds.** Nothing promises that they're close, even when every failure is rare, and they can be as wide as 0 to 1. Causes whose bounds overlap may be ranked in the wrong order.

### What to do about it
You need do nothing if the bounds are close enough, and `complete_up_to` covers the sizes that you care about. Otherwise:
1. **After `:max_sets`, raise that limit,** or change `order` to keep the sets that matter to you.
2. **After `:max_steps`, check how the tree is written.** List a plant rack by rack, or stage by stage along a line. Where you can, put all that depends on a rack in one place. What counts is the order of the inputs of the gate that joins them, and not that of `gates` or `events`.
3. **Try a higher `max_steps`.** That helps a large plant that's listed in order, but it may not narrow the bounds of a tangled tree.
4. **Analyze a branch as a top event of its own.** That gets you an easy branch's probability, even if hard ones beside it used up the steps.

To change the limits, import `Options`, and call `analyze(tree, Options { max_sets: 100 })`.

| Option | Default | What it sets |
|-|-|-|
| `max_sets` | 10,000 | The most sets to list. |
| `max_steps` | 5,000,000 | The most work in each stage of the analysis. |
| `order` | `:smallest_first` | Which sets come first, and so are kept. The other choice is `:likeliest_first`. |

Using up the default `max_steps` takes about 3 to 8 seconds and 800 MB. Very large trees take longer: a chain of 100,000 and gates took 14 seconds.

### Which trees are easy
A plant that's listed in order is easy whether or not its racks or stages are alike. They may share a few supplies, and have gates of their own over those or over the stage before. 1,000 racks of two servers, a line of 1,000 stations, or 300 stages of two cross-connected trains each take under a second. Taking parts out of service costs about as much as setting them to a probability of 1.

A gate's inputs often fall into *clusters* that each share a cause, such as the servers on one rack. If the clusters share nothing with each other, or only one supply, even their order hardly matters. They're found for you, and so are such clusters within them.

The best order of every tree isn't sought. Each branch is tried in a few, including the written one, so these may still be cut short:
- Racks on two or more supplies, or the stages of a line, may be hard if they're shuffled. So may clusters that are shuffled among several gates, such as a chain of two-input gates.
- A plant may be hard if it's listed more than once, as with one gate over every rack's first server and another over every rack's second, or with a vote among the racks beside them.
- Parts that are tied together in more than one direction, as in a grid, are hard in any order.
- A plant may be too large for its orders to be tried, since each shared supply can double the work. The default is enough for 10,000 small racks on two feeds, but not for 1,000 that each use any two of six. A higher `max_steps` does help here.

Common-cause groups take as much solving as the or gates that they stand for. Groups that cross several trains tie those into one branch, whose work grows with the square of the number of groups. For three of four trains, the default `max_steps` solves 600 groups with three factors each, but 1,000 get bounds of 0 and 1.

### The fine detail
**Figures hold up to rounding.** Probabilities and bounds are F64s, so a reduction below about 10^-15 of the top event's probability may be lost. No reduction's high bound is above the probability's.

**Rare failures don't make the bounds close.** test/racks.stet has 300 services on 100 shared racks, and no failure likelier than 0.002. The loss of any service has a probability of about 0.0124, and is bounded by 0.011 and 0.042.

**`complete_up_to` may understate after `max_steps`.** If only `max_sets` was reached, it's one less than the size of the smallest set that was left out, or 0 if that's the empty set. In a complete result, it's the number of causes that are ranked.

**Small sets are sought however unlikely they are,** under `:smallest_first`. If the steps ran out with sets unfound, a search looks for every single failure, then every pair and so on, until its own steps run out. They're listed before the larger sets that were found. No size is promised: the default `max_steps` finds every pair of a grid of 100 by 100 events, but only the single failures of one of 300 by 300. Under `:likeliest_first` there's no such search, so the size is often lower.

**Six stages each get `max_steps`.** They are trying orders to split in, solving exactly, closing in on what's left, ranking groups, seeking small sets, and listing. The trial of one order gets about a twelfth of `max_steps`, or less beside other branches that need trials. Under `:likeliest_first`, a list that stops early is followed by a second listing with as many steps, to find `complete_up_to`.

**An or gate that's too hard is bounded by its inputs.** Its bounds are no lower than its likeliest input, and no higher than the sum of its inputs, if it's the top or the head of any self-contained branch, and all of its inputs can be solved. A branch is *self-contained* if nothing under it is used outside it. One hard input can spoil both bounds. Each input is solved as a tree of its own, and together they have half of what's left for closing in. That's half of `max_steps` if nothing else was left unsolved, and never less than an eighth. Several such gates share it.

**An easy branch keeps its probability beside one hard branch,** whichever is larger or is written first. That's a self-contained branch whose probability is exact within a third of `max_steps`. Finding out that a second branch is hard takes a third of the stage that closes in, which can widen the bounds. With several hard branches, an easy one may be lost: the search for easy ones stops at that second hard one, or after three quarters of the stage. The branches that are left then get equal shares of the remaining steps, and a large easy one among them may only be bounded, as widely as 0 to 1.

**Ranking the groups can run out of steps by itself.** The result then names `:max_steps`, the groups that it didn't get to have looser bounds, and all else is as it would have been. A group with one factor needs none of that stage's steps.

## What's proved, and what's tested
**Proved** of `analyze`, for a tree of any size, by its own names, gates and groups, and with any parts out of service:
- A tree is refused if it has one of the faults above, or if a name that's out of service isn't a basic event. Nothing else is refused, and the refusal names a fault that's really there. Checking a tree and those names always ends, and never panics.
- A `:complete` result has every minimal cut set. So the top event never happens unless all of some listed set has failed, and a result that lacks a set always says that it was cut short.
- A result that was cut short names a limit. The list is never longer than `max_sets`, and that limit is only named if the list is full.
- A part that's out is in no set, and isn't ranked. Every other event, and each joint failure and group, is ranked exactly once. Each set's members are in order of name.
- If the parts that are out cause the top event by themselves, its probability is given as 1.
- The top event's probability, or each of its bounds, is a number from 0 to 1, and the bounds don't cross. In a result that was cut short, no reduction's high bound is above the top event's.

**Checked on every call,** by checks that are proved to let nothing wrong through. A failure would be a panic, and not a wrong answer.
- Each listed set causes the top event, given the parts that are out. No member is repeated, and none can be left out.
- No set is listed twice.
- Branches that are treated as independent share no event.

**Where the proofs stop:**
- They stop short of the arithmetic. The numbers are worked out from decision diagrams. It's proved that those agree with your gates wherever the work wasn't cut short, and treat a shared cause as one event. Getting from the diagrams to the numbers is only tested, and so is bounding an or gate by its inputs.
- They're about calls that return. That a valid tree's analysis ends, and doesn't panic, is only tested.

**Only tested:**
- the value of the probability, of each set's probability and of each reduction, a cause's or a group's, and that the true values are within their bounds
- that those numbers count a shared cause once, and are exact in a `:complete` result
- how a member's probability is divided among its lone and joint failures, and that taking parts out leaves the other probabilities as they are
- that no set up to the size of `complete_up_to` is missing from a result that was cut short, and that small sets are found
- the order of the sets and of the rankings, and which sets `max_sets` keeps
- that `max_sets` leaves the probability and the rankings exact
- that `max_steps` limits the work, and that an easy tree is solved within it, with or without parts out of service. The proofs would allow almost every result to be cut short, with no sets and bounds of 0 and 1.

**The answers are tested** against ones that are worked out in another way:
- Generated trees of up to nine events are compared with a model that tries every combination of failures, at limits from 0 up, with and without parts out of service.
- Those of up to 60 events, with a few of them shared, are compared with a second model. Those of up to 30 with any amount of sharing have to obey the law of total probability for each event.
- Those with common-cause groups are compared with the same trees written out by hand, and each group's reduction with such a tree whose joint failures never happen.
- Larger ones with parts out of service are compared with the same trees written out by hand, with those parts at a probability of 1.
- Trees of up to 100,000 events wide or gates deep are compared with formulas.

**The cost of easy trees is tested** on generated ones:
- Trees of 1,000 units on a few shared supplies have to be solved in 40 steps a gate.
- Those whose inputs fall into clusters may take at most twice the steps when they're shuffled. That's counted in the first order that's guessed, before any is tried.
- Racks, lines and cross-connected trains that are listed in order have to be solved with a `max_steps` of 500 for each of their gates' inputs.
- Trees with parts out of service may need at most three times the `max_steps` that they do with those parts at 1.

**What's left of a hard tree's answer is tested** on generated ones too:
- Or gates that are too hard have to be bounded by their inputs.
- Easy branches have to stay exact beside hard ones.
- Hard trees with very rare events have to list every pair.

To check all of this yourself, run `stet prove` and then `stet test --scripts`.

## How it works
`analyze`, in faulttree.stet, calls each stage in turn. AGENTS.md says where the tests are.

| File in src/ | Its job |
|-|-|
| problem.stet | Turns a tree and its parts that are out into what's to be solved. |
| graph.stet, numbering.stet | Check the tree, and number its gates and events. |
| common_cause.stet, members.stet | Check the groups, divide their failures, and put an or gate in each member's place. |
| out_of_service.stet | Checks the names that are out of service, and reduces the gates to what else has to fail. |
| stages.stet, budget.stet | Divide `max_steps` among the stages, and count the steps. |
| branches.stet, independence.stet | Find the self-contained branches, and check that they are. |
| split_order.stet, split_order/ | Choose the order that each branch is split in, by trying a few. |
| solver.stet | Solves the branches exactly where it can, and closes in on the rest. |
| logic.stet | Splits each branch on its causes, into a binary decision diagram. |
| inputs.stet | Solves the inputs of an or gate that's too hard, to bound it. |
| probability.stet | Finds the probability and the reductions, or their bounds. |
| group_reductions.stet | Finds each group's reduction, or its bounds. |
| small.stet | Seeks small sets by their size, when the steps ran out before all were found. |
| minimal.stet, catalog.stet, listing.stet | Expand the diagrams into minimal sets, and list the first of them. |
| checker.stet | Tries each set on the gates themselves. |
| coverage.stet | Works out the size up to which the list has every set. |
| findings.stet, report.stet | Turn what was found into the result, and put that in order. |
| validity.stet, written.stet, completeness.stet | Define a valid tree, a minimal cut set and a whole list, for the claims of `analyze`. |
| meaning.stet, translation.stet, proofs/ | Hold the rest of the proofs. |
