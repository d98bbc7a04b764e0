# Reviews

## 2027-01-08, at a66e607
I found no wrong set, probability, reduction or bound, and no panic. I found two kinds of easy tree that are cut short, against what README.md says of the written order. Figures are at the default limits.

### What I tried
- About 40,000 generated trees of up to 40 events, in 1.7 million analyses, against a separate model with 120 digits. They had groups, parts out of service, ties, odd names, and probabilities of 0, 1 and 5e-324. I ran both orders, at limits from 0 to 2^56.
- About 14,000 generated plants with shared supplies. I compared low limits with the exact result, and parts that are out with the same parts at a probability of 1.
- About 17,000 sites of 40 groups on at most one supply, written group by group and then shuffled.
- Votes, chains and groups of up to 100,000 events, grids, and wrong names in `out_of_service`. The worst took about 7 s and 780 MB, which is within what README.md says.

### Bugs
**1. Racks on two feeds are cut short, even when they're listed rack by rack.**
- *Input:* events `feed a` and `feed b`, at 0.01. For each of 20 racks j, `dark j` is an and gate of the two feeds, and `down j` is an or gate of `rack j` (0.001) and `dark j`. Each rack has two servers (0.01), each in an and gate with `down j`. The top is an or gate over those 40 gates, rack by rack.
- *Right answer:* `:complete`, with 80 sets and a probability of 0.0004309878. README.md says that racks which share two supplies keep their written order, and to list those that share a cause together. At 80a255c this tree took under 1,200 steps. With one `dark` gate for all the racks, it still takes under 800.
- *What it did:* `:cut_short` at `:max_steps`, after 2 s. The steps that it needs about double with each rack, from 10 racks to 20. All the sets are listed and the bounds are tight, but a caller that needs `:complete` gets no answer. It's the same if each `dark j` is an or gate.
- *Taking parts out can bring it on.* Use 100 racks of 10 servers, and give each `dark j` a third input, `ups j` (0.1). That's complete in 0.01 s. With the first 20 of those out of service, it's cut short after 3 s.

**2. Groups that share only one supply can be cut short, even when listed group by group.** This tree is less likely in practice, since it names a feed twice.
- *Input:* an event `power` (0.001). For each of 24 racks j, `feed j` is an or gate of `power` alone, and `x j` is an and gate of `feed j` and `rack j` (0.001). `A j` is an and gate of `a j` (0.01), `feed j` and `x j`. `B j` is an and gate of `b j` (0.01) and `rack j`. The top is an or gate over `A 0`, `B 0`, `A 1`, `B 1` and so on.
- *Right answer:* `:complete`, with 48 sets and a probability of 0.0002402099. README.md says that groups which share only one supply are found for you. With `power` in each feed's place, it's complete in under 0.01 s.
- *What it did:* `:cut_short` at `:max_steps`, after 3 s, with all the sets and tight bounds.

### Gaps for the owner to decide
These aren't bugs. Each of the first six says that it was cut short, but gives less than a user might expect.
1. **A hard input of an or gate hides the easy ones after it.** Take a grid of 30 by 30 events at 0.01, which fails with any two neighbors, and a vote of 5 among the same events. The vote alone is exact in 0.01 s, at 0.9459. An or gate over the vote and then the grid has that as its low bound. With the grid first, the low bound is 0.036, or 0.055 with eight times the steps. The ticket only asked for the better bound when every input is solved. README.md left out that condition, and now has it.
2. **Two cross-connected trains are too hard from about 20 stages.** Each stage has two units (0.01), and a unit is lost if it fails or both units of the stage before are lost. The top is the loss of both of the last. So n stages have just n pairs, and a probability of 1 − 0.9999^n. For 100 stages that's 0.00995, and the bounds are 0.0038 and 0.26. For 300 they're 0.000005 and 0.95, with one set listed.
3. **The limits on the written order are easy to meet.** Take 1,000 servers (0.01) that take turns on 100 racks (0.001).
   - A common-cause group counts as a supply. With the servers in one group and the racks in another, each with the factor 0.1, the bounds are 0.0052 and 0.0099. Listed rack by rack, it's exact in 0.02 s, at 0.0079.
   - With no groups, and a chain of two-input or gates as the top, the bounds are 0.0059 and 0.043, for 0.0095.
   - Beside a vote of 5 among the racks, it's cut short even rack by rack, though the bounds are tight.
4. **Bounds can say almost nothing.** A vote of 200 among 2,000 events (0.09) has a probability of 0.065, but an or gate over it and two hard grids gets 3e-11 to 1. Four trains with 1,000 groups get 0 to 1 and no sets, though each group's failure of all four is a single point of failure. A vote of 1,250 among 2,500 events (0.45) gets 0 to 1 too.
5. **Small sets can be missing.** A grid of 300 by 300 lists one pair, where `max_sets` has room for 10,000. Under `:likeliest_first`, one of 40 by 40 with two events at 1e-9 lacks seven pairs. `complete_up_to` overstates neither.
6. **Listing can run out on an easy tree.** A chain of 100,000 two-input and gates has one set, and lists none. Its probability is exact.
7. **A tiny reduction can read as 0 in a complete result.** With the sets {a, c}, {b, d} and {c, d}, c at 1e-20 and the rest at 0.1, a's reduction is 9e-22 and is given as 0. The owner has accepted this.
8. **Parts that cause the top event by themselves are easy to overlook.** That gives a probability of 1 and one set with no members, as NOTES.md's open question says. A caller that looks for single points of failure by `events.size == 1` finds none.

### What's called proved
Each thing that README.md calls proved has a claim that says as much. But its words on the diagrams could be read as a proof that the probability counts a shared cause once, and that a `:complete` result's numbers are exact. No claim gives a number's value, apart from the probability of 1 above. For example, none would notice if the stage that ranks groups ran out and no limit was named. README.md now lists both as only tested.

## 2027-01-08, a second review, at b3efa6e
I looked where the review above didn't, and found no wrong set, probability, reduction or bound, and no panic. I found two more kinds of easy tree that are cut short. The code hasn't changed since that review, so its bugs and gaps are still open. Figures are at the default limits.

### What I tried
- About 10,000 generated plants of 14 to 302 events, in 219,000 analyses, against a separate model with 80 digits. They had groups and parts out of service, and a third of the analyses ran out of steps. Besides the numbers and the sets, I checked their order, which sets `max_sets` keeps, and `complete_up_to`, in both orders.
- README.md's promises on an easy branch beside a hard one, and on an or gate that's too hard, with about 2,600 generated trees each. Both held.
- Racks within zones within regions, up to ten levels, with one supply at each level and servers of different sizes. Shuffling them never took more than about twice the steps.
- About 5,700 trees with nothing out and no groups, at three limits. Every answer was the same as at 0f39c2d, before the last ticket.
- The package as another program gets it, by `stet add`. README.md's three examples print what it shows, the demos of 80a255c and 0f39c2d still run, and a caller can be released.
- Lines, rings and racks whose parts differ in size, groups of eight, hundreds of hard branches, 400,000 repeated inputs, long names and a million events. The slowest took 17 s, and the largest 1 GB.
- I read ordering.stet, which the last review left out, and the claims' definitions of a valid tree, a minimal cut set and a whole list. They say what README.md does.

### Bugs
**1. Taking four parts out of service makes an easy line too hard, though setting them to 1 doesn't.**
- *Input:* events `s0` to `s999`, at 0.01. For each i from 0 to 996, `w i` is an and gate of the four from `s i` on. The top is an or gate over those gates, in order. So the line is lost if any four stations in a row are. Put `s100`, `s300`, `s500` and `s700` out of service.
- *Right answer:* `:complete`, with 989 sets and a probability of 0.0000255121. With nothing out, the tree is complete in under 0.01 s. So it is with those four at a probability of 1, which is the habit that the option was meant to replace. Taking them out only leaves less to solve.
- *What it did:* `:cut_short` at `:max_steps`, after 2.6 s and 650 MB, with all the sets and tight bounds. With one part out it takes 0.01 s, and with three 0.3 s.
- *With more parts out, the number is lost too.* With every twentieth from `s10` out, the bounds are 0.000126 and 0.000208, for 0.0002053747. With those 50 at a probability of 1, it's still exact in under 0.01 s.

**2. Racks on two feeds are cut short if their servers differ, even when they're listed rack by rack.** Unlike the first bug of the review above, these racks have no gates of their own over the feeds alone, and it's the same at 80a255c.
- *Input:* events `feed a` and `feed b`, at 0.001. For each of 20 racks j, `down j` is an or gate of `rack j` (0.001) and the two feeds. `A j` is an and gate of `a j` and `down j`, and `B j` is an and gate of `b j`, `down j` and `c j`, with those three events at 0.01. The top is an or gate over `A 0`, `B 0`, `A 1`, `B 1` and so on.
- *Right answer:* `:complete`, with 120 sets and a probability of 0.0005688278. For racks that share two supplies, README.md says to list those that share a cause together, and this does. If each `A j` just names `a j` twice, which means the same, it's complete within 1,600 steps. README.md does add "with the simpler ones first", but a reader wouldn't take from that that its advice fails unless the servers are alike.
- *What it did:* `:cut_short` at `:max_steps`, after 2 s, with all the sets and tight bounds. The steps that it needs double with each rack, and 18 racks are the most that it solves. With 1,000 racks the bounds are 0.0061 and 0.030, for 0.0120270623, which takes 0.2 s with `a j` named twice.
- *A line has the same trouble.* Take 100 stations, each an or gate of one event at 0.01, or of two at every fifth station. The line is lost if any three in a row are. That's cut short, though it's complete in under 0.01 s with two events at every station.

### Gaps for the owner to decide
These aren't bugs, and each result says that it was cut short.
1. **A chain of or gates loses single points of failure from about 3,100 stages.** Each stage is an or gate of the stage before and one event of its own (0.00001). With 3,200 stages, or with 10,000, just 3,134 sets are listed, and `complete_up_to` is 0. The probability is exact. This is like gap 6 above, at a thirtieth of the size.
2. **A few too many easy branches leave a high bound of 1.** Take an or gate over votes of 4 among 8 events (0.001), each vote's own events in a group with the factors 0.1 and six of 0.5. One vote is complete in 0.01 s. With 100 the probability is exact, but with 200 the bounds are 0.0063 and 1, for 0.0085. README.md warns of this for hard branches, and none of these is hard.
3. **A call can take longer than README.md's 3 to 8 seconds.** An and gate over 200,000 or gates, each of its own event (0.001) and one of 20 shared ones (0.1), took 10 to 17 s and listed 190 sets.
