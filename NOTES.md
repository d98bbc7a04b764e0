# Notes

## Open questions
None.

## Rules that must always hold
1. Every listed set causes the top event, and no member can be left out, so none is in it twice.
2. A result that says it's complete has every such set, once. One that says it has every set up to some size lacks none of that size or smaller, though a size of 0 says nothing.
3. A cause that appears in several branches is one event: the probability is that of the tree as I described it.
4. When a limit cuts the work short, the result says so. However the bounds are narrowed, the true probability and each true reduction, a cause's or a group's, are within them. No reduction's high bound is above the top event's.
5. A cause is ranked by how much fixing it really lowers the top event's probability, and a group by the real fall if none of its joint failures ever happens.
6. A tree that makes no sense is refused with the name of what's wrong, and is never given an answer.
7. A tree with common-cause groups has the sets, probability and causes' reductions of the same tree written out by hand, with each member an or gate over its lone and joint failures.
8. With parts out of service, the rules above hold given that those parts have failed, so they're about what else has to fail. A part that's out is in no set, and isn't ranked. Every other cause is ranked once.
9. An easy tree is solved about as cheaply with parts out of service as with those parts at a probability of 1.

## Other rules that a user would notice
- An and gate or an or gate may repeat an input.
- Names are compared exactly, so case and spaces count. Two joint failures clash if a `+` in a member's name makes them read the same.
- Events, gates and groups may be listed in any order.
- A tree with several faults is refused for any one of them. The names that are out of service are only checked once the tree is valid, and if several of those are wrong, the first by name is refused.
- If the parts that are out cause the top event, that answer takes none of `max_steps`. A `max_sets` of 0 leaves out even its empty set, so that result is cut short.
- The top may be a basic event.
- Gates, events and groups that aren't under the top still have to be valid. Such an event or group is ranked, with a reduction of 0, and so is a group whose members are all out of service. Such a gate uses none of `max_steps`.
- Probabilities don't decide what's a minimal cut set, so an event with a probability of 0 or 1 appears in sets like any other.
- A set's members are in order of name, byte by byte, so `Pump` is before `pump`, and `pump10` before `pump2`. Sets go by size and then probability, or under `:likeliest_first` by probability and then size, and last by their members' names. If `max_sets` falls among sets that are equally likely, any of them may be the ones kept, though `:smallest_first` always keeps the smaller.
- Causes or groups with equal reductions go by name, though rounding may separate two that are equal in theory. In a result that was cut short, they go by the low bound and then the high one.
- An exact reduction is its own high bound, so it may lose its last digit to stay within the top event's probability, and ties may follow from that.
- The same tree and options always give the same result, since work is counted in steps and not in time.
