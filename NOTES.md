# Notes

## Open questions
- The size up to which a list has every set is a new field of `Report`. A caller that takes a report apart by a pattern with no `..` has to name that field or add the `..`. Is that acceptable? Any addition to a result breaks some such pattern, and every other way of reading one still compiles.

## Rules that must always hold
1. Every listed set causes the top event, and no member can be left out, so none is in it twice.
2. A result that says it's complete has every such set, once.
3. A cause that appears in several branches is one event: the probability is that of the tree as I described it.
4. When a limit cuts the work short, the result says so. However the bounds are narrowed, the true probability and each true reduction are within them.
5. A cause is ranked by how much fixing it really lowers the top event's probability.
6. A tree that makes no sense is refused with the name of what's wrong, and is never given an answer.
7. When a result says that it has every set up to some size, none of that size or smaller is missing.

## Other rules that a user would notice
- An and gate or an or gate may repeat an input.
- Events and gates share one set of names, which are compared exactly, and may be listed in any order.
- The top may be a basic event.
- Gates and events that aren't under the top still have to be valid. Such an event is ranked, with a reduction of 0. Such a gate uses none of `max_steps`.
- Probabilities don't decide what's a minimal cut set, so an event with a probability of 0 or 1 appears in sets like any other.
- A set's members are in order of name. Sets go by size and then probability, or under `:likeliest_first` by probability and then size, and last by their members' names. If `max_sets` falls among sets that are equally likely, any of them may be the ones kept, though `:smallest_first` always keeps the smaller.
- Causes with equal reductions go by name, though rounding may separate two that are equal in theory. In a result that was cut short, they go by the low bound and then the high one.
- The same tree and options always give the same result, since work is counted in steps and not in time.
