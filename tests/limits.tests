// Analyses that a limit cuts short.
import faulttree { Bounds, Options, Order, analyze }
import ./samples

test "max_sets keeps the first sets, and is reported only if it left one out" (
  seed: Int,
  order: Order,
) {
  tree = samples.small_tree(seed)
  :complete(full) = analyze(tree, Options { order }) else panic("a limit was reached")
  count = full.cut_sets.size
  expect analyze(tree, Options { order, max_sets: count }) == :complete(full)

  for max_sets in 0..count {
    :cut_short(report, reached) =
      analyze(tree, Options { order, max_sets }) else panic("sets are missing")
    expect reached == [:max_sets] and report.cut_sets.size == max_sets
    expect report.probability == Bounds { low: full.probability, high: full.probability }

    // Either of two sets that tie may be the one that's kept.
    for at, set in report.cut_sets {
      expected = full.cut_sets[at]
      expect full.cut_sets.has(set)
      expect set.probability.is_near(expected.probability, 1e-11 * expected.probability)
      expect order == :likeliest_first or set.events.size == expected.events.size
    }
  }
}

test "the likeliest of 10^30 sets are found without going through the rest" {
  analysis = analyze(samples.redundant_groups(30, 10), Options { max_sets: 32 })
  :cut_short(report, reached) = analysis else panic("sets are missing")
  expect reached == [:max_sets]

  // After the best come the 30 ways to take one group's second part, and then a third part.
  expect report.cut_sets[0].probability.is_near(1e-30, 1e-44)
  expect report.cut_sets[1..31].all(set => set.probability.is_near(1e-30 / 2.0, 1e-44))
  expect report.cut_sets[31].probability.is_near(1e-30 / 3.0, 1e-44)
}
