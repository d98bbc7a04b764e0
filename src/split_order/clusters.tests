import random

// Each input uses the causes in its list.
fn order_of(causes: [List<Size>]) -> List<Size> {
  var links = List<Link>()
  for input, used in causes { links.append(used.map(cause => Link { input, cause })) }
  in_clusters(causes.size, links)
}

expect order_of([[7], [8], [7], [8]]) == [0, 2, 1, 3]
expect order_of([[7], [8], [8], [7]]) == [1, 2, 0, 3]

// Cause 9 is a supply, which is used by every input or by one in each cluster.
expect order_of([[7, 9], [8, 9], [7, 9], [8, 9]]) == [0, 2, 1, 3]
expect order_of([[7, 9], [8, 9], [7], [8]]) == [0, 2, 1, 3]

// No one cause divides a ring.
expect order_of([[1, 2], [3, 4], [2, 3], [4, 1]]) == [0, 1, 2, 3]

test "whatever is shared, each input is taken once, and the last stays last" (seed: Int) {
  var rng = random.new(seed)
  causes = List.filled_by(Size(1 + rng.below(30)), _ => {
    List.filled_by(Size(rng.below(3)), _ => Size(rng.below(15)))
  })

  order = order_of(causes)
  expect order.sorted() == List<Size>.filled_by(causes.size, at => at)
  expect order.last() == causes.size - 1
}
