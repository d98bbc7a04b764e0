test "a list that has a set twice is caught, wherever the two are" {
  a = CutSet { events: ["a"], probability: 0.5 }
  ab = CutSet { events: ["a", "b"], probability: 0.5 }
  expect are_all_different([]) and are_all_different([a, ab])
  expect not are_all_different([ab, a, ab])
}
