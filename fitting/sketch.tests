// No node of a chain ever has over two neighbors, so nothing is left to chance.
test "a sketch of separate chains is exact, and keeps a weak link between strong ones" {
  edges = [
    Edge { one: 0, other: 1, weight: 1e6 },
    Edge { one: 1, other: 2, weight: 1e-12 },
    Edge { one: 2, other: 3, weight: 1e6 },
    Edge { one: 4, other: 5, weight: 1.0 },
    Edge { one: 5, other: 4, weight: 3.0 },
  ]

  x = Sketch.new(7, edges).solve([1.0, 0.0, 0.0, -1.0, 2.0, -2.0, 0.0])
  expect (x[0] - x[3]).is_near(1e12, 1e-2) and x[4] - x[5] == 0.5 and x[6] == 0.0
}
