test "a search follows the arrows forward, and through cycles" {
  arrows = Arrows.new(5, [(0, 1), (1, 0), (1, 2), (3, 2)])
  expect arrows.lead_to_all(0, [2, 0, 1]) and arrows.lead_to_all(4, [4])
  expect not arrows.lead_to_all(0, [1, 3]) and not arrows.lead_to_all(2, [1])
}
