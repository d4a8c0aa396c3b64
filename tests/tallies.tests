import bradleyterry { Comparison, Tally, in_order, tallies, tie, win }

test "each result counts for both of its items" {
  results: List<Comparison<Text>> = [
    win("tea", "coffee", 3),
    tie("cocoa", "tea"),
    in_order("tea", "cocoa", :second_won, 2),
    win("water", "tea", 0),
  ]

  expect tallies(results) == Map.of_pairs([
    ("tea", Tally { wins: 3, losses: 2, ties: 1 }),
    ("coffee", Tally { losses: 3 }),
    ("cocoa", Tally { wins: 2, ties: 1 }),
    ("water", Tally {}),
  ])
}

test "a tally can exceed the largest count" {
  expect tallies([win(1, 2, 4_294_967_295), win(1, 2, 2)]).get(1)?.wins == 4_294_967_297
}
