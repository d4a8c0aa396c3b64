import bradleyterry { Comparison, Suggestion, fit, in_order, tie, win }
import ./helpers { series }

const billion = 1_000_000_000

// Writes each suggestion as its reason and its items, with the one that goes first on the left.
fn in_turn(suggestions: [Suggestion<Text>]) -> Text {
  suggestions.map(s => "{s.reason.name} {s.first}{s.second}").join(", ")
}

// The same, with each pair in alphabetical order.
fn either_way(suggestions: [Suggestion<Text>]) -> Text {
  suggestions.map(s => "{s.reason.name} {[s.first, s.second].sorted().join("")}").join(", ")
}

test "a fill pairs the item with the fewest results with the one that it has met least" {
  ranking = fit(
    series("A", "B", 1, 1)
      + series("A", "C", 2, 2)
      + series("A", "D", 3, 3)
      + series("B", "C", 9, 9)
      + series("B", "D", 9, 9)
      + series("C", "D", 2, 2)
  )
  expect either_way(ranking.suggestions(10)) == "fill AB, fill CD"
  expect either_way(ranking.suggestions(10, max_appearances: 2))
    == "fill AB, fill AC, fill CD, fill BD"
  expect either_way(ranking.suggestions(billion, max_appearances: billion))
    == "fill AB, fill AC, fill AD, fill CD, fill BC, fill BD"
}

test "the item with the smaller balance goes first" {
  ranking = fit([in_order<Text>("A", "B", :first_won, 3), in_order("A", "B", :second_won, 2)])
  expect in_turn(ranking.suggestions(10)) == "fill BA"
}

test "earlier suggestions count in the balance, and results with no order don't" {
  ranking = fit([
    in_order<Text>("B", "A", :tie),
    in_order("B", "C", :tie),
    tie("A", "C", 2),
    tie("B", "C", 4),
  ])
  expect in_turn(ranking.suggestions(10, max_appearances: 2)) == "fill AB, fill CA, fill CB"
}

test "an unavailable item's past results still count" {
  ranking = fit([tie<Text>("A", "X", 3), tie("B", "X", 2), tie("C", "X", 1), tie("A", "Y", 1)])
  expect either_way(ranking.suggestions(10, unavailable: ["X", "Y"])) == "fill BC"
}

test "pools are linked by their free items with the most results" {
  ranking = fit(
    series("A", "B", 3, 2)
      + series("B", "C", 1, 1)
      + series("D", "E", 2, 1)
      + series("E", "F", 1, 1)
  )
  expect either_way(ranking.suggestions(10)) == "link BE, fill CF, fill AD"
  expect ranking.suggestions(2) == ranking.suggestions(10)[..2]
  expect either_way(ranking.suggestions(10, unavailable: ["B", "Q"])) == "link AE, fill CF"
}

fn six_strangers() -> List<Comparison<Text>> {
  [win("A", "B", 0), win("C", "D", 0), win("E", "F", 0)]
}

test "items with no results are linked, until the suggestions connect them all" {
  ranking = fit(six_strangers())
  expect ranking.suggestions(10).map(s => s.reason) == [:link, :link, :link]

  twice = ranking.suggestions(10, max_appearances: 2)
  expect twice.map(s => s.reason) == [:link, :link, :link, :link, :link, :fill]
  expect fit(six_strangers() + twice[..5].map(s => win(s.first, s.second))).pools.size == 1
}

test "nothing is suggested without room, or without two free items" {
  ranking = fit(six_strangers())
  expect ranking.suggestions(0).is_empty()
  expect ranking.suggestions(10, max_appearances: 0).is_empty()
  expect ranking.suggestions(10, unavailable: ["A", "B", "C", "E", "F"]).is_empty()
  expect fit(List<Comparison<Text>>()).suggestions(10).is_empty()
}

fn ladder_of_three() -> List<Comparison<Text>> { series("A", "B", 3, 1) + series("B", "C", 3, 1) }

test "a tier is joined to the nearer end of the main tier, if a chain of wins leads between them" {
  ranking = fit(ladder_of_three() + [win("U", "C"), win("A", "Z"), win("V", "Z")])
  expect either_way(ranking.suggestions(10)) == "join AU, join CZ, fill BV"
  expect either_way(ranking.suggestions(10, unavailable: ["A"])) == "join BU, join CZ"
}

test "the main tier offers the same item for as long as it's free" {
  ranking = fit(ladder_of_three() + [win("U", "C"), win("W", "C")])
  expect either_way(ranking.suggestions(10)) == "join AU, join BW"
  expect either_way(ranking.suggestions(3, max_appearances: 2)) == "join AU, join AW, fill UW"
}

test "a join moves on once its items have met twice, and the next tier gets its turn" {
  var comparisons =
    series("A", "B", 3, 1) + series("B", "D", 3, 1) + [win<Text>("U", "A"), win("D", "Z")]
  var played = List<Suggestion<Text>>()
  for _ in 0..11 {
    s = fit(comparisons).suggestions(1)[0]
    is_first_above = s.first == "U" or s.second == "Z"
    comparisons.push(if is_first_above { win(s.first, s.second) } else { win(s.second, s.first) })
    played.push(s)
  }

  expect either_way(played)
    == "join AU, join BU, join BU, join DU, join DU, join DZ, join BZ, join BZ, join AZ, join AZ, "
      + "fill UZ"
}

test "a tier with no partner left gets no join, and its items stay free" {
  ranking = fit([
    win<Text>("D", "B", 18),
    win("E", "A", 6),
    win("E", "C", 6),
    win("C", "A", 6),
    win("D", "C"),
  ])

  expect either_way(ranking.suggestions(2)) is "join CD, fill AB" | "join CD, fill BE"
}

test "an item that one tier passes over is still the next tier's partner" {
  ranking = fit(ladder_of_three() + [win("U", "A", 2), win("W", "C")])
  expect either_way(ranking.suggestions(10)) == "join BU, join AW"
}
