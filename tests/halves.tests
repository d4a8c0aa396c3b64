// Asking for every tie to count as half a win for both sides.

import bradleyterry { Comparison, Estimate, Ranking, fit, tie, win }

fn tasting(wins_for_b: u32) -> List<Comparison<Text>> {
  [win("A", "B", 30), tie("A", "B", 70), win("B", "A", wins_for_b)]
}

fn lead_of_a(ranking: Ranking<Text>) -> Estimate {
  ranking.lead("A", "B") else panic("they're in one tier")
}

test "a first loss doesn't raise the lead of an item that often tied" {
  before = lead_of_a(fit(tasting(0), ties_as_halves: true))
  after = lead_of_a(fit(tasting(1), ties_as_halves: true))
  expect after.value < before.value
}
