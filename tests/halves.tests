// Asking for every tie to count as half a win for both sides.

import bradleyterry { Comparison, Estimate, Ranking, Tally, Ties, fit, in_order, tallies, tie, win }
import ./helpers { Drawn, comparisons_of, with_huge_counts }

fn tasting(wins_for_b: u32) -> List<Comparison<Text>> {
  [win("A", "B", 30), tie("A", "B", 70), win("B", "A", wins_for_b)]
}

fn lead_of_a(ranking: Ranking<Text>) -> Estimate {
  ranking.lead("A", "B") else panic("they're in one tier")
}

fn is_about(estimate: Estimate, value: F64, error: F64) -> Bool {
  estimate.value.is_near(value, 5e-5) and estimate.standard_error.is_near(error, 5e-5)
}

test "halves are only a concern if the results forced them" {
  (asked, forced) = (fit(tasting(0), ties_as_halves: true), fit(tasting(0)))
  expect is_about(lead_of_a(asked), 0.6190, 0.2097) and lead_of_a(forced) == lead_of_a(asked)
  expect asked.ties == :halves_as_asked and asked.concerns() == []
  expect forced.ties == :counted_as_halves and forced.concerns() == [:ties_counted_as_halves]
}

test "with halves, a tie has no chance of its own, though the results could give it one" {
  ranking = fit(tasting(1), ties_as_halves: true)
  expect is_about(lead_of_a(ranking), 0.5909, 0.2078)
  some(:chances(chances)) = ranking.predict("A", "B") else panic("they're in one tier")
  expect chances.first_wins.is_near(0.6436, 5e-5) and chances.tie is none
  expect ranking.most_surprising(9).map(surprise => surprise.index) == [2, 0]
  expect ranking.pools[0].tiers[0].standings[0].tally == Tally { wins: 30, losses: 1, ties: 70 }
  expect is_about(lead_of_a(fit(tasting(1))), 3.4012, 1.0165)
}

test "an order advantage is fitted along with halves" {
  comparisons = [
    in_order("A", "B", :first_won, 6),
    in_order("A", "B", :second_won, 2),
    in_order("A", "B", :tie, 2),
    in_order("B", "A", :first_won, 4),
    in_order("B", "A", :second_won, 4),
    in_order("B", "A", :tie, 2),
  ]

  ranking = fit(comparisons, ties_as_halves: true)
  :estimated(advantage) = ranking.order_advantage else panic("it wasn't estimated")
  expect is_about(lead_of_a(ranking), 0.4236, 0.4680) and is_about(advantage, 0.4236, 0.4680)
  some(:chances(chances)) = ranking.predict("A", "B", is_ordered: true) else panic("one tier")
  expect chances.first_wins.is_near(0.7, 5e-5) and ranking.concerns() == []
}

test "asking for halves changes no answer if there's no tie, or if the results force halves" (
  drawn: List<Drawn>,
  keeps_ties: Bool,
) {
  var comparisons = comparisons_of(drawn)
  for edit c in comparisons {
    if c.outcome == :tie and not keeps_ties { c.count = 0 }
  }

  (asked, usual) = (fit(comparisons, ties_as_halves: true), fit(comparisons))
  has_ties = comparisons.any(c => c.outcome == :tie and c.count > 0)
  expect asked.ties == if has_ties { Ties.halves_as_asked } else { Ties.no_ties }
  if usual.ties is :estimated(_) { return }

  expect asked.pools == usual.pools and asked.order_advantage == usual.order_advantage
  expect asked.concerns() == usual.concerns().filter(concern => concern != :ties_counted_as_halves)
  expect asked.most_surprising(comparisons.size) == usual.most_surprising(comparisons.size)
  expect comparisons.all(c => {
    asked.predict(c.first, c.second, c.is_ordered) == usual.predict(c.first, c.second, c.is_ordered)
  })
}

test "a first loss doesn't raise the lead of an item that often tied" {
  before = lead_of_a(fit(tasting(0), ties_as_halves: true))
  after = lead_of_a(fit(tasting(1), ties_as_halves: true))
  expect after.value < before.value
}

// Tries one more loss for each item, against each other item of its tier. A lead with an error over
// 10,000 is exempt, since the search ends wherever the likelihood is flat (NOTES.md).
fn expect_no_loss_raises_a_lead(comparisons: [Comparison<Int>]) {
  ranking = fit(comparisons, ties_as_halves: true)
  items = tallies(comparisons).keys()
  for loser in items {
    for winner in items.filter(item => item != loser) {
      before = ranking.lead(loser, winner) else continue
      refitted = fit(comparisons + [win(winner, loser)], ties_as_halves: true)
      after = refitted.lead(loser, winner) else panic("they're still in one tier")
      expect after.value <= before.value + 1e-9 or before.standard_error > 10_000.0
    }
  }
}

fn unordered(drawn: [Drawn]) -> List<Comparison<Int>> {
  comparisons_of(drawn).map(c => Comparison { ..c, is_ordered: false })
}

test "no loss raises the loser's lead, whatever the results" (drawn: List<Drawn>) {
  expect_no_loss_raises_a_lead(unordered(drawn))
}

test "no loss raises the loser's lead when counts of 1 are mixed with counts in the billions" (
  drawn: List<Drawn>,
) {
  expect_no_loss_raises_a_lead(with_huge_counts(unordered(drawn)))
}
