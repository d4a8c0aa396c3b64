// Asking for every tie to count as half a win for both sides.

import bradleyterry { Comparison, Estimate, Ranking, fit, tallies, tie, win }
import ./helpers { Drawn, comparisons_of }

const most: u32 = 4_294_967_295

fn tasting(wins_for_b: u32) -> List<Comparison<Text>> {
  [win("A", "B", 30), tie("A", "B", 70), win("B", "A", wins_for_b)]
}

fn lead_of_a(ranking: Ranking<Text>) -> Estimate {
  ranking.lead("A", "B") else panic("they're in one tier")
}

test "a first loss doesn't raise the lead of an item that often tied" {
  before = lead_of_a(fit(tasting(0), ties_as_halves: true))
  after = lead_of_a(fit(tasting(1), ties_as_halves: true))
  expect after.value < before.value
}

// Tries one more loss for each item, against each other item of its tier.
fn expect_no_loss_raises_a_lead(comparisons: [Comparison<Int>]) {
  ranking = fit(comparisons, ties_as_halves: true)
  items = tallies(comparisons).keys()
  for loser in items {
    for winner in items.filter(item => item != loser) {
      before = ranking.lead(loser, winner) else continue
      refitted = fit(comparisons + [win(winner, loser)], ties_as_halves: true)
      after = refitted.lead(loser, winner) else panic("they're still in one tier")
      expect after.value <= before.value + 1e-9
    }
  }
}

fn unordered(drawn: [Drawn]) -> List<Comparison<Int>> {
  comparisons_of(drawn).map(c => Comparison { ..c, is_ordered: false })
}

test "no loss raises the loser's lead, whatever the results" (drawn: List<Drawn>) {
  expect_no_loss_raises_a_lead(unordered(drawn))
}

test "nor does it when counts of 1 are mixed with counts in the billions" (drawn: List<Drawn>) {
  var comparisons = unordered(drawn)
  for edit c in comparisons { c.count = [1, most, 1, 1000, 123_456_789][Int(c.count) % 5] }
  expect_no_loss_raises_a_lead(comparisons)
}
