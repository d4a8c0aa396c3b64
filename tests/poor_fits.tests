// The concern for two items whose results together are far from what the ranking expects.

import bradleyterry { Comparison, Concern, Ranking, fit, tie }
import ./helpers { Drawn, comparisons_of, most, numbered_results, series, with_huge_counts }

fn circle() -> List<Comparison<Text>> {
  series("A", "C", 30, 10) + series("C", "B", 90, 10) + series("B", "A", 90, 10)
}

test "results that go round in a circle get one concern, which changes no number or verdict" {
  ranking = fit(circle())
  table = ranking.single_table() else panic("they're in one tier")
  [:poor_fit(0, 0, one, other)] = ranking.concerns() else panic("there isn't just that concern")
  expect table[one].item == "C" and table[other].item == "A"

  rows = ranking.against("C") else panic("it was compared")
  row = rows.first_where(r => r.item == "A") else panic("it was compared")
  :estimated(lead) = row.lead else panic("they're in one tier")
  expect lead.value.is_near(-1.4634, 5e-5) and lead.standard_error.is_near(0.2420, 5e-5)
  expect row.verdict == :worse
}

test "a circle is only a concern once its gaps are over the line" {
  (wins, count) = each((u32(24), 0), (u32(25), 0), (u32(26), 1))
  comparisons = series("A", "C", wins, 0) + series("C", "B", wins, 0) + series("B", "A", wins, 0)
  expect fit(comparisons).concerns().size == count
  expect fit(comparisons + [tie<Text>("A", "D")]).concerns().size == count
}

test "the concern for a poor fit says where to find its items" {
  expect "{Concern.poor_fit(2, 1, 3, 6)}"
    == "the results between standings[3] and standings[6] of pools[2].tiers[1] are far from what "
      + "the ranking expects"
}

test "poor fits come after all the other concerns, in the order of their tiers" {
  text = """
    1>2*50 2>3*50 3>1*50 4>5*90 5>6*90 6>4*90 7>8*30 8>9*30 9>7*30 7>1
    10>11*1000000 11>10 10>12 12>11
    """

  expect fit(numbered_results(text)).concerns() is [
    :unlinked_pools(3),
    :separate_tiers(0),
    :barely_known(2, 0, 1),
    :poor_fit(0, 0, _, _),
    :poor_fit(0, 1, _, _),
    :poor_fit(1, 0, _, _),
  ]
}

// How far the score of `one` against `other` is from what `predict` expects, divided by √n.
fn plain_gap(ranking: Ranking<Int>, comparisons: [Comparison<Int>], one: Int, other: Int) -> F64 {
  var n = 0.0, score = 0.0, expected = 0.0
  for c in comparisons {
    if (c.first, c.second) != (one, other) and (c.first, c.second) != (other, one) { continue }
    some(:chances(chances)) =
      ranking.predict(c.first, c.second, c.is_ordered) else panic("one tier")
    count = F64(c.count)
    winner = if c.outcome == :first_won { c.first } else { c.second }
    chance = if c.first == one { chances.first_wins } else { chances.second_wins }
    n += count
    score += if c.outcome == :tie { count / 2.0 } else if winner == one { count } else { 0.0 }
    expected += count * (chance + (chances.tie else 0.0) / 2.0)
  }

  if n == 0.0 { 0.0 } else { (score - expected).abs() / n.sqrt() }
}

fn expect_concerns_match(comparisons: [Comparison<Int>], ties_as_halves: Bool) {
  ranking = fit(comparisons, ties_as_halves: ties_as_halves)
  var listed = ranking.concerns()
  for pool_at, pool in reverse ranking.pools {
    for tier_at, tier in reverse pool.tiers {
      items = tier.standings.map(standing => standing.item)
      gaps = items.map(one => items.map(other => plain_gap(ranking, comparisons, one, other)))
      largest = gaps.filter_map(row => row.max()).max() else panic("no tier is empty")
      if largest <= 2.5 + 1e-9 { continue }
      some(:poor_fit(in_pool, in_tier, row, other_row)) = listed.pop() else panic("it isn't listed")
      expect (in_pool, in_tier) == (pool_at, tier_at) and row < other_row
      expect gaps[row][other_row].is_near(largest, 1e-9)
    }
  }

  expect listed.all(concern => concern is not :poor_fit(_, _, _, _))
}

test "any tier with a pair that fits badly has one concern, which leads to its worst" (
  drawn: List<Drawn>,
  others: List<Drawn>,
  ties_as_halves: Bool,
) {
  // The others are six more items, in pools of their own or above the rest.
  more =
    comparisons_of(others).map(c => Comparison { ..c, first: c.first + 6, second: c.second + 6 })
  bridge = numbered_results(each("", "6>0*200"))
  expect_concerns_match(comparisons_of(drawn) + more + bridge, ties_as_halves)
}

test "poor fits are found when counts of 1 are mixed with counts in the billions" (
  drawn: List<Drawn>,
  ties_as_halves: Bool,
) {
  comparisons = with_huge_counts(comparisons_of(drawn), [1, most, 1, 1000])
  expect_concerns_match(comparisons, ties_as_halves)
}

// The circle's gaps are exactly 2.5 × √n, whatever item 0 did against the others.
test "rounding doesn't push a gap over the line" (drawn: List<Drawn>, ties_as_halves: Bool) {
  others = comparisons_of(drawn.first_items(6)).map(c => Comparison { ..c, count: 1 })
  comparisons = numbered_results("0>7*25 7>8*25 8>0*25") + others
  concerns = fit(comparisons, ties_as_halves: ties_as_halves).concerns()
  expect concerns.all(concern => concern is not :poor_fit(_, _, _, _))
}
