// Results that strain the arithmetic.

import bradleyterry { Comparison, Outcome, Ranking, fit, in_order, tallies, tie, win }
import random
import ./helpers { Drawn, comparisons_of, ladder, most, numbered_results, with_huge_counts }

// At the peak of the likelihood, each item is expected to score what it did, with half for a tie.
// So are the items that came first, if that was fitted, and there are as many ties as expected.
fn expect_at_peak(comparisons: [Comparison<Int>]) {
  ranking = fit(comparisons)
  var excess = Map<Int, F64>(), first_excess = 0.0, tie_excess = 0.0
  for c in comparisons {
    some(:chances(chances)) = ranking.predict(c.first, c.second, c.is_ordered) else continue
    expect (chances.first_wins + chances.second_wins + (chances.tie else 0.0)).is_near(1.0, 1e-12)
    score = match c.outcome {
      :first_won => 1.0
      :second_won => 0.0
      :tie => 0.5
    }

    difference = F64(c.count) * (score - chances.first_wins - (chances.tie else 0.0) / 2.0)
    excess.get_or_insert(c.first, 0.0) += difference
    excess.get_or_insert(c.second, 0.0) -= difference
    if c.is_ordered { first_excess += difference }
    if chances.tie is some(chance) {
      tie_excess += F64(c.count) * (F64(Int(c.outcome == :tie)) - chance)
    }

    error = ranking.lead(c.first, c.second)?.standard_error else panic("they're in one tier")
    expect error > 0.0 and error.is_finite()
  }

  for item, tally in tallies(comparisons) {
    games = F64(tally.wins + tally.losses + tally.ties)
    expect (excess.get(item) else 0.0).abs() < 1e-9 + 1e-12 * games
  }

  tolerance = 1e-9 + 1e-12 * F64(comparisons.sum(c => Int(c.count)))
  if ranking.order_advantage is :estimated(_) { expect first_excess.abs() < tolerance }
  expect tie_excess.abs() < tolerance
}

test "counts of 1 can be mixed with counts in the billions" (drawn: List<Drawn>) {
  expect_at_peak(with_huge_counts(comparisons_of(drawn)))
}

test "billions of wins and ties don't drown the one result that limits the tie term" {
  expect_at_peak([
    in_order(2, 0, :tie, 13),
    in_order(2, 1, :first_won, most),
    in_order(2, 0, :first_won, 86_866_852),
    in_order(0, 1, :first_won),
    in_order(2, 1, :tie, 1_355_822_559),
    in_order(2, 0, :tie, 7),
    win(2, 1, 558_011),
  ])
}

test "an upset whose chance is too small for a float is still fitted" {
  comparisons = ladder(61, 1_000_000) + [win(60, 0)]
  expect_at_peak(comparisons)
  expect fit(comparisons).most_surprising(1)[0].comparison == win(60, 0)
}

test "a pair that could be anywhere on a ladder doesn't blur what is known" {
  pair = [
    in_order(100, 101, :first_won, 8),
    in_order(100, 101, :second_won, 1),
    in_order(101, 100, :first_won, 3),
    in_order(101, 100, :second_won, 6),
  ]

  ranking = fit(ladder(61, 1_000_000) + pair + [win(0, 100), win(101, 60)])
  expect (ranking.lead(100, 30)?.standard_error else 0.0) > 1e5
  expect (ranking.lead(0, 1)?.standard_error else 0.0).is_near(1.0, 1e-6)

  :estimated(advantage) = ranking.order_advantage else panic("it wasn't estimated")
  error = (1.0 / 8.0 + 1.0 + 1.0 / 3.0 + 1.0 / 6.0).sqrt() / 2.0
  expect advantage.value.is_near(2.0.ln(), 1e-6) and advantage.standard_error.is_near(error, 1e-6)
}

// Undamped steps never settled on these.
test "an item with few results isn't thrown off by those with billions" {
  text = """
    12>5! 6<2! 1=9!*44 3>13!*5 5<3!*most 12=7! 3<13!*2 11>1!*187375802 12=6! 12=6! 5>13!*739 7>12!
    10<1!*364 14=2!*most 10<14!*16099279 4>2! 12=11! 4<3! 11<4! 10>2! 14>10! 13<10!*453783 4<5!
    11=6!*most 3=6!*most 11<12!*most 11<5!*1387 1>6! 11>6! 14<12! 2=11!*3448840 10>8! 4>12!
    9>6!*most
    """

  expect_at_peak(numbered_results(text))
}

// Sparse results among 200 items, with counts of every size.
fn tangle(seed: Int) -> List<Comparison<Int>> {
  var rng = random.new(seed)
  outcomes = rng.between(2, 3)
  ordered_share = rng.float() * F64(rng.below(2))
  List.filled_by(rng.between(200, 603), _ => {
    first = rng.below(200)
    second = (first + rng.between(1, 1 + seed % 40)) % 200
    count = if rng.chance(0.4) {
      1
    } else if rng.chance(0.3) {
      Int(most)
    } else {
      max(1, rng.below(1 << rng.between(1, 32)))
    }

    Comparison {
      first,
      second,
      outcome: Outcome.all[rng.below(outcomes)],
      is_ordered: rng.chance(ordered_share),
      count: u32(count),
    }
  })
}

// This one never settled when the damping fell after every step that succeeded.
test "a large tangle of results settles" {
  set_time_limit(120s)
  expect_at_peak(tangle(287))
}

// This never settled when any gain in likelihood was enough to accept a step.
test "an item doesn't jump back and forth over its peak" {
  (b, c, d, e, f) = (1, 2, 3, 4, 5)
  expect_at_peak([
    in_order(f, c, :first_won),
    in_order(f, e, :second_won),
    win(c, b, 1_000_000),
    in_order(f, d, :tie, 2),
    win(c, e, most),
    in_order(c, f, :tie, 2),
    in_order(c, b, :second_won, most),
    in_order(d, c, :second_won, 1000),
  ])
}

// This never settled when the gradient was worked out from the likeliest outcome's chance.
test "rounding in a chance near 1 doesn't keep an item moving" {
  text = """
    3<7!*2 13<7! 8<7!*most 14<12!*most 14<7! 14<0!*2 3>4!*most 4=5! 11<7!*1000 1=6! 12>7!*1000
    5<11!*1000 9<14!*1000000 14<11!*2 9=2! 11=3!*1000000 13>11!*1000000 12>5! 3<14!*1000
    3<9!*1000000 13>14! 10=14! 6=7!*1000000 5=4!*most 14=3!*most 4=11!*1000 2=14!*1000 7>4!
    6<3!*most 14=12!*1000000 5<1!*1000000 4<6!*1000 14<8!*1000000 10=12! 14>12! 3=12!*2 5>12!*most
    9=4! 5<8! 4<1! 12>5!*1000000
    """

  expect_at_peak(numbered_results(text))
}

// This never settled when the strengths were only centered at the end.
test "a tier doesn't drift so far that its leads are rounded" {
  text = """
    12=0! 5=6*most 12>0 4<5!*most 12<0! 10=11! 11=12! 9=10!*most 12=0! 9=10! 12<0 12<0!*most 2<3!
    2>3!*most 1=2*most 0<1! 7=8!*most 2<3! 9=10! 8>9! 11=12*most 6<7 1>2 7<8! 5<6 8<9!*most
    2<3!*most 3<4 3=4!*most 9>10*most 5>6! 0<1 2=3! 1<2 10=11! 12=0!*most 9<10!*most 9<10!
    """

  expect_at_peak(numbered_results(text))
}
