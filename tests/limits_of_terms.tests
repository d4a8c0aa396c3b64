// Checks which shared terms are fitted against a plain search for a way to change the parameters
// that makes no result less likely. If there's one that changes a term, that term has no best
// value.

import bradleyterry { Comparison, Outcome, fit }
import random
import ./helpers { has_chain, numbered_results }

// Whether some change of three items' strengths goes with these changes to the order advantage and
// to twice the tie term. With three items, no change has to be larger than 12.
fn can_drift(comparisons: [Comparison<Int>], order: Int, tie: Int) -> Bool {
  for b in -12..=12 {
    for c in -12..=12 {
      if comparisons.all(result => is_no_less_likely(result, [0, b, c], order, tie)) { return true }
    }
  }

  false
}

fn is_no_less_likely(c: Comparison<Int>, strengths: [Int], order: Int, tie: Int) -> Bool {
  lead = strengths[c.first] - strengths[c.second] + if c.is_ordered { order } else { 0 }
  gains = [lead, -lead, tie]
  gains.all(gain => gains[Int(c.outcome)] >= gain)
}

// The same for any items, with no regard to pools or tiers. It raises whichever item a result needs
// to be stronger, until none does, or one is higher than any chain of results could ask.
fn can_any_drift(comparisons: [Comparison<Int>], order: Int, tie: Int) -> Bool {
  item_count = 1 + (comparisons.map(c => max(c.first, c.second)).max() else 0)
  var strengths = List.filled(item_count, 0)
  while comparisons.first_where(c => not is_no_less_likely(c, strengths, order, tie)) is some(c) {
    lead = strengths[c.first] - strengths[c.second] + if c.is_ordered { order } else { 0 }
    is_first_too_weak = c.outcome == :first_won or (c.outcome == :tie and lead < 0)
    edit raised = strengths[if is_first_too_weak { c.first } else { c.second }]
    raised += 1
    if raised > item_count * (order.abs() + tie) { return false }
  }

  true
}

// The two terms needn't change by more than the size of the largest tier.
fn expect_fits_what_is_limited(
  comparisons: [Comparison<Int>],
  largest_tier: Size,
  drifts: fn([Comparison<Int>], Int, Int) -> Bool,
) {
  ranking = fit(comparisons)
  inside = comparisons.filter(
    c => has_chain(comparisons, c.first, c.second) and has_chain(comparisons, c.second, c.first)
  )
  (can_rise, can_fall) = (drifts(comparisons, 1, 0), drifts(comparisons, -1, 0))
  match ranking.order_advantage {
    :estimated(_) => expect not can_rise and not can_fall
    :no_ordered_results => expect inside.all(c => not c.is_ordered)
    :confounded => expect can_rise and can_fall and inside.any(c => c.is_ordered)
    :unbounded => expect can_rise != can_fall
  }

  largest_order = if can_rise or can_fall { 0 } else { largest_tier }
  var can_grow = false
  for order in -largest_order..=largest_order {
    for tie in 1..=largest_tier { can_grow = can_grow or drifts(comparisons, order, tie) }
  }

  has_ties = inside.any(c => c.outcome == :tie)
  match ranking.ties {
    :estimated(_) => expect has_ties and not can_grow
    :no_ties => expect not has_ties
    :counted_as_halves => expect has_ties and can_grow
    :halves_as_asked => panic("they weren't asked for")
  }
}

test "a shared term is fitted exactly when the results limit it" {
  var possible = List<Comparison<Int>>()
  for (first, second) in [(0, 1), (1, 2), (2, 0)] {
    for outcome in Outcome.all {
      possible.push(Comparison { first, second, outcome, is_ordered: false })
      possible.push(Comparison { first, second, outcome, is_ordered: true })
      possible.push(Comparison { first: second, second: first, outcome, is_ordered: true })
    }
  }

  var rng = random.new(1)
  for _ in 0..2000 {
    expect_fits_what_is_limited(rng.sample(possible, rng.between(2, 8)), 3, can_drift)
  }
}

// Up to three rings of up to five items, each of which is a tier. A ring has few results, so that
// it seldom limits a term alone. Some beat the ring before them, and the others start a new pool.
fn rings(edit rng: random.Rng) -> List<Comparison<Int>> {
  var comparisons = List<Comparison<Int>>(), start = 0
  tie_share = rng.float()
  for _ in 0..rng.between(1, 3) {
    size = rng.between(2, 5)
    var steps = List.filled_by(size, at => (at, (at + 1) % size))
    if rng.chance(0.3) { steps.push((rng.between(1, size - 1), 0)) }
    for (from, to) in steps {
      comparisons.push(any_order(edit rng, start + from, start + to, rng.chance(tie_share)))
    }

    if start > 0 and rng.chance(0.5) {
      comparisons.push(any_order(edit rng, start, start - 1, is_tie: false))
    }

    start += size
  }

  rng.shuffle(edit comparisons)
  comparisons
}

// A win or a tie, in which either item came first, or neither did.
fn any_order(edit rng: random.Rng, winner: Int, loser: Int, is_tie: Bool) -> Comparison<Int> {
  (first, second, won): (Int, Int, Outcome) = if rng.chance(0.5) {
    (winner, loser, :first_won)
  } else {
    (loser, winner, :second_won)
  }

  Comparison {
    first,
    second,
    outcome: if is_tie { :tie } else { won },
    is_ordered: rng.chance(0.8),
  }
}

test "a term that several pools and tiers share is fitted exactly when the results limit it" {
  var rng = random.new(each(1, 2, 3))
  for _ in 0..2000 {
    expect_fits_what_is_limited(rings(edit rng), 5, can_any_drift)
  }
}

test "two pools or tiers can limit the tie term together when neither does alone" {
  // Ties can only grow in one if the order advantage rises, and in the other if it falls.
  (one, other) = ("0>1! 1>0 0=1! 0=1", "2<3! 2>3 2=3! 2=3")
  for alone in [one, other] {
    ranking = fit(numbered_results(alone))
    expect ranking.order_advantage is :estimated(_) and ranking.ties is :counted_as_halves
  }

  link = each("", "0>2!")
  together = fit(numbered_results("{one} {other} {link}"))
  expect together.order_advantage is :estimated(_) and together.ties is :estimated(_)
}
