// Checks which shared terms are fitted against a plain search for a way to change the parameters
// that makes no result less likely. If there's one that changes a term, that term has no best
// value.

import bradleyterry { Comparison, Outcome, fit }
import random
import ./helpers { has_chain }

// Whether some change of three items' strengths goes with these changes to the order advantage and
// to twice the tie term. With three items, no change has to be larger than 12.
fn can_drift(comparisons: [Comparison<Int>], order: Int, tie: Int) -> Bool {
  for b in -12..=12 {
    for c in -12..=12 {
      if comparisons.all(result => is_no_less_likely(result, [0, b, c], order, tie)) { return true }
    }
  }

  false
}

fn is_no_less_likely(c: Comparison<Int>, strengths: [Int], order: Int, tie: Int) -> Bool {
  lead = strengths[c.first] - strengths[c.second] + if c.is_ordered { order } else { 0 }
  gains = [lead, -lead, tie]
  gains.all(gain => gains[Int(c.outcome)] >= gain)
}

fn expect_fits_what_is_limited(comparisons: [Comparison<Int>]) {
  ranking = fit(comparisons)
  inside = comparisons.filter(
    c => has_chain(comparisons, c.first, c.second) and has_chain(comparisons, c.second, c.first)
  )
  (can_rise, can_fall) = (can_drift(inside, 1, 0), can_drift(inside, -1, 0))
  match ranking.order_advantage {
    :estimated(_) => expect not can_rise and not can_fall
    :no_ordered_results => expect inside.all(c => not c.is_ordered)
    :confounded => expect can_rise and can_fall and inside.any(c => c.is_ordered)
    :unbounded => expect can_rise != can_fall
  }

  orders: List<Int> = if can_rise or can_fall { [0] } else { [-3, -2, -1, 0, 1, 2, 3] }
  can_grow = orders.any(order => [1, 2, 3].any(tie => can_drift(inside, order, tie)))
  has_ties = inside.any(c => c.outcome == :tie)
  match ranking.ties {
    :estimated(_) => expect has_ties and not can_grow
    :no_ties => expect not has_ties
    :counted_as_halves => expect has_ties and can_grow
  }
}

test "a shared term is fitted exactly when the results limit it" {
  var possible = List<Comparison<Int>>()
  for (first, second) in [(0, 1), (1, 2), (2, 0)] {
    for outcome in Outcome.all {
      possible.push(Comparison { first, second, outcome, is_ordered: false })
      possible.push(Comparison { first, second, outcome, is_ordered: true })
      possible.push(Comparison { first: second, second: first, outcome, is_ordered: true })
    }
  }

  var rng = random.new(1)
  for _ in 0..2000 {
    expect_fits_what_is_limited(rng.sample(possible, rng.between(2, 8)))
  }
}
