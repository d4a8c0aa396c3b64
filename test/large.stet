// Fits large inputs whose answers are known, which also shows that the check of the pools and tiers
// accepts them in good time.

import bradleyterry { Comparison, fit, win }

// Each item beats the next, and nobody else.
fn long_chain_is_right() -> Bool {
  size = 1_000_000
  ranking = fit(List.filled_by(size - 1, item => win(item, item + 1)))
  [pool] = ranking.pools else return false
  pool.tiers.size == size
    and pool.tiers[size - 1].level == size - 1
    and ranking.predict(size - 1, 0) == :second_above
}

// Many rings of three each beat one item, which beat a crowd. A search that strayed out of a ring
// would visit the whole crowd each time.
fn many_unbeaten_rings_are_right() -> Bool {
  (rings, hub) = (100_000, -1)
  var comparisons = List<Comparison<Int>>()
  for a in 0..4 * rings by 4 {
    (b, c, one_of_crowd) = (a + 1, a + 2, a + 3)
    comparisons.extend([win(a, hub), win(a, b), win(b, c), win(c, a), win(hub, one_of_crowd)])
  }

  ranking = fit(comparisons)
  [pool] = ranking.pools else return false
  pool.tiers.count(tier => tier.level == 0 and tier.standings.size == 3) == rings
    and ranking.predict(0, 4) == :undecided
    and ranking.predict(1, 3) == :first_above
}

// Each item beats the next 3 times and loses once, so leads and their variances add along the way.
fn large_tier_is_right() -> Bool {
  size = 2000
  var comparisons = List<Comparison<Int>>()
  for item in 1..size {
    comparisons.extend([win(item - 1, item, 3), win(item, item - 1)])
  }

  lead = fit(comparisons).lead(0, size - 1) else return false
  lead.value.is_near(F64(size - 1) * 3.0.ln(), 1e-6)
    and lead.standard_error.is_near((F64(size - 1) * 4.0 / 3.0).sqrt(), 1e-6)
}

// Every other step of this ladder is steep, so its ends are over 10,000 from its mean. The steps in
// between are known to within a few parts in 100,000.
fn tall_ladder_is_right() -> Bool {
  (size, wins) = (2000, 4_000_000_000)
  losses = List.filled_by(size - 1, item => if item % 2 == 0 { 1 } else { wins - item * 999_983 })
  var comparisons = List<Comparison<Int>>()
  for item, count in losses {
    comparisons.extend([win(item, item + 1, u32(wins)), win(item + 1, item, u32(count))])
  }

  lead = fit(comparisons).lead(0, size - 1) else return false
  lead.value.is_near(losses.sum(count => (F64(wins) / F64(count)).ln()), 1e-6)
}

fn main() {
  if not long_chain_is_right() { panic("the long chain was ranked wrongly") }
  if not many_unbeaten_rings_are_right() { panic("the unbeaten rings were ranked wrongly") }
  if not large_tier_is_right() { panic("the large tier was fitted wrongly") }
  if not tall_ladder_is_right() { panic("the tall ladder was fitted wrongly") }
}
