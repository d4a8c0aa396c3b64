// The limit on the size of a tier.

import bradleyterry { Problem, fit, tallies, win }
import ./helpers { Drawn, comparisons_of, has_chain, ring, strength_of }

test "a huge tier is refused, and doesn't use up the memory" {
  size = each(10_001, 50_000)
  expect fit(ring(size)) fails :tier_too_large(size, 10_000)
}

test "the problem says how large the tier is, and what the limit was" {
  expect "{Problem.tier_too_large(4, 3)}" == "the largest tier has a size of 4, and the limit is 3"
}

test "a tier may have as many items as the limit, and no more" {
  ranking = fit(ring(4), max_tier_size: 4)
  expect ranking.single_table()?.map(standing => standing.rank) == [1, 1, 1, 1]
  strength = strength_of(ranking, each(0..4))
  expect strength.value.is_near(0.0, 5e-5) and strength.standard_error.is_near(1.1180, 5e-5)
  expect fit(ring(4), max_tier_size: 3) fails :tier_too_large(4, 3)
}

test "an item that's compared with itself is refused first" {
  expect fit(ring(4) + [win(0, 0)], max_tier_size: 3) fails :compared_with_itself(4)
}

test "the limit is on a tier, and not on its pool" {
  ranking = fit(ring(3) + ring(3, start: 3) + [win(0, 3)], max_tier_size: 3)
  expect ranking.pools.map(pool => pool.tiers.size) == [2]
}

test "a long chain that doesn't close is fitted, since each tier has one item" {
  ranking = fit(List.filled_by(200_000, item => win(item, item + 1)))
  expect ranking.pools.map(pool => pool.tiers.size) == [200_001]
}

test "any results are refused just if a plain search finds a tier over the limit" (
  drawn: List<Drawn>,
) {
  comparisons = comparisons_of(drawn)
  items = tallies(comparisons).keys()
  sizes =
    items.map(a => items.count(b => has_chain(comparisons, a, b) and has_chain(comparisons, b, a)))
  largest = sizes.max() else 0
  for limit in 0..=6 {
    if largest > limit {
      expect fit(comparisons, max_tier_size: limit) fails :tier_too_large(largest, limit)
    } else {
      expect fit(comparisons, max_tier_size: limit).pools == fit(comparisons).pools
    }
  }
}
