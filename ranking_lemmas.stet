// Carries what's proved of the numbered items over to the ranking that the user sees.

part of bradleyterry

// The pools are those of `links`, with an item in place of each number.
spec fn is_arranged<Item: Key + Copy + Owned>(
  pools: [Pool<Item>],
  items: Map<Item, Tally>,
  links: Links,
) -> Bool {
  items.size == links.tier_of.size
    and pools.size == links.pools.size
    and every pool, tiers in links.pools {
      pools[pool].tiers.size == tiers.size and every at, tier in tiers {
        pools[pool].tiers[at].level == links.levels[tier]
          and are_standings_of(pools[pool].tiers[at].standings, links.tiers[tier], items)
      }
    }
}

spec fn are_standings_of<Item: Key + Copy + Owned>(
  standings: [Standing<Item>],
  numbers: [Int],
  items: Map<Item, Tally>,
) -> Bool {
  standings.size == numbers.size
    and every number in numbers {
      standings.any(standing => items.position(standing.item) == number)
    }
    and every row, standing in standings {
      items.position(standing.item) is some(number)
        and numbers.has(number)
        and items.get(standing.item) == standing.tally
        and (standing.strength is none) == (numbers.size <= 1)
        and standings[..row].all(earlier => earlier.item != standing.item)
    }
}

proof fn places_follow_numbers<Item: Key + Copy + Owned>(
  pools: [Pool<Item>],
  items: Map<Item, Tally>,
  links: Links,
) {
  require is_arranged(pools, items, links)
  claim every item: Item {
    every place: Place {
      if place.holds(pools, item) {
        items.position(item) is some(number)
          and links.tier_of[number] == links.pools[place.pool][place.tier]
          and links.pool_of[links.tier_of[number]] == place.pool
      }
    }
  }
}

proof fn item_has_place<Item: Key + Copy + Owned>(
  pools: [Pool<Item>],
  items: Map<Item, Tally>,
  links: Links,
  item: Item,
) {
  require is_arranged(pools, items, links), items.has(item)
  claim any place: Place { place.holds(pools, item) }

  number = items.position(item) else 0
  pool = links.pool_of[links.tier_of[number]]
  tier = links.pools[pool].find(links.tier_of[number]) else 0
  row = pools[pool].tiers[tier].standings.find_where(standing => standing.item == item) else 0
  prove Place { pool, tier, row }.holds(pools, item)
}

proof fn each_item_is_listed<Item: Key + Copy + Owned>(
  pools: [Pool<Item>],
  items: Map<Item, Tally>,
  links: Links,
  comparisons: [Comparison<Item>],
) {
  require is_arranged(pools, items, links)
  require every item: Item { items.has(item) == is_named(item, comparisons) }
  claim lists_each_item_once(pools, comparisons)

  places_follow_numbers(pools, items, links)
  prove every item: Item {
    if items.has(item) {
      any place: Place { place.holds(pools, item) }
    }
  } by {
    item_has_place(pools, items, links, item)
  }
}

proof fn tallies_stay_exact<Item: Key + Copy + Owned>(
  pools: [Pool<Item>],
  items: Map<Item, Tally>,
  links: Links,
  comparisons: [Comparison<Item>],
) {
  require is_arranged(pools, items, links)
  require every item, tally in items { is_exact(tally, item, comparisons) }
  claim every pool in pools {
    every tier in pool.tiers {
      every standing in tier.standings { is_exact(standing.tally, standing.item, comparisons) }
    }
  }
}

// These are the comparisons with each item's position in its place.
spec fn is_numbering<Item: Key + Copy + Owned>(
  numbered: [Comparison<Int>],
  items: Map<Item, Tally>,
  comparisons: [Comparison<Item>],
) -> Bool {
  numbered.size == comparisons.size and every at, c in comparisons {
    items.position(c.first) == numbered[at].first
      and items.position(c.second) == numbered[at].second
      and c.outcome == numbered[at].outcome
      and c.is_ordered == numbered[at].is_ordered
      and c.count == numbered[at].count
  }
}

// The matchups have the same wins and ties as the comparisons, for any kind of step.
spec fn are_matchups_of(matchups: [Matchup], comparisons: [Comparison<Int>]) -> Bool {
  every a: Int {
    every b: Int {
      every steps: Steps {
        matchups.any(m => m.has_arrow(a, b, steps)) == has_step(comparisons, a, b, steps)
      }
    }
  }
}

spec fn has_same_chains<Item: Key + Copy + Owned>(
  arrows: [(Int, Int)],
  items: Map<Item, Tally>,
  comparisons: [Comparison<Item>],
  steps: Steps,
) -> Bool {
  named = arrows_along(comparisons, steps)
  every a in 0..items.size {
    every b in 0..items.size {
      leads_to(arrows, a, b) == leads_to(named, items.key_at(a), items.key_at(b))
        and connects(arrows, a, b) == connects(named, items.key_at(a), items.key_at(b))
    }
  }
}

spec fn are_numbered<Item: Key + Copy + Owned>(
  arrows: [(Int, Int)],
  items: Map<Item, Tally>,
  named: [(Item, Item)],
) -> Bool {
  every (a, b) in arrows {
    0 <= a < items.size and 0 <= b < items.size and named.has((items.key_at(a), items.key_at(b)))
  }
    and every (from, to) in named {
      items.position(from) is some(a) and items.position(to) is some(b) and arrows.has((a, b))
    }
}

proof fn numbers_keep_chains<Item: Key + Copy + Owned>(
  items: Map<Item, Tally>,
  comparisons: [Comparison<Item>],
  numbered: [Comparison<Int>],
  arrows: [(Int, Int)],
  steps: Steps,
) {
  require chains.fit_in_ints(arrows)
  require is_numbering(numbered, items, comparisons)
  require every a: Int {
    every b: Int { arrows.has((a, b)) == has_step(numbered, a, b, steps) }
  }

  claim has_same_chains(arrows, items, comparisons, steps)

  // Each arrow comes from one comparison. An importer's proof needs all of these steps.
  prove every (a, b) in arrows {
    0 <= a < items.size
      and 0 <= b < items.size
      and has_step(comparisons, items.key_at(a), items.key_at(b), steps)
  } by {
    prove has_step(numbered, a, b, steps)
    at = numbered.find_where(c => c.has_arrow(a, b, steps)) else 0
    prove numbered[at].has_arrow(a, b, steps)
    prove items.key_at(numbered[at].first) == comparisons[at].first
    prove items.key_at(numbered[at].second) == comparisons[at].second
    prove comparisons[at].has_arrow(items.key_at(a), items.key_at(b), steps)
  }

  prove every (from, to) in arrows_along(comparisons, steps) {
    items.position(from) is some(a) and items.position(to) is some(b) and arrows.has((a, b))
  } by {
    prove has_step(comparisons, from, to, steps)
    at = comparisons.find_where(c => c.has_arrow(from, to, steps)) else 0
    prove numbered[at].has_arrow(items.position(from) else 0, items.position(to) else 0, steps)
  }

  prove are_numbered(arrows, items, arrows_along(comparisons, steps))

  numbered_arrows_lead(arrows, items, arrows_along(comparisons, steps))
  numbered_arrows_lead(both_ways(arrows), items, both_ways(arrows_along(comparisons, steps)))
}

proof fn numbered_arrows_lead<Item: Key + Copy + Owned>(
  arrows: [(Int, Int)],
  items: Map<Item, Tally>,
  named: [(Item, Item)],
) {
  require are_numbered(arrows, items, named)
  claim every a in 0..items.size {
    every b in 0..items.size {
      leads_to(arrows, a, b) == leads_to(named, items.key_at(a), items.key_at(b))
    }
  }

  if items.size == 0 { return }
  chains.arrows_lead(arrows)
  chains.arrows_lead(named)
  chains.translates(named, arrows, item => items.position(item) else 0)
  spec any_item = items.key_at(0)
  chains.translates(arrows, named, number => if 0 <= number < items.size {
    items.key_at(number)
  } else {
    any_item
  })
}

spec fn is_check_of<Item: Key + Copy + Owned>(
  check: OrderCheck,
  items: Map<Item, Tally>,
  comparisons: [Comparison<Item>],
) -> Bool {
  has_same_chains(check.not_from_first.forward.pairs, items, comparisons, :not_from_first)
    and has_same_chains(check.not_from_second.forward.pairs, items, comparisons, :not_from_second)
}

proof fn check_follows_input<Item: Key + Copy + Owned>(
  check: OrderCheck,
  items: Map<Item, Tally>,
  comparisons: [Comparison<Item>],
  numbered: [Comparison<Int>],
) {
  spec one = check.not_from_first.forward.pairs
  spec other = check.not_from_second.forward.pairs

  require is_numbering(numbered, items, comparisons)
  require every a: Int {
    every b: Int {
      one.has((a, b)) == has_step(numbered, a, b, :not_from_first)
        and other.has((a, b)) == has_step(numbered, a, b, :not_from_second)
    }
  }

  claim is_check_of(check, items, comparisons)

  numbers_keep_chains(items, comparisons, numbered, one, :not_from_first)
  numbers_keep_chains(items, comparisons, numbered, other, :not_from_second)
}

proof fn places_follow_chains<Item: Key + Copy + Owned>(
  pools: [Pool<Item>],
  items: Map<Item, Tally>,
  links: Links,
  comparisons: [Comparison<Item>],
) {
  require is_arranged(pools, items, links), has_same_chains(links.arrows, items, comparisons, :all)
  claim follows_chains(pools, comparisons)

  places_follow_numbers(pools, items, links)
}

// A tier's items are a group that's in one tier, and any such group is part of a tier.
proof fn tier_sizes_follow_chains<Item: Key + Copy + Owned>(
  items: Map<Item, Tally>,
  links: Links,
  comparisons: [Comparison<Item>],
  limit: Int,
) {
  require items.size == links.tier_of.size, has_same_chains(links.arrows, items, comparisons, :all)
  require every item: Item { items.has(item) == is_named(item, comparisons) }
  claim if limit >= 0 {
    has_tier_over(comparisons, limit) == links.tiers.any(numbers => numbers.size > limit)
  }

  unfold has_tier_over(comparisons, limit)
  if links.tiers.find_where(numbers => numbers.size > limit) is some(tier) {
    keys = items.keys()
    prove every number in links.tiers[tier] { 0 <= number < keys.size }
    whole = Group<Item> { items: links.tiers[tier].map(number => keys[number]) }
    prove whole.is_in_one_tier(comparisons)
    return
  }

  prove every group: Group<Item> {
    if group.items.size > 0 and group.is_in_one_tier(comparisons) { group.items.size <= limit }
  } by {
    tier = links.tier_of[items.position(group.items[0]) else 0]
    pigeonhole(group.items, item => items.position(item) else 0, links.tiers[tier])
  }
}

// The proof about `single_table` compares the first item with one of a second pool, a second tier
// and its own tier.
proof fn first_places_are_held<Item: Key + Copy + Owned>(ranking: Ranking<Item>) {
  spec first = Place { pool: 0, tier: 0, row: 0 }
  spec pools = ranking.pools

  claim if ranking.input.size > 0 {
    is_named(ranking.input[0].first, ranking.input) and first.is_in(pools)
  }

  claim if pools.size > 1 {
    Place { ..first, pool: 1 }.holds(pools, pools[1].tiers[0].standings[0].item)
  }

  claim if pools.size > 0 and pools[0].tiers.size > 1 {
    Place { ..first, tier: 1 }.holds(pools, pools[0].tiers[1].standings[0].item)
  }

  claim if pools.size > 0 {
    every row, standing in pools[0].tiers[0].standings {
      Place { ..first, row }.holds(pools, standing.item)
    }
  }
}
