// Carries what's proved of the numbered items over to the ranking that the user sees.

part of bradleyterry

// The pools are those of `links`, with an item in place of each number.
spec fn is_arranged<Item: Key + Copy + Owned>(
  pools: [Pool<Item>],
  items: Map<Item, Tally>,
  links: Links,
) -> Bool {
  items.size == links.tier_of.size
    and pools.size == links.pools.size
    and every pool, tiers in links.pools {
      pools[pool].tiers.size == tiers.size and every at, tier in tiers {
        pools[pool].tiers[at].level == links.levels[tier]
          and are_standings_of(pools[pool].tiers[at].standings, links.tiers[tier], items)
      }
    }
}

spec fn are_standings_of<Item: Key + Copy + Owned>(
  standings: [Standing<Item>],
  numbers: [Int],
  items: Map<Item, Tally>,
) -> Bool {
  standings.size == numbers.size
    and every number in numbers {
      standings.any(standing => items.position(standing.item) == number)
    }
    and every row, standing in standings {
      items.position(standing.item) is some(number)
        and numbers.has(number)
        and items.get(standing.item) == standing.tally
        and (standing.strength is none) == (numbers.size <= 1)
        and standings[..row].all(earlier => earlier.item != standing.item)
    }
}

proof fn places_follow_numbers<Item: Key + Copy + Owned>(
  pools: [Pool<Item>],
  items: Map<Item, Tally>,
  links: Links,
) {
  require is_arranged(pools, items, links)
  claim every item: Item {
    every place: Place {
      if place.holds(pools, item) {
        items.position(item) is some(number)
          and links.tier_of[number] == links.pools[place.pool][place.tier]
          and links.pool_of[links.tier_of[number]] == place.pool
      }
    }
  }
}

proof fn item_has_place<Item: Key + Copy + Owned>(
  pools: [Pool<Item>],
  items: Map<Item, Tally>,
  links: Links,
  item: Item,
) {
  require is_arranged(pools, items, links), items.has(item)
  claim any place: Place { place.holds(pools, item) }

  number = items.position(item) else 0
  pool = links.pool_of[links.tier_of[number]]
  tier = links.pools[pool].find(links.tier_of[number]) else 0
  row = pools[pool].tiers[tier].standings.find_where(standing => standing.item == item) else 0
  prove Place { pool, tier, row }.holds(pools, item)
}

proof fn each_item_is_listed<Item: Key + Copy + Owned>(
  pools: [Pool<Item>],
  items: Map<Item, Tally>,
  links: Links,
  comparisons: [Comparison<Item>],
) {
  require is_arranged(pools, items, links)
  require every item: Item { items.has(item) == is_named(item, comparisons) }
  claim lists_each_item_once(pools, comparisons)

  places_follow_numbers(pools, items, links)
  prove every item: Item {
    if items.has(item) {
      any place: Place { place.holds(pools, item) }
    }
  } by {
    item_has_place(pools, items, links, item)
  }
}
