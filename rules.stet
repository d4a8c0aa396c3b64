// The words in which the claims about a ranking are written.

part of bradleyterry

// Where a standing is in a ranking's pools.
spec data Place { pool: Int, tier: Int, row: Int }

spec fn Place.is_in<Item: Owned>(self, pools: [Pool<Item>]) -> Bool {
  0 <= @pool < pools.size
    and 0 <= @tier < pools[@pool].tiers.size
    and 0 <= @row < pools[@pool].tiers[@tier].standings.size
}

spec fn Place.holds<Item: Key + Copy + Owned>(self, pools: [Pool<Item>], item: Item) -> Bool {
  @is_in(pools) and pools[@pool].tiers[@tier].standings[@row].item == item
}

spec fn lists_each_item_once<Item: Key + Copy + Owned>(
  pools: [Pool<Item>],
  comparisons: [Comparison<Item>],
) -> Bool {
  every item: Item {
    is_named(item, comparisons) == any place: Place { place.holds(pools, item) }
      and every here: Place {
        every there: Place {
          if here.holds(pools, item) and there.holds(pools, item) { here == there }
        }
      }
  }
}
