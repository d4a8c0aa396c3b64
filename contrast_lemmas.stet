// Steps in the proofs about the list against a control.

part of bradleyterry

// The viewpoint says of each number what the input's chains say of its item.
spec fn Ranking.has_viewpoint(self, viewpoint: Viewpoint) -> Bool {
  0 <= viewpoint.control < @items.size and every number, tier in @links.tier_of {
    (item, control) = (@items.key_at(number), @items.key_at(viewpoint.control))
    (leads, trails) = (wins_lead(@input, item, control), wins_lead(@input, control, item))
    viewpoint.above.has(tier) == (leads and not trails)
      and viewpoint.below.has(tier) == (trails and not leads)
      and viewpoint.passes_order_check(number, viewpoint.control)
        == @passes_order_check(item, control)
      and viewpoint.passes_order_check(viewpoint.control, number)
        == @passes_order_check(control, item)
  }
}

proof fn has_place<Item: Key + Copy + Owned>(pools: [Pool<Item>], item: Item) {
  claim pools.any(p => p.tiers.any(t => t.standings.any(s => s.item == item)))
    == any place: Place { place.holds(pools, item) }

  pool = pools.find_where(p => p.tiers.any(t => t.standings.any(s => s.item == item))) else return
  tier = pools[pool].tiers.find_where(t => t.standings.any(s => s.item == item)) else 0
  row = pools[pool].tiers[tier].standings.find_where(s => s.item == item) else 0
  prove Place { pool, tier, row }.holds(pools, item)
}

proof fn leads_are_mirrored<Item: Key + Copy + Owned>(ranking: Ranking<Item>, a: Item, b: Item) {
  claim if a != b and ranking.lead(a, b) is some(ab) and ranking.lead(b, a) is some(ba) {
    identical(ab, ba.negated()) or identical(ba, ab.negated())
  }
}

proof fn negating_swaps_sides(lead: Estimate) {
  claim lead.is_clearly_positive() == lead.negated().is_clearly_negative()
  claim lead.is_clearly_negative() == lead.negated().is_clearly_positive()
}
