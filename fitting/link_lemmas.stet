// Why the check of the pools and tiers is enough.

part of links

// Inside a tier there's always a chain, so any item can stand for its tier.
proof fn condense(arrows: [(Int, Int)], tiers: [List<Int>], tier_of: [Int], between: [(Int, Int)]) {
  require tier_of.size <= Size.max_items(), tiers.size <= Size.max_items()
  require is_grouping(tiers, tier_of), tiers.all(items => items.size > 0)
  require is_chained(tier_of, arrows), are_between(between, tier_of, arrows)
  claim condenses(arrows, tier_of, between)

  // An arrow between items stays in a tier, or follows an arrow between tiers.
  chains.arrows_lead(between)
  prove every (a, b) in arrows { leads_to(between, tier_of[a], tier_of[b]) } by {
    chains.leads_to_itself(between, tier_of[a])
  }

  chains.translates(arrows, between, item => tier_of.get(item) else 0)

  // An arrow between tiers joins their first items.
  prove every (a, b) in arrows { leads_to(arrows, tiers[tier_of[a]][0], tiers[tier_of[b]][0]) } by {
    chains.leads_on(arrows, tiers[tier_of[a]][0], a, b)
    chains.leads_through(arrows, tiers[tier_of[a]][0], b, tiers[tier_of[b]][0])
  }

  chains.translates(between, arrows, tier => tiers.get(tier)?.first() else 0)

  // So go to the first item of one tier, on to the first of the other, and from there to `b`.
  prove every a, own in tier_of {
    every b, other in tier_of {
      if leads_to(between, own, other) { leads_to(arrows, a, b) }
    }
  } by {
    chains.leads_through(arrows, a, tiers[own][0], tiers[other][0])
    chains.leads_through(arrows, a, tiers[other][0], b)
  }
}

proof fn chains_go_down(between: [(Int, Int)], pool_of: [Int], levels: [Int]) {
  require levels.size <= Size.max_items()
  require every (own, other) in between { is_below(other, own, pool_of, levels) }
  claim every own: Int {
    every other: Int {
      if leads_to(between, own, other) { own == other or is_below(other, own, pool_of, levels) }
    }
  } by {
    chains.carries(between, own, other, tier => tier == own or is_below(tier, own, pool_of, levels))
  }

  claim every own: Int {
    every other: Int {
      if connects(between, own, other) { pool_of.get(own) == pool_of.get(other) }
    }
  } by {
    chains.carries(both_ways(between), own, other, tier => pool_of.get(own) == pool_of.get(tier))
  }
}

spec fn is_below(lower: Int, upper: Int, pool_of: [Int], levels: [Int]) -> Bool {
  0 <= upper < lower < min(levels.size, pool_of.size)
    and levels[upper] < levels[lower]
    and pool_of[upper] == pool_of[lower]
}
