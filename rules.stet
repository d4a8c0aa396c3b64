// The words in which the claims about a ranking are written.

part of bradleyterry

spec fn is_named<Item: Key + Copy + Owned>(item: Item, comparisons: [Comparison<Item>]) -> Bool {
  comparisons.any(c => c.first == item or c.second == item)
}

spec fn is_exact<Item: Key + Copy + Owned>(
  tally: Tally,
  item: Item,
  comparisons: [Comparison<Item>],
) -> Bool {
  tally.wins == total(item, comparisons, :first_won, :second_won)
    and tally.losses == total(item, comparisons, :second_won, :first_won)
    and tally.ties == total(item, comparisons, :tie, :tie)
}

// How often the item was first with one outcome, or second with another.
spec fn total<Item: Key + Copy + Owned>(
  item: Item,
  comparisons: [Comparison<Item>],
  as_first: Outcome,
  as_second: Outcome,
) -> Int {
  comparisons.sum(c => Int(c.count) * Int(c.first == item and c.outcome == as_first))
    + comparisons.sum(c => Int(c.count) * Int(c.second == item and c.outcome == as_second))
}

// Whether `from` ever beat `to`, or tied with it.
spec fn beat_or_tied<Item: Key + Copy + Owned>(
  comparisons: [Comparison<Item>],
  from: Item,
  to: Item,
) -> Bool {
  has_step(comparisons, from, to, :all)
}

// The same, in a result that `steps` allows. Only the order check allows fewer than all.
spec fn has_step<Item: Key + Copy + Owned>(
  comparisons: [Comparison<Item>],
  from: Item,
  to: Item,
  steps: Steps,
) -> Bool {
  any c in comparisons { c.has_arrow(from, to, steps) }
}

spec fn Comparison.has_arrow<Item: Key + Copy + Owned>(
  self,
  from: Item,
  to: Item,
  steps: Steps,
) -> Bool {
  (@first == from and @second == to and @has_arrow_from_first(steps))
    or (@second == from and @first == to and @has_arrow_from_second(steps))
}

spec fn Comparison.has_arrow_from_first<Item: Key + Copy + Owned>(self, steps: Steps) -> Bool {
  @count > 0 and @outcome != :second_won and not (@is_ordered and steps == :not_from_first)
}

spec fn Comparison.has_arrow_from_second<Item: Key + Copy + Owned>(self, steps: Steps) -> Bool {
  @count > 0 and @outcome != :first_won and not (@is_ordered and steps == :not_from_second)
}

// An arrow from each item to every one that it beat or tied with.
spec fn arrows_of<Item: Key + Copy + Owned>(comparisons: [Comparison<Item>]) -> [(Item, Item)] {
  arrows_along(comparisons, :all)
}

spec fn arrows_along<Item: Key + Copy + Owned>(
  comparisons: [Comparison<Item>],
  steps: Steps,
) -> [(Item, Item)] {
  opaque

  claim every a: Item {
    every b: Item { result.has((a, b)) == has_step(comparisons, a, b, steps) }
  }

  comparisons.filter(c => c.has_arrow_from_first(steps)).map(c => (c.first, c.second))
    + comparisons.filter(c => c.has_arrow_from_second(steps)).map(c => (c.second, c.first))
}

// Whether a chain of wins and ties leads from one item to another.
spec fn wins_lead<Item: Key + Copy + Owned>(
  comparisons: [Comparison<Item>],
  from: Item,
  to: Item,
) -> Bool {
  leads_to(arrows_of(comparisons), from, to)
}

spec fn are_on_one_scale<Item: Key + Copy + Owned>(
  comparisons: [Comparison<Item>],
  one: Item,
  other: Item,
) -> Bool {
  wins_lead(comparisons, one, other) and wins_lead(comparisons, other, one)
}

spec data Group<Item: Key + Copy + Owned> { items: List<Item> }

// Whether these are different items of the input, with chains that lead from each to the others.
spec fn Group.is_in_one_tier<Item: Key + Copy + Owned>(
  self,
  comparisons: [Comparison<Item>],
) -> Bool {
  @items.all_distinct(item => item) and every one in @items {
    is_named(one, comparisons) and every other in @items { wins_lead(comparisons, one, other) }
  }
}

// Whether some tier has more than `limit` items.
spec fn has_tier_over<Item: Key + Copy + Owned>(
  comparisons: [Comparison<Item>],
  limit: Int,
) -> Bool {
  opaque
  any group: Group<Item> {
    group.items.size > limit and group.is_in_one_tier(comparisons)
  }
}

// Whether a chain of comparisons links two items, whoever won them.
spec fn are_linked<Item: Key + Copy + Owned>(
  comparisons: [Comparison<Item>],
  one: Item,
  other: Item,
) -> Bool {
  connects(arrows_of(comparisons), one, other)
}

// How many results the two have together, in any order.
spec fn times_met<Item: Key + Copy + Owned>(
  comparisons: [Comparison<Item>],
  one: Item,
  other: Item,
) -> Int {
  comparisons.sum(c => if c.is_between(one, other) { Int(c.count) } else { 0 })
}

spec fn Comparison.is_between<Item: Key + Copy + Owned>(self, one: Item, other: Item) -> Bool {
  (@first == one and @second == other) or (@first == other and @second == one)
}

// Where a standing is in a ranking's pools.
spec data Place { pool: Int, tier: Int, row: Int }

spec fn Place.is_in<Item: Owned>(self, pools: [Pool<Item>]) -> Bool {
  0 <= @pool < pools.size
    and 0 <= @tier < pools[@pool].tiers.size
    and 0 <= @row < pools[@pool].tiers[@tier].standings.size
}

spec fn Place.holds<Item: Key + Copy + Owned>(self, pools: [Pool<Item>], item: Item) -> Bool {
  @is_in(pools) and pools[@pool].tiers[@tier].standings[@row].item == item
}

spec fn lists_each_item_once<Item: Key + Copy + Owned>(
  pools: [Pool<Item>],
  comparisons: [Comparison<Item>],
) -> Bool {
  every item: Item {
    (is_named(item, comparisons) == any place: Place { place.holds(pools, item) })
      and every here: Place {
        every there: Place {
          if here.holds(pools, item) and there.holds(pools, item) { here == there }
        }
      }
  }
}

spec fn follows_chains<Item: Key + Copy + Owned>(
  pools: [Pool<Item>],
  comparisons: [Comparison<Item>],
) -> Bool {
  every here: Place {
    every there: Place {
      if here.is_in(pools) and there.is_in(pools) {
        (own, other) = (pools[here.pool].tiers[here.tier], pools[there.pool].tiers[there.tier])
        (a, b) = (own.standings[here.row].item, other.standings[there.row].item)
        (leads, trails) = (wins_lead(comparisons, a, b), wins_lead(comparisons, b, a))
        (here.pool == there.pool) == are_linked(comparisons, a, b)
          and (here.pool == there.pool and here.tier == there.tier) == (leads and trails)
          and if leads and not trails {
            here.pool == there.pool and here.tier < there.tier and own.level < other.level
          }
      }
    }
  }
}

spec fn Standing.has_error_over<Item: Owned>(self, limit: F64) -> Bool {
  @strength is some(strength) and strength.standard_error > limit
}

// Whether this tier has no barely known strength, and no pair of it was found to fit badly.
spec fn Ranking.is_untroubled(self, pool: Int, tier: Int) -> Bool {
  Place { pool, tier, row: 0 }.is_in(@pools)
    and not @pools[pool].tiers[tier].standings.any(s => s.has_error_over(10.0))
    and not @misfits.has(@links.pools[pool][tier])
}

// Whether this is the kind of lead that the chains between the item and the control call for.
spec fn Lead.follows_chains<Item: Key + Copy + Owned>(
  self,
  comparisons: [Comparison<Item>],
  item: Item,
  control: Item,
) -> Bool {
  (leads, trails) = (wins_lead(comparisons, item, control), wins_lead(comparisons, control, item))
  (self is :unlinked) == not are_linked(comparisons, item, control) and match self {
    :estimated(_) => leads and trails
    :above => leads and not trails
    :below => trails and not leads
    :undecided | :unlinked => not leads and not trails
  }
}

spec fn OrderAdvantage.is_left_out(self) -> Bool { self is :confounded | :unbounded }

// If the order advantage was left out, a verdict needs a chain that owes nothing to going first,
// and one that owes nothing to going second.
spec fn Ranking.passes_order_check(self, stronger: Item, weaker: Item) -> Bool {
  if @order_advantage.is_left_out() {
    leads_to(arrows_along(@input, :not_from_first), stronger, weaker)
      and leads_to(arrows_along(@input, :not_from_second), stronger, weaker)
  } else {
    true
  }
}

// Whether the row has the verdict that its lead and the order check call for.
spec fn Ranking.has_due_verdict(self, row: Contrast<Item>, control: Item) -> Bool {
  match row.lead {
    :estimated(lead) => {
      is_better = lead.is_clearly_positive() and @passes_order_check(row.item, control)
      is_worse = lead.is_clearly_negative() and @passes_order_check(control, row.item)
      (row.verdict == :better) == is_better
        and (row.verdict == :worse) == is_worse
        and row.verdict != :unmeasured
    }
    :above | :below | :undecided | :unlinked => row.verdict == :unmeasured
  }
}

spec fn Estimate.is_clearly_positive(self) -> Bool { @value > 2.0 * @standard_error }
spec fn Estimate.is_clearly_negative(self) -> Bool { @value < -(2.0 * @standard_error) }

spec fn Suggestion.has<Item: Key + Copy + Owned>(self, item: Item) -> Bool {
  @first == item or @second == item
}

// Whether the item is available, and could appear again after these suggestions.
spec fn Ranking.is_free(
  self,
  item: Item,
  listed: [Suggestion<Item>],
  max_appearances: Int,
  unavailable: [Item],
) -> Bool {
  is_named(item, @input)
    and not unavailable.has(item)
    and listed.count(s => s.has(item)) < max_appearances
}
