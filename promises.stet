// The specification's two main rules, said of any group of items. They don't mention chains, so a
// mistake in the definition of one would show up here. After them comes what a suggestion is good
// for, and then that a verdict doesn't depend on which of two items is the control, and can't be
// won just by going first.

part of bradleyterry

// If nobody in a group ever met an outsider, no member is ranked against one.
pub proof fn strangers_are_never_ranked<Item: Key + Copy + Owned>(
  ranking: Ranking<Item>,
  group: [Item],
  member: Item,
  outsider: Item,
  is_ordered: Bool,
) {
  require every c in ranking.input { c.count == 0 or group.has(c.first) == group.has(c.second) }
  require group.has(member), not group.has(outsider)
  require is_named(member, ranking.input), is_named(outsider, ranking.input)

  claim if ranking.predict(member, outsider, is_ordered) returns said { said is some(:unlinked) }
  claim ranking.lead(member, outsider) is none, ranking.single_table() is none
  claim every here: Place {
    every there: Place {
      if here.holds(ranking.pools, member) and there.holds(ranking.pools, outsider) {
        here.pool != there.pool
      }
    }
  }

  chains.carries(arrows_of(ranking.input), member, outsider, item => group.has(item))
  chains.carries(both_ways(arrows_of(ranking.input)), member, outsider, item => group.has(item))
}

// If a group never lost or tied against the rest, no member shares a tier with an outsider, trails
// one or has a finite lead over one. And a member is above each outsider that it beat.
pub proof fn the_unbeaten_stand_apart<Item: Key + Copy + Owned>(
  ranking: Ranking<Item>,
  group: [Item],
  member: Item,
  outsider: Item,
  is_ordered: Bool,
) {
  spec has_met = any c in ranking.input {
    c.count > 0
      and ((c.first, c.second) == (member, outsider) or (c.second, c.first) == (member, outsider))
  }

  require every c in ranking.input {
    if c.count > 0 and group.has(c.first) != group.has(c.second) {
      c.outcome == if group.has(c.first) { Outcome.first_won } else { Outcome.second_won }
    }
  }

  require group.has(member), not group.has(outsider)
  require is_named(member, ranking.input), is_named(outsider, ranking.input)

  claim if ranking.predict(member, outsider, is_ordered) returns said {
    said is some(:first_above) or (not has_met and said is some(:undecided | :unlinked))
  }

  claim if ranking.predict(outsider, member, is_ordered) returns said {
    said is some(:second_above) or (not has_met and said is some(:undecided | :unlinked))
  }

  claim ranking.lead(member, outsider) is none, ranking.lead(outsider, member) is none
  claim ranking.single_table() is none
  claim every here: Place {
    every there: Place {
      if here.holds(ranking.pools, member) and there.holds(ranking.pools, outsider) {
        (here.pool != there.pool or here.tier != there.tier)
          and if has_met {
            here.pool == there.pool
              and ranking.pools[here.pool].tiers[here.tier].level
                < ranking.pools[there.pool].tiers[there.tier].level
          }
      }
    }
  }

  chains.carries(arrows_of(ranking.input), outsider, member, item => not group.has(item))
  chains.arrows_lead(arrows_of(ranking.input))
  prove if has_met { arrows_of(ranking.input).has((member, outsider)) }
}

// Any outcome of a comparison leaves its two items linked. `suggestions` claims that a link's items
// weren't before.
pub proof fn a_result_links_its_items<Item: Key + Copy + Owned>(
  comparisons: [Comparison<Item>],
  one: Item,
  other: Item,
) {
  require any c in comparisons { c.count > 0 and c.first == one and c.second == other }
  claim are_linked(comparisons, one, other)

  chains.arrows_lead(both_ways(arrows_of(comparisons)))
  prove beat_or_tied(comparisons, one, other) or beat_or_tied(comparisons, other, one)
}

// If a chain leads from one item to another, as it does in a join, a win or a tie for the lower one
// puts them in one tier.
pub proof fn an_upset_joins_its_items<Item: Key + Copy + Owned>(
  before: [Comparison<Item>],
  added: [Comparison<Item>],
  upper: Item,
  lower: Item,
) {
  require wins_lead(before, upper, lower), beat_or_tied(added, lower, upper)
  claim are_on_one_scale(before + added, upper, lower)

  chains.widens(arrows_of(before), arrows_of(before + added))
  chains.arrows_lead(arrows_of(before + added))
}

// One item is better than another as the control exactly when the other is worse than it.
pub proof fn verdicts_are_mirrored<Item: Key + Copy + Owned>(
  ranking: Ranking<Item>,
  a: Item,
  b: Item,
) {
  claim if ranking.against(b) is some(against_b) and ranking.against(a) is some(against_a) {
    against_b.any(row => row.item == a and row.verdict == :better)
      == against_a.any(row => row.item == b and row.verdict == :worse)
  }

  against_b = ranking.against(b) else return
  against_a = ranking.against(a) else return
  prove every one in against_b {
    every other in against_a {
      if one.item == a and other.item == b { (one.verdict == :better) == (other.verdict == :worse) }
    }
  } by {
    leads_are_mirrored(ranking, a, b)
    if one.lead is :estimated(ab) and other.lead is :estimated(ba) {
      negating_swaps_sides(ab)
      negating_swaps_sides(ba)
    }
  }
}

// If the control went second in every result, no item is called better or worse. That such results
// never give an order advantage is only tested, since it rests on the graph library's search.
pub proof fn going_first_earns_no_verdict<Item: Key + Copy + Owned>(
  ranking: Ranking<Item>,
  control: Item,
) {
  require every c in ranking.input { c.count == 0 or (c.is_ordered and c.second == control) }
  require ranking.order_advantage.is_left_out()

  claim if ranking.against(control) is some(rows) {
    every row in rows { row.verdict != :better and row.verdict != :worse }
  }

  prove every other: Item {
    if other != control {
      not ranking.passes_order_check(other, control)
        and not ranking.passes_order_check(control, other)
    }
  } by {
    chains.carries(
      arrows_along(ranking.input, :not_from_first),
      other,
      control,
      item => item != control,
    )
    chains.carries(
      arrows_along(ranking.input, :not_from_second),
      control,
      other,
      item => item == control,
    )
  }
}
