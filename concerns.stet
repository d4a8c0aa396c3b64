// The checks of whether the comparisons support a ranking, gathered in one place.

part of bradleyterry

// A strength with a standard error over this is barely known.
const max_error = 10.0

pub type Concern =
  | no_items
  // There's this number of pools, and no comparison links one to another.
  | unlinked_pools(Int)
  // The pool at this index has several tiers.
  | separate_tiers(Int)
  | order_confounded
  | order_unbounded
  | ties_counted_as_halves
  // `pools[pool].tiers[tier].standings[row]` has its tier's largest standard error, which is
  // over 10. That item needs more results.
  | barely_known(pool: Int, tier: Int, row: Int)
  // The items at these two rows of `pools[pool].tiers[tier].standings` fit badly, and worst of
  // their tier: in their n results together, the score is more than 2.5 × √n from what the ranking
  // expects. `row` is the earlier.
  | poor_fit(pool: Int, tier: Int, row: Int, other_row: Int)

Concern is Shown {
  fn text(self) -> Text {
    match self {
      :no_items => "there are no items to rank"
      :unlinked_pools(count) => "the items fall into {count} pools with no comparison between them"
      :separate_tiers(pool) =>
        "some items in the pool at index {pool} never lost or tied against the rest"
      :order_confounded =>
        "an order advantage can't be told apart from strength, so none was fitted"
      :order_unbounded => "the results put no limit on the order advantage, so none was fitted"
      :ties_counted_as_halves => "the results put no limit on ties, so each counts as half a win"
      :barely_known(pool, tier, row) =>
        "pools[{pool}].tiers[{tier}].standings[{row}] has a standard error over {max_error}"
      :poor_fit(pool, tier, row, other_row) =>
        "the results between standings[{row}] and standings[{other_row}] of "
          + "pools[{pool}].tiers[{tier}] are far from what the ranking expects"
    }
  }
}

// Every way in which the comparisons fall short of supporting one ranking in the full model.
pub fn Ranking.concerns(self) -> List<Concern> {
  claim result.is_empty()
    == (@pools.size == 1
      and @pools[0].tiers.size <= 1
      and not @order_advantage.is_left_out()
      and @ties is :estimated(_) | :no_ties | :halves_as_asked
      and @is_untroubled(0, 0))

  // A table that comes with no warning has no strength that's barely known.
  claim if result.is_empty() {
    every pool in @pools {
      every tier in pool.tiers {
        every standing in tier.standings {
          if standing.strength is some(strength) { not (strength.standard_error > 10.0) }
        }
      }
    }
  }

  var concerns = List<Concern>()
  if @pools.is_empty() { concerns.push(:no_items) }
  if @pools.size > 1 { concerns.push(:unlinked_pools(@pools.size)) }
  for index, pool in @pools {
    invariant concerns.is_empty()
      == (@pools.size == 1 and (index == 0 or @pools[0].tiers.size <= 1))

    if pool.tiers.size > 1 { concerns.push(:separate_tiers(index)) }
  }

  if @order_advantage is :confounded { concerns.push(:order_confounded) }
  if @order_advantage is :unbounded { concerns.push(:order_unbounded) }
  if @ties is :counted_as_halves { concerns.push(:ties_counted_as_halves) }
  concerns + @tier_concerns()
}

// A concern for each tier that has a barely known strength, and then for each that has a poor fit.
fn Ranking.tier_concerns(self) -> List<Concern> {
  claim result.is_empty() == every pool_at, pool in @pools {
    every tier_at in 0..pool.tiers.size { @is_untroubled(pool_at, tier_at) }
  }

  var barely_known = List<Concern>(), poor_fits = List<Concern>()
  for pool_at, pool in @pools {
    invariant (barely_known.is_empty() and poor_fits.is_empty()) == every done in 0..pool_at {
      every tier_at in 0..@pools[done].tiers.size { @is_untroubled(done, tier_at) }
    }

    spec had_none = barely_known.is_empty() and poor_fits.is_empty()
    for tier_at, tier in pool.tiers {
      invariant (barely_known.is_empty() and poor_fits.is_empty())
        == (had_none and every done in 0..tier_at { @is_untroubled(pool_at, done) })

      if tier.least_known_row() is some(row) {
        barely_known.push(:barely_known(pool_at, tier_at, row))
      }

      if @worst_fitting_rows(pool_at, tier_at) is some((row, other_row)) {
        poor_fits.push(:poor_fit(pool_at, tier_at, row, other_row))
      }
    }
  }

  barely_known + poor_fits
}

// The row with the largest standard error, if that's over `max_error`.
fn Tier.least_known_row<Item: Owned>(self) -> Int? {
  claim (result is not none) == @standings.any(s => s.has_error_over(max_error))
  claim if result is some(row) {
    @standings.get(row)?.strength is some(strength)
      and strength.standard_error > max_error
      and not @standings.any(s => s.has_error_over(strength.standard_error))
  }

  var worst: Int? = none, largest = max_error
  for row, standing in @standings {
    invariant if worst is some(at) {
      largest > max_error and @standings.get(at)?.strength?.standard_error == largest
    } else {
      largest == max_error
    }

    strength = standing.strength else continue
    if strength.standard_error > largest { (worst, largest) = (row, strength.standard_error) }
  }

  worst
}

// The rows of the tier's worst pair, in order, if that pair fits badly.
fn Ranking.worst_fitting_rows(self, pool_at: Int, tier_at: Int) -> (Int, Int)? {
  if @misfits.is_empty() { return none }  // This is usual, and saves a lookup for each tier.
  misfit = try @misfits.get(@links.pools[pool_at][tier_at])
  standings = @pools[pool_at].tiers[tier_at].standings
  (one, other) = (@row_in(standings, misfit.one), @row_in(standings, misfit.other))
  (min(one, other), max(one, other))
}

fn Ranking.row_in(self, standings: [Standing<Item>], number: Size) -> Int {
  standings.find_where(s => s.item == @items.key_at(number)) else panic("it's in that tier")
}
