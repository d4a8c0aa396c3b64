// How the other items compare with one that's named as the control.

part of bradleyterry

// One item against the control. Its tally is over all its results, whoever they were against.
pub data Contrast<Item: Owned> { item: Item, tally: Tally, lead: Lead, verdict: Verdict }

// An item's lead over the control on equal terms, or why that isn't a number.
pub type Lead =
  // The two are in one tier. It's negative if the control is stronger.
  | estimated(Estimate)
  // A chain of wins leads from the item to the control, and none leads back, so the results put no
  // limit on its lead. That's as true of one lucky win as of a hundred.
  | above
  | below
  // They're linked, but no chain of wins leads either way.
  | undecided
  // No chain of comparisons links them.
  | unlinked

// An item is better or worse only if its lead is a number that's more than two standard errors from
// 0. If the order advantage was left out, it must also pass the order check: chains of wins and
// ties have to bear it out, both without going first and without going second. Any other number is
// `unclear`, which doesn't mean equal. A lead that isn't a number is `unmeasured`.
pub type Verdict = better | worse | unclear | unmeasured

// Compares every other item with `control`, or returns none if that isn't in the ranking.
//
// The control's pool comes first, as the ranking lists it, which is strongest first wherever the
// results say who is stronger. The unlinked items follow, and aren't ranked by that.
pub fn Ranking.against(self, control: Item) -> List<Contrast<Item>>? {
  claim (result is not none) == is_named(control, @input)
  claim if result is some(rows) {
    every item: Item {
      rows.any(row => row.item == item) == (item != control and is_named(item, @input))
    }
  }

  claim if result is some(rows) {
    every row in rows { is_exact(row.tally, row.item, @input) }
  }

  claim if result is some(rows) {
    every row in rows { row.lead.follows_chains(@input, row.item, control) }
  }

  claim if result is some(rows) {
    every row in rows {
      if row.lead is :estimated(lead) { identical(@lead(row.item, control), some(lead)) }
    }
  }

  claim if result is some(rows) {
    every row in rows { @has_due_verdict(row, control) }
  }

  viewpoint = @viewpoint(try @items.position(control))
  var contrasts =
    items_in(@pools).filter(item => item != control).map(item => @contrast(item, viewpoint))
  contrasts.sort_by(contrast => contrast.lead is :unlinked)
  contrasts
}

// All the items, in the order of the pools, their tiers and their standings.
fn items_in<Item: Key + Copy + Owned>(pools: [Pool<Item>]) -> List<Item> {
  claim every item: Item {
    result.has(item) == any place: Place { place.holds(pools, item) }
  } by {
    has_place(pools, item)
  }

  pools.flat_map(pool => pool.tiers.flat_map(tier => tier.standings.map(s => s.item)))
}

fn Ranking.contrast(self, item: Item, viewpoint: Viewpoint) -> Contrast<Item> {
  proved require @has_viewpoint(viewpoint)

  spec control = @items.key_at(viewpoint.control)

  claim result.item == item, result.lead.follows_chains(@input, item, control)
  claim @has_due_verdict(result, control)

  number = @items.position(item) else panic("it was tallied")
  lead = @lead_over(viewpoint, number)
  verdict = viewpoint.verdict(number, lead)
  Contrast { item, tally: @items.value_at(number), lead, verdict }
}

// The control's number, and the tiers above and below its own. Finding those once keeps a long
// chain of tiers from being searched again for each item. `passing` is none unless the order
// advantage was left out.
type Viewpoint { control: Int, above: Set<Int>, below: Set<Int>, passing: Passing? }

fn Ranking.viewpoint(self, control: Int) -> Viewpoint {
  claim result.control == control, @has_viewpoint(result)

  tier = @links.tier_of[control]
  Viewpoint {
    control,
    above: @links.tiers_above(tier),
    below: @links.tiers_below(tier),
    passing: @order_check.map(check => check.passing_against(control)),
  }
}

fn Viewpoint.verdict(self, number: Int, lead: Lead) -> Verdict {
  :estimated(Estimate { value, standard_error }) = lead else return :unmeasured
  margin = 2.0 * standard_error
  if value > margin and @passes_order_check(number, @control) { return :better }
  if value < -margin and @passes_order_check(@control, number) { return :worse }
  :unclear
}

// One of the two is the control.
fn Viewpoint.passes_order_check(self, stronger: Int, weaker: Int) -> Bool {
  passing = @passing else return true
  if weaker == @control { passing.as_stronger.has(stronger) } else { passing.as_weaker.has(weaker) }
}

fn Ranking.lead_over(self, viewpoint: Viewpoint, number: Int) -> Lead {
  (tier, control_tier) = (@links.tier_of[number], @links.tier_of[viewpoint.control])
  if tier == control_tier { return :estimated(@lead_in_tier(number, viewpoint.control)) }
  if viewpoint.above.has(tier) { return :above }
  if viewpoint.below.has(tier) { return :below }
  if @links.pool_of[tier] == @links.pool_of[control_tier] { :undecided } else { :unlinked }
}
