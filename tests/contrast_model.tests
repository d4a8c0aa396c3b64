// Checks the list against a control on drawn results, with every item as the control. The leads
// come from `lead`, which plain_model.tests checks.

import bradleyterry { Comparison, Lead, Outcome, Ranking, Verdict, fit, tallies, win }
import random
import ./helpers { Drawn, comparisons_of, has_chain, numbered_results, place_of }

fn plain_lead(
  ranking: Ranking<Int>,
  comparisons: [Comparison<Int>],
  item: Int,
  control: Int,
) -> Lead {
  if not has_chain(comparisons, item, control, ignores_outcomes: true) { return :unlinked }
  match (has_chain(comparisons, item, control), has_chain(comparisons, control, item)) {
    (true, true) => :estimated(ranking.lead(item, control) else panic("they're in one tier"))
    (true, false) => :above
    (false, true) => :below
    (false, false) => :undecided
  }
}

// Writes each step that a chain may take as a win.
fn leads_in_either_order(comparisons: [Comparison<Int>], stronger: Int, weaker: Int) -> Bool {
  (ordered, unordered) =
    (comparisons.filter(c => c.is_ordered), comparisons.filter(c => not c.is_ordered))
  from_first =
    ordered.filter(c => c.outcome != :second_won).map(c => win(c.first, c.second, c.count))
  from_second =
    ordered.filter(c => c.outcome != :first_won).map(c => win(c.second, c.first, c.count))
  has_chain(unordered + from_first, stronger, weaker)
    and has_chain(unordered + from_second, stronger, weaker)
}

fn plain_verdict(
  ranking: Ranking<Int>,
  comparisons: [Comparison<Int>],
  item: Int,
  control: Int,
) -> Verdict {
  estimate = ranking.lead(item, control) else return :unmeasured
  if estimate.value.abs() / estimate.standard_error <= 2.0 { return :unclear }
  (stronger, weaker) = if estimate.value > 0.0 { (item, control) } else { (control, item) }
  if ranking.order_advantage is :confounded | :unbounded
      and not leads_in_either_order(comparisons, stronger, weaker) {
    return :unclear
  }

  if estimate.value > 0.0 { :better } else { :worse }
}

fn verdict_of(ranking: Ranking<Int>, item: Int, control: Int) -> Verdict? {
  (try ranking.against(control)).first_where(row => row.item == item)?.verdict
}

fn expect_lists_match(comparisons: [Comparison<Int>], ties_as_halves: Bool) {
  ranking = fit(comparisons, ties_as_halves: ties_as_halves)
  counted = tallies(comparisons)
  listed = ranking.pools.flat_map(pool => pool.tiers.flat_map(tier => tier.standings))
  for control in 0..6 {
    expect (ranking.against(control) is not none) == counted.has(control)
    rows = ranking.against(control) else continue
    others = listed.map(standing => standing.item).filter(item => item != control)
    own_pool = place_of(ranking, control).pool
    expect rows.map(row => row.item)
      == others.filter(item => place_of(ranking, item).pool == own_pool)
        + others.filter(item => place_of(ranking, item).pool != own_pool)

    for at, row in rows {
      expect counted.get(row.item) == row.tally
      expect row.lead == plain_lead(ranking, comparisons, row.item, control)
      expect row.verdict == plain_verdict(ranking, comparisons, row.item, control)
      expect (row.verdict == :better) == (verdict_of(ranking, control, row.item) == :worse)

      // Nothing comes after an item that it's stronger than.
      for earlier in rows[..at] {
        lead = plain_lead(ranking, comparisons, row.item, earlier.item)
        expect lead is not :above
        if lead is :estimated(estimate) { expect estimate.value < 1e-8 }
      }
    }
  }
}

test "each list against a control is what a plain reading of the rules gives" (
  drawn: List<Drawn>,
  ties_as_halves: Bool,
) {
  expect_lists_match(comparisons_of(drawn), ties_as_halves)
}

test "a list against a control follows the rules for every kind of lead, and for huge errors" {
  text = each("0>5*0 1>2 2>3*30 3>2*9 1>4 3>0", "0<1 0>1*49 2=0!*12 1=2!*12 0=1!*176 3=0")
  expect_lists_match(numbered_results(text), each(false, true))
}

// Most drawn results determine an order advantage, so these are bent to leave it out more often.
test "a list against a control follows the rules when the order could explain the results" (
  drawn: List<Drawn>,
  ties_as_halves: Bool,
) {
  var comparisons = comparisons_of(drawn)
  match each<Outcome?>(:first_won, :second_won, none) {
    // One side wins every ordered result.
    some(outcome) => for edit c in comparisons {
      if c.is_ordered { c.outcome = outcome }
    }
    // Even items always go before odd ones, and other pairs have no order.
    none => for edit c in comparisons {
      if c.first % 2 == 1 { swap(edit c.first, edit c.second) }
      c.is_ordered = c.first % 2 != c.second % 2
    }
  }

  expect_lists_match(comparisons, ties_as_halves)
}

test "if the control always went second, no item is called better or worse" (
  drawn: List<Drawn>,
  ties_as_halves: Bool,
) {
  comparisons = comparisons_of(drawn.map(d => Drawn { ..d, second: 0, is_ordered: true }))
  ranking = fit(comparisons, ties_as_halves: ties_as_halves)
  expect ranking.order_advantage is not :estimated(_)
  rows = ranking.against(0) else return
  expect rows.all(row => row.verdict != :better and row.verdict != :worse)
}

test "about 1 in 20 of the items that equal the control are called better or worse" {
  var rng = random.new(1), verdicts = List<Verdict>()
  for _ in 0..200 {
    var comparisons = List<Comparison<Int>>()
    for item in 1..=20 {
      for _ in 0..250 {
        comparisons.push(if rng.chance(0.5) { win(item, 0) } else { win(0, item) })
      }
    }

    rows = fit(comparisons).against(0) else panic("it was compared")
    verdicts.extend(rows.map(row => row.verdict))
  }

  // It takes 141 wins or losses in 250, so 199 of the 4,000 are expected, give or take 14.
  expect 157 <= verdicts.count(verdict => verdict != :unclear) <= 241
}
