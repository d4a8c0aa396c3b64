// Fits Bradley-Terry strengths to wins, losses and ties among items of any type.

pub module

part comparisons, ranking, predictions, contrasts, surprises, concerns, suggestions
part rules, promises, ranking_lemmas, contrast_lemmas

import random
import ./fitting/chains { both_ways, connects, leads_to }
import ./fitting/groups
import ./fitting/links { Links }
import ./fitting/matchups { Matchup, Merger, Steps }
import ./fitting/misfits { Misfit }
import ./fitting/model { ByOutcome, Pairing, Parameters, Sample, Term }
import ./fitting/newton { Solution }
import ./fitting/order_check { OrderCheck, Passing }
import ./fitting/support { Cycles, OrderSupport, TieSupport }
import ./planning/filling
import ./planning/history { History }
import ./planning/joining
import ./planning/linking
import ./planning/rounds { Request, Round }

// The graph library takes 2^30 nodes or edges, and a comparison can add two of each.
pub const max_comparisons = 1 << 29

// A tier of this size takes about a minute and 1 GB. Time grows with the cube of the size, and
// memory with its square.
pub const default_max_tier_size = 10_000

// Ordinary results take about 10 steps to fit. This only keeps rounding from causing an endless
// loop.
const max_steps = 1000

pub type Problem =
  // The comparison at this index is the first with the same item on both sides, which is usually a
  // slip in the data.
  | compared_with_itself(Int)
  | too_many_comparisons
  // The largest tier has `size` items, and `fit` was given a `max_tier_size` of `limit`.
  | tier_too_large(size: Int, limit: Int)
  // Rounding kept the search for the strengths from settling.
  | did_not_converge

Problem is Shown {
  fn text(self) -> Text {
    match self {
      :compared_with_itself(index) =>
        "the comparison at index {index} has the same item on both sides"
      :too_many_comparisons => "there are more than {max_comparisons} comparisons"
      :tier_too_large(size, limit) =>
        "the largest tier has a size of {size}, and the limit is {limit}"
      :did_not_converge => "rounding kept the search for the strengths from settling"
    }
  }
}

// Ranks the items that the comparisons name, as far as the comparisons allow.
//
// With `ties_as_halves`, each tie counts as half a win for both sides, whatever the results. Ask
// for that if you compare one fit with another, since otherwise one result can change the scale of
// leads.
pub fn fit<Item: Key + Copy + Owned>(
  comparisons: [Comparison<Item>],
  max_tier_size: Size = default_max_tier_size,
  ties_as_halves: Bool = false,
) -> Ranking<Item> fails Problem {
  claim if comparisons.any(c => c.first == c.second) { fails }
  claim (fails :too_many_comparisons) == (comparisons.size > max_comparisons)
  claim (fails :compared_with_itself(_))
    == (comparisons.size <= max_comparisons and comparisons.any(c => c.first == c.second))
  claim if fails :compared_with_itself(at) {
    0 <= at < comparisons.size
      and comparisons[at].first == comparisons[at].second
      and comparisons[..at].all(c => c.first != c.second)
  }

  claim (fails :tier_too_large(_, _))
    == (comparisons.size <= max_comparisons
      and comparisons.all(c => c.first != c.second)
      and has_tier_over(comparisons, max_tier_size))
  claim if fails :tier_too_large(size, limit) {
    limit == max_tier_size
      and has_tier_over(comparisons, size - 1)
      and not has_tier_over(comparisons, size)
  }

  // No results can override the choice of halves, or be reported as that choice.
  claim if succeeds {
    match result.ties {
      :estimated(_) | :counted_as_halves => not ties_as_halves
      :halves_as_asked => ties_as_halves
      :no_ties => true
    }
  }

  // The claims on Ranking and its methods are about this input.
  claim if succeeds { result.input == comparisons }
  claim if succeeds {
    every pool in result.pools {
      every tier in pool.tiers { tier.standings.size <= max_tier_size }
    }
  }

  claim if succeeds {
    every pool in result.pools {
      every tier in pool.tiers {
        every standing in tier.standings { is_exact(standing.tally, standing.item, comparisons) }
      }
    }
  }

  if comparisons.size > max_comparisons { fail :too_many_comparisons }
  if comparisons.find_where(c => c.first == c.second) is some(at) { fail :compared_with_itself(at) }
  fit_within(comparisons, max_steps, max_tier_size, ties_as_halves)
}

fn fit_within<Item: Key + Copy + Owned>(
  comparisons: [Comparison<Item>],
  step_limit: Size,
  max_tier_size: Size = default_max_tier_size,
  ties_as_halves: Bool = false,
) -> Ranking<Item> fails Problem {
  items = tallies(comparisons)
  numbered = numbered_by(items, comparisons)
  matchups = merged(numbered)
  links = Links.new(items.size, matchups)
  largest_tier = links.largest_tier_size()
  proof {
    numbers_keep_chains(items, comparisons, numbered, links.arrows, :all)
    tier_sizes_follow_chains(items, links, comparisons, max_tier_size)
    tier_sizes_follow_chains(items, links, comparisons, largest_tier - 1)
    tier_sizes_follow_chains(items, links, comparisons, largest_tier)
  }

  // Only the work up to here takes time and memory in proportion to the input.
  if largest_tier > max_tier_size { fail :tier_too_large(largest_tier, max_tier_size) }

  // A result between tiers becomes certain as they move apart, so it says nothing about strengths.
  inside_tiers = matchups.filter(m => links.tier_of[m.first] == links.tier_of[m.second])
  cycles = Cycles.new(items.size, inside_tiers)
  order_support = cycles.order_support()
  tie_support = cycles.tie_support(fits_order: order_support is :determined, ties_as_halves)
  var terms = List<Term>()
  if order_support is :determined { terms.push(:order) }
  if tie_support is :determined { terms.push(:tie) }

  samples = inside_tiers.map(matchup => Sample.new(matchup, terms))
  solution = newton.most_likely(samples, links, terms, step_limit) else fail :did_not_converge
  pools = arrange(items, links, solution)
  proof {
    each_item_is_listed(pools, items, links, comparisons)
    places_follow_chains(pools, items, links, comparisons)
    tallies_stay_exact(pools, items, links, comparisons)
  }

  order_check = if order_support.is_left_out() {
    check = OrderCheck.new(items.size, matchups)
    proof check_follows_input(check, items, comparisons, numbered)
    some(check)
  } else {
    none
  }

  Ranking {
    pools,
    order_advantage: order_advantage_of(solution, order_support),
    ties: ties_of(solution, tie_support),
    items,
    comparisons: numbered,
    links,
    solution,
    order_check,
    misfits: misfits.worst_of_each_tier(samples, solution.parameters, links),
    input: proof_only(comparisons),
  }
}

fn numbered_by<Item: Key + Copy + Owned>(
  items: Map<Item, Tally>,
  comparisons: [Comparison<Item>],
) -> List<Comparison<Int>> {
  claim is_numbering(result, items, comparisons)

  comparisons.map(c => c.renamed(item => items.position(item) else panic("it was tallied")))
}

fn merged(comparisons: [Comparison<Int>]) -> List<Matchup> {
  claim every a: Int {
    every b: Int {
      every steps: Steps {
        result.any(m => m.has_arrow(a, b, steps)) == has_step(comparisons, a, b, steps)
      }
    }
  }

  var merger = Merger.new()
  for at, comparison in comparisons {
    invariant every a: Int {
      every b: Int {
        every steps: Steps {
          merger.has_arrow(a, b, steps) == has_step(comparisons[..at], a, b, steps)
        }
      }
    }

    merger.add(as_matchup(comparison))
  }

  merger.matchups()
}

fn as_matchup(comparison: Comparison<Int>) -> Matchup {
  Comparison { first, second, is_ordered, .. } = comparison
  var matchup = Matchup { first, second, is_ordered }
  match comparison.outcome {
    :first_won => matchup.first_wins = comparison.count
    :second_won => matchup.second_wins = comparison.count
    :tie => matchup.ties = comparison.count
  }

  matchup
}
