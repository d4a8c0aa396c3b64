// Fits Bradley-Terry strengths to wins, losses and ties among items of any type.

pub module

part comparisons, numbering, ranking, predictions, contrasts, surprises, concerns, suggestions
part rules, promises, ranking_lemmas, contrast_lemmas, suggestion_lemmas

import random
import ./fitting/chains { both_ways, connects, leads_to }
import ./fitting/fitted { Fitted }
import ./fitting/groups
import ./fitting/links { Links }
import ./fitting/matchups { Matchup, Merger, Steps }
import ./fitting/misfits { Misfit }
import ./fitting/model { ByOutcome, Pairing, Parameters }
import ./fitting/newton { Solution }
import ./fitting/order_check { OrderCheck, Passing }
import ./fitting/support { OrderSupport, TieSupport }
import ./planning/filling
import ./planning/history { History }
import ./planning/joining
import ./planning/linking
import ./planning/rounds { Request, Round }

// The graph library takes 2^30 nodes or edges, and a comparison can add two of each.
pub const max_comparisons = 1 << 29

// A tier of this size takes about a minute and 1 GB. Time grows with the cube of the size, and
// memory with its square.
pub const default_max_tier_size = 10_000

// Ordinary results take about 10 steps to fit. This only keeps rounding from causing an endless
// loop.
const max_steps = 1000

pub type Problem =
  // The comparison at this index is the first with the same item on both sides, which is usually a
  // slip in the data.
  | compared_with_itself(Int)
  | too_many_comparisons
  // The largest tier has `size` items, and `fit` was given a `max_tier_size` of `limit`.
  | tier_too_large(size: Int, limit: Int)
  // Rounding kept the search for the strengths from settling.
  | did_not_converge

Problem is Shown {
  fn text(self) -> Text {
    match self {
      :compared_with_itself(index) =>
        "the comparison at index {index} has the same item on both sides"
      :too_many_comparisons => "there are more than {max_comparisons} comparisons"
      :tier_too_large(size, limit) =>
        "the largest tier has a size of {size}, and the limit is {limit}"
      :did_not_converge => "rounding kept the search for the strengths from settling"
    }
  }
}

// Ranks the items that the comparisons name, as far as the comparisons allow.
//
// With `ties_as_halves`, each tie counts as half a win for both sides, whatever the results. Ask
// for that if you compare one fit with another, since otherwise one result can change the scale of
// leads.
pub fn fit<Item: Key + Copy + Owned>(
  comparisons: [Comparison<Item>],
  max_tier_size: Size = default_max_tier_size,
  ties_as_halves: Bool = false,
) -> Ranking<Item> fails Problem {
  claim (fails :too_many_comparisons) == (comparisons.size > max_comparisons)
  claim (fails :compared_with_itself(_))
    == (comparisons.size <= max_comparisons and comparisons.any(c => c.first == c.second))
  claim if fails :compared_with_itself(at) {
    0 <= at < comparisons.size
      and comparisons[at].first == comparisons[at].second
      and comparisons[..at].all(c => c.first != c.second)
  }

  claim (fails :tier_too_large(_, _))
    == (comparisons.size <= max_comparisons
      and comparisons.all(c => c.first != c.second)
      and has_tier_over(comparisons, max_tier_size))
  claim if fails :tier_too_large(size, limit) {
    limit == max_tier_size
      and has_tier_over(comparisons, size - 1)
      and not has_tier_over(comparisons, size)
  }

  // No results can override the choice of halves, or be reported as that choice.
  claim if succeeds {
    match result.ties {
      :estimated(_) | :counted_as_halves => not ties_as_halves
      :halves_as_asked => ties_as_halves
      :no_ties => true
    }
  }

  // The claims on Ranking and its methods are about this input.
  claim if succeeds { result.input == comparisons }
  claim if succeeds {
    every pool in result.pools {
      every tier in pool.tiers { tier.standings.size <= max_tier_size }
    }
  }

  claim if succeeds {
    every pool in result.pools {
      every tier in pool.tiers {
        every standing in tier.standings { is_exact(standing.tally, standing.item, comparisons) }
      }
    }
  }

  if comparisons.size > max_comparisons { fail :too_many_comparisons }
  if comparisons.find_where(c => c.first == c.second) is some(at) { fail :compared_with_itself(at) }
  fit_with_step_limit(comparisons, max_tier_size, ties_as_halves, max_steps)
}

// The rest of `fit`. It's only a function of its own so that tests can lower the limit on the
// search's steps.
fn fit_with_step_limit<Item: Key + Copy + Owned>(
  comparisons: [Comparison<Item>],
  max_tier_size: Size,
  ties_as_halves: Bool,
  step_limit: Size,
) -> Ranking<Item> fails Problem {
  numbered = Numbered.new(comparisons)

  // Only the work up to here takes time and memory in proportion to the input.
  numbered.check_tier_sizes(max_tier_size)
  fitted = Fitted.new(numbered.matchups, numbered.links, ties_as_halves, step_limit)
    else fail :did_not_converge
  Ranking.new(numbered, fitted)
}
