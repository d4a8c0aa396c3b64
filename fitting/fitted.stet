// Fits the model to numbered results, with whichever shared terms they determine.

import ./links { Links }
import ./matchups { Matchup }
import ./misfits { Misfit }
import ./model { Sample, Term }
import ./newton { Solution }
import ./support { Cycles, OrderSupport, TieSupport }

pub data Fitted {
  order_support: OrderSupport,
  tie_support: TieSupport,
  solution: Solution,
  misfits: Map<Int, Misfit>,
}

// Returns none if the search hasn't settled after `max_steps`.
pub fn Fitted.new(
  matchups: [Matchup],
  links: Links,
  ties_as_halves: Bool,
  max_steps: Size,
) -> Fitted? {
  // A result between tiers becomes certain as they move apart, so it says nothing about strengths.
  inside_tiers = matchups.filter(m => links.tier_of[m.first] == links.tier_of[m.second])
  cycles = Cycles.new(links.tier_of.size, inside_tiers)
  order_support = cycles.order_support()
  tie_support = cycles.tie_support(fits_order: order_support is :determined, ties_as_halves)
  terms = determined_terms(order_support, tie_support)
  samples = inside_tiers.map(matchup => Sample.new(matchup, terms))
  solution = try newton.most_likely(samples, links, terms, max_steps)
  worst = misfits.worst_of_each_tier(samples, solution.parameters, links)
  Fitted { order_support, tie_support, solution, misfits: worst }
}

fn determined_terms(order_support: OrderSupport, tie_support: TieSupport) -> List<Term> {
  var terms = List<Term>()
  if order_support is :determined { terms.push(:order) }
  if tie_support is :determined { terms.push(:tie) }
  terms
}
