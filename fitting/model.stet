// The Bradley-Terry model: an item whose strength leads by x beats the other with odds of e^x.
// The order advantage adds to the lead of an item that came first.

import math
import ./links { Links }
import ./matchups { Matchup }

// A point in the model's parameters, or a direction among them.
pub data Parameters { strengths: List<F64>, order: F64 = 0.0 }

// A parameter that all the tiers share. It's only fitted if the results determine it.
pub type Term = order

pub fn Parameters.zeros(item_count: Size) -> Parameters {
  Parameters { strengths: List.filled(item_count, 0.0) }
}

// The direction in which only this term changes.
pub fn Parameters.along(term: Term, item_count: Size) -> Parameters {
  match term {
    :order => Parameters { ..Parameters.zeros(item_count), order: 1.0 }
  }
}

pub fn Parameters.dot(self, other: Parameters) -> F64 {
  math.dot(@strengths, other.strengths) + @order * other.order
}

pub fn Parameters.add_scaled(edit self, other: Parameters, scale: F64) {
  for item, strength in other.strengths { @strengths[item] += scale * strength }
  @order += scale * other.order
}

// Gives each tier's strengths a mean of 0, which changes no lead.
pub fn Parameters.center(edit self, links: Links) {
  for items in links.tiers {
    mean = math.sum_of(items, item => @strengths[item]) / F64(items.size)
    for item in items { @strengths[item] -= mean }
  }
}

// Who met, and whether the first came first.
pub data Pairing { first: Size, second: Size, is_ordered: Bool }

// A matchup inside a tier, in the form that the arithmetic needs.
pub data Sample { pairing: Pairing, first_wins: F64, second_wins: F64 }

// Each tie counts as half a win for both sides.
pub fn Sample.new(matchup: Matchup) -> Sample {
  halves = F64(matchup.ties) / 2.0
  Sample {
    pairing: Pairing {
      first: matchup.first,
      second: matchup.second,
      is_ordered: matchup.is_ordered,
    },
    first_wins: F64(matchup.first_wins) + halves,
    second_wins: F64(matchup.second_wins) + halves,
  }
}

pub fn Parameters.lead(self, pairing: Pairing) -> F64 {
  @strengths[pairing.first]
    - @strengths[pairing.second]
    + if pairing.is_ordered { @order } else { 0.0 }
}

// A number for each outcome: its chance, or the logarithm of that.
pub data Spread { first: F64, second: F64 }

// No exponent here is positive, so that no lead is large enough to overflow.
pub fn chances(lead: F64) -> Spread {
  (first, second) = (min(lead, 0.0).exp(), min(-lead, 0.0).exp())
  total = first + second
  Spread { first: first / total, second: second / total }
}

pub fn log_chances(lead: F64) -> Spread {
  log_total = (-lead.abs()).exp().log1p()
  Spread { first: min(lead, 0.0) - log_total, second: min(-lead, 0.0) - log_total }
}

pub fn Parameters.log_likelihood(self, samples: [Sample]) -> F64 {
  math.sum_of(samples, sample => {
    logs = log_chances(@lead(sample.pairing))
    sample.first_wins * logs.first + sample.second_wins * logs.second
  })
}

// The gradient of the log-likelihood. For each item, that's its wins less its expected wins.
pub fn Parameters.gradient(self, samples: [Sample]) -> Parameters {
  var sums = List.filled(@strengths.size, CarefulSum {}), order = CarefulSum {}
  for sample in samples {
    chance = chances(@lead(sample.pairing))
    excess = sample.first_wins * chance.second - sample.second_wins * chance.first
    sums[sample.pairing.first].add(excess)
    sums[sample.pairing.second].add(-excess)
    if sample.pairing.is_ordered { order.add(excess) }
  }

  Parameters { strengths: sums.map(sum => sum.total()), order: order.total() }
}

// A sum that keeps its rounding error. Near the best fit, an item's terms cancel, and they may be
// in the billions. `math.ExactSum` is too large to keep one for each item.
type CarefulSum { value: F64 = 0.0, error: F64 = 0.0 }

fn CarefulSum.total(self) -> F64 { @value + @error }

fn CarefulSum.add(edit self, term: F64) {
  sum = @value + term
  added = sum - @value
  @error += (@value - (sum - added)) + (term - added)
  @value = sum
}
