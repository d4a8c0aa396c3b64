// The Bradley-Terry model, with Davidson's ties. If the first item leads by x, then its win, its
// loss and a tie have chances in the ratio e^(x/2) : e^(-x/2) : e^tie. A lead is the difference
// between the strengths, plus the order advantage if the first item came first.

import math
import ./links { Links }
import ./matchups { Matchup }

// A point in the model's parameters, or a direction among them.
pub data Parameters { strengths: List<F64>, order: F64 = 0.0, tie: F64 = 0.0 }

// A parameter that all the tiers share. It's only fitted if the results determine it.
pub type Term = order | tie

pub fn Parameters.zeros(item_count: Size) -> Parameters {
  Parameters { strengths: List.filled(item_count, 0.0) }
}

// The direction in which only this term changes.
pub fn Parameters.along(term: Term, item_count: Size) -> Parameters {
  match term {
    :order => Parameters { ..Parameters.zeros(item_count), order: 1.0 }
    :tie => Parameters { ..Parameters.zeros(item_count), tie: 1.0 }
  }
}

pub fn Parameters.dot(self, other: Parameters) -> F64 {
  math.dot(@strengths, other.strengths) + @order * other.order + @tie * other.tie
}

pub fn Parameters.add_scaled(edit self, other: Parameters, scale: F64) {
  for item, strength in other.strengths { @strengths[item] += scale * strength }
  @order += scale * other.order
  @tie += scale * other.tie
}

// Gives each tier's strengths a mean of 0, which changes no lead.
pub fn Parameters.center(edit self, links: Links) {
  for items in links.tiers {
    mean = math.sum_of(items, item => @strengths[item]) / F64(items.size)
    for item in items { @strengths[item] -= mean }
  }
}

// Who met, and whether the first came first.
pub data Pairing { first: Size, second: Size, is_ordered: Bool }

// A matchup inside a tier, in the form that the arithmetic needs.
pub data Sample { pairing: Pairing, counts: ByOutcome }

// A number for each outcome, such as its count or its chance.
pub data ByOutcome { first: F64, second: F64, tie: F64 }

pub fn ByOutcome.total(self) -> F64 { @first + @second + @tie }

// Unless the tie term is fitted, each tie counts as half a win for both sides.
pub fn Sample.new(matchup: Matchup, terms: [Term]) -> Sample {
  (tie, halves) = if terms.has(:tie) {
    (F64(matchup.ties), 0.0)
  } else {
    (0.0, F64(matchup.ties) / 2.0)
  }

  Sample {
    pairing: Pairing {
      first: matchup.first,
      second: matchup.second,
      is_ordered: matchup.is_ordered,
    },
    counts: ByOutcome {
      first: F64(matchup.first_wins) + halves,
      second: F64(matchup.second_wins) + halves,
      tie,
    },
  }
}

// A number for the log-odds between each pair of outcomes.
pub data ByOdds { first_second: F64, first_tie: F64, second_tie: F64 }

// How hard the results pull each of the log-odds upward from what these chances make it.
pub fn Sample.pulls(self, chance: ByOutcome) -> ByOdds {
  ByOdds {
    first_second: @counts.first * chance.second - @counts.second * chance.first,
    first_tie: @counts.first * chance.tie - @counts.tie * chance.first,
    second_tie: @counts.second * chance.tie - @counts.tie * chance.second,
  }
}

// The best fit in which all the items are equal. With no ties, its tie term is minus infinity.
pub fn Parameters.all_equal(item_count: Size, samples: [Sample]) -> Parameters {
  ties = math.sum_of(samples, sample => sample.counts.tie)
  wins = math.sum_of(samples, sample => sample.counts.first + sample.counts.second)
  tie = if ties > 0.0 { (2.0 * ties / wins).ln() } else { -F64.infinity() }
  Parameters { ..Parameters.zeros(item_count), tie }
}

pub fn Parameters.lead(self, pairing: Pairing) -> F64 {
  @strengths[pairing.first]
    - @strengths[pairing.second]
    + if pairing.is_ordered { @order } else { 0.0 }
}

// How far rounding can keep a lead from any given value.
pub fn Parameters.grain(self, pairing: Pairing) -> F64 {
  size = @strengths[pairing.first].abs() + @strengths[pairing.second].abs() + @order.abs()
  2.0 * F64.epsilon() * size
}

// The logarithms of the ratio, shifted so that the largest is 0 and no power of e can overflow.
fn Parameters.exponents(self, pairing: Pairing) -> ByOutcome {
  half_lead = @lead(pairing) / 2.0
  largest = max(half_lead.abs(), @tie)
  ByOutcome { first: half_lead - largest, second: -half_lead - largest, tie: @tie - largest }
}

fn ByOutcome.exp(self) -> ByOutcome {
  ByOutcome { first: @first.exp(), second: @second.exp(), tie: @tie.exp() }
}

pub fn Parameters.chances(self, pairing: Pairing) -> ByOutcome {
  ratio = @exponents(pairing).exp()
  total = ratio.total()
  ByOutcome { first: ratio.first / total, second: ratio.second / total, tie: ratio.tie / total }
}

// The logarithms of the chances, which still differ when the chances themselves round to 0.
pub fn Parameters.log_chances(self, pairing: Pairing) -> ByOutcome {
  power = @exponents(pairing)
  total = power.exp().total().ln()
  ByOutcome { first: power.first - total, second: power.second - total, tie: power.tie - total }
}

// The gradient of the log-likelihood. For each item, that's its score less its expected score, with
// a tie worth half a win.
pub fn Parameters.gradient(self, samples: [Sample]) -> Parameters {
  var sums = List.filled(@strengths.size, CarefulSum {}), order = CarefulSum {}, tie = CarefulSum {}
  for sample in samples {
    pairing = sample.pairing
    for outcome in sample.unlikely_outcomes(@chances(pairing)) {
      // The exact count is added apart from the expected one, so that rounding can't push the fit
      // in a direction that only a weak result resists.
      for amount in [outcome.count, -sample.counts.total() * outcome.chance] {
        sums[pairing.first].add(outcome.per_lead * amount)
        sums[pairing.second].add(-outcome.per_lead * amount)
        if pairing.is_ordered { order.add(outcome.per_lead * amount) }
        tie.add(outcome.per_tie * amount)
      }
    }
  }

  Parameters { strengths: sums.map(sum => sum.total()), order: order.total(), tie: tie.total() }
}

// One outcome of a sample, and how fast its log-odds grow with the lead and with the tie term.
type Slopes { count: F64, chance: F64, per_lead: F64, per_tie: F64 }

fn Slopes.against(self, other: Slopes) -> Slopes {
  Slopes { ..self, per_lead: @per_lead - other.per_lead, per_tie: @per_tie - other.per_tie }
}

// The two outcomes other than the likeliest, with their odds against it. The likeliest is left out,
// since a chance that's near 1 has lost the digits that matter.
fn Sample.unlikely_outcomes(self, chance: ByOutcome) -> [Slopes; 2] {
  first = Slopes { count: @counts.first, chance: chance.first, per_lead: 0.5, per_tie: 0.0 }
  second = Slopes { count: @counts.second, chance: chance.second, per_lead: -0.5, per_tie: 0.0 }
  tie = Slopes { count: @counts.tie, chance: chance.tie, per_lead: 0.0, per_tie: 1.0 }
  if chance.tie > max(chance.first, chance.second) {
    [first.against(tie), second.against(tie)]
  } else if chance.first > chance.second {
    [second.against(first), tie.against(first)]
  } else {
    [first.against(second), tie.against(second)]
  }
}

// A sum that keeps its rounding error. Near the best fit, an item's terms cancel, and they may be
// in the billions. `math.ExactSum` is too large to keep one for each item.
type CarefulSum { value: F64 = 0.0, error: F64 = 0.0 }

fn CarefulSum.total(self) -> F64 { @value + @error }

fn CarefulSum.add(edit self, term: F64) {
  sum = @value + term
  added = sum - @value
  @error += (@value - (sum - added)) + (term - added)
  @value = sum
}
