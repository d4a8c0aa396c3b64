// The information matrix, which is the curvature of the log-likelihood. Solving it gives a Newton
// step, and its inverse is the covariance of the estimates.

import math
import ./model { Pairing, Parameters, Sample }

// The usual floor for the weights. Without one, rounding alone could move an item that the results
// barely hold. The covariance always has this floor, so a standard error stops growing at about a
// million, where it only says that nothing is known.
pub const least_weight = 1e-13

// What one sample says about the log-odds between each pair of its outcomes.
pub type Weight {
  pub readonly pairing: Pairing,
  first_second: F64,
  first_tie: F64,
  second_tie: F64,
}

pub fn Weight.of_lead(self) -> F64 { @first_second + (@first_tie + @second_tie) / 4.0 }

// How a direction changes those three log-odds.
fn Weight.changes(self, direction: Parameters) -> (F64, F64, F64) {
  lead = direction.lead(@pairing)
  (lead, lead / 2.0 - direction.tie, -lead / 2.0 - direction.tie)
}

// What this sample adds to the square of a direction's length, leaving out `slack` of each change.
fn Weight.square(self, direction: Parameters, slack: F64 = 0.0) -> F64 {
  (a, b, c) = @changes(direction)
  (x, y, z) = (beyond(a, slack), beyond(b, slack), beyond(c, slack))
  @first_second * x * x + @first_tie * y * y + @second_tie * z * z
}

fn beyond(change: F64, slack: F64) -> F64 { max(change.abs() - slack, 0.0) }

pub type Information { pub readonly item_count: Size, pub readonly weights: List<Weight> }

// This is the true matrix with two additions. `floor` is added to each weight, and `damping` makes
// each grow with the pull on it. At a damping of 1, a step changes a lead by little more than 10
// plus its own size.
pub fn Information.new(
  parameters: Parameters,
  samples: [Sample],
  damping: F64,
  floor: F64,
) -> Information {
  weights = samples.map(sample => {
    chance = parameters.chances(sample.pairing)
    (count, pulls) = (sample.counts.total(), sample.pulls(chance))
    stiffness = damping / (10.0 + parameters.lead(sample.pairing).abs())
    Weight {
      pairing: sample.pairing,
      first_second: count * chance.first * chance.second
        + padding(pulls.first_second, stiffness, floor),
      first_tie: count * chance.first * chance.tie + padding(pulls.first_tie, stiffness, floor),
      second_tie: count * chance.second * chance.tie + padding(pulls.second_tie, stiffness, floor),
    }
  })

  Information { item_count: parameters.strengths.size, weights }
}

fn padding(pull: F64, stiffness: F64, floor: F64) -> F64 { floor + stiffness * pull.abs() }

pub fn Information.times(self, direction: Parameters) -> Parameters {
  var product = Parameters.zeros(@item_count)
  for weight in @weights {
    (a, b, c) = weight.changes(direction)
    pull = weight.first_second * a + (weight.first_tie * b - weight.second_tie * c) / 2.0
    product.strengths[weight.pairing.first] += pull
    product.strengths[weight.pairing.second] -= pull
    if weight.pairing.is_ordered { product.order += pull }
    product.tie -= weight.first_tie * b + weight.second_tie * c
  }

  product
}

// A direction's length in standard errors. As a sum of squares, it can't be rounded below 0.
pub fn Information.length(self, direction: Parameters) -> F64 {
  math.sum_of(@weights, weight => weight.square(direction)).sqrt()
}

// The square of a step's length, without the part that's too fine for the parameters to hold. Far
// from a tier's mean, the nearest float can miss the peak by more than the search would allow.
pub fn Information.squared_move(self, parameters: Parameters, step: Parameters) -> F64 {
  math.sum_of(@weights, weight => weight.square(step, slack: parameters.grain(weight.pairing)))
}

pub fn Information.diagonal(self) -> Parameters {
  var diagonal = Parameters.zeros(@item_count)
  for weight in @weights {
    diagonal.strengths[weight.pairing.first] += weight.of_lead()
    diagonal.strengths[weight.pairing.second] += weight.of_lead()
    if weight.pairing.is_ordered { diagonal.order += weight.of_lead() }
    diagonal.tie += weight.first_tie + weight.second_tie
  }

  diagonal
}
