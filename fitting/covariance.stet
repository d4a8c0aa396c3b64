// The covariance of the estimates, which is the inverse of the information matrix at the peak.

import math
import ./exact_solver { ExactSolver }
import ./laplacian { Inverse }
import ./links { Links }
import ./model { Parameters }

// It has an inverse for each of the solver's blocks, and the solver's rows and directions.
pub type Covariance { inverses: List<Inverse>, row_of: List<Int>, directions: List<Parameters> }

pub fn Covariance.new(solver: ExactSolver, links: Links) -> Covariance {
  var directions = copy solver.directions
  for edit direction in directions { direction.center(links) }
  inverses = solver.blocks.map(block => block.factor.invert())
  Covariance { inverses, row_of: solver.row_of, directions }
}

// What the doubt about the shared terms adds to the variance of a sum or difference of parameters.
// For a shared term, that's all of its variance.
pub fn Covariance.shared_variance(self, quantity: fn(Parameters) -> F64) -> F64 {
  math.sum_of(@directions, direction => quantity(direction).powi(2))
}

// The variance of the difference between the strengths of two items in one tier.
pub fn Covariance.variance_between(self, links: Links, a: Size, b: Size) -> F64 {
  require links.tier_of[a] == links.tier_of[b]

  @inverses[links.tier_of[a]].variance_between(@row_of[a], @row_of[b])
    + @shared_variance(p => p.strengths[a] - p.strengths[b])
}

// For each item, the variance of its strength less the mean strength of its tier.
pub fn Covariance.centered_variances(self, links: Links) -> List<F64> {
  var variances = List.filled(@row_of.size, 0.0)
  for tier, items in links.tiers {
    by_row = @inverses[tier].centered_variances()
    for item in items {
      variances[item] = by_row[@row_of[item]] + @shared_variance(p => p.strengths[item])
    }
  }

  variances
}
