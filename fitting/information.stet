// The information matrix, which is the curvature of the log-likelihood. Solving it gives a Newton
// step, and its inverse is the covariance of the estimates. It has a Laplacian for each tier.

import ./laplacian { Factor, Inverse, Laplacian }
import ./links { Links }
import ./model { Parameters, Sample }

// What one sample adds to the matrix.
type Weight { first: Size, second: Size, lead: F64 }

pub type Information { item_count: Size, weights: List<Weight> }

// `least_weight` is added for each sample, so that none is 0, however lopsided its chances are.
pub fn Information.new(
  parameters: Parameters,
  samples: [Sample],
  least_weight: F64,
) -> Information {
  weights = samples.map(sample => {
    chance = model.chances(parameters.lead(sample))
    count = sample.first_wins + sample.second_wins
    Weight {
      first: sample.first,
      second: sample.second,
      lead: count * chance.first * chance.second + least_weight,
    }
  })

  Information { item_count: parameters.strengths.size, weights }
}

// A tier's items, in the order of the rows of its factor.
type Block { items: List<Int>, factor: Factor }

// The matrix in factored form. `row_of` has each item's row in its block.
pub type Solver { blocks: List<Block>, row_of: List<Int> }

pub fn Information.factor(self, links: Links) -> Solver {
  var totals = List.filled(@item_count, 0.0)
  for weight in @weights {
    totals[weight.first] += weight.lead
    totals[weight.second] += weight.lead
  }

  // The best known item goes last, where it's held still. Measuring all the others from one that's
  // barely known would lose their differences in rounding.
  tiers = links.tiers.map(items => items.sorted_by(item => totals[item]))
  var row_of = List.filled(@item_count, 0)
  for items in tiers {
    for row, item in items { row_of[item] = row }
  }

  var matrices = tiers.map(items => Laplacian.new(items.size))
  for weight in @weights {
    matrices[links.tier_of[weight.first]].link(
      row_of[weight.first],
      row_of[weight.second],
      weight.lead,
    )
  }

  var blocks = List<Block>()
  for tier, matrix in take matrices {
    blocks.push(Block { items: tiers[tier], factor: matrix.factor() })
  }

  Solver { blocks, row_of }
}

// Returns a direction that the matrix takes to `target`.
pub fn Solver.solve(self, target: Parameters) -> Parameters {
  var solution = Parameters.zeros(@row_of.size)
  for block in @blocks {
    solved = block.factor.solve(block.items.map(item => target.strengths[item]))
    for row, item in block.items { solution.strengths[item] = solved[row] }
  }

  solution
}

pub type Covariance { inverses: List<Inverse>, row_of: List<Int> }

pub fn Solver.covariance(self) -> Covariance {
  Covariance { inverses: @blocks.map(block => block.factor.invert()), row_of: @row_of }
}

// For each item, the variance of its strength less the mean strength of its tier.
pub fn Covariance.centered_variances(self, links: Links) -> List<F64> {
  var variances = List.filled(@row_of.size, 0.0)
  for tier, items in links.tiers {
    by_row = @inverses[tier].centered_variances()
    for item in items { variances[item] = by_row[@row_of[item]] }
  }

  variances
}
