// The information matrix, which is the curvature of the log-likelihood. Solving it gives a Newton
// step, and its inverse is the covariance of the estimates.
//
// The strengths' part of it is a Laplacian for each tier. Each shared term adds a row and a column,
// and so adds one product of a direction with itself to the inverse.

import math
import ./laplacian { Factor, Inverse, Laplacian }
import ./links { Links }
import ./model { Pairing, Parameters, Sample, Term }

// What one sample adds to the matrix: about its lead, about the tie term, and about the two
// together.
type Weight { pairing: Pairing, lead: F64, tie: F64, mixed: F64 }

pub type Information { item_count: Size, weights: List<Weight> }

// `least_weight` is added for each sample, so that none is 0, however lopsided its chances are.
pub fn Information.new(
  parameters: Parameters,
  samples: [Sample],
  least_weight: F64,
) -> Information {
  weights = samples.map(sample => {
    chance = parameters.chances(sample.pairing)
    count = sample.counts.total()
    tie = count * chance.tie * (chance.first + chance.second)
    Weight {
      pairing: sample.pairing,
      lead: count * chance.first * chance.second + tie / 4.0 + least_weight,
      tie,
      mixed: count * chance.tie * (chance.second - chance.first) / 2.0,
    }
  })

  Information { item_count: parameters.strengths.size, weights }
}

fn Information.times(self, direction: Parameters) -> Parameters {
  var product = Parameters.zeros(@item_count)
  for weight in @weights {
    lead = direction.lead(weight.pairing)
    pull = weight.lead * lead + weight.mixed * direction.tie
    product.strengths[weight.pairing.first] += pull
    product.strengths[weight.pairing.second] -= pull
    if weight.pairing.is_ordered { product.order += pull }
    product.tie += weight.mixed * lead + weight.tie * direction.tie
  }

  product
}

// A tier's items, in the order of the rows of its factor.
type Block { items: List<Int>, factor: Factor }

// The matrix in factored form. `row_of` has each item's row in its block.
//
// Each of `directions` changes a shared term, while the strengths and the earlier terms make up for
// that as well as they can. It's one standard error long.
pub type Solver { blocks: List<Block>, row_of: List<Int>, directions: List<Parameters> = [] }

pub fn Information.factor(self, links: Links, terms: [Term]) -> Solver {
  var solver = @factor_tiers(links)
  for term in terms {
    var direction = Parameters.along(term, @item_count)
    direction.add_scaled(solver.solve(@times(direction)), -1.0)
    var scaled = Parameters.zeros(@item_count)
    scaled.add_scaled(direction, 1.0 / direction.dot(@times(direction)).sqrt())
    solver.directions.push(scaled)
  }

  solver
}

fn Information.factor_tiers(self, links: Links) -> Solver {
  var totals = List.filled(@item_count, 0.0)
  for weight in @weights {
    totals[weight.pairing.first] += weight.lead
    totals[weight.pairing.second] += weight.lead
  }

  // The best known item goes last, where it's held still. Measuring all the others from one that's
  // barely known would lose their differences in rounding.
  tiers = links.tiers.map(items => items.sorted_by(item => totals[item]))
  var row_of = List.filled(@item_count, 0)
  for items in tiers {
    for row, item in items { row_of[item] = row }
  }

  var matrices = tiers.map(items => Laplacian.new(items.size))
  for weight in @weights {
    Pairing { first, second, .. } = weight.pairing
    matrices[links.tier_of[first]].link(row_of[first], row_of[second], weight.lead)
  }

  var blocks = List<Block>()
  for tier, matrix in take matrices {
    blocks.push(Block { items: tiers[tier], factor: matrix.factor() })
  }

  Solver { blocks, row_of }
}

// Returns a direction that the matrix takes to `target`.
pub fn Solver.solve(self, target: Parameters) -> Parameters {
  var solution = Parameters.zeros(@row_of.size)
  for block in @blocks {
    solved = block.factor.solve(block.items.map(item => target.strengths[item]))
    for row, item in block.items { solution.strengths[item] = solved[row] }
  }

  for direction in @directions { solution.add_scaled(direction, direction.dot(target)) }
  solution
}

pub type Covariance { inverses: List<Inverse>, row_of: List<Int>, directions: List<Parameters> }

pub fn Solver.covariance(self, links: Links) -> Covariance {
  var directions = copy @directions
  for edit direction in directions { direction.center(links) }
  Covariance { inverses: @blocks.map(block => block.factor.invert()), row_of: @row_of, directions }
}

// What the doubt about the shared terms adds to the variance of a sum or difference of parameters.
// For a shared term, that's all of its variance.
pub fn Covariance.shared_variance(self, quantity: fn(Parameters) -> F64) -> F64 {
  math.sum_of(@directions, direction => quantity(direction).powi(2))
}

// The variance of the difference between the strengths of two items in one tier.
pub fn Covariance.variance_between(self, links: Links, a: Size, b: Size) -> F64 {
  require links.tier_of[a] == links.tier_of[b]

  @inverses[links.tier_of[a]].variance_between(@row_of[a], @row_of[b])
    + @shared_variance(p => p.strengths[a] - p.strengths[b])
}

// For each item, the variance of its strength less the mean strength of its tier.
pub fn Covariance.centered_variances(self, links: Links) -> List<F64> {
  var variances = List.filled(@row_of.size, 0.0)
  for tier, items in links.tiers {
    by_row = @inverses[tier].centered_variances()
    for item in items {
      variances[item] = by_row[@row_of[item]] + @shared_variance(p => p.strengths[item])
    }
  }

  variances
}
