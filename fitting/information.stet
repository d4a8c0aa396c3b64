// The information matrix, which is the curvature of the log-likelihood. Solving it gives a Newton
// step, and its inverse is the covariance of the estimates.
//
// The strengths' part of it is a Laplacian for each tier. Each shared term adds a row and a column,
// and so adds one product of a direction with itself to the inverse.

import math
import ./laplacian { Factor, Inverse, Laplacian }
import ./links { Links }
import ./model { Pairing, Parameters, Sample, Term }
import ./sketch { Edge, Sketch }

// The usual floor for the weights. Without one, rounding alone could move an item that the results
// barely hold. The covariance always has this floor, so a standard error stops growing at about a
// million, where it only says that nothing is known.
pub const least_weight = 1e-13

// Making a sketch takes about as long as this many passes of conjugate gradients.
const sketch_passes = 100

// What one sample says about the log-odds between each pair of its outcomes.
type Weight { pairing: Pairing, first_second: F64, first_tie: F64, second_tie: F64 }

fn Weight.of_lead(self) -> F64 { @first_second + (@first_tie + @second_tie) / 4.0 }

// How a direction changes those three log-odds.
fn Weight.changes(self, direction: Parameters) -> (F64, F64, F64) {
  lead = direction.lead(@pairing)
  (lead, lead / 2.0 - direction.tie, -lead / 2.0 - direction.tie)
}

// What this sample adds to the square of a direction's length, leaving out `slack` of each change.
fn Weight.square(self, direction: Parameters, slack: F64 = 0.0) -> F64 {
  (a, b, c) = @changes(direction)
  (x, y, z) = (beyond(a, slack), beyond(b, slack), beyond(c, slack))
  @first_second * x * x + @first_tie * y * y + @second_tie * z * z
}

fn beyond(change: F64, slack: F64) -> F64 { max(change.abs() - slack, 0.0) }

pub type Information { item_count: Size, weights: List<Weight> }

// This is the true matrix with two additions. `floor` is added to each weight, and `damping` makes
// each grow with the pull on it. At a damping of 1, a step changes a lead by little more than 10
// plus its own size.
pub fn Information.new(
  parameters: Parameters,
  samples: [Sample],
  damping: F64,
  floor: F64,
) -> Information {
  weights = samples.map(sample => {
    chance = parameters.chances(sample.pairing)
    (count, pulls) = (sample.counts.total(), sample.pulls(chance))
    stiffness = damping / (10.0 + parameters.lead(sample.pairing).abs())
    Weight {
      pairing: sample.pairing,
      first_second: count * chance.first * chance.second
        + padding(pulls.first_second, stiffness, floor),
      first_tie: count * chance.first * chance.tie + padding(pulls.first_tie, stiffness, floor),
      second_tie: count * chance.second * chance.tie + padding(pulls.second_tie, stiffness, floor),
    }
  })

  Information { item_count: parameters.strengths.size, weights }
}

fn padding(pull: F64, stiffness: F64, floor: F64) -> F64 { floor + stiffness * pull.abs() }

fn Information.times(self, direction: Parameters) -> Parameters {
  var product = Parameters.zeros(@item_count)
  for weight in @weights {
    (a, b, c) = weight.changes(direction)
    pull = weight.first_second * a + (weight.first_tie * b - weight.second_tie * c) / 2.0
    product.strengths[weight.pairing.first] += pull
    product.strengths[weight.pairing.second] -= pull
    if weight.pairing.is_ordered { product.order += pull }
    product.tie -= weight.first_tie * b + weight.second_tie * c
  }

  product
}

// A direction's length in standard errors. As a sum of squares, it can't be rounded below 0.
fn Information.length(self, direction: Parameters) -> F64 {
  math.sum_of(@weights, weight => weight.square(direction)).sqrt()
}

// The square of a step's length, without the part that's too fine for the parameters to hold. Far
// from a tier's mean, the nearest float can miss the peak by more than the search would allow.
pub fn Information.squared_move(self, parameters: Parameters, step: Parameters) -> F64 {
  math.sum_of(@weights, weight => weight.square(step, slack: parameters.grain(weight.pairing)))
}

fn Information.diagonal(self) -> Parameters {
  var diagonal = Parameters.zeros(@item_count)
  for weight in @weights {
    diagonal.strengths[weight.pairing.first] += weight.of_lead()
    diagonal.strengths[weight.pairing.second] += weight.of_lead()
    if weight.pairing.is_ordered { diagonal.order += weight.of_lead() }
    diagonal.tie += weight.first_tie + weight.second_tie
  }

  diagonal
}

// Solves the matrix roughly, by conjugate gradients, which is far quicker than factoring a large
// tier. It gives up once it has taken about as long as factoring would.
pub fn Information.solve_roughly(
  self,
  target: Parameters,
  links: Links,
  terms: [Term],
) -> Parameters? {
  factoring_work = math.sum_of(links.tiers, items => F64(items.size).powi(3))
  max_passes = (factoring_work / F64(200 * (@weights.size + @item_count))).to_int_clamped(0)
  if max_passes == 0 { return none }

  // The diagonal is a good enough guide if the items are all well linked to each other.
  diagonal = @diagonal()
  solution = @conjugate_gradients(target, min(max_passes, sketch_passes), residual => {
    divided(residual, diagonal, terms)
  })

  if solution is not none or max_passes <= sketch_passes { return solution }

  // It's no guide to long chains, or to groups that the results barely hold together.
  sketch = @sketch()
  @conjugate_gradients(target, max_passes - sketch_passes, residual => Parameters {
    ..divided(residual, diagonal, terms),
    strengths: sketch.solve(residual.strengths),
  })
}

fn Information.sketch(self) -> Sketch {
  Sketch.new(@item_count, @weights.map(weight => Edge {
    one: weight.pairing.first,
    other: weight.pairing.second,
    weight: weight.of_lead(),
  }))
}

// `guess` is the preconditioner. The nearer it comes to solving the matrix, the fewer the passes.
fn Information.conjugate_gradients(
  self,
  target: Parameters,
  max_passes: Int,
  guess: fn(Parameters) -> Parameters,
) -> Parameters? {
  var solution = Parameters.zeros(@item_count), residual = copy target
  var direction = guess(residual), remaining = residual.dot(direction)
  goal = remaining * 1e-12
  for _ in 0..max_passes {
    if remaining <= goal { return solution }
    product = @times(direction)
    curvature = direction.dot(product)
    if not (curvature > 0.0) { return none }
    solution.add_scaled(direction, remaining / curvature)
    residual.add_scaled(product, -remaining / curvature)

    var next = guess(residual)
    next_remaining = residual.dot(next)
    next.add_scaled(direction, next_remaining / remaining)
    (direction, remaining) = (next, next_remaining)
  }

  none
}

// What isn't fitted stays at 0: an item that's alone in its tier, and a term that isn't in `terms`.
fn divided(residual: Parameters, diagonal: Parameters, terms: [Term]) -> Parameters {
  Parameters {
    strengths: List.filled_by(diagonal.strengths.size, item => {
      if diagonal.strengths[item] > 0.0 {
        residual.strengths[item] / diagonal.strengths[item]
      } else {
        0.0
      }
    }),
    order: if terms.has(:order) { residual.order / diagonal.order } else { 0.0 },
    tie: if terms.has(:tie) { residual.tie / diagonal.tie } else { 0.0 },
  }
}

// A tier's items, in the order of the rows of its factor.
type Block { items: List<Int>, factor: Factor }

// The matrix in factored form. `row_of` has each item's row in its block.
//
// Each of `directions` changes a shared term, while the strengths and the earlier terms make up for
// that as well as they can. It's one standard error long.
pub type Solver { blocks: List<Block>, row_of: List<Int>, directions: List<Parameters> = [] }

pub fn Information.factor(self, links: Links, terms: [Term]) -> Solver {
  var solver = @factor_tiers(links)
  for term in terms {
    var direction = Parameters.along(term, @item_count)

    // The second pass removes what rounding left in the first.
    for _ in 0..2 { direction.add_scaled(solver.solve(@times(direction)), -1.0) }

    var scaled = Parameters.zeros(@item_count)
    scaled.add_scaled(direction, 1.0 / @length(direction))
    solver.directions.push(scaled)
  }

  solver
}

fn Information.factor_tiers(self, links: Links) -> Solver {
  totals = @diagonal().strengths

  // The best known item goes last, where it's held still. Measuring all the others from one that's
  // barely known would lose their differences in rounding.
  tiers = links.tiers.map(items => items.sorted_by(item => totals[item]))
  var row_of = List.filled(@item_count, 0)
  for items in tiers {
    for row, item in items { row_of[item] = row }
  }

  var matrices = tiers.map(items => Laplacian.new(items.size))
  for weight in @weights {
    Pairing { first, second, .. } = weight.pairing
    matrices[links.tier_of[first]].link(row_of[first], row_of[second], weight.of_lead())
  }

  var blocks = List<Block>()
  for tier, matrix in take matrices {
    blocks.push(Block { items: tiers[tier], factor: matrix.factor() })
  }

  Solver { blocks, row_of }
}

// Returns a direction that the matrix takes to `target`.
pub fn Solver.solve(self, target: Parameters) -> Parameters {
  var solution = Parameters.zeros(@row_of.size)
  for block in @blocks {
    solved = block.factor.solve(block.items.map(item => target.strengths[item]))
    for row, item in block.items { solution.strengths[item] = solved[row] }
  }

  for direction in @directions { solution.add_scaled(direction, direction.dot(target)) }
  solution
}

pub type Covariance { inverses: List<Inverse>, row_of: List<Int>, directions: List<Parameters> }

pub fn Solver.covariance(self, links: Links) -> Covariance {
  var directions = copy @directions
  for edit direction in directions { direction.center(links) }
  Covariance { inverses: @blocks.map(block => block.factor.invert()), row_of: @row_of, directions }
}

// What the doubt about the shared terms adds to the variance of a sum or difference of parameters.
// For a shared term, that's all of its variance.
pub fn Covariance.shared_variance(self, quantity: fn(Parameters) -> F64) -> F64 {
  math.sum_of(@directions, direction => quantity(direction).powi(2))
}

// The variance of the difference between the strengths of two items in one tier.
pub fn Covariance.variance_between(self, links: Links, a: Size, b: Size) -> F64 {
  require links.tier_of[a] == links.tier_of[b]

  @inverses[links.tier_of[a]].variance_between(@row_of[a], @row_of[b])
    + @shared_variance(p => p.strengths[a] - p.strengths[b])
}

// For each item, the variance of its strength less the mean strength of its tier.
pub fn Covariance.centered_variances(self, links: Links) -> List<F64> {
  var variances = List.filled(@row_of.size, 0.0)
  for tier, items in links.tiers {
    by_row = @inverses[tier].centered_variances()
    for item in items {
      variances[item] = by_row[@row_of[item]] + @shared_variance(p => p.strengths[item])
    }
  }

  variances
}
