// Solves the information matrix roughly, by conjugate gradients, which is far quicker than
// factoring a large tier.

import math
import ./information { Information }
import ./links { Links }
import ./model { Parameters, Term }
import ./sketch { Edge, Sketch }

// Factoring a tier of n items takes n^3 units of time. A pass of conjugate gradients jumps about in
// memory, and takes about this many of those units for each weight and each item.
const pass_cost = 200

// Making a sketch takes about as long as this many passes.
const sketch_passes = 100

// The passes end once the square of the error has shrunk to about this share of what it was. The
// solution is then right to about one part in a million, and the search's next step mends the rest.
const squared_error_share = 1e-12

// Returns a direction that the matrix takes roughly to `target`. It gives up once it has taken
// about as long as factoring would.
pub fn solve(
  information: Information,
  target: Parameters,
  links: Links,
  terms: [Term],
) -> Parameters? {
  factoring_work = math.sum_of(links.tiers, items => F64(items.size).powi(3))
  pass_work = F64(pass_cost * (information.weights.size + information.item_count))
  max_passes = (factoring_work / pass_work).to_int_clamped(0)
  if max_passes == 0 { return none }

  // The diagonal is a good enough guide if the items are all well linked to each other.
  diagonal = information.diagonal()
  solution = conjugate_gradients(information, target, min(max_passes, sketch_passes), residual => {
    divided(residual, diagonal, terms)
  })

  if solution is not none or max_passes <= sketch_passes { return solution }

  // It's no guide to long chains, or to groups that the results barely hold together.
  sketch = sketch_of(information)
  conjugate_gradients(information, target, max_passes - sketch_passes, residual => Parameters {
    ..divided(residual, diagonal, terms),
    strengths: sketch.solve(residual.strengths),
  })
}

fn sketch_of(information: Information) -> Sketch {
  Sketch.new(information.item_count, information.weights.map(weight => Edge {
    one: weight.pairing.first,
    other: weight.pairing.second,
    weight: weight.of_lead(),
  }))
}

// `guess` is the preconditioner. The nearer it comes to solving the matrix, the fewer the passes.
fn conjugate_gradients(
  information: Information,
  target: Parameters,
  max_passes: Int,
  guess: fn(Parameters) -> Parameters,
) -> Parameters? {
  var solution = Parameters.zeros(information.item_count), residual = copy target
  var direction = guess(residual), remaining = residual.dot(direction)
  goal = remaining * squared_error_share
  for _ in 0..max_passes {
    if remaining <= goal { return solution }
    product = information.times(direction)
    curvature = direction.dot(product)
    if not (curvature > 0.0) { return none }
    solution.add_scaled(direction, remaining / curvature)
    residual.add_scaled(product, -remaining / curvature)

    var next = guess(residual)
    next_remaining = residual.dot(next)
    next.add_scaled(direction, next_remaining / remaining)
    (direction, remaining) = (next, next_remaining)
  }

  none
}

// What isn't fitted stays at 0: an item that's alone in its tier, and a term that isn't in `terms`.
fn divided(residual: Parameters, diagonal: Parameters, terms: [Term]) -> Parameters {
  Parameters {
    strengths: List.filled_by(diagonal.strengths.size, item => {
      if diagonal.strengths[item] > 0.0 {
        residual.strengths[item] / diagonal.strengths[item]
      } else {
        0.0
      }
    }),
    order: if terms.has(:order) { residual.order / diagonal.order } else { 0.0 },
    tie: if terms.has(:tie) { residual.tie / diagonal.tie } else { 0.0 },
  }
}
