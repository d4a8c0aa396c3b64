// Solves the information matrix exactly, by factoring it.
//
// The strengths' part of it is a Laplacian for each tier. Each shared term adds a row and a column,
// and so adds one product of a direction with itself to the inverse.

import ./information { Information }
import ./laplacian { Factor, Laplacian }
import ./links { Links }
import ./model { Pairing, Parameters, Term }

// A tier's items, in the order of the rows of its factor.
pub data Block { items: List<Int>, factor: Factor }

// The matrix in factored form. `row_of` has each item's row in its block.
//
// Each of `directions` changes a shared term, while the strengths and the earlier terms make up for
// that as well as they can. It's one standard error long.
pub type ExactSolver {
  pub readonly blocks: List<Block>,
  pub readonly row_of: List<Int>,
  pub readonly directions: List<Parameters> = [],
}

pub fn ExactSolver.new(information: Information, links: Links, terms: [Term]) -> ExactSolver {
  var solver = factor_tiers(information, links)
  for term in terms {
    var direction = Parameters.along(term, information.item_count)

    // The second pass removes what rounding left in the first.
    for _ in 0..2 {
      direction.add_scaled(solver.solve(information.times(direction)), -1.0)
    }

    var scaled = Parameters.zeros(information.item_count)
    scaled.add_scaled(direction, 1.0 / information.length(direction))
    solver.directions.push(scaled)
  }

  solver
}

fn factor_tiers(information: Information, links: Links) -> ExactSolver {
  totals = information.diagonal().strengths

  // The best known item goes last, where it's held still. Measuring all the others from one that's
  // barely known would lose their differences in rounding.
  tiers = links.tiers.map(items => items.sorted_by(item => totals[item]))
  var row_of = List.filled(information.item_count, 0)
  for items in tiers {
    for row, item in items { row_of[item] = row }
  }

  var matrices = tiers.map(items => Laplacian.new(items.size))
  for weight in information.weights {
    Pairing { first, second, .. } = weight.pairing
    matrices[links.tier_of[first]].link(row_of[first], row_of[second], weight.of_lead())
  }

  var blocks = List<Block>()
  for tier, matrix in take matrices {
    blocks.push(Block { items: tiers[tier], factor: matrix.factor() })
  }

  ExactSolver { blocks, row_of }
}

// Returns a direction that the matrix takes to `target`.
pub fn ExactSolver.solve(self, target: Parameters) -> Parameters {
  var solution = Parameters.zeros(@row_of.size)
  for block in @blocks {
    solved = block.factor.solve(block.items.map(item => target.strengths[item]))
    for row, item in block.items { solution.strengths[item] = solved[row] }
  }

  for direction in @directions { solution.add_scaled(direction, direction.dot(target)) }
  solution
}
