// Solves equations in the Laplacian of a connected, weighted graph. That's the matrix of what a
// tier's results say about its strengths, where an edge's weight is the information in a matchup.
//
// The matrix is singular, since adding a number to every strength changes nothing. So the last node
// is held at 0. Each pivot is found as the sum of the weights that are left, and not by subtracting
// from the diagonal, so that a weak link isn't lost in the rounding of strong ones.

import math

// Columns are worked on this many at a time, side by side in vector registers.
const width = 32

type Lanes = [F64; width]

// rows[i][j] is the weight between node i and an earlier node j.
pub type Laplacian { rows: List<List<F64>> }

// The Cholesky factor has `roots` on its diagonal, and the negatives of `rows` below that.
pub type Factor { rows: List<List<F64>>, roots: List<F64> }

// The inverse of the factor. columns[j] holds column j from the diagonal down, and the last is
// empty.
pub type Inverse { columns: List<List<F64>> }

pub fn Laplacian.new(size: Size) -> Laplacian {
  require size > 0

  Laplacian { rows: List.filled_by(size, i => List.filled(i, 0.0)) }
}

pub fn Laplacian.link(edit self, a: Size, b: Size, weight: F64) {
  require a != b

  @rows[max(a, b)][min(a, b)] += weight
}

// Takes time in proportion to the cube of the size.
pub fn Laplacian.factor(take self) -> Factor {
  var rows = take @rows, roots = List<F64>()
  for start in 0..rows.size - 1 by width {
    end = min(start + width, rows.size - 1)
    add_earlier_columns(edit rows, start, end)
    for column in start..end { roots.push(finish_column(edit rows, start, column)) }
  }

  Factor { rows, roots }
}

// Adds to the columns in start..end the weight that reaches them through the nodes before `start`.
fn add_earlier_columns(edit rows: [List<F64>], start: Size, end: Size) {
  var panel = List.filled(start, [0.0; width])
  for column in start..end {
    for k in 0..start { panel[k][column - start] = rows[column][k] }
  }

  for edit row in rows[start..] {
    sums = weighted_sum(row[..start], panel)
    for column in start..min(end, row.size) { row[column] += sums[column - start] }
  }
}

// Adds what reaches a column through the nodes from `start` on, scales it, and returns its root.
fn finish_column(edit rows: [List<F64>], start: Size, column: Size) -> F64 {
  own = copy rows[column][start..]
  var pivot = 0.0
  for edit row in rows[column + 1..] {
    row[column] += math.dot(row[start..column], own)
    pivot += row[column]
  }

  root = pivot.sqrt()
  for edit row in rows[column + 1..] { row[column] = unless_tiny(row[column] / root) }
  root
}

// Weight fades as it passes along a chain of nodes. It stops mattering long before products of it
// underflow, and those would take the processor many times as long. No entry is negative.
fn unless_tiny(entry: F64) -> F64 {
  if entry < 1e-100 { 0.0 } else { entry }
}

simd fn weighted_sum(weights: [F64], vectors: [Lanes]) -> Lanes {
  require weights.size == vectors.size

  var sums = [0.0; width]
  for at, weight in weights {
    for k in 0..width { sums[k] += weight * vectors[at][k] }
  }

  sums
}

// Returns the x that the matrix takes to `target`, whose numbers should add up to 0.
pub fn Factor.solve(self, target: [F64]) -> List<F64> {
  require target.size == @rows.size

  var x = List.filled(target.size, 0.0)
  for i, root in @roots { x[i] = (target[i] + math.dot(@rows[i], x[..i])) / root }
  for i, root in reverse @roots {
    x[i] /= root
    for j, weight in @rows[i] { x[j] += weight * x[i] }
  }

  x
}

// Takes time in proportion to the cube of the size.
pub fn Factor.invert(self) -> Inverse {
  var columns = List<List<F64>>()
  for start in 0..@roots.size by width {
    var panel = List<Lanes>()
    for i in start..@roots.size {
      var sums = weighted_sum(@rows[i][start..], panel)
      if i - start < width { sums[i - start] += 1.0 }
      for edit sum in sums { sum = unless_tiny(sum / @roots[i]) }
      panel.push(sums)
    }

    for k in 0..min(width, panel.size) { columns.push(panel[k..].map(sums => sums[k])) }
  }

  columns.push([])
  Inverse { columns }
}

// The variance of the difference between two nodes, if the matrix is their information.
pub fn Inverse.variance_between(self, a: Size, b: Size) -> F64 {
  squared_distance(@columns[min(a, b)], @columns[max(a, b)])
}

// For each node, the variance of its difference from the mean of them all.
pub fn Inverse.centered_variances(self) -> List<F64> {
  var mean = List.filled(@columns.size - 1, 0.0)
  for start, column in @columns {
    for i, value in column { mean[start + i] += value / F64(@columns.size) }
  }

  @columns.map(column => squared_distance(mean, column))
}

// The shorter column is taken to begin with zeros.
fn squared_distance(longer: [F64], shorter: [F64]) -> F64 {
  zeros = longer.size - shorter.size
  math.dot(longer[..zeros], longer[..zeros])
    + math.sum_of_pairs(longer[zeros..], shorter, (a, b) => (a - b) * (a - b))
}
