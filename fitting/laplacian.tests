import random

// The variance between two nodes is their resistance, if each weight is a conductance.
test "a ring has the variances of a ring of resistors" {
  size = each(2, 3, width, width + 1, width + 2, 3 * width + 5)
  var ring = Laplacian.new(size)
  for node in 0..size { ring.link(node, (node + 1) % size, 1.0) }

  inverse = ring.factor().invert()
  n = F64(size)
  for a in 0..size {
    for b in 0..size {
      apart = F64((a - b).abs())
      expect inverse.variance_between(a, b).is_near(apart * (n - apart) / n, 1e-11)
    }
  }

  expect inverse.centered_variances().all(v => v.is_near((n * n - 1.0) / (12.0 * n), 1e-11))
}

test "a weak link between strong ones isn't rounded away" {
  var chain = Laplacian.new(4)
  chain.link(0, 1, 1e12)
  chain.link(1, 2, 1e-12)
  chain.link(2, 3, 1e12)
  expect chain.factor().invert().variance_between(0, 3).is_near(1e12, 1e-2)
}

type NodeCount = Int where 1 <= it <= 80

test "solving undoes multiplying" (size: NodeCount, seed: u32) {
  var rng = random.new(seed)
  x = List.filled_by(size, _ => rng.normal())
  var matrix = Laplacian.new(size), product = List.filled(size, 0.0)
  for a in 1..size {
    for b in [a - 1, rng.below(a), rng.below(a)] {
      weight = rng.normal().exp()
      matrix.link(a, b, weight)
      product[a] += weight * (x[a] - x[b])
      product[b] -= weight * (x[a] - x[b])
    }
  }

  solved = matrix.factor().solve(product)
  for i in 0..size { expect solved[i].is_near(x[i] - x[size - 1], 1e-10) }
}

// What reaches a node along a chain fades with each step. A processor can take 30 times as long
// over a product that underflows, and nearly all of the work is in products of two entries.
test "no two entries of a factor or its inverse have a product that underflows" (seed: u32) {
  var rng = random.new(seed)
  (size, reach) = (rng.between(2, 150), rng.between(1, 5))
  var matrix = Laplacian.new(size)
  for node in 1..size {
    matrix.link(node, max(0, node - rng.between(1, reach)), (10.0 * rng.normal()).exp())
    if node + 1 < size and rng.chance(0.9) { matrix.link(node, size - 1, 1000.0) }
  }

  factor = matrix.factor()
  for entries in factor.rows + factor.invert().columns {
    expect entries.all(entry => entry == 0.0 or entry * entry >= F64.smallest_normal())
  }
}
