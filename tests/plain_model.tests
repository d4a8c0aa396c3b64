// Checks fits against the textbook model, written as a multinomial logit with full matrices. It
// shares no code with the package.

import bradleyterry { Comparison, Outcome, Ranking, fit, in_order }
import random
import ./helpers { Drawn, comparisons_of, has_chain, numbered_results }

// The parameters are a strength for each item, then the order advantage, then the tie term.
type Plain { item_count: Int, values: List<F64>, fits_order: Bool, fits_ties: Bool }

fn Plain.of(ranking: Ranking<Int>, item_count: Int) -> Plain {
  var plain = Plain {
    item_count,
    values: List.filled(item_count + 2, 0.0),
    fits_order: false,
    fits_ties: false,
  }

  for standing in ranking.pools.flat_map(pool => pool.tiers.flat_map(tier => tier.standings)) {
    if standing.strength is some(strength) { plain.values[standing.item] = strength.value }
  }

  if ranking.order_advantage is :estimated(advantage) {
    plain.values[item_count] = advantage.value
    plain.fits_order = true
  }

  if ranking.ties is :estimated(chance) {
    // The odds are read from a prediction between equals, since a chance near 1 has too few digits.
    anyone = ranking.pools[0].tiers[0].standings[0].item
    some(:chances(equals)) = ranking.predict(anyone, anyone) else panic("it's in its own tier")
    tie = equals.tie else panic("ties were fitted")
    expect chance.value.is_near(tie, 1e-14 * tie)
    plain.values[item_count + 1] = (tie / equals.first_wins).ln()
    plain.fits_ties = true
  }

  plain
}

// An outcome's chance is in proportion to e^(features . values).
fn Plain.features(self, c: Comparison<Int>, outcome: Outcome) -> List<F64> {
  var features = List.filled(@values.size, 0.0)
  side = match outcome {
    :first_won => 0.5
    :second_won => -0.5
    :tie => 0.0
  }

  features[c.first] = side
  features[c.second] = -side
  if @fits_order and c.is_ordered { features[@item_count] = side }
  if @fits_ties and outcome == :tie { features[@item_count + 1] = 1.0 }
  features
}

fn dot(a: [F64], b: [F64]) -> F64 { List.filled_by(a.size, i => a[i] * b[i]).sum() }

// Returns the gradient of the log-likelihood, and the information matrix.
fn Plain.derivatives(self, comparisons: [Comparison<Int>]) -> (List<F64>, List<List<F64>>) {
  size = @values.size
  var gradient = List.filled(size, 0.0), information = List.filled(size, List.filled(size, 0.0))
  for c in comparisons {
    possible = Outcome.all.filter(o => @fits_ties or o != :tie).map(o => @features(c, o))
    odds = possible.map(features => dot(features, @values).exp())
    chances = odds.map(odd => odd / odds.sum())
    mean = List.filled_by(size, i => dot(chances, possible.map(features => features[i])))
    for i, seen in @features(c, c.outcome) { gradient[i] += F64(c.count) * (seen - mean[i]) }
    for k, features in possible {
      for i in 0..size {
        for j in 0..size {
          information[i][j] += F64(c.count) * chances[k] * (features[i] - mean[i])
            * (features[j] - mean[j])
        }
      }
    }
  }

  (gradient, information)
}

// NOTES.md's limit on standard errors: each pairing gives a trace of information about the odds
// between any two of its outcomes.
fn Plain.add_least_information(
  self,
  edit information: [List<F64>],
  comparisons: [Comparison<Int>],
) {
  var pairings = Set<(Int, Int, Bool)>()
  for c in comparisons {
    is_kept = c.is_ordered or c.first < c.second
    pairing = if is_kept { (c.first, c.second, c.is_ordered) } else { (c.second, c.first, false) }
    if c.count == 0 or pairings.has(pairing) { continue }
    pairings.add(pairing)
    for (one, other) in [(0, 1), (0, 2), (1, 2)] {
      (a, b) = (@features(c, Outcome.all[one]), @features(c, Outcome.all[other]))
      for i in 0..a.size {
        for j in 0..a.size { information[i][j] += 1e-13 * (a[i] - b[i]) * (a[j] - b[j]) }
      }
    }
  }
}

// Gauss-Jordan elimination. The rows and columns that aren't `free` come back as zeros.
fn inverse(matrix: [List<F64>], free: [Int]) -> List<List<F64>> {
  size = matrix.size
  var rows =
    List.filled_by(size, i => matrix[i] + List.filled_by(size, j => if i == j { 1.0 } else { 0.0 }))
  for pivot in free {
    scaled = rows[pivot].map(value => value / rows[pivot][pivot])
    for i in free {
      rows[i] = if i == pivot {
        scaled
      } else {
        List.filled_by(2 * size, j => rows[i][j] - rows[i][pivot] * scaled[j])
      }
    }
  }

  List.filled_by(size, i => if free.has(i) { copy rows[i][size..] } else { List.filled(size, 0.0) })
}

fn expect_matches(comparisons: [Comparison<Int>], item_count: Int, ties_as_halves: Bool = false) {
  ranking = fit(comparisons, ties_as_halves: ties_as_halves)
  plain = Plain.of(ranking, item_count)
  expect not (ties_as_halves and plain.fits_ties)
  inside = comparisons.filter(
    c => has_chain(comparisons, c.first, c.second) and has_chain(comparisons, c.second, c.first)
  )
  (gradient, curvature) = plain.derivatives(inside)
  var information = curvature
  plain.add_least_information(edit information, inside)
  expect gradient.all(slope => slope.abs() < 1e-8)

  tiers = ranking.pools.flat_map(pool => pool.tiers.map(tier => tier.standings))
  var free = tiers.flat_map(standings => standings[1..].map(standing => standing.item))
  if plain.fits_order { free.push(item_count) }
  if plain.fits_ties { free.push(item_count + 1) }
  covariance = inverse(information, free)

  if ranking.order_advantage is :estimated(advantage) {
    expect is_close(advantage.standard_error, covariance[item_count][item_count].sqrt())
  }

  if ranking.ties is :estimated(chance) {
    error = covariance[item_count + 1][item_count + 1].sqrt()
    odds = plain.values[item_count + 1].exp()
    expect is_close(chance.standard_error, error * 2.0 * odds / (2.0 + odds).powi(2))
  }

  for standings in tiers {
    items = standings.map(standing => standing.item)
    expect items.sum(item => plain.values[item]).is_near(0.0, 1e-9)
    for at, standing in standings {
      a = standing.item
      expect standing.rank == 1 + items.count(b => plain.values[b] > plain.values[a] + 1e-9)
      expect at == 0 or standings[at - 1].rank <= standing.rank
      expect (standing.strength is none) == (items.size == 1)
      strength = standing.strength else continue
      var from_mean = List.filled(item_count + 2, 0.0)
      for b in items { from_mean[b] = F64(Int(a == b)) - 1.0 / F64(items.size) }
      expect is_close(
        strength.standard_error,
        dot(from_mean, covariance.map(row => dot(row, from_mean))).sqrt(),
      )

      for b in items {
        lead = ranking.lead(a, b) else panic("they're in one tier")
        expect lead.value == plain.values[a] - plain.values[b]
        expect is_close(
          lead.standard_error,
          (covariance[a][a] + covariance[b][b] - 2.0 * covariance[a][b]).sqrt(),
        )
      }
    }
  }
}

fn is_close(a: F64, b: F64) -> Bool { a.is_near(b, 1e-6 * b) }

test "a fit is the peak of the likelihood, with the errors that its curvature gives" (
  drawn: List<Drawn>,
) {
  expect_matches(comparisons_of(drawn), 6)
}

test "a fit with halves matches the plain model" (drawn: List<Drawn>) {
  expect_matches(comparisons_of(drawn), 6, ties_as_halves: true)
}

test "a fit in which equals nearly always tie matches the plain model" {
  expect_matches(numbered_results("0=2! 2=4*13 0=3*56 0<1! 0<4! 2=1!*77 4<1*7 1<3!*2"), 5)
}

test "errors in the thousands, where their limit begins to show, match the plain model" {
  expect_matches(numbered_results("0<1 0>1*49 2=0!*12 1=2!*12 0=1!*176 3=0"), 4)
}

// Item i has a strength of i / item_count. The order advantage is 0.4, and equals tie 1 time in 5.
fn simulated(edit rng: random.Rng, item_count: Int, size: Size) -> List<Comparison<Int>> {
  List.filled_by(size, _ => {
    first = rng.below(item_count)
    second = (first + rng.between(1, item_count - 1)) % item_count
    is_ordered = rng.chance(0.8)
    lead = F64(first - second) / F64(item_count) + if is_ordered { 0.4 } else { 0.0 }
    outcome = rng.weighted([(lead / 2.0).exp(), (-lead / 2.0).exp(), 0.5]) else panic("no weights")
    Comparison { first, second, outcome: Outcome.all[outcome], is_ordered }
  })
}

test "the fit of a league matches the plain model" {
  var rng = random.new(each(1, 2))
  expect_matches(simulated(edit rng, 40, each(70, 200)), 40)
}

test "three leagues that share the terms match the plain model, though one beat another" {
  var rng = random.new(each(1, 2))
  var comparisons: List<Comparison<Int>> = [in_order(0, 8, :first_won)]
  for start in [0, 8, 16] {
    for c in simulated(edit rng, 8, 40) {
      comparisons.push(Comparison { ..c, first: start + c.first, second: start + c.second })
    }
  }

  expect_matches(comparisons, 24)
}

test "about 19 in 20 estimates are within two standard errors of the truth" {
  var rng = random.new(1), hits = [0, 0, 0]
  for _ in 0..400 {
    ranking = fit(simulated(edit rng, 5, 300))
    :estimated(advantage) = ranking.order_advantage else panic("it wasn't estimated")
    :estimated(tie_chance) = ranking.ties else panic("it wasn't estimated")
    lead = ranking.lead(4, 0) else panic("they aren't in one tier")
    for at, (estimate, truth) in [(advantage, 0.4), (tie_chance, 0.2), (lead, 0.8)] {
      if estimate.value.is_near(truth, 1.96 * estimate.standard_error) { hits[at] += 1 }
    }
  }

  // 380 are expected, give or take 4.4.
  expect hits.all(count => 367 <= count <= 393)
}
