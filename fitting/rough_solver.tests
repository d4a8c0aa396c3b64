import random
import ./exact_solver { ExactSolver }
import ./information { least_weight }
import ./matchups { Matchup }
import ./model { Sample }

test "a rough solve gives the leads that an exact one does" {
  terms: List<Term> = each([], [:order], [:tie], [:order, :tie])
  var rng = random.new(1)

  // Two tiers of 300 items, and an item that's alone.
  matchups = List.filled_by(3000, at => Matchup {
    first: at % 600,
    second: (at % 600 + 2 * rng.between(1, 299)) % 600,
    is_ordered: rng.chance(0.5),
    first_wins: rng.between(1, 5),
    second_wins: rng.between(1, 3),
    ties: rng.below(2),
  })

  tiers = Links.new(601, matchups)
  samples = matchups.map(matchup => Sample.new(matchup, terms))
  start = Parameters.all_equal(601, samples)
  information = Information.new(start, samples, 0.0, least_weight)
  gradient = start.gradient(samples)

  exact = ExactSolver.new(information, tiers, terms).solve(gradient)
  rough = solve(information, gradient, tiers, terms) else panic("it gave up")
  expect samples.all(sample => rough.lead(sample.pairing).is_near(exact.lead(sample.pairing), 1e-5))
  expect rough.order.is_near(exact.order, 1e-5) and rough.tie.is_near(exact.tie, 1e-5)
}

test "a rough solve finds its way along a chain of groups that are barely linked" {
  var rng = random.new(each(1, 2, 3))
  size = 1000
  matchups = List.filled_by(4 * size, at => {
    first = at % (size - 1)
    second = if at < size { first + 1 } else { min(first + rng.between(1, 20), size - 1) }
    Matchup { first, second, is_ordered: false, first_wins: 1, second_wins: 1 }
  })

  samples = matchups.map(matchup => Sample.new(matchup, []))
  strengths = List.filled_by(size, item => 25.0 * F64(item / 10) + 3.0 * rng.normal())
  information = Information.new(
    Parameters { ..Parameters.all_equal(size, samples), strengths },
    samples,
    0.0,
    least_weight,
  )
  answer = Parameters {
    strengths: List.filled_by(size, item => 1e5 * F64(item / 10) + rng.normal()),
  }

  var miss = solve(information, information.times(answer), Links.new(size, matchups), [])
    else panic("it gave up")
  miss.add_scaled(answer, -1.0)
  expect information.length(miss) < 1e-5 * information.length(answer)
}
