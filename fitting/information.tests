import random
import ./matchups { Matchup }

test "a rough solve gives the leads that an exact one does" {
  terms: List<Term> = each([], [:order], [:tie], [:order, :tie])
  var rng = random.new(1)

  // Two tiers of 300 items, and an item that's alone.
  matchups = List.filled_by(3000, at => Matchup {
    first: at % 600,
    second: (at % 600 + 2 * rng.between(1, 299)) % 600,
    is_ordered: rng.chance(0.5),
    first_wins: rng.between(1, 5),
    second_wins: rng.between(1, 3),
    ties: rng.below(2),
  })

  tiers = Links.new(601, matchups)
  samples = matchups.map(matchup => Sample.new(matchup, terms))
  start = Parameters.all_equal(601, samples)
  information = Information.new(start, samples, 0.0)
  gradient = start.gradient(samples)

  exact = information.factor(tiers, terms).solve(gradient)
  rough = information.solve_roughly(gradient, tiers, terms) else panic("it gave up")
  expect samples.all(sample => rough.lead(sample.pairing).is_near(exact.lead(sample.pairing), 1e-5))
  expect rough.order.is_near(exact.order, 1e-5) and rough.tie.is_near(exact.tie, 1e-5)
}
