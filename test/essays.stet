// Judges 200 essays in 20 rounds of suggested pairs, 40 times over. That should usually give a
// single table, and leave the standard errors honest.

import bradleyterry { Ranking, fit, win }
import random { Rng }

const runs = 40

fn judged(truths: [F64], edit rng: Rng) -> Ranking<Int> {
  var results = List.filled_by(truths.size - 1, essay => win(essay, essay + 1, 0))
  for _ in 0..20 {
    for s in fit(results).suggestions(100) {
      first_won = rng.chance(1.0 / (1.0 + (truths[s.second] - truths[s.first]).exp()))
      results.push(if first_won { win(s.first, s.second) } else { win(s.second, s.first) })
    }
  }

  fit(results)
}

fn main() {
  var rng = random.new(1), tables = 0, strengths = 0, near_truth = 0
  for _ in 0..runs {
    truths = List.filled_by(200, _ => 1.5 * rng.normal())
    ranking = judged(truths, edit rng)
    if ranking.single_table() is not none { tables += 1 }

    tiers = ranking.pools.flat_map(pool => pool.tiers.map(tier => tier.standings))
    largest = tiers.max_by(standings => standings.size) else panic("there are no tiers")
    mean = largest.sum(standing => truths[standing.item]) / F64(largest.size)
    strengths += largest.size
    near_truth += largest.count(standing => {
      standing.strength is some(strength)
        and (strength.value - (truths[standing.item] - mean)).abs() <= 2.0 * strength.standard_error
    })
  }

  Console.print("{tables} of {runs} runs gave a single table.")
  Console.print("{near_truth} of {strengths} strengths were within two errors of the truth.")
  if 2 * tables < runs { panic("under half of the runs gave a single table") }
  if 10 * near_truth < 9 * strengths { panic("under 90% of the strengths were near the truth") }
}
