// Judges 200 essays in 20 rounds of suggested pairs, 40 times over. That should usually give a
// single table, and leave the standard errors honest. They're less so after just 10 rounds.

import bradleyterry { Comparison, Ranking, fit, win }
import random { Rng }

const runs = 40

fn judge_ten_rounds(edit results: List<Comparison<Int>>, truths: [F64], edit rng: Rng) {
  for _ in 0..10 {
    for s in fit(results).suggestions(100) {
      first_won = rng.chance(1.0 / (1.0 + (truths[s.second] - truths[s.first]).exp()))
      results.push(if first_won { win(s.first, s.second) } else { win(s.second, s.first) })
    }
  }
}

// `strengths` counts those in each run's largest tier.
type Totals { tables: Int = 0, strengths: Int = 0, near_truth: Int = 0 }

fn Totals.add(edit self, ranking: Ranking<Int>, truths: [F64]) {
  if ranking.single_table() is not none { @tables += 1 }

  tiers = ranking.pools.flat_map(pool => pool.tiers.map(tier => tier.standings))
  largest = tiers.max_by(standings => standings.size) else panic("there are no tiers")
  mean = largest.sum(standing => truths[standing.item]) / F64(largest.size)
  @strengths += largest.size
  @near_truth += largest.count(standing => {
    standing.strength is some(strength)
      and (strength.value - (truths[standing.item] - mean)).abs() <= 2.0 * strength.standard_error
  })
}

fn Totals.print(self, rounds: Int) {
  Console.print("After {rounds} rounds, {@tables} of {runs} runs gave a single table.")
  Console.print("{@near_truth} of {@strengths} strengths were within two errors of the truth.")
}

fn main() {
  var rng = random.new(1), early = Totals {}, late = Totals {}
  for _ in 0..runs {
    truths = List.filled_by(200, _ => 1.5 * rng.normal())
    var results = List.filled_by(truths.size - 1, essay => win(essay, essay + 1, 0))
    judge_ten_rounds(edit results, truths, edit rng)
    early.add(fit(results), truths)
    judge_ten_rounds(edit results, truths, edit rng)
    late.add(fit(results), truths)
  }

  early.print(10)
  late.print(20)
  if 10 * early.near_truth < 8 * early.strengths {
    panic("under 80% of the strengths were near the truth after 10 rounds")
  }

  if 2 * late.tables < runs { panic("under half of the runs gave a single table") }
  if 10 * late.near_truth < 9 * late.strengths {
    panic("under 90% of the strengths were near the truth")
  }
}
