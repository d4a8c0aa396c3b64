// Fits many sparse sets of results that mix counts of 1 with counts in the billions. A flaw in the
// search tends to show in only one of tens of thousands, which is too many for an ordinary test.
// Then it fits tall ladders, whose strengths are the hardest to hold in a float.

import bradleyterry { Comparison, Outcome, fit }
import random

fn extreme_results(seed: Int, max_items: Int) -> List<Comparison<Int>> {
  var rng = random.new(seed)
  item_count = rng.between(2, max_items)
  outcomes = rng.between(2, 3)
  ordered_share = [0.0, 1.0, rng.float(), rng.float()][rng.below(4)]
  kinds_of_count = rng.between(2, 6)

  // With a short reach, the items form long chains.
  reach = if rng.chance(0.5) { item_count - 1 } else { rng.between(1, item_count - 1) }
  List.filled_by(rng.between(item_count, 3 * item_count), _ => {
    first = rng.below(item_count)
    any_count = u32(1 + rng.below((1 << rng.between(1, 32)) - 1))
    counts: [u32] = [1, u32.max_value(), 2, 1000, 1_000_000, any_count]
    Comparison {
      first,
      second: (first + rng.between(1, reach)) % item_count,
      outcome: Outcome.all[rng.below(outcomes)],
      is_ordered: rng.chance(ordered_share),
      count: counts[rng.below(kinds_of_count)],
    }
  })
}

// The first item wins `up` squared times and loses `down` squared times. If there are ties, there
// are `up * down` of them, so that all rungs agree on the tie term.
type Rung { up: Int, down: Int }

fn Rung.lead(self) -> F64 { 2.0 * (F64(@up) / F64(@down)).ln() }

// One comparison's count has to fit in a u32, so a result may be repeated.
fn Rung.results(self, first: Int, is_ordered: Bool, has_ties: Bool) -> List<Comparison<Int>> {
  counts = [@up * @up, @down * @down, if has_ties { @up * @down } else { 0 }]
  Outcome.all.flat_map(outcome => {
    total = counts[Int(outcome)]
    parts = List.filled(total / u32.max_value(), u32.max_value()) + [u32(total % u32.max_value())]
    parts.map(count => Comparison { first, second: first + 1, outcome, is_ordered, count })
  })
}

// Most rungs are steep, which carries the strengths far from 0. The others are close, and may have
// been played trillions of times.
fn any_rung(edit rng: random.Rng) -> Rung {
  if rng.chance(0.95) { return Rung { up: rng.between(1, 65_535), down: 1 } }
  limit = 1 << rng.between(16, 22)
  Rung { up: rng.between(1, limit), down: rng.between(1, limit) }
}

fn ladder_is_right(seed: Int) -> Bool {
  var rng = random.new(seed), comparisons = List<Comparison<Int>>()
  rungs = List.filled_by(rng.between(1, 500), _ => any_rung(edit rng))
  has_ties = rng.chance(0.5)
  for item, rung in rungs {
    comparisons.extend(rung.results(item, is_ordered: false, has_ties))
  }

  // One more pair may bring in an order advantage.
  if rng.chance(0.5) {
    for is_ordered in [false, true] {
      comparisons.extend(any_rung(edit rng).results(-1, is_ordered, has_ties))
    }
  }

  ranking = fit(comparisons) catch _ { return false }
  for item, rung in rungs {
    lead = ranking.lead(item, item + 1) else return false
    if not lead.value.is_near(rung.lead(), 1e-10) { return false }
  }

  true
}

fn main() -> u8 {
  var failures = 0
  for (max_items, runs) in [(7, 100_000), (16, 50_000), (50, 5000), (250, 200)] {
    for seed in 0..runs {
      comparisons = extreme_results(seed, max_items)
      for ties_as_halves in [false, true] {
        // With no tie, the second fit would repeat the first.
        if ties_as_halves and comparisons.all(c => c.outcome != :tie) { continue }
        _ = fit(comparisons, ties_as_halves: ties_as_halves) catch problem {
          Log.line("seed {seed}, up to {max_items} items, halves {ties_as_halves}: {problem}")
          failures += 1
          continue
        }
      }
    }
  }

  for seed in 0..100 {
    if not ladder_is_right(seed) {
      Log.line("seed {seed}: the ladder wasn't fitted, or was fitted wrongly")
      failures += 1
    }
  }

  u8(Int(failures > 0))
}
