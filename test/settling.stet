// Fits many sparse sets of results that mix counts of 1 with counts in the billions. A flaw in the
// search tends to show in only one of tens of thousands, which is too many for an ordinary test.

import bradleyterry { Comparison, Outcome, fit }
import random

const most = 4_294_967_295

fn extreme_results(seed: Int, max_items: Int) -> List<Comparison<Int>> {
  var rng = random.new(seed)
  item_count = rng.between(2, max_items)
  outcomes = rng.between(2, 3)
  ordered_share = [0.0, 1.0, rng.float(), rng.float()][rng.below(4)]
  kinds_of_count = rng.between(2, 6)

  // With a short reach, the items form long chains.
  reach = if rng.chance(0.5) { item_count - 1 } else { rng.between(1, item_count - 1) }
  List.filled_by(rng.between(item_count, 3 * item_count), _ => {
    first = rng.below(item_count)
    counts = [1, most, 2, 1000, 1_000_000, 1 + rng.below((1 << rng.between(1, 32)) - 1)]
    Comparison {
      first,
      second: (first + rng.between(1, reach)) % item_count,
      outcome: Outcome.all[rng.below(outcomes)],
      is_ordered: rng.chance(ordered_share),
      count: u32(counts[rng.below(kinds_of_count)]),
    }
  })
}

fn main() -> u8 {
  var failures = 0
  for (max_items, runs) in [(7, 100_000), (16, 50_000), (50, 5000), (250, 200)] {
    for seed in 0..runs {
      _ = fit(extreme_results(seed, max_items)) catch problem {
        Log.line("seed {seed}, with up to {max_items} items: {problem}")
        failures += 1
        continue
      }
    }
  }

  u8(Int(failures > 0))
}
