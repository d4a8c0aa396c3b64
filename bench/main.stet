// Times a fit of each shape of data, and prints how many tiers it found.

import bradleyterry { Comparison, Outcome, fit, win }
import random

// Random pairs play, with an order advantage and some ties.
fn league(item_count: Int, size: Size) -> List<Comparison<Int>> {
  var rng = random.new(1)
  strengths = List.filled_by(item_count, _ => rng.normal())
  List.filled_by(size, _ => {
    first = rng.below(item_count)
    second = (first + rng.between(1, item_count - 1)) % item_count
    half_lead = (strengths[first] - strengths[second] + 0.3) / 2.0
    outcome = rng.weighted([half_lead.exp(), (-half_lead).exp(), 0.5]) else panic("no weights")
    Comparison { first, second, outcome: Outcome.all[outcome], is_ordered: true }
  })
}

// Each item only meets its neighbors.
fn ladder(item_count: Int, upsets: u32) -> List<Comparison<Int>> {
  var comparisons = List<Comparison<Int>>()
  for item in 1..item_count {
    comparisons.extend([win(item - 1, item, 3), win(item, item - 1, upsets)])
  }

  comparisons
}

fn time(name: Str, comparisons: [Comparison<Int>]) {
  start = Clock.monotonic()
  ranking = fit(comparisons)
  tiers = ranking.pools.sum(pool => pool.tiers.size)
  Console.print("{name}: {tiers.with_noun("tier", "tiers")} in {Clock.monotonic() - start}")
}

fn main() {
  time("20 items, 380 results", league(20, 380))
  time("300 items, 5,000,000 results", league(300, 5_000_000))
  time("1,000 items, 100,000 results", league(1000, 100_000))
  time("5,000 items, 200,000 results", league(5000, 200_000))
  time("a ladder of 5,000 items", ladder(5000, 1))
  time("a ladder of 1,000,000 items with no upsets", ladder(1_000_000, 0))
}
