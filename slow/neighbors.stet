// A tier's size should decide how long its fit takes, whoever met whom. This takes about two
// minutes, and compares times, so build it and run it on a quiet machine.

import bradleyterry { Comparison, fit, win }
import random

const item_count = 10_000

// Each game is between items that are at most `reach` apart, and either is as likely to win.
fn time_to_fit(reach: Int) -> Duration {
  var rng = random.new(1), comparisons = List<Comparison<Int>>()
  for _ in 0..20 * item_count {
    winner = rng.below(item_count)
    loser = winner + rng.between(-reach, reach)
    if loser != winner and 0 <= loser < item_count { comparisons.push(win(winner, loser)) }
  }

  start = Clock.monotonic()
  _ = fit(comparisons)
  Clock.monotonic() - start
}

fn main() -> u8 {
  (anyone, neighbors) = (time_to_fit(item_count), time_to_fit(20))
  Console.print("{anyone} if anyone can meet, and {neighbors} if only neighbors do")
  u8(Int(neighbors > anyone * 2))
}
