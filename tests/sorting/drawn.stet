// Fits the results of sorts by a judge who is seldom wrong, with a few wild upsets, which spread
// the strengths hundreds apart, and groups that could be almost anywhere. That should take at most
// ten times as long as the same pairs with winners by coin toss. test/drawn_sorts.sh runs this.

import bradleyterry { Comparison, Outcome, fit, win }
import random { Rng }
import ./scores { check_expected_scores }

const size = 2000

// A smaller number is a better item.
type Judge {
  rng: Rng,
  error_rate: F64,
  tie_rate: F64,
  is_ordered: Bool,
  results: List<Comparison<Int>> = [],
}

fn Judge.prefers(edit self, first: Int, second: Int) -> Bool {
  first_won = (first < second) != @rng.chance(@error_rate)
  var outcome: Outcome = if first_won { :first_won } else { :second_won }
  if @rng.chance(@tie_rate) { outcome = :tie }
  @results.push(Comparison { first, second, outcome, is_ordered: @is_ordered })
  first_won
}

// Sorts by binary insertion.
fn Judge.sort(edit self, items: [Int]) {
  var sorted = List<Int>()
  for item in items {
    var low = 0, high = sorted.size
    while low < high {
      middle = (low + high) / 2
      if @prefers(sorted[middle], item) { low = middle + 1 } else { high = middle }
    }

    sorted.insert(low, item)
  }
}

// A few neighbors beat each other in a ring, and otherwise only meet far better and far worse
// items. A sort that skips ahead leaves such groups behind after a wrong answer.
fn Judge.strand(edit self, group: [Int]) {
  for at, item in group {
    @results.push(win(item, group[(at + 1) % group.size]))
    for _ in 0..@rng.between(5, 40) {
      other = @rng.below(size)
      if (other - item).abs() > size / 10 { @results.push(win(min(item, other), max(item, other))) }
    }
  }
}

// Also checks that each item is expected to score what it did.
fn time_to_fit(results: [Comparison<Int>]) -> Duration {
  start = Clock.monotonic()
  ranking = fit(results)
  took = Clock.monotonic() - start
  check_expected_scores(ranking, results, tolerance: 1e-11)
  took
}

fn is_quick(seed: Int) -> Bool {
  var rng = random.new(seed)
  var judge = Judge {
    rng: random.new(rng.below(1 << 32)),
    error_rate: [0.003, 0.01, 0.03][seed % 3],
    tie_rate: if seed % 4 < 2 { 0.0 } else { 0.01 },
    is_ordered: seed % 2 == 1,
  }

  var items = List<Int>()
  for start in 0..size by 5 {
    group = List.filled_by(5, at => start + at)
    is_stranded = size / 5 < start < size - size / 5 and rng.chance(0.15)
    if is_stranded { judge.strand(group) } else { items.extend(group) }
  }

  rng.shuffle(edit items)
  judge.sort(items)
  results = judge.results + List.filled_by(rng.between(1, 3), at => win(size - 1 - at, at))
  tossed = results.map(c => Comparison { ..c, outcome: Outcome.all[rng.below(2)] })

  (judged_time, tossed_time) = (time_to_fit(results), time_to_fit(tossed))
  Console.print("seed {seed}: {judged_time} as judged, and {tossed_time} by coin toss")
  judged_time <= tossed_time * 10
}

fn main() {
  var slow = 0
  for seed in 0..8 {
    // Other scripts run beside this one, and could slow just one fit of a pair. So a miss is timed
    // again.
    if not is_quick(seed) and not is_quick(seed) { slow += 1 }
  }

  if slow > 0 {
    panic("a sort's results took over ten times as long as its coin tosses")
  }
}
