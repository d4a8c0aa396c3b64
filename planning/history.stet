// What the results so far say about whom to compare next, apart from pools and tiers.

import splitmix
import ../fitting/matchups { Matchup }

pub type History {
  // For each item, how many results it has.
  pub readonly results: List<Int>,
  // For each item, its times first less its times second.
  pub readonly balances: List<Int>,
  // A hash of the results, which seeds the choices that the rules leave open.
  pub readonly seed: u64 = 0,
  meetings: Map<(Int, Int), Int> = Map(),
}

pub fn History.new(item_count: Size) -> History {
  History { results: List.filled(item_count, 0), balances: List.filled(item_count, 0) }
}

pub fn History.add(edit self, matchup: Matchup) {
  claim every a: Int {
    every b: Int {
      is_theirs = unordered(a, b) == unordered(matchup.first, matchup.second)
      @times_met(a, b) == (old self).times_met(a, b) + if is_theirs { matchup.count() } else { 0 }
    }
  }

  Matchup { first, second, is_ordered, first_wins, second_wins, ties } = matchup
  count = matchup.count()
  @results[first] += count
  @results[second] += count
  @meetings.get_or_insert(unordered(first, second), 0) += count
  if is_ordered {
    @balances[first] += count
    @balances[second] -= count
  }

  for number in [Int(is_ordered), first, second, first_wins, second_wins, ties] {
    @seed = splitmix.mix(@seed +% splitmix.increment +% u64(number))
  }
}

pub fn History.times_met(self, one: Int, other: Int) -> Int {
  @meetings.get(unordered(one, other)) else 0
}

// A key for a pair that's the same either way round.
pub fn unordered(one: Int, other: Int) -> (Int, Int) { (min(one, other), max(one, other)) }
