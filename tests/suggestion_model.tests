// A slow, plain reading of the rules for suggestions. They leave some choices open, so it follows a
// list, and expects each suggestion to be one of those that the rules allow at that point.

import bradleyterry {
  Comparison, Outcome, Ranking, Reason, Suggestion, Tier, fit, in_order, tallies, tie, win,
}
import random
import ./helpers { Drawn, Id, comparisons_of, has_chain }

const no_limit = 1_000_000_000

type Model {
  comparisons: List<Comparison<Int>>,
  max_appearances: Int,
  unavailable: List<Int>,
  listed: List<Suggestion<Int>>,
  earlier: List<Suggestion<Int>> = [],
}

fn least(items: [Int], key: fn(Int) -> Int) -> List<Int> {
  smallest = items.map(item => key(item)).min()
  items.filter(item => key(item) == smallest)
}

fn Model.appearances(self, item: Int) -> Int {
  @earlier.count(s => s.first == item or s.second == item)
}

fn Model.free(self) -> List<Int> {
  tallies(@comparisons)
    .keys()
    .filter(item => not @unavailable.has(item) and @appearances(item) < @max_appearances)
}

fn Model.total(self, is_counted: fn(Comparison<Int>) -> Bool) -> Int {
  @comparisons.filter(c => is_counted(c)).sum(c => Int(c.count))
}

fn Model.results(self, item: Int) -> Int { @total(c => c.first == item or c.second == item) }

fn Model.times_met(self, one: Int, other: Int) -> Int {
  @total(c => [one, other].has(c.first) and [one, other].has(c.second))
}

fn Model.balance(self, item: Int) -> Int {
  @total(c => c.is_ordered and c.first == item)
    + @earlier.count(s => s.first == item)
    - @total(c => c.is_ordered and c.second == item)
    - @earlier.count(s => s.second == item)
}

fn Model.links(self) -> List<(Int, Int)> {
  met = @comparisons + @earlier.map(s => tie(s.first, s.second))
  least(@free(), item => -@results(item)).flat_map(one => {
    strangers = @free().filter(other => not has_chain(met, one, other, ignores_outcomes: true))
    least(strangers, item => -@results(item)).map(other => (one, other))
  })
}

// The pairs that are allowed for each item that the tier might offer.
fn Model.joins(self, tier: Tier<Int>, main: Tier<Int>) -> List<List<(Int, Int)>> {
  is_above = has_chain(@comparisons, tier.standings[0].item, main.standings[0].item)
  is_below = has_chain(@comparisons, main.standings[0].item, tier.standings[0].item)
  if not is_above and not is_below { return [] }
  at_end(tier, @free(), is_top: is_below).map(one => {
    fresh = @free().filter(other => @times_met(one, other) < 2)
    at_end(main, fresh, is_top: is_above).map(other => (one, other))
  })
}

// The highest or the lowest ranked of the tier's items that are `allowed`.
fn at_end(tier: Tier<Int>, allowed: [Int], is_top: Bool) -> List<Int> {
  standings = tier.standings.filter(s => allowed.has(s.item))
  ranks = standings.map(s => s.rank)
  rank = if is_top { ranks.min() } else { ranks.max() }
  standings.filter(s => s.rank == rank).map(s => s.item)
}

fn Model.partners(self, one: Int) -> List<Int> {
  pairs = @earlier.map(s => (s.first, s.second))
  @free()
    .filter(other => other != one and not pairs.has((one, other)) and not pairs.has((other, one)))
}

fn Model.fills(self) -> List<(Int, Int)> {
  with_partners = @free().filter(item => not @partners(item).is_empty())
  least(with_partners, item => @results(item) + @appearances(item)).flat_map(one => {
    least_met = least(@partners(one), other => @times_met(one, other))
    least(least_met, item => @results(item) + @appearances(item)).map(other => (one, other))
  })
}

// Expects the next suggestion to be one of these pairs. Returns false if there are none.
fn Model.follow(edit self, reason: Reason, allowed: [(Int, Int)]) -> Bool {
  if allowed.is_empty() { return false }
  expect @earlier.size < @listed.size
  next = @listed[@earlier.size]
  expect next.reason == reason
  expect allowed.has((next.first, next.second)) or allowed.has((next.second, next.first))
  expect @balance(next.first) <= @balance(next.second)
  @earlier.push(next)
  true
}

// A tier's item is chosen before its partner. So if one of those that share a rank has no partner,
// the tier may get no join.
fn Model.follow_join(edit self, choices: [List<(Int, Int)>]) {
  allowed = choices.flat_map(pairs => pairs)
  is_next = @listed.get(@earlier.size) is some(next)
    and next.reason == :join
    and (allowed.has((next.first, next.second)) or allowed.has((next.second, next.first)))
  if is_next or not choices.any(pairs => pairs.is_empty()) { _ = @follow(:join, allowed) }
}

fn expect_follows_rules(comparisons: [Comparison<Int>], max_appearances: Size, unavailable: [Int]) {
  ranking = fit(comparisons)
  listed = ranking.suggestions(no_limit, max_appearances, unavailable)
  var model = Model { comparisons, max_appearances, unavailable, listed }
  while model.follow(:link, model.links()) {}

  for pool in ranking.pools {
    largest = pool.tiers.map(tier => tier.standings.size).max()
    main_at = pool.tiers.find_where(tier => tier.standings.size == largest) else panic("it's empty")
    main = pool.tiers[main_at]
    for at, tier in pool.tiers {
      if at != main_at { model.follow_join(model.joins(tier, main)) }
    }
  }

  while model.follow(:fill, model.fills()) {}

  expect model.earlier == listed
  for limit in 0..=listed.size {
    expect ranking.suggestions(limit, max_appearances, unavailable) == listed[..limit]
  }
}

// Up to 12 items with small counts, so that there are many pools, tiers and open choices.
fn scattered(edit rng: random.Rng) -> List<Comparison<Int>> {
  size = rng.between(2, 12)
  List.filled_by(rng.between(1, 3 * size), _ => {
    first = rng.below(size)
    Comparison {
      first,
      second: (first + rng.between(1, size - 1)) % size,
      outcome: Outcome.all[rng.below(5) / 2],
      is_ordered: rng.chance(0.3),
      count: u32(rng.below(3)),
    }
  })
}

test "suggestions follow the rules, and a lower limit gives the start of the list" (
  drawn: List<Drawn>,
  max_appearances: Id,
  unavailable: List<Id>,
) {
  expect_follows_rules(comparisons_of(drawn), max_appearances, unavailable)
}

test "suggestions follow the rules among many small pools and tiers" (seed: u32) {
  set_time_limit(120s)
  var rng = random.new(seed)
  for max_appearances in [1, 1, 2, 2, 3, no_limit] {
    unavailable = List.filled_by(rng.below(4), _ => rng.below(12))
    expect_follows_rules(scattered(edit rng), max_appearances, unavailable)
  }
}

test "any outcome of a link joins two pools, and an upset or a tie in a join joins two tiers" (
  seed: u32,
) {
  var rng = random.new(seed)
  comparisons = scattered(edit rng)
  ranking = fit(comparisons)
  var linked = copy comparisons
  for at, s in ranking.suggestions(no_limit, max_appearances: 2) {
    if s.reason == :link {
      linked.push(in_order(s.first, s.second, Outcome.all[rng.below(3)]))
      expect fit(linked).pools.size == ranking.pools.size - at - 1
    }

    if s.reason == :join {
      is_first_above = ranking.predict(s.first, s.second) == :first_above
      (upper, lower) = if is_first_above { (s.first, s.second) } else { (s.second, s.first) }
      expect ranking.lead(upper, lower) is none
      for result in [win(lower, upper), tie(lower, upper)] {
        expect fit(comparisons + [result]).lead(upper, lower) is not none
      }
    }
  }
}

test "if the upper item always wins, no join comes up more than twice, and so they run out" (
  seed: u32,
) {
  var rng = random.new(seed), played = Map<(Int, Int), Int>()
  var comparisons = scattered(edit rng)
  loop {
    [s] = fit(comparisons).suggestions(1) else panic("two items are free")
    if s.reason == :fill { return }
    is_first_above = has_chain(comparisons, s.first, s.second)
    (upper, lower) = if is_first_above { (s.first, s.second) } else { (s.second, s.first) }
    comparisons.push(win(upper, lower))
    played.increment((upper, lower))
    expect played.values().all(times => times <= 2)
  }
}
