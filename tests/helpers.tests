import bradleyterry { Comparison, Estimate, Outcome, Ranking, win }

// With so few items, generated comparisons often share them.
pub type Id = Int where 0 <= it < 6
pub data Drawn { first: Id, second: Id, outcome: Outcome, is_ordered: Bool, count: u8 }

// Leaves out an item's comparisons with itself, which `fit` refuses.
pub fn comparisons_of(drawn: [Drawn]) -> List<Comparison<Int>> {
  drawn.filter(d => d.first != d.second).map(d => Comparison<Int> {
    first: d.first,
    second: d.second,
    outcome: d.outcome,
    is_ordered: d.is_ordered,
    count: d.count,
  })
}

pub const most = u32.max_value()

// Replaces each count with one of `counts`, so that single results are mixed with huge numbers.
pub fn with_huge_counts(
  comparisons: [Comparison<Int>],
  counts: [u32] = [1, most, 1, 1000, 123_456_789],
) -> List<Comparison<Int>> {
  comparisons.map(c => Comparison { ..c, count: counts[Int(c.count) % counts.size] })
}

// Reads results such as "a>b b=c c<a! 3>12!*1000". A "!" says that the item on the left came first.
// A count may follow a "*", and "*most" is the largest.
pub fn results(text: Str) -> List<Comparison<Text>> {
  text.words().map(word => {
    (result, count) = word.cut('*')
    at = result.find_in(signs) else panic("it has no outcome")
    Comparison<Text> {
      first: result[..at],
      second: result[at + 1..].trim_suffix("!"),
      outcome: outcome_of(result[at]),
      is_ordered: result.ends_with("!"),
      count: if count == "most" { most } else { u32(number(count else "1")) },
    }
  })
}

// The same results, with the items' names as numbers.
pub fn numbered_results(text: Str) -> List<Comparison<Int>> {
  results(text).map(c => Comparison<Int> {
    first: number(c.first),
    second: number(c.second),
    outcome: c.outcome,
    is_ordered: c.is_ordered,
    count: c.count,
  })
}

// The wins and losses of `one` against `other`.
pub fn series(one: Str, other: Str, wins: u32, losses: u32) -> List<Comparison<Text>> {
  [win<Text>(one, other, wins), win<Text>(other, one, losses)]
}

// Each item from `start` on beats the next once, and the last beats the first.
pub fn ring(size: Size, start: Int = 0) -> List<Comparison<Int>> {
  List.filled_by(size, at => win(start + at, start + (at + 1) % size))
}

// Each of `size` items from `start` on beats the next `wins` times, and loses to it once.
pub fn ladder(size: Size, wins: u32, start: Int = 0) -> List<Comparison<Int>> {
  var comparisons = List<Comparison<Int>>()
  for item in start..start + size - 1 {
    comparisons.extend([win(item, item + 1, wins), win(item + 1, item)])
  }

  comparisons
}

const signs = ascii_set("<=>")

fn outcome_of(sign: u8) -> Outcome {
  match sign {
    '>' => :first_won
    '<' => :second_won
    else => :tie
  }
}

fn number(text: Str) -> Int { text.to_int() else panic("it isn't a number") }

pub data Place { pool: Int, tier: Int, level: Int }

pub fn place_of(ranking: Ranking<Int>, item: Int) -> Place {
  for pool_at, pool in ranking.pools {
    for tier_at, tier in pool.tiers {
      if tier.standings.any(standing => standing.item == item) {
        return Place { pool: pool_at, tier: tier_at, level: tier.level }
      }
    }
  }

  panic("the item isn't in the ranking")
}

// Whether a chain of wins and ties leads from one item to another. With `ignores_outcomes`, any
// chain of comparisons will do.
pub fn has_chain(
  comparisons: [Comparison<Int>],
  from: Int,
  to: Int,
  ignores_outcomes: Bool = false,
) -> Bool {
  var reached = Set.of([from]), size = 0
  while reached.size > size {
    size = reached.size
    for c in comparisons {
      if c.count == 0 { continue }
      if reached.has(c.first) and (ignores_outcomes or c.outcome != :second_won) {
        reached.add(c.second)
      }

      if reached.has(c.second) and (ignores_outcomes or c.outcome != :first_won) {
        reached.add(c.first)
      }
    }
  }

  reached.has(to)
}

// The strength of an item that isn't alone in its tier.
pub fn strength_of<Item: Key + Copy + Owned>(ranking: Ranking<Item>, item: Item) -> Estimate {
  standings = ranking.pools.flat_map(pool => pool.tiers.flat_map(tier => tier.standings))
  standings.first_where(s => s.item == item)?.strength else panic("the item has no strength")
}
