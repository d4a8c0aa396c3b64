import bradleyterry { Comparison, Standing, fit, tallies, tie, win }
import ./helpers { Drawn, comparisons_of, has_chain, place_of, results }

// Writes each tier as its level and its items, with "|" between pools.
fn layout(text: Str) -> Text {
  pools = fit(results(text)).pools.map(pool => {
    pool.tiers
      .map(tier => "{tier.level}:{tier.standings.map(s => s.item).sorted().join("")}")
      .join(" ")
  })

  pools.join(" | ")
}

test layout {
  ""                    => ""
  "a>b"                 => "0:a 1:b"
  "a=b"                 => "0:ab"
  "a>b b>c c>a"         => "0:abc"
  "a>b b>a c>d"         => "0:ab | 0:c 1:d"
  "c>d d>c a>b b>a b>c" => "0:ab 1:cd"
  "a>b a>c a=c b>c"     => "0:abc"
  "a>c b>c"             => "0:a 0:b 1:c"
  "a>c a>b b>c d>c"     => "0:a 0:d 1:b 2:c"
}

test "a result that never happened links nobody" {
  expect fit([win(1, 2, 0), tie(1, 2, 0)]).pools.size == 2
}

test "an item can't be compared with itself" {
  expect fit([win(1, 2), tie(2, 2)]) fails :compared_with_itself(1)
  expect fit([win(1, 2), win(2, 1), win(3, 3, 0), tie(2, 2)]) fails :compared_with_itself(2)
}

fn expect_follows_chains(comparisons: [Comparison<Int>]) {
  ranking = fit(comparisons)
  items = tallies(comparisons).keys()
  listed =
    ranking.pools.flat_map(pool => pool.tiers.flat_map(tier => tier.standings.map(s => s.item)))
  expect listed.sorted() == items.sorted()

  for a in items {
    for b in items {
      (here, there) = (place_of(ranking, a), place_of(ranking, b))
      expect (here.pool == there.pool) == has_chain(comparisons, a, b, ignores_outcomes: true)
      (leads, trails) = (has_chain(comparisons, a, b), has_chain(comparisons, b, a))
      expect (here == there) == (leads and trails)
      if leads and not trails { expect here.level < there.level and here.tier < there.tier }
    }

    is_unbeaten = items.all(b => has_chain(comparisons, a, b) or not has_chain(comparisons, b, a))
    expect (place_of(ranking, a).level == 0) == is_unbeaten

    above = items.filter(b => has_chain(comparisons, b, a) and not has_chain(comparisons, a, b))
    expect place_of(ranking, a).level
      == (above.map(b => place_of(ranking, b).level + 1).max() else 0)
  }
}

test "pools and tiers follow the chains of results" (drawn: List<Drawn>) {
  expect_follows_chains(comparisons_of(drawn))
}

test "pools and tiers follow the chains for every pattern of wins among four items" {
  for pattern in 0..4096 {
    var comparisons = List<Comparison<Int>>()
    for a in 0..4 {
      for b in 0..4 {
        if a != b {
          comparisons.push(win(a, b, u32((pattern >> comparisons.size) & 1)))
        }
      }
    }

    expect_follows_chains(comparisons)
  }
}

test "pools, tiers of one level and items of one rank are listed as they first appear" (
  drawn: List<Drawn>,
) {
  comparisons = comparisons_of(drawn)
  named = comparisons.flat_map(c => [c.first, c.second])
  pools = fit(comparisons).pools
  expect pools
    .map(pool => first_seen(named, pool.tiers.flat_map(tier => tier.standings)))
    .is_sorted()
  for pool in pools {
    expect pool.tiers.map(tier => (tier.level, first_seen(named, tier.standings))).is_sorted()
    for tier in pool.tiers {
      expect tier.standings.map(s => (s.rank, first_seen(named, [s]))).is_sorted()
    }
  }
}

fn first_seen(named: [Int], standings: [Standing<Int>]) -> Int {
  named.find_where(item => standings.any(s => s.item == item)) else panic("none of them was named")
}
