import bradleyterry { Comparison, Concern, fit, win }
import ./helpers {
  Drawn, comparisons_of, ladder, numbered_results, results, ring, strength_of, with_huge_counts,
}

fn concerns_of(text: Str) -> List<Concern> { fit(results(text)).concerns() }

test concerns_of {
  ""            => [:no_items]
  "a>b b>a a=b" => []
  "a>b b>a c>d" => [:unlinked_pools(2), :separate_tiers(1)]
  "a>b! a<b!"   => [:order_confounded]
  "a>b! b>a!"   => [:order_unbounded]
  "a>b a=b b>c" => [:separate_tiers(0), :ties_counted_as_halves]
}

const newcomer = 0

test "a newcomer who could be anywhere on a ladder is a concern" {
  expect fit(ladder(12, 20, start: 1)).concerns() == []
  ranking = fit(ladder(12, 20, start: 1) + [win(1, newcomer), win(newcomer, 12)])
  expect ranking.concerns() == [:barely_known(0, 0, 6)]

  standings = ranking.single_table() else panic("they're in one tier")
  expect standings[6].item == newcomer and standings[6].rank == 7
  strength = strength_of(ranking, newcomer)
  expect strength.value.is_near(0.0, 5e-5) and strength.standard_error.is_near(2469.0, 0.5)
  lead = ranking.lead(1, 2) else panic("they're in one tier")
  expect lead.value.is_near(2.9957, 5e-5) and lead.standard_error.is_near(1.0247, 5e-5)
}

test "the concern for a barely known item says where to find it" {
  expect "{Concern.barely_known(2, 1, 6)}"
    == "pools[2].tiers[1].standings[6] has a standard error over 10"
}

test "an error is a concern once it's over 10, and a tier only gets one" {
  (size, error, count) = each((300, 9.9999, 0), (301, 10.0166, 1))
  ranking = fit(ring(size))
  standings = ranking.single_table() else panic("they're in one tier")
  expect standings.all(s => s.strength is some(e) and e.standard_error.is_near(error, 5e-5))
  expect ranking.concerns().size == count
}

// A ladder with a newcomer, whose items are numbered from `start`.
fn loose_tier(start: Int, size: Int) -> List<Comparison<Int>> {
  comparisons = ladder(size, 20, start: 1) + [win(1, newcomer), win(newcomer, size)]
  comparisons.map(c => Comparison { ..c, first: start + c.first, second: start + c.second })
}

test "barely known items come after the other concerns, in the order of their tiers" {
  // The first pool's loose tiers are at levels 0 and 2, and the second's is at level 0.
  comparisons = loose_tier(100, 12)
    + loose_tier(200, 10)
    + loose_tier(300, 8)
    + numbered_results("301>1 1>101 1=2")
  expect fit(comparisons).concerns() == [
    :unlinked_pools(2),
    :separate_tiers(0),
    :barely_known(0, 0, 4),
    :barely_known(0, 2, 6),
    :barely_known(1, 0, 5),
  ]
}

test "any tier with an error over 10 has one concern, which leads to its largest" (
  drawn: List<Drawn>,
  ties_as_halves: Bool,
) {
  comparisons = with_huge_counts(comparisons_of(drawn), [1, 1000, 1, 1_000_000])
  ranking = fit(comparisons, ties_as_halves: ties_as_halves)
  var listed = ranking.concerns()
  while listed.last() is some(:poor_fit(_, _, _, _)) { _ = listed.pop() }

  for pool_at, pool in reverse ranking.pools {
    for tier_at, tier in reverse pool.tiers {
      errors = tier.standings.filter_map(standing => standing.strength?.standard_error)
      if not errors.any(error => error > 10.0) { continue }
      some(:barely_known(in_pool, in_tier, row)) = listed.pop() else panic("it isn't listed")
      expect (in_pool, in_tier) == (pool_at, tier_at) and errors[row] == errors.max()
    }
  }

  expect listed.all(concern => concern is not :barely_known(_, _, _))
}

// In each of these, one more loss raises a lead that the search leaves on a flat stretch
// (NOTES.md).
test "a lead that the search can't place comes with a concern" {
  comparisons = each(
    ladder(6, 1_000_000, start: 1) + [win(1, newcomer), win(newcomer, 6)],
    numbered_results("1=2 0<1 4>3*most 4<0 1>2 3>5*123456789 5>1*123456789"),
  )

  expect fit(comparisons, ties_as_halves: true).concerns() is [:barely_known(0, 0, _)]
}

fn table_of(text: Str) -> Text? {
  ranking = fit(results(text))
  (try ranking.single_table()).map(standing => standing.item).join(" ")
}

test table_of {
  "a>b b>a b>a" => "b a"
  ""            => none
  "a>b"         => none
  "a=b c=d"     => none
}
