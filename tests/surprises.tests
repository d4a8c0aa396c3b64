import bradleyterry { Comparison, fit, tie, win }
import ./helpers { Drawn, comparisons_of, ladder, results }

test "an upset comes before a tie, and a tie before the usual result" {
  comparisons = [win(1, 2, 7), tie(1, 2, 2), win(2, 1)]
  surprises = fit(comparisons).most_surprising(2)
  expect surprises.map(s => (s.index, s.chance.round_to(9))) == [(2, 0.1), (1, 0.2)]
  expect surprises[0].comparison == win(2, 1)
}

test "a result with no fitted chance isn't listed" {
  expect fit(results("a=b a>b a>c")).most_surprising(9).map(s => s.index) == [1]
}

test "the surprises are the results that were predicted least" (drawn: List<Drawn>, limit: u8) {
  comparisons = comparisons_of(drawn)
  ranking = fit(comparisons)
  var expected = List<(F64, Int)>()
  for index, c in comparisons {
    some(:chances(chances)) = ranking.predict(c.first, c.second, c.is_ordered) else continue
    by_outcome = [some(chances.first_wins), some(chances.second_wins), chances.tie]
    if c.count > 0 and by_outcome[Int(c.outcome)] is some(chance) { expected.push((chance, index)) }
  }

  all_chances = expected.map(((chance, _)) => chance)
  expected.sort_by(((chance, index)) => (least_equal(chance, all_chances), index))
  surprises = ranking.most_surprising(limit)
  expect surprises.map(s => (s.chance, s.index)) == expected.first_items(limit)
  expect surprises.all(s => s.comparison == comparisons[s.index])
}

// The least of the chances that count as equal to this one.
fn least_equal(chance: F64, chances: [F64]) -> F64 {
  lower = chances.first_where(other => other < chance <= other * (1.0 + 1e-9)) else return chance
  least_equal(lower, chances)
}

test "two chances count as equal if a third is within a billionth of both" {
  // Each pair's favorite has a chance of 1 - 1 / count.
  counts: [u32] = [4_000_000_000, 1_000_000_000, 600_000_000, 100_000_000]
  var comparisons = List<Comparison<Int>>()
  for at, count in counts {
    comparisons.extend([win(at, at + 10, count - 1), win(at + 10, at)])
  }

  expect fit(comparisons).most_surprising(8).map(s => s.index) == [1, 3, 5, 7, 6, 0, 2, 4]
}

test "rounding doesn't choose between two results with a chance of 1 in 5" {
  expect fit([win(1, 2, 3), win(2, 1), tie(1, 2)]).most_surprising(1).map(s => s.index) == [1]
}

// Its chances are in proportion to its counts, so the right order takes no floats to find.
test "a lone pair's results are listed by their counts, and then in the input's order" {
  counts: [u32] = [1, 2, 3, 7, 1000, 1001, 4_000_000_000]
  for wins in counts {
    for losses in counts {
      for ties in counts {
        forward = [win(1, 2, wins), win(2, 1, losses), tie(1, 2, ties)]
        for comparisons in [copy forward[..], forward.reversed()] {
          expect fit(comparisons).most_surprising(3).map(s => s.index)
            == [0, 1, 2].sorted_by(index => comparisons[index].count)
        }
      }
    }
  }
}

test "of two pools with the same results, the earlier result is listed first" (drawn: List<Drawn>) {
  own = comparisons_of(drawn)

  // The copy is in the opposite order, so that it's rounded differently.
  twins = own.reversed().map(c => Comparison { ..c, first: c.first + 10, second: c.second + 10 })
  listed = fit(own + twins).most_surprising(2 * own.size).map(s => s.index)
  for at, index in listed {
    if index < own.size { expect listed[at..].has(2 * own.size - 1 - index) }
  }
}

test "the greater of two upsets comes first, though both chances round to 0" {
  ranking = fit([win(50, 0), win(60, 0)] + ladder(61, 1_000_000_000))
  expect ranking.most_surprising(2).map(s => (s.index, s.chance)) == [(1, 0.0), (0, 0.0)]
}

type Rung = Int where 0 <= it <= 80

// With no ties and no order, a win is less likely just when the winner trails by more. A lead
// doesn't round to 0, as a chance does.
test "wins are listed by how far the winner trails, however far that is" (
  wins: List<(Rung, Rung)>,
) {
  drawn = wins.first_items(20).filter(((a, b)) => a != b).map(((a, b)) => win(Int(a), Int(b)))
  comparisons = drawn + ladder(81, 1_000_000_000)
  ranking = fit(comparisons)
  leads = ranking.most_surprising(comparisons.size).map(s => {
    ranking.lead(s.comparison.first, s.comparison.second)?.value else panic("they're in one tier")
  })

  expect leads.size == comparisons.size

  // Favorites are left out, since chances near 1 count as equal.
  for at, lead in leads {
    if lead < 0.0 { expect leads[..at].all(earlier => earlier < lead + 1e-6) }
  }
}
