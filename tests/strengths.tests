import bradleyterry { Comparison, fit, win }
import ./helpers { results, strength_of }

test "two items get the log of their odds, and its textbook standard error" {
  (wins, losses) = each((3, 1), (1, 1), (2, 50), (4_294_967_295, 1))
  strength = strength_of(fit([win(1, 2, u32(wins)), win(2, 1, u32(losses))]), 1)

  // Each is half of the lead away from their mean.
  expect strength.value.is_near((F64(wins) / F64(losses)).ln() / 2.0, 1e-9)
  expect strength.standard_error.is_near((1.0 / F64(wins) + 1.0 / F64(losses)).sqrt() / 2.0, 1e-9)
}

// Stigler's citations among four journals, as fitted in Agresti's Categorical Data Analysis.
test "a fit gives the published strengths of four journals" {
  cited = [[0, 730, 498, 221], [33, 0, 68, 17], [320, 813, 0, 142], [284, 276, 325, 0]]
  var comparisons = List<Comparison<Int>>()
  for a, row in cited {
    for b, count in row {
      if a != b { comparisons.push(win(a, b, u32(count))) }
    }
  }

  ranking = fit(comparisons)
  expect ranking.pools[0].tiers[0].standings.map(s => s.item) == [3, 0, 2, 1]
  for journal, published in [0.0, -2.949, -0.480, 0.269] {
    lead = strength_of(ranking, journal).value - strength_of(ranking, 0).value
    expect lead.is_near(published, 0.001)
  }
}

test "equally strong items share a rank, in the order in which they appeared" {
  // a and b lead c and d by odds of 3 to 1, and e by 2 to 1.
  ranking = fit(results("d>a a>b a>c b>c c>d b>d e>a a>e a>e"))
  expect ranking.pools[0].tiers[0].standings.map(s => "{s.rank}{s.item}")
    == ["1a", "1b", "3e", "4d", "4c"]
}

test "strengths within a billionth share a rank, whichever others are near them" {
  // Each leads the next by 7.5e-10, so the first leads the last by more than a billionth.
  (more, fewer): (u32, u32) = (4_000_000_003, 4_000_000_000)
  ranking = fit([win(1, 2, more), win(2, 1, fewer), win(2, 3, more), win(3, 2, fewer)])
  expect ranking.pools[0].tiers[0].standings.map(s => s.rank) == [1, 1, 1]

  apart = fit([win(1, 2, more + 2), win(2, 1, fewer)])
  expect apart.pools[0].tiers[0].standings.map(s => s.rank) == [1, 2]
}

test "an unbeaten item gets no strength, and doesn't change the others" {
  ranking = fit(results("x>a x>a a>b a>b b>a"))
  expect ranking.pools[0].tiers[0].standings[0].strength is none
  expect strength_of(ranking, "a").value.is_near(2.0.ln() / 2.0, 1e-9)
}
