import bradleyterry { Comparison, fit, in_order }
import ./helpers { results, strength_of }

fn order_advantage_for(text: Str) -> Str {
  match fit(results(text)).order_advantage {
    :estimated(_) => "estimated"
    :no_ordered_results => "no ordered results"
    :confounded => "confounded"
    :unbounded => "unbounded"
  }
}

test order_advantage_for {
  "a>b b>a"                                 => "no ordered results"
  "a>b! b>c c>b"                            => "no ordered results"
  "a>b! a<b!"                               => "confounded"
  "a>b! a<b! b>c! b<c! a>c! a<c!"           => "estimated"
  "a>x! a<x! b>x! b<x! a>y! a<y! b>y! b<y!" => "confounded"
  "a>b! b>a!"                               => "unbounded"
  "a<b! b<a!"                               => "unbounded"
  "a>b! b>a! a<b!"                          => "unbounded"
  "a>b! b>a! a<b! b<a!"                     => "estimated"
  "a>b! a<b! a>b b>a"                       => "estimated"
  "a>b! b>a! c<d! d<c!"                     => "estimated"
}

test "a pair that met both ways round splits its leads into strength and order" {
  ranking = fit([
    in_order(1, 2, :first_won, 8),
    in_order(1, 2, :second_won, 1),
    in_order(2, 1, :first_won, 3),
    in_order(2, 1, :second_won, 6),
  ])

  :estimated(advantage) = ranking.order_advantage else panic("it wasn't estimated")
  error = (1.0 / 8.0 + 1.0 + 1.0 / 3.0 + 1.0 / 6.0).sqrt() / 2.0
  expect advantage.value.is_near(2.0.ln(), 1e-9) and advantage.standard_error.is_near(error, 1e-9)
  expect strength_of(ranking, 1).value.is_near(4.0.ln() / 2.0, 1e-9)
  expect strength_of(ranking, 1).standard_error.is_near(error / 2.0, 1e-9)
}

// The American League East in 1987, as fitted in Agresti's Categorical Data Analysis.
test "a fit gives the published home advantage of a baseball season" {
  // Each row is a home team's wins and losses against each visitor.
  games = [
    [(0, 0), (4, 3), (4, 2), (4, 3), (6, 1), (4, 2), (6, 0)],
    [(3, 3), (0, 0), (4, 2), (4, 3), (6, 0), (6, 1), (4, 3)],
    [(2, 5), (4, 3), (0, 0), (2, 4), (4, 3), (4, 2), (6, 0)],
    [(3, 3), (5, 1), (2, 5), (0, 0), (4, 3), (4, 2), (6, 1)],
    [(5, 1), (2, 5), (3, 3), (4, 2), (0, 0), (5, 2), (6, 0)],
    [(2, 5), (3, 3), (3, 4), (4, 3), (4, 2), (0, 0), (2, 4)],
    [(2, 5), (1, 5), (1, 6), (2, 4), (1, 6), (3, 4), (0, 0)],
  ]

  var comparisons = List<Comparison<Int>>()
  for home, row in games {
    for away, (wins, losses) in row {
      if home == away { continue }
      comparisons.push(in_order(home, away, :first_won, u32(wins)))
      comparisons.push(in_order(home, away, :second_won, u32(losses)))
    }
  }

  ranking = fit(comparisons)
  :estimated(advantage) = ranking.order_advantage else panic("it wasn't estimated")
  expect advantage.value.is_near(0.3023, 1e-4) and advantage.standard_error.is_near(0.1309, 1e-4)
  for team, published in [1.6196, 1.4754, 1.3271, 1.2813, 1.1438, 0.7047, 0.0] {
    lead = strength_of(ranking, team).value - strength_of(ranking, 6).value
    expect lead.is_near(published, 1e-4)
  }
}
