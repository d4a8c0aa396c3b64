// The check that a fit of a sort's results has reached the peak of the likelihood.

import bradleyterry { Comparison, Ranking }

// Panics unless each item is expected to score what it did inside its tier, with half for a tie.
pub fn check_expected_scores(ranking: Ranking<Int>, results: [Comparison<Int>], tolerance: F64) {
  var excess = Map<Int, F64>()
  for c in results {
    some(:chances(chances)) = ranking.predict(c.first, c.second, c.is_ordered) else continue
    score = match c.outcome {
      :first_won => 1.0
      :second_won => 0.0
      :tie => 0.5
    }

    difference = F64(c.count) * (score - chances.first_wins - (chances.tie else 0.0) / 2.0)
    excess.get_or_insert(c.first, 0.0) += difference
    excess.get_or_insert(c.second, 0.0) -= difference
  }

  if not excess.all((_, score) => score.abs() < tolerance) {
    panic("an expected score isn't the real one")
  }
}
