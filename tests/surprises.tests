import bradleyterry { fit, tie, win }
import ./helpers { Drawn, comparisons_of, results }

test "an upset comes before a tie, and a tie before the usual result" {
  comparisons = [win(1, 2, 7), tie(1, 2, 2), win(2, 1)]
  surprises = fit(comparisons).most_surprising(2)
  expect surprises.map(s => (s.index, s.chance.round_to(9))) == [(2, 0.1), (1, 0.2)]
  expect surprises[0].comparison == win(2, 1)
}

test "a result with no fitted chance isn't listed" {
  expect fit(results("a=b a>b a>c")).most_surprising(9).map(s => s.index) == [1]
}

test "the surprises are the results that were predicted least" (drawn: List<Drawn>, limit: u8) {
  comparisons = comparisons_of(drawn)
  ranking = fit(comparisons)
  var expected = List<(F64, Int)>()
  for index, c in comparisons {
    some(:chances(chances)) = ranking.predict(c.first, c.second, c.is_ordered) else continue
    by_outcome = [some(chances.first_wins), some(chances.second_wins), chances.tie]
    if c.count > 0 and by_outcome[Int(c.outcome)] is some(chance) { expected.push((chance, index)) }
  }

  surprises = ranking.most_surprising(limit)
  expect surprises.map(s => (s.chance, s.index)) == expected.sorted().first_items(limit)
  expect surprises.all(s => s.comparison == comparisons[s.index])
}
