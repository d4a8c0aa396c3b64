// The choices that the rules for suggestions leave open. Each test varies a count that the rules
// don't mind, and expects every answer that they allow to come up about equally often.

import bradleyterry { Comparison, Suggestion, fit, tie, win }
import ./helpers { Drawn, comparisons_of, ring }

// Each answer should come up 200 times, and 60 is over four standard deviations.
fn expect_even<T: Key + Copy + Owned, E>(answer_count: Int, answer_for: fn(u32) -> T fails E)
    fails E {
  var seen = Map<T, Int>()
  for count in 1..=200 * answer_count { seen.increment(answer_for(u32(count))) }

  expect seen.size == answer_count
  expect seen.values().all(times => 140 <= times <= 260)
}

fn pair_of(suggestion: Suggestion<Int>) -> (Int, Int) {
  (min(suggestion.first, suggestion.second), max(suggestion.first, suggestion.second))
}

fn times(comparisons: [Comparison<Int>], count: u32) -> List<Comparison<Int>> {
  comparisons.map(c => Comparison { ..c, count })
}

test "a link favors neither winners nor early items, in whom it takes or who goes first" {
  expect_even(8, count => fit([win(0, 1, count), win(2, 3, count)]).suggestions(1))
}

test "a join takes any of the items that share a rank" {
  expect_even(6, count => pair_of(fit(ring(3) + [tie(3, 4, count), win(0, 3)]).suggestions(1)[0]))
  expect_even(6, count => pair_of(fit(ring(3) + [tie(3, 4, count), win(3, 0)]).suggestions(1)[0]))
}

test "a tier gets no join if the item that's drawn from it has no partner" {
  expect_even(2, count => {
    fit([tie(0, 1), tie(2, 3, count), win(0, 2, 2), win(1, 2, 2)]).suggestions(1)[0].reason
  })
}

test "a fill ignores strengths and the input's order" {
  expect_even(12, count => {
    var comparisons = List<Comparison<Int>>()
    for weaker in 0..4 {
      for stronger in 0..weaker {
        comparisons.extend([win(stronger, weaker, 3 * count), win(weaker, stronger, count)])
      }
    }

    fit(comparisons).suggestions(1)
  })
}

test "an item that appears again gets a new draw" {
  expect_even(9, count => {
    joins = fit(times(ring(3), count) + [win(0, 3), win(0, 4)]).suggestions(2, max_appearances: 2)
    joins.map(s => pair_of(s))
  })
}

test "a change to just an outcome, an order or a count gives new choices" {
  changes = [
    win(0, 1),
    tie(0, 1),
    Comparison { ..win(0, 1), is_ordered: true },
    Comparison { ..win(0, 1), outcome: :second_won },
    win(0, 1, 2),
  ]
  lists =
    changes.map(change => fit(ring(20, start: 2) + [change]).suggestions(10, unavailable: [0, 1]))
  expect Set.of(lists).size == changes.size
}

test "the same input and request give the same suggestions" (drawn: List<Drawn>) {
  comparisons = comparisons_of(drawn)
  expect fit(comparisons).suggestions(10, 2) == fit(comparisons).suggestions(10, 2)
}
