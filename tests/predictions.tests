import bradleyterry { Chances, Comparison, Prediction, fit, in_order, tallies, tie, win }
import random
import ./helpers { Drawn, comparisons_of, has_chain, results }

fn is_about(prediction: Prediction?, first_wins: F64, second_wins: F64, tie: F64?) -> Bool {
  some(:chances(chances)) = prediction else return false
  chances.first_wins.is_near(first_wins, 1e-9)
    and chances.second_wins.is_near(second_wins, 1e-9)
    and chances.tie.map(chance => chance.round_to(9)) == tie
}

test "a lone pair is predicted to do as it did" {
  ranking = fit([win(1, 2, 5), win(2, 1, 2), tie(1, 2, 3)])
  expect is_about(ranking.predict(1, 2), 0.5, 0.2, 0.3)
  expect is_about(ranking.predict(2, 1), 0.2, 0.5, 0.3)
}

test "odds multiply along a chain, and the variances of the leads add" {
  ranking = fit([win(1, 2, 2), win(2, 1), win(2, 3, 2), win(3, 2)])
  expect is_about(ranking.predict(1, 3), 0.8, 0.2, 0.0)
  lead = ranking.lead(3, 1) else panic("they're in one tier")
  expect lead.value.is_near(0.25.ln(), 1e-9) and lead.standard_error.is_near(3.0.sqrt(), 1e-9)
}

test "the order advantage only goes to an item that comes first" {
  ranking = fit([
    in_order(1, 2, :first_won, 3),
    in_order(1, 2, :second_won),
    in_order(2, 1, :first_won, 3),
    in_order(2, 1, :second_won),
  ])

  expect is_about(ranking.predict(1, 2), 0.5, 0.5, 0.0)
  expect is_about(ranking.predict(1, 2, is_ordered: true), 0.75, 0.25, 0.0)
  expect is_about(ranking.predict(2, 1, is_ordered: true), 0.75, 0.25, 0.0)
}

test "with no order advantage, it doesn't matter who comes first" {
  // The advantage is confounded, unbounded, and never seen.
  ranking = fit(results(each("a>b! a>b! a<b!", "a>b! a>b! b>a!", "a>b a>b b>a")))
  expect is_about(ranking.predict("a", "b", is_ordered: true), 2.0 / 3.0, 1.0 / 3.0, 0.0)
  expect is_about(ranking.predict("b", "a", is_ordered: true), 1.0 / 3.0, 2.0 / 3.0, 0.0)
}

test "ties that were counted as halves get no chance" {
  expect is_about(fit(results("a>b a=b")).predict("a", "b"), 0.75, 0.25, none)
}

test "only a chain of wins puts one tier above another" {
  ranking = fit(results("a>b b>c d>c x>y"))
  expect ranking.predict("a", "c") == :first_above and ranking.predict("c", "d") == :second_above
  expect ranking.predict("a", "d") == :undecided and ranking.predict("d", "b") == :undecided
  expect ranking.predict("a", "y") == :unlinked
  expect ranking.predict("a", "z") is none and ranking.lead("z", "a") is none
}

test "numbers are given for just the pairs with chains both ways" (
  drawn: List<Drawn>,
  is_ordered: Bool,
) {
  comparisons = comparisons_of(drawn)
  ranking = fit(comparisons)
  for a, _ in tallies(comparisons) {
    for b, _ in tallies(comparisons) {
      prediction = ranking.predict(a, b, is_ordered) else panic("both were compared")
      chains = (has_chain(comparisons, a, b), has_chain(comparisons, b, a))
      is_linked = has_chain(comparisons, a, b, ignores_outcomes: true)
      expect (ranking.lead(a, b) is not none) == (chains == (true, true))
      match prediction {
        :chances(Chances { first_wins, second_wins, tie }) => {
          expect chains == (true, true)
          expect first_wins > 0.0 and second_wins > 0.0
          expect (first_wins + second_wins + (tie else 0.0)).is_near(1.0, 1e-12)
        }
        :first_above => expect chains == (true, false)
        :second_above => expect chains == (false, true)
        :undecided => expect chains == (false, false) and is_linked
        :unlinked => expect not is_linked
      }
    }
  }
}

// This runs out of time if each prediction looks at all that the champion beat.
test "a champion is quickly put above each of a crowd that it beat" {
  comparisons = List.filled_by(30_000, at => win(-1, at))
  ranking = fit(comparisons)
  expect comparisons.all(c => ranking.predict(c.first, c.second) == :first_above)
}

// A crowd beat a hub, which beat another crowd, and each member of a crowd beat a follower of its
// own. No pair is far apart, so no prediction should have to look at a whole crowd.
test "any pair is quickly predicted, whichever side of it a crowd is on" {
  (crowd, hub) = (10_000, -1)
  var comparisons = List<Comparison<Int>>()
  for upper in 0..4 * crowd by 4 {
    lower = upper + 2
    comparisons.extend([win(upper, hub), win(hub, lower)])
    comparisons.extend([win(upper, upper + 1), win(lower, lower + 1)])
  }

  ranking = fit(comparisons)
  var rng = random.new(1)
  for _ in 0..100_000 {
    a = if rng.chance(0.2) { hub } else { rng.below(4 * crowd) }
    b = if rng.chance(0.2) { hub } else { rng.below(4 * crowd) }
    if a == b { continue }
    expect ranking.predict(a, b)
      == if is_above_in_crowds(a, b) {
        Prediction.first_above
      } else if is_above_in_crowds(b, a) {
        Prediction.second_above
      } else {
        Prediction.undecided
      }
  }
}

fn is_above_in_crowds(a: Int, b: Int) -> Bool {
  is_follower = a >= 0 and a % 2 == 0 and b == a + 1
  is_follower or ((a < 0 or a % 4 == 0) and (b < 0 or b % 4 >= 2))
}
