// The search's limit on steps, which a caller can't set.

import ./tests/helpers { ladder, numbered_results }

fn fit_in_steps(comparisons: [Comparison<Int>], step_limit: Size) -> Ranking<Int> {
  fit_with_step_limit(comparisons, default_max_tier_size, ties_as_halves: false, step_limit)
}

test "a search that hasn't settled gives no ranking" {
  comparisons = numbered_results("1>2*30 2>1 2>3*5 3>1")
  expect fit_in_steps(comparisons, each(0, 1, 4)) fails :did_not_converge
  expect fit_in_steps(comparisons, 15) succeeds
}

// This took 600 steps when the damping was in proportion to the last step's length.
test "damping doesn't slow the search to a crawl" {
  text = """
    3<1!*1000000 8>4!*1000000 10<5!*1000000 6>1!*most 0>9!*1000000 2<5! 7<2! 2=3! 10>7!*2 4>6!*most
    2<4!*1000000 8>9!*most 4=3! 5=6!*most 9=10!*most 1=3! 3=1!*1000 10>5! 0=5! 4<1!*most 3>1!*most
    5>8!*2 7>1!*most 4=6! 9=2! 3>6! 7<10!*1000000 7>6!*1000000 3>9!*most 2>0!*2 0<2! 2>1!
    """

  expect fit_in_steps(numbered_results(text), 100) succeeds
}

// A group could be anywhere in the lower half of a steep ladder. All its results are so one-sided
// that they say next to nothing, however many there are.
test "many results that say nothing don't slow the search to a crawl" (seed: u32) {
  var rng = random.new(seed)
  size = rng.between(40, 100)
  var comparisons = ladder(size, 1000, start: 1)
  group_size = rng.between(2, 40)
  for at in 0..group_size {
    comparisons.push(win(-at, -((at + 1) % group_size)))
    for item in 1..size / 2 - 10 { comparisons.push(win(item, -at)) }

    comparisons.push(win(-at, size))
  }

  expect fit_in_steps(comparisons, 60) succeeds
}
