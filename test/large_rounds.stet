// Asks for suggestions among 200,000 items. Each list takes under a second alone, and one whose
// cost grew with the square of the items would take minutes.

import bradleyterry { Comparison, Reason, Suggestion, fit, win }

const size = 200_000

// `expected` has the number of links, joins and fills.
fn ask(
  name: Str,
  comparisons: [Comparison<Int>],
  expected: [Int],
  limit: Size = 1_000_000,
  max_appearances: Size = 1,
) -> List<Suggestion<Int>> {
  ranking = fit(comparisons)
  start = Clock.monotonic()
  suggestions = ranking.suggestions(limit, max_appearances)
  took = Clock.monotonic() - start
  counts = Reason.all.map(reason => suggestions.count(s => s.reason == reason))
  Console.print("{name}: {counts} in {took}")
  if counts != expected { panic("those aren't the numbers of links, joins and fills") }
  if took > 8s { panic("that took too long") }
  suggestions
}

fn full_rounds() {
  _ = ask("strangers", List.filled_by(size / 2, at => win(2 * at, 2 * at + 1, 0)), [100_000, 0, 0])
  chain = ask("a chain", List.filled_by(size - 1, at => win(at, at + 1)), [0, 1, 99_999])
  star = ask("a champion", List.filled_by(size - 1, at => win(0, at + 1)), [0, 1, 99_999])
  for join in [chain[0], star[0]] {
    if [join.first, join.second].sorted() != [0, 1] { panic("the first two weren't joined") }
  }
}

// In each of these, one item is paired with nearly all the others, and no two of those are level.
fn rounds_with_busy_items() {
  pools = List.filled_by(size / 2, at => win(2 * at, 2 * at + 1, u32(at + 1)))
  _ = ask("uneven pools", pools, [99_999, 1, 100_000], limit: size, max_appearances: size)

  veterans = List.filled_by(size - 2, at => win(at, at + 1, u32(1_000_000 + 5 * at)))
  _ = ask(
    "a newcomer",
    veterans + [win(0, -1)],
    [0, 199_998, 200_002],
    limit: 2 * size,
    max_appearances: size,
  )
}

fn rounds_of_joins() {
  pools = List.filled_by(size / 2, at => win(2 * at, 2 * at + 1))
  _ = ask("even pools", pools, [99_999, 100_000, 1], limit: size, max_appearances: size)

  // Each rival has to pass over the best item of the main tier.
  main_tier = List.filled_by(999, at => at).flat_map(at => [win(at, at + 1, 2), win(at + 1, at)])
  rivals = List.filled_by(size - 1000, at => win(1000 + at, 0, 2))
  _ = ask("rivals", main_tier + rivals, [0, 199_000, 1000], limit: size, max_appearances: size)
}

fn main() {
  full_rounds()
  rounds_of_joins()
  rounds_with_busy_items()
}
