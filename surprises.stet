// The results that the ranking least expected.

part of bradleyterry

// `index` is the comparison's position in the input, and `chance` is the fitted chance of its
// outcome happening once, whatever its count.
pub data Surprise<Item: Owned> { index: Int, comparison: Comparison<Item>, chance: F64 }

// Returns up to `limit` results, least likely first, and in the input's order if they're equally
// likely. Those with no fitted chance are left out: a win over a lower tier, and a tie that was
// counted as halves.
pub fn Ranking.most_surprising(self, limit: Size) -> List<Surprise<Item>> {
  claim result.size <= limit

  var candidates = List<(F64, Int)>()
  for index, comparison in @comparisons {
    if @chance_of(comparison) is some(chance) { candidates.push((chance, index)) }
  }

  least_likely(candidates, limit).map(((chance, index)) => Surprise {
    index,
    comparison: @comparisons[index].renamed(number => copy @items.key_at(number)),
    chance,
  })
}

// Each candidate is a chance and an index.
fn least_likely(take candidates: List<(F64, Int)>, limit: Size) -> List<(F64, Int)> {
  var ordered = candidates, start = 0
  ordered.sort()
  while start < min(limit, ordered.size) {
    var end = start + 1
    while end < ordered.size and ordered[end].0 <= ordered[end - 1].0 * (1.0 + rounding) {
      end += 1
    }

    ordered[start..end].sort_by(((_, index)) => index)
    start = end
  }

  ordered.truncate(limit)
  ordered
}

fn Ranking.chance_of(self, comparison: Comparison<Int>) -> F64? {
  Comparison { first, second, outcome, is_ordered, count } = comparison
  if count == 0 or @links.tier_of[first] != @links.tier_of[second] { return none }
  chances = @chances(Pairing { first, second, is_ordered })
  match outcome {
    :first_won => chances.first_wins
    :second_won => chances.second_wins
    :tie => chances.tie
  }
}
