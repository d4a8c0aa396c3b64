// The results that the ranking least expected.

part of bradleyterry

// `index` is the comparison's position in the input, and `chance` is the fitted chance of its
// outcome happening once, whatever its count.
pub data Surprise<Item: Owned> { index: Int, comparison: Comparison<Item>, chance: F64 }

// Returns up to `limit` results, least likely first, and in the input's order if they're equally
// likely. Those with no fitted chance are left out: a win over a lower tier, and a tie that was
// counted as halves.
pub fn Ranking.most_surprising(self, limit: Size) -> List<Surprise<Item>> {
  claim result.size <= limit
  claim every surprise in result {
    c = surprise.comparison
    @input.get(surprise.index) == c and c.count > 0 and are_on_one_scale(@input, c.first, c.second)
  }

  var candidates = List<(F64, Int)>()
  for index, comparison in @comparisons {
    invariant every (_, at) in candidates {
      0 <= at < index and @chance_of(@comparisons[at]) is not none
    }

    if @chance_of(comparison) is some(chance) { candidates.push((chance, index)) }
  }

  least_likely(candidates, limit).map(((chance, index)) => Surprise {
    index,
    comparison: @comparisons[index].renamed(number => copy @items.key_at(number)),
    chance,
  })
}

// Each candidate is a chance and an index.
fn least_likely(take candidates: List<(F64, Int)>, limit: Size) -> List<(F64, Int)> {
  claim result.size == min(limit, candidates.size)
  claim every (_, index) in result { candidates.any(candidate => candidate.1 == index) }

  spec given = candidates
  var ordered = candidates, start = 0
  ordered.sort()
  while start < min(limit, ordered.size) {
    invariant is_permutation(ordered, given)

    var end = start + 1
    while end < ordered.size and ordered[end].0 <= ordered[end - 1].0 * (1.0 + rounding) {
      end += 1
    }

    ordered[start..end].sort_by(((_, index)) => index)
    start = end
  }

  ordered.truncate(limit)
  ordered
}

fn Ranking.chance_of(self, comparison: Comparison<Int>) -> F64? {
  Comparison { first, second, outcome, is_ordered, count } = comparison
  if count == 0 or @links.tier_of[first] != @links.tier_of[second] { return none }
  chances = @chances(Pairing { first, second, is_ordered })
  match outcome {
    :first_won => chances.first_wins
    :second_won => chances.second_wins
    :tie => chances.tie
  }
}
