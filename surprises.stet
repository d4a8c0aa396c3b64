// The results that the ranking least expected.

part of bradleyterry

// `index` is the comparison's position in the input, and `chance` is the fitted chance of its
// outcome happening once, whatever its count.
pub data Surprise<Item: Owned> { index: Int, comparison: Comparison<Item>, chance: F64 }

// Returns up to `limit` results, least likely first, and in the input's order if they're equally
// likely. Those with no fitted chance are left out: a win over a lower tier, and a tie that was
// counted as halves.
pub fn Ranking.most_surprising(self, limit: Size) -> List<Surprise<Item>> {
  claim result.size <= limit
  claim every surprise in result {
    c = surprise.comparison
    @input.get(surprise.index) == c and c.count > 0 and are_on_one_scale(@input, c.first, c.second)
  }

  parameters = @solution.parameters
  var candidates = List<(F64, Int)>()
  for index, comparison in @comparisons {
    invariant every (_, at) in candidates { 0 <= at < index and @has_chance(@comparisons[at]) }

    if @has_chance(comparison) {
      log_chances = parameters.log_chances(pairing_of(comparison))
      candidates.push((for_outcome(log_chances, comparison.outcome), index))
    }
  }

  least_likely(candidates, limit).map(((_, index)) => {
    comparison = @comparisons[index]
    Surprise {
      index,
      comparison: comparison.renamed(number => copy @items.key_at(number)),
      chance: for_outcome(parameters.chances(pairing_of(comparison)), comparison.outcome),
    }
  })
}

// Each candidate is the logarithm of a chance, and an index.
fn least_likely(take candidates: List<(F64, Int)>, limit: Size) -> List<(F64, Int)> {
  claim result.size == min(limit, candidates.size)
  claim every (_, index) in result { candidates.any(candidate => candidate.1 == index) }

  spec given = candidates
  var ordered = candidates, start = 0
  ordered.sort()
  while start < min(limit, ordered.size) {
    invariant is_permutation(ordered, given)

    var end = start + 1
    while end < ordered.size and ordered[end].0 - ordered[end - 1].0 <= rounding { end += 1 }

    ordered[start..end].sort_by(((_, index)) => index)
    start = end
  }

  ordered.truncate(limit)
  ordered
}

fn Ranking.has_chance(self, comparison: Comparison<Int>) -> Bool {
  comparison.count > 0
    and @links.tier_of[comparison.first] == @links.tier_of[comparison.second]
    and not (comparison.outcome == :tie and @ties.are_halves())
}

fn pairing_of(comparison: Comparison<Int>) -> Pairing {
  Pairing { first: comparison.first, second: comparison.second, is_ordered: comparison.is_ordered }
}

fn for_outcome(numbers: ByOutcome, outcome: Outcome) -> F64 {
  match outcome {
    :first_won => numbers.first
    :second_won => numbers.second
    :tie => numbers.tie
  }
}
