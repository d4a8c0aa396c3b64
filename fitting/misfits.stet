// Finds the pairs whose results together are far from what the fit expects, as they are when
// results go round in a circle.

import ./links { Links }
import ./model { ByOutcome, Pairing, Parameters, Sample }

// A pair with a larger gap fits badly. Round counts can put a gap at exactly 2.5, and then rounding
// mustn't decide.
const max_gap = 2.5 + 1e-9

// `gap` is how far the score between the two is from the expected one, divided by the square root
// of the number of their results.
pub data Misfit { one: Size, other: Size, gap: F64 }

// The worst pair of each tier that has one that fits badly, by the tier's number.
pub fn worst_of_each_tier(
  samples: [Sample],
  parameters: Parameters,
  links: Links,
) -> Map<Int, Misfit> {
  var worst = Map<Int, Misfit>()
  for (one, other), meetings in meetings_by_pair(samples, parameters) {
    gap = meetings.excess.abs() / meetings.count.sqrt()
    tier = links.tier_of[one]
    if gap > (worst.get(tier)?.gap else max_gap) { worst[tier] = Misfit { one, other, gap } }
  }

  worst
}

// All of a pair's results, in any order. `excess` is the score of the item with the smaller number,
// less its expected score.
type Meetings { count: F64 = 0.0, excess: F64 = 0.0 }

fn meetings_by_pair(samples: [Sample], parameters: Parameters) -> Map<(Size, Size), Meetings> {
  var by_pair = Map<(Size, Size), Meetings>()
  for sample in samples {
    Pairing { first, second, .. } = sample.pairing
    count = sample.counts.total()
    excess = first_score(sample.counts) - count * first_score(parameters.chances(sample.pairing))
    edit meetings = by_pair.get_or_insert((min(first, second), max(first, second)), Meetings {})
    meetings.count += count
    meetings.excess += if first < second { excess } else { -excess }
  }

  by_pair
}

fn first_score(outcomes: ByOutcome) -> F64 { outcomes.first + outcomes.tie / 2.0 }
