// Suggests pairs that could join a tier to its pool's main tier, if the lower item wins or ties.

import random { Rng }
import ../fitting/links { Links }
import ./rounds { Round }
import ./urn { Urn }

// `ranks` has each item's rank in its tier.
pub fn join_tiers(edit round: Round, links: Links, ranks: [Int], edit rng: Rng) {
  for tiers in links.pools {
    if tiers.size > 1 { join_pool(edit round, tiers, links, ranks, edit rng) }
  }
}

fn join_pool(edit round: Round, tiers: [Int], links: Links, ranks: [Int], edit rng: Rng) {
  main = tiers.min_by(tier => (-links.tiers[tier].size, tier)) else panic("no pool is empty")
  (above, below) = (links.tiers_above(main), links.tiers_below(main))
  var main_top = Lineup.new(links.tiers[main], :top, ranks)
  var main_bottom = Lineup.new(links.tiers[main], :bottom, ranks)
  for tier in tiers {
    if round.is_full() { return }
    is_above = above.has(tier)
    if not is_above and not below.has(tier) { continue }

    // Each tier offers the end that faces the other.
    var outsiders = Lineup.new(links.tiers[tier], if is_above { :bottom } else { :top }, ranks)
    edit insiders = if is_above { main_top } else { main_bottom }
    outsider = outsiders.next_free(round, ranks, edit rng) else continue
    insider = insiders.next_free(round, ranks, edit rng) else continue
    round.add(outsider, insider, :join, edit rng)
  }
}

type End = top | bottom

fn End.score(self, rank: Int) -> Int {
  if self == :top { rank } else { -rank }
}

// A tier's items, from one end of it.
type Lineup { end: End, waiting: Urn }

fn Lineup.new(items: [Int], end: End, ranks: [Int]) -> Lineup {
  Lineup { end, waiting: Urn.of(items, item => end.score(ranks[item])) }
}

// The free item that's nearest the end. It keeps its place until it's found not to be free.
fn Lineup.next_free(edit self, round: Round, ranks: [Int], edit rng: Rng) -> Int? {
  loop {
    item = try @waiting.draw(edit rng)
    if round.is_free(item) {
      @waiting.add(item, @end.score(ranks[item]))
      return item
    }
  }
}
