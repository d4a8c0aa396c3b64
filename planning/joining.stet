// Suggests pairs that could join a tier to its pool's main tier, if the lower item wins or ties.

import random { Rng }
import ../fitting/chains { leads_to }
import ../fitting/links { Links }
import ./history { History }
import ./linking { is_link }
import ./rounds { Pair, Round }
import ./urn { Urn }

// Two items that have met this often get no more joins. Otherwise one that can't lose would take
// every round.
const max_meetings = 2

pub spec fn is_join(pair: Pair, links: Links, past: History) -> Bool {
  pair.reason == :join
    and past.times_met(pair.first, pair.second) < max_meetings
    and leads_to(links.arrows, pair.first, pair.second)
      != leads_to(links.arrows, pair.second, pair.first)
}

// Whether the pair is between two pools, or inside one that's before this. Then no join in this
// pool can repeat it.
spec fn is_before(pair: Pair, links: Links, pool: Int) -> Bool {
  pool_of(pair.first, links) != pool_of(pair.second, links) or pool_of(pair.first, links) < pool
}

spec fn tier_of(item: Int, links: Links) -> Int { links.tier_of.get(item) else 0 }
spec fn pool_of(item: Int, links: Links) -> Int { links.pool_of.get(tier_of(item, links)) else 0 }

// `ranks` has each item's rank in its tier.
pub fn join_tiers(edit round: Round, links: Links, past: History, ranks: [Int], edit rng: Rng) {
  proved require every pair in round.pairs { is_link(pair, links) }
  require round.appearances.size == links.tier_of.size
  claim round.has_terms_of(old round)
  claim every pair in round.pairs { is_link(pair, links) or is_join(pair, links, past) }

  for pool, tiers in links.pools {
    // A pool has no pair inside it until its turn comes.
    invariant every pair in round.pairs { is_before(pair, links, pool) }

    if tiers.size > 1 { join_pool(edit round, pool, links, past, ranks, edit rng) }
  }
}

fn join_pool(
  edit round: Round,
  pool: Int,
  links: Links,
  past: History,
  ranks: [Int],
  edit rng: Rng,
) {
  proved require every pair in round.pairs { is_before(pair, links, pool) }
  claim round.has_terms_of(old round)
  claim every pair in round.pairs {
    (old round).pairs.has(pair)
      or (is_join(pair, links, past) and pool_of(pair.first, links) == pool)
  }

  tiers = links.pools[pool]
  main = tiers.min_by(tier => (-links.tiers[tier].size, tier)) else panic("no pool is empty")
  (above, below) = (links.tiers_above(main), links.tiers_below(main))
  var main_top = Lineup.new(links.tiers[main], :top, ranks)
  var main_bottom = Lineup.new(links.tiers[main], :bottom, ranks)
  for at, tier in tiers {
    invariant round.has_terms_of(old round)
    invariant main_top.is_from(links.tiers[main]) and main_bottom.is_from(links.tiers[main])
    invariant every pair in round.pairs {
      (old round).pairs.has(pair)
        or (is_join(pair, links, past) and pool_of(pair.first, links) == pool)
    }

    // No pair inside this pool has an item of a tier that's still to come.
    invariant every pair in round.pairs {
      is_before(pair, links, pool) or every later in tiers[at..] {
        later == main
          or (tier_of(pair.first, links) != later and tier_of(pair.second, links) != later)
      }
    }

    if round.is_full() { return }
    is_above = above.has(tier)
    if not is_above and not below.has(tier) { continue }

    // Each tier offers the end that faces the other.
    var outsiders = Lineup.new(links.tiers[tier], if is_above { :bottom } else { :top }, ranks)
    edit insiders = if is_above { main_top } else { main_bottom }
    outsider = outsiders.next_free(round, ranks, edit rng, _ => true) else continue
    insider = insiders.next_free(round, ranks, edit rng, item => {
      past.times_met(outsider, item) < max_meetings
    }) else continue

    prove links.tier_of[outsider] == tier and links.tier_of[insider] == main and tier != main
    prove pool_of(outsider, links) == pool and pool_of(insider, links) == pool
    prove leads_to(links.arrows, outsider, insider) != leads_to(links.arrows, insider, outsider)
    prove not round.pairs.any(pair => pair.has(outsider) and pair.has(insider))
    round.add(outsider, insider, :join, edit rng)
  }
}

type End = top | bottom

fn End.score(self, rank: Int) -> Int {
  if self == :top { rank } else { -rank }
}

// A tier's items, from one end of it.
type Lineup { end: End, waiting: Urn }

spec fn Lineup.is_from(self, items: [Int]) -> Bool {
  every item: Int {
    if @waiting.has(item) { items.has(item) }
  }
}

fn Lineup.new(items: [Int], end: End, ranks: [Int]) -> Lineup {
  claim result.is_from(items)

  Lineup { end, waiting: Urn.of(items, item => end.score(ranks[item])) }
}

// The free, wanted item that's nearest the end. Each keeps its place until it's found not to be
// free.
fn Lineup.next_free(
  edit self,
  round: Round,
  ranks: [Int],
  edit rng: Rng,
  is_wanted: fn(Int) -> Bool,
) -> Int? {
  claim if result is some(item) {
    round.is_free(item) and is_wanted(item) and (old @waiting).has(item)
  }

  claim every item: Int {
    if @waiting.has(item) { (old @waiting).has(item) }
  }

  loop {
    invariant every left: Int {
      if @waiting.has(left) { (old @waiting).has(left) }
    }

    item = try @waiting.draw_where(edit rng, Int.min_value(), is_wanted)
    if round.is_free(item) {
      @waiting.add(item, @end.score(ranks[item]))
      return item
    }
  }
}
