// Suggests pairs that link pools, through the items that have the most results.

import graph { UnionFind }
import random { Rng }
import ../fitting/chains { connects }
import ../fitting/links { Links }
import ./history { History }
import ./rounds { Pair, Round }
import ./urn { Urn }

pub spec fn is_link(pair: Pair, links: Links) -> Bool {
  pair.reason == :link and not connects(links.arrows, pair.first, pair.second)
}

pub fn link_pools(edit round: Round, links: Links, past: History, edit rng: Rng) {
  proved require round.pairs.is_empty()
  claim round.has_terms_of(old round)
  claim every pair in round.pairs { is_link(pair, links) }

  pool_of = links.tier_of.map(tier => links.pool_of[tier])
  var waiting = Urn.of(round.free_items(), item => -past.results[item]), linked = UnionFind.new()

  // The free items that score under this are all linked to each other, and so to the next one
  // drawn.
  var floor = Int.min_value()
  while not round.is_full() {
    invariant every pair in round.pairs { is_link(pair, links) }

    one = waiting.draw(edit rng) else return
    own = linked.find(pool_of[one])
    other = waiting.draw_where(edit rng, floor, item => {
      invariant linked.smallest_in_set(pool_of[one]) == own

      round.can_pair(one, item) and linked.find(pool_of[item]) != own
    }) else return

    floor = -past.results[other]
    _ = linked.union(pool_of[one], pool_of[other])
    round.add(one, other, :link, edit rng)
    if round.is_free(one) { waiting.add(one, -past.results[one]) }
    if round.is_free(other) { waiting.add(other, -past.results[other]) }
  }
}
