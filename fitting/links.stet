// Finds who is linked to whom, from the results alone and with no arithmetic on strengths.
//
// Draw an arrow from each winner to the loser, and both ways for a tie. Items that are connected at
// all form a pool, and items that can each reach the other along arrows form a tier.
//
// The graph library's searches for these aren't proved, so every answer is checked, and the claims
// are proved from that check.

part link_lemmas

import graph { Graph }
import ./chains { Arrows, Routes, both_ways, connects, flipped, leads_to }
import ./groups { are_chained, grouped, is_chained, is_grouping }
import ./matchups { Matchup, are_arrows_of, arrows_of }

// Tiers are numbered from the top level down.
pub type Links {
  // Each tier's items, in ascending order.
  pub readonly tiers: List<List<Int>>,
  // Each pool's tiers, in ascending order.
  pub readonly pools: List<List<Int>>,
  // For each item, its tier.
  pub readonly tier_of: List<Int>,
  // For each tier, its pool.
  pub readonly pool_of: List<Int>,
  // For each tier, the number of tiers in the longest chain of wins above it.
  pub readonly levels: List<Int>,
  pub readonly arrows: ProofOnly<List<(Int, Int)>>,
  // An arrow from each tier to the other tiers that it beat.
  beaten: Routes,
}
  claim is_grouping(@tiers, @tier_of), is_grouping(@pools, @pool_of)
  claim @pool_of.size == @tiers.size, @levels.size == @tiers.size
  claim @tiers.all(items => items.size > 0), @pools.all(tiers => tiers.size > 0)
  // Chains decide the pools and the tiers, and only lead down.
  claim every a, own in @tier_of {
    every b, other in @tier_of {
      (@pool_of[own] == @pool_of[other]) == connects(@arrows, a, b)
        and (own == other) == (leads_to(@arrows, a, b) and leads_to(@arrows, b, a))
        and if leads_to(@arrows, a, b) and own != other {
          own < other and @levels[own] < @levels[other] and @pool_of[own] == @pool_of[other]
        }
    }
  }
  claim condenses(@arrows, @tier_of, @beaten.forward.pairs)

// A chain of the arrows `between` tiers joins two of them just if a chain joins their items.
spec fn condenses(arrows: [(Int, Int)], tier_of: [Int], between: [(Int, Int)]) -> Bool {
  chains.fit_in_ints(arrows)
    and chains.fit_in_ints(between)
    and tier_of.size <= Size.max_items()
    and tier_of.all(tier => 0 <= tier <= Size.max_items())
    and every a, own in tier_of {
      every b, other in tier_of { leads_to(between, own, other) == leads_to(arrows, a, b) }
    }
}

pub type Relation = same_tier | above | below | undecided | unlinked

pub fn Links.new(item_count: Size, matchups: [Matchup]) -> Links {
  claim result.tier_of.size == item_count
  claim are_arrows_of(result.arrows, matchups, :all)

  arrows = arrows_of(matchups, :all)
  proposal = propose(Arrows.new(item_count, arrows).graph)
  checked(item_count, arrows, proposal) else panic("the pools or tiers don't follow the results")
}

pub fn Links.largest_tier_size(self) -> Int {
  claim @tiers.all(items => items.size <= result)
  claim if @tiers.is_empty() { result == 0 } else { @tiers.any(items => items.size == result) }

  @tiers.map(items => items.size).max() else 0
}

// Where item `a` stands against item `b`. A level alone doesn't put one above the other.
pub fn Links.relation(self, a: Size, b: Size) -> Relation {
  spec leads = leads_to(@arrows, a, b)
  spec trails = leads_to(@arrows, b, a)

  claim (result is :unlinked) == not connects(@arrows, a, b)
  claim match result {
    :same_tier => leads and trails
    :above => leads and not trails
    :below => trails and not leads
    :undecided | :unlinked => not leads and not trails
  }

  (own, other) = (@tier_of[a], @tier_of[b])
  if @pool_of[own] != @pool_of[other] { return :unlinked }
  if own == other { return :same_tier }

  // Wins only lead to later tiers, so there's just one direction to search.
  if not @beaten.lead(min(own, other), max(own, other)) { return :undecided }
  if own < other { :above } else { :below }
}

// The other tiers from which a chain of wins leads to this one.
pub fn Links.tiers_above(self, tier: Int) -> Set<Int> {
  claim every a, own in @tier_of {
    every b, other in @tier_of {
      if own == tier {
        result.has(other) == (other != own and leads_to(@arrows, b, a))
      }
    }
  }

  @beaten.leading_to(tier).difference(Set.of([tier]))
}

// The other tiers to which a chain of wins leads from this one.
pub fn Links.tiers_below(self, tier: Int) -> Set<Int> {
  claim every a, own in @tier_of {
    every b, other in @tier_of {
      if own == tier {
        result.has(other) == (other != own and leads_to(@arrows, a, b))
      }
    }
  }

  @beaten.reached_from(tier).difference(Set.of([tier]))
}

// Pools and tiers that haven't been checked yet. The lists are those of `Links`.
type Proposal { tier_of: List<Int>, pool_of: List<Int>, levels: List<Int>, pool_count: Size }

fn propose(arrows: Graph) -> Proposal {
  components = arrows.strongly_connected_components()
  connected = arrows.connected_components()
  levels = levels_of(arrows, components)

  var top_down = List.filled_by(components.count, component => component)
  first_items =
    top_down.map(component => components.members(component).min() else panic("it's empty"))
  top_down.sort_by(component => (levels[component], first_items[component]))

  var tier_of = List.filled(arrows.node_count, 0)
  for tier, component in top_down {
    for item in components.members(component) { tier_of[item] = tier }
  }

  Proposal {
    tier_of,
    pool_of: top_down.map(component => Int(connected.labels[first_items[component]])),
    levels: top_down.map(component => levels[component]),
    pool_count: connected.count,
  }
}

fn levels_of(arrows: Graph, components: graph.Components) -> List<Int> {
  var levels = List.filled(components.count, 0)

  // A component's number is greater than those of the components that it beat.
  for component in reverse 0..components.count {
    for item in components.members(component) {
      for loser in arrows.successors(item) {
        below = Int(components.labels[loser])
        if below != component { levels[below] = max(levels[below], levels[component] + 1) }
      }
    }
  }

  levels
}

// Chains have to hold each tier and each pool together, and an arrow that leaves a tier has to go
// down inside its pool. That takes time in proportion to the number of items and arrows.
fn checked(item_count: Size, arrows: [(Int, Int)], take proposal: Proposal) -> Links? {
  claim if result is some(links) { links.arrows == arrows and links.tier_of.size == item_count }

  Proposal { tier_of, pool_of, levels, pool_count } = take proposal
  if tier_of.size != item_count or pool_of.size != levels.size { return none }
  tiers = grouped(levels.size, tier_of)
  pools = grouped(pool_count, pool_of)
  between = arrows_between(tier_of, arrows)
  goes_down = between.all(
    ((from, to)) => from < to and levels[from] < levels[to] and pool_of[from] == pool_of[to]
  )
  if not goes_down or not are_chained(tiers, tier_of, arrows) { return none }
  either_way = between + flipped(between)
  if not are_chained(pools, pool_of, either_way) { return none }

  beaten = Routes.new(tiers.size, between)
  proof {
    chains.widens(arrows, both_ways(arrows))
    chains.widens(either_way, both_ways(between))
    condense(arrows, tiers, tier_of, between)
    condense(both_ways(arrows), tiers, tier_of, both_ways(between))
    chains_go_down(between, pool_of, levels)
  }

  Links { tiers, pools, tier_of, pool_of, levels, arrows: proof_only(arrows), beaten }
}

fn arrows_between(tier_of: [Int], arrows: [(Int, Int)]) -> List<(Int, Int)> {
  claim are_between(result, tier_of, arrows)

  var between = Set<(Int, Int)>()
  for at, (from, to) in arrows {
    invariant are_between(between.keys(), tier_of, arrows[..at])

    if tier_of[from] != tier_of[to] { between.add((tier_of[from], tier_of[to])) }
  }

  between.keys()
}

// These are the arrows with each item replaced by its tier, though those inside one may be left
// out.
spec fn are_between(between: [(Int, Int)], tier_of: [Int], arrows: [(Int, Int)]) -> Bool {
  every (a, b) in arrows {
    0 <= a < tier_of.size
      and 0 <= b < tier_of.size
      and (tier_of[a] == tier_of[b] or between.has((tier_of[a], tier_of[b])))
  }
    and every (own, other) in between {
      any (a, b) in arrows { tier_of[a] == own and tier_of[b] == other }
    }
}
