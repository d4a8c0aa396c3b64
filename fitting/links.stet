// Finds who is linked to whom, from the results alone and with no arithmetic on strengths.
//
// Draw an arrow from each winner to the loser, and both ways for a tie. Items that are connected at
// all form a pool, and items that can each reach the other along arrows form a tier.

import graph { Graph }
import ./chains { Arrows }
import ./matchups { Matchup }

// Tiers are numbered from the top level down.
pub type Links {
  // Each tier's items, in ascending order.
  pub readonly tiers: List<List<Int>>,
  // Each pool's tiers, in ascending order.
  pub readonly pools: List<List<Int>>,
  // For each item, its tier.
  pub readonly tier_of: List<Int>,
  // For each tier, the number of tiers in the longest chain of wins above it.
  pub readonly levels: List<Int>,
  // For each item, its pool.
  pool_of: List<u32>,
  // An arrow from each tier to the other tiers that it beat.
  beaten: Arrows,
}

pub type Relation = same_tier | above | below | undecided | unlinked

pub fn Links.new(item_count: Size, matchups: [Matchup]) -> Links {
  pairs = arrows_of(matchups)
  arrows = Arrows.new(item_count, pairs).graph
  components = arrows.strongly_connected_components()
  item_levels = levels_of_items(arrows, components)

  var tiers = components.to_lists().map(items => items.sorted())
  tiers.sort_by(items => (item_levels[items[0]], items[0]))

  var tier_of = List.filled(item_count, 0)
  for tier, items in tiers {
    for item in items { tier_of[item] = tier }
  }

  connected = arrows.connected_components()
  var pools = List.filled(connected.count, List<Int>())
  for tier, items in tiers { pools[connected.labels[items[0]]].push(tier) }

  levels = tiers.map(items => item_levels[items[0]])
  beaten = arrows_between(tiers.size, tier_of, pairs)
  Links { tiers, pools, tier_of, levels, pool_of: connected.labels, beaten }
}

// Where item `a` stands against item `b`. A level alone doesn't put one above the other.
pub fn Links.relation(self, a: Size, b: Size) -> Relation {
  if @pool_of[a] != @pool_of[b] { return :unlinked }
  (own, other) = (@tier_of[a], @tier_of[b])
  if own == other { return :same_tier }

  // Wins only lead to later tiers, so there's just one direction to search.
  if not @beaten.lead_to_all(min(own, other), [max(own, other)]) { return :undecided }
  if own < other { :above } else { :below }
}

fn arrows_of(matchups: [Matchup]) -> List<(Int, Int)> {
  var arrows = List<(Int, Int)>()
  for matchup in matchups {
    if matchup.first_wins + matchup.ties > 0 { arrows.push((matchup.first, matchup.second)) }
    if matchup.second_wins + matchup.ties > 0 { arrows.push((matchup.second, matchup.first)) }
  }

  arrows
}

fn arrows_between(tier_count: Size, tier_of: [Int], arrows: [(Int, Int)]) -> Arrows {
  var between = Set<(Int, Int)>()
  for (from, to) in arrows {
    if tier_of[from] != tier_of[to] { between.add((tier_of[from], tier_of[to])) }
  }

  Arrows.new(tier_count, between.keys())
}

fn levels_of_items(arrows: Graph, components: graph.Components) -> List<Int> {
  var levels = List.filled(components.count, 0)

  // A component's number is greater than those of the components that it beat.
  for component in reverse 0..components.count {
    for item in components.members(component) {
      for loser in arrows.successors(item) {
        below = Int(components.labels[loser])
        if below != component { levels[below] = max(levels[below], levels[component] + 1) }
      }
    }
  }

  components.labels.map(component => levels[component])
}
