// Finds who is linked to whom, from the results alone and with no arithmetic on strengths.
//
// Draw an arrow from each winner to the loser, and both ways for a tie. Items that are connected at
// all form a pool, and items that can each reach the other along arrows form a tier.

import graph { Graph }
import ./matchups { Matchup }

// Tiers are numbered from the top level down.
pub type Links {
  // Each tier's items, in ascending order.
  pub readonly tiers: List<List<Int>>,
  // Each pool's tiers, in ascending order.
  pub readonly pools: List<List<Int>>,
  // For each item, its tier.
  pub readonly tier_of: List<Int>,
  // For each tier, the number of tiers in the longest chain of wins above it.
  pub readonly levels: List<Int>,
}

pub fn Links.new(item_count: Size, matchups: [Matchup]) -> Links {
  arrows = arrow_graph(item_count, matchups)
  components = arrows.strongly_connected_components()
  item_levels = levels_of_items(arrows, components)

  var tiers = components.to_lists().map(items => items.sorted())
  tiers.sort_by(items => (item_levels[items[0]], items[0]))

  var tier_of = List.filled(item_count, 0)
  for tier, items in tiers {
    for item in items { tier_of[item] = tier }
  }

  connected = arrows.connected_components()
  var pools = List.filled(connected.count, List<Int>())
  for tier, items in tiers { pools[connected.labels[items[0]]].push(tier) }

  levels = tiers.map(items => item_levels[items[0]])
  Links { tiers, pools, tier_of, levels }
}

fn arrow_graph(item_count: Size, matchups: [Matchup]) -> Graph {
  var arrows = List<(Int, Int)>()
  for matchup in matchups {
    if matchup.first_wins + matchup.ties > 0 { arrows.push((matchup.first, matchup.second)) }
    if matchup.second_wins + matchup.ties > 0 { arrows.push((matchup.second, matchup.first)) }
  }

  Graph.from_edges(item_count, arrows) else panic("`fit` limits the number of comparisons")
}

fn levels_of_items(arrows: Graph, components: graph.Components) -> List<Int> {
  var levels = List.filled(components.count, 0)

  // A component's number is greater than those of the components that it beat.
  for component in reverse 0..components.count {
    for item in components.members(component) {
      for loser in arrows.successors(item) {
        below = Int(components.labels[loser])
        if below != component { levels[below] = max(levels[below], levels[component] + 1) }
      }
    }
  }

  components.labels.map(component => levels[component])
}
