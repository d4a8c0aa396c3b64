// What a fit returns. It's nested, so that no list holds items that can't be ranked together.

part of bradleyterry

pub type Ranking<Item: Key + Copy + Owned> {
  // In the order in which they first appear in the comparisons, which says nothing about strength.
  pub readonly pools: List<Pool<Item>>,
}

// Items that are linked by chains of comparisons. Its tiers are listed from the top level down.
pub data Pool<Item: Owned> { tiers: List<Tier<Item>> }

// Items that each lead to all the others by chains of wins and ties.
//
// `level` is 0 if the tier never lost to another, and otherwise one more than the largest level of
// a tier that beat it.
pub data Tier<Item: Owned> { level: Int, standings: List<Standing<Item>> }

pub data Standing<Item: Owned> { item: Item, tally: Tally }

fn arrange<Item: Key + Copy + Owned>(
  entries: [MapEntry<Item, Tally>],
  links: Links,
) -> List<Pool<Item>> {
  links.pools.map(tiers => Pool {
    tiers: tiers.map(tier => Tier {
      level: links.levels[tier],
      standings: links.tiers[tier].map(number => Standing {
        item: entries[number].key,
        tally: entries[number].value,
      }),
    }),
  })
}
