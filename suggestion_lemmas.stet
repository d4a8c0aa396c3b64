// Carries what's proved of a round of numbered pairs over to the suggestions that the user sees.

part of bradleyterry

// The suggestions are the round's pairs, with an item in place of each number.
spec fn are_pairs_of<Item: Key + Copy + Owned>(
  listed: [Suggestion<Item>],
  round: Round,
  items: Map<Item, Tally>,
) -> Bool {
  round.appearances.size == items.size
    and listed.size == round.pairs.size
    and every at, s in listed {
      items.position(s.first) == round.pairs[at].first
        and items.position(s.second) == round.pairs[at].second
    }
}

// An item appears as often as its number does.
proof fn appearances_follow_numbers<Item: Key + Copy + Owned>(
  ranking: Ranking<Item>,
  listed: [Suggestion<Item>],
  round: Round,
) {
  require are_pairs_of(listed, round, ranking.items)
  claim every item: Item {
    listed.count(s => s.has(item))
      == if ranking.items.position(item) is some(number) { round.appearances[number] } else { 0 }
  }
}

// If a complete round isn't full, the suggestions have paired every two items that are still free.
proof fn free_items_are_paired<Item: Key + Copy + Owned>(
  ranking: Ranking<Item>,
  listed: [Suggestion<Item>],
  round: Round,
  unavailable: [Item],
) {
  spec max_appearances = round.request.max_appearances

  require are_pairs_of(listed, round, ranking.items), round.is_complete()
  require every number in 0..ranking.items.size {
    round.request.unavailable.has(number) == unavailable.has(ranking.items.key_at(number))
  }

  claim every a: Item {
    every b: Item {
      if not round.is_full()
          and a != b
          and ranking.is_free(a, listed, max_appearances, unavailable)
          and ranking.is_free(b, listed, max_appearances, unavailable) {
        listed.any(s => s.has(a) and s.has(b))
      }
    }
  } by {
    appearances_follow_numbers(ranking, listed, round)
    (one, other) = (ranking.items.position(a) else 0, ranking.items.position(b) else 0)
    prove one != other and round.is_free(one) and round.is_free(other)
    prove not round.can_pair(one, other)
    prove round.pairs.any(pair => pair.has(one) and pair.has(other))
    at = round.pairs.find_where(pair => pair.has(one) and pair.has(other)) else 0
    prove listed[at].has(a) and listed[at].has(b)
  }
}
