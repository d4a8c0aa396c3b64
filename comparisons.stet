// The results that the user passes in, and each item's tally of them.

part of bradleyterry

pub type Outcome = first_won | second_won | tie

// A result that happened `count` times. A count of 0 names the items and says nothing about them.
//
// `is_ordered` says that `first` really came first: it was tasted first, played at home or had the
// opening move. Otherwise the two were on equal terms, and it doesn't matter which is which.
pub data Comparison<Item: Owned> {
  first: Item,
  second: Item,
  outcome: Outcome,
  is_ordered: Bool,
  count: u32 = 1,
}

// A win in which neither item came first.
pub fn win<Item: Owned>(take winner: Item, take loser: Item, count: u32 = 1) -> Comparison<Item> {
  Comparison { first: winner, second: loser, outcome: :first_won, is_ordered: false, count }
}

// A tie in which neither item came first.
pub fn tie<Item: Owned>(take one: Item, take other: Item, count: u32 = 1) -> Comparison<Item> {
  Comparison { first: one, second: other, outcome: :tie, is_ordered: false, count }
}

// A result in which `first` came first.
pub fn in_order<Item: Owned>(
  take first: Item,
  take second: Item,
  outcome: Outcome,
  count: u32 = 1,
) -> Comparison<Item> {
  Comparison { first, second, outcome, is_ordered: true, count }
}

// The same result, with other names for its items.
fn Comparison.renamed<Item: Owned, Name: Owned>(
  self,
  name_of: fn(Item) -> Name,
) -> Comparison<Name> {
  Comparison {
    first: name_of(@first),
    second: name_of(@second),
    outcome: @outcome,
    is_ordered: @is_ordered,
    count: @count,
  }
}

pub data Tally { wins: Int = 0, losses: Int = 0, ties: Int = 0 }

// Counts each item's results. The items are in the order in which they first appear.
pub fn tallies<Item: Key + Copy + Owned>(comparisons: [Comparison<Item>]) -> Map<Item, Tally> {
  claim every item: Item { result.has(item) == is_named(item, comparisons) }
  claim every item, tally in result { is_exact(tally, item, comparisons) }

  var counted = Map<Item, Tally>()
  for at, comparison in comparisons {
    invariant every item: Item { counted.has(item) == is_named(item, comparisons[..at]) }
    invariant every item: Item {
      is_exact(counted.get(item) else Tally {}, item, comparisons[..at])
    }

    counted.get_or_insert(comparison.first, Tally {}).add(comparison, :first_won)
    counted.get_or_insert(comparison.second, Tally {}).add(comparison, :second_won)
  }

  counted
}

// Counts a comparison for the side that wins if its outcome is `own_win`.
fn Tally.add<Item: Owned>(edit self, comparison: Comparison<Item>, own_win: Outcome) {
  if comparison.outcome == :tie {
    @ties += comparison.count
  } else if comparison.outcome == own_win {
    @wins += comparison.count
  } else {
    @losses += comparison.count
  }
}
