// Which pairs to compare next.

part of bradleyterry

// Why a pair was suggested.
pub type Reason = rounds.Reason

// A comparison to make, in which `first` should go first.
pub data Suggestion<Item: Owned> { first: Item, second: Item, reason: Reason }

// Returns up to `limit` comparisons to make next. No item is in more than `max_appearances` of
// them, and those that are `unavailable` are in none.
//
// The same input and request always give the same list, and a lower limit gives the start of it.
pub fn Ranking.suggestions(
  self,
  limit: Size,
  max_appearances: Size = 1,
  unavailable: [Item] = [],
) -> List<Suggestion<Item>> {
  numbers = Set.of(unavailable.filter_map(item => @items.position(item)))
  @plan(Request { limit, max_appearances, unavailable: numbers }).pairs.map(pair => Suggestion {
    first: @items.key_at(pair.first),
    second: @items.key_at(pair.second),
    reason: pair.reason,
  })
}

fn Ranking.plan(self, take request: Request) -> Round {
  var past = History.new(@items.size)
  for comparison in @comparisons { past.add(as_matchup(comparison)) }

  var round = Round.new(request, past.balances), rng = random.new(past.seed)
  linking.link_pools(edit round, @links, past, edit rng)
  joining.join_tiers(edit round, @links, @ranks(), edit rng)
  filling.fill(edit round, past, edit rng)
  round
}

// Each item's rank in its tier, by the item's number.
fn Ranking.ranks(self) -> List<Int> {
  var ranks = List.filled(@items.size, 0)
  for numbers in @links.tiers {
    for (rank, number) in ranked(numbers, @solution.parameters.strengths) { ranks[number] = rank }
  }

  ranks
}
