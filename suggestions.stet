// Which pairs to compare next.

part of bradleyterry

// Why a pair was suggested.
pub type Reason = rounds.Reason

// A comparison to make, in which `first` should go first.
pub data Suggestion<Item: Owned> { first: Item, second: Item, reason: Reason }

// Returns up to `limit` comparisons to make next. No item is in more than `max_appearances` of
// them, and those that are `unavailable` are in none.
//
// The same input and request always give the same list, and a lower limit gives the start of it.
pub fn Ranking.suggestions(
  self,
  limit: Size,
  max_appearances: Size = 1,
  unavailable: [Item] = [],
) -> List<Suggestion<Item>> {
  claim result.size <= limit
  claim every item: Item { result.count(s => s.has(item)) <= max_appearances }
  claim every s in result {
    s.first != s.second
      and is_named(s.first, @input)
      and is_named(s.second, @input)
      and not unavailable.has(s.first)
      and not unavailable.has(s.second)
  }

  claim every at, s in result {
    every earlier in result[..at] { not (earlier.has(s.first) and earlier.has(s.second)) }
  }

  claim every s in result {
    match s.reason {
      :link => not are_linked(@input, s.first, s.second)
      :join => wins_lead(@input, s.first, s.second) != wins_lead(@input, s.second, s.first)
      :fill => true
    }
  }

  claim every s in result {
    if s.reason == :join { times_met(@input, s.first, s.second) < 2 }
  }

  // The list only stops short when every two items that are still free have been paired.
  claim result.size == limit or every a: Item {
    every b: Item {
      if a != b
          and @is_free(a, result, max_appearances, unavailable)
          and @is_free(b, result, max_appearances, unavailable) {
        result.any(s => s.has(a) and s.has(b))
      }
    }
  }

  numbers = Set.of(unavailable.filter_map(item => @items.position(item)))
  past = @history()
  round = @plan(Request { limit, max_appearances, unavailable: numbers }, past)
  listed: List<Suggestion<Item>> = round.pairs.map(pair => Suggestion {
    first: @items.key_at(pair.first),
    second: @items.key_at(pair.second),
    reason: pair.reason,
  })

  proof {
    appearances_follow_numbers(self, listed, round)
    free_items_are_paired(self, listed, round, unavailable)
  }

  listed
}

fn Ranking.history(self) -> History {
  claim every a in 0..@items.size {
    every b in 0..@items.size {
      result.times_met(a, b) == times_met(@input, @items.key_at(a), @items.key_at(b))
    }
  }

  var past = History.new(@items.size)
  for at, comparison in @comparisons {
    invariant every a in 0..@items.size {
      every b in 0..@items.size {
        past.times_met(a, b) == times_met(@input[..at], @items.key_at(a), @items.key_at(b))
      }
    }

    past.add(as_matchup(comparison))
  }

  past
}

fn Ranking.plan(self, request: Request, past: History) -> Round {
  claim identical(result.request, request), result.appearances.size == @items.size
  claim every pair in result.pairs {
    linking.is_link(pair, @links) or joining.is_join(pair, @links, past) or pair.reason == :fill
  }

  claim result.is_complete()

  var round = Round.new(request, past.balances), rng = random.new(past.seed)
  linking.link_pools(edit round, @links, past, edit rng)
  joining.join_tiers(edit round, @links, past, @ranks(), edit rng)
  filling.fill(edit round, past, edit rng)
  round
}

// Each item's rank in its tier, by the item's number.
fn Ranking.ranks(self) -> List<Int> {
  var ranks = List.filled(@items.size, 0)
  for numbers in @links.tiers {
    for (rank, number) in ranked(numbers, @solution.parameters.strengths) { ranks[number] = rank }
  }

  ranks
}
