// A list of suggested pairs of numbered items, as it's being made, and the limits on it.

import random { Rng }
import ./history { unordered }

pub type Reason =
  // No chain of results or earlier suggestions links the two. Any outcome makes two pools one.
  | link
  // A chain of wins leads just one way. A win or a tie for the lower item puts both in one tier.
  | join
  // One of the two has the fewest results, and has met the other least.
  | fill

pub data Pair { first: Int, second: Int, reason: Reason }

pub spec fn Pair.has(self, item: Int) -> Bool { @first == item or @second == item }

pub data Request { limit: Size, max_appearances: Size, unavailable: Set<Int> }

pub type Round {
  pub readonly request: Request,
  pub readonly pairs: List<Pair> = [],
  paired: Set<(Int, Int)> = Set(),
  // For each item, how many of the pairs it's in.
  pub readonly appearances: List<Int>,
  // For each item, its times first less its times second, in the results and the pairs.
  balances: List<Int>,
}
  claim @pairs.size <= @request.limit
  claim every pair in @pairs {
    pair.first != pair.second
      and 0 <= pair.first < @appearances.size
      and 0 <= pair.second < @appearances.size
      and not @request.unavailable.has(pair.first)
      and not @request.unavailable.has(pair.second)
  }
  claim every at, pair in @pairs {
    every earlier in @pairs[..at] { not (earlier.has(pair.first) and earlier.has(pair.second)) }
  }
  claim every item, count in @appearances {
    count == @pairs.count(pair => pair.has(item)) and count <= @request.max_appearances
  }
  claim every pair in @pairs { @paired.has(unordered(pair.first, pair.second)) }
  claim every (one, other) in @paired { @pairs.any(pair => pair.has(one) and pair.has(other)) }

pub fn Round.new(take request: Request, take balances: List<Int>) -> Round {
  Round { request, appearances: List.filled(balances.size, 0), balances }
}

pub fn Round.is_full(self) -> Bool { @pairs.size >= @request.limit }

pub fn Round.is_free(self, item: Int) -> Bool {
  @appearances.get(item) is some(count)
    and count < @request.max_appearances
    and not @request.unavailable.has(item)
}

pub fn Round.free_items(self) -> List<Int> {
  List.filled_by(@appearances.size, item => item).filter(item => @is_free(item))
}

pub fn Round.can_pair(self, one: Int, other: Int) -> Bool {
  one != other and @is_free(one) and @is_free(other) and not @paired.has(unordered(one, other))
}

// Whether no more pairs can be added.
pub spec fn Round.is_complete(self) -> Bool {
  @is_full() or every a: Int {
    every b: Int { not @can_pair(a, b) }
  }
}

// Whether the two rounds are for the same request and items.
pub spec fn Round.has_terms_of(self, earlier: Round) -> Bool {
  identical(@request, earlier.request) and @appearances.size == earlier.appearances.size
}

// The item with the smaller balance goes first.
pub fn Round.add(edit self, one: Int, other: Int, reason: Reason, edit rng: Rng) {
  proved require not @is_full(), @can_pair(one, other)
  claim @has_terms_of(old self)
  claim @pairs == old @pairs + [Pair { first: one, second: other, reason }]
    or @pairs == old @pairs + [Pair { first: other, second: one, reason }]
  claim every item: Int {
    item == one or item == other or @is_free(item) == (old self).is_free(item)
  }

  claim every a: Int {
    every b: Int {
      if @can_pair(a, b) { (old self).can_pair(a, b) }
    }
  }

  is_even = @balances[one] == @balances[other]
  goes_first = if is_even { rng.below(2) == 0 } else { @balances[one] < @balances[other] }
  (first, second) = if goes_first { (one, other) } else { (other, one) }
  @pairs.push(Pair { first, second, reason })
  @paired.add(unordered(first, second))
  @appearances[first] += 1
  @appearances[second] += 1
  @balances[first] += 1
  @balances[second] -= 1
}
