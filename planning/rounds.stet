// A list of suggested pairs of numbered items, as it's being made, and the limits on it.

import random { Rng }
import ./history { unordered }

pub type Reason =
  // No chain of results or earlier suggestions links the two. Any outcome makes two pools one.
  | link
  // A chain of wins leads just one way. A win or a tie for the lower item puts both in one tier.
  | join
  // One of the two has the fewest results, and has met the other least.
  | fill

pub data Pair { first: Int, second: Int, reason: Reason }

pub data Request { limit: Size, max_appearances: Size, unavailable: Set<Int> }

pub type Round {
  pub readonly request: Request,
  pub readonly pairs: List<Pair> = [],
  paired: Set<(Int, Int)> = Set(),
  // For each item, how many of the pairs it's in.
  pub readonly appearances: List<Int>,
  // For each item, its times first less its times second, in the results and the pairs.
  balances: List<Int>,
}

pub fn Round.new(take request: Request, take balances: List<Int>) -> Round {
  Round { request, appearances: List.filled(balances.size, 0), balances }
}

pub fn Round.is_full(self) -> Bool { @pairs.size >= @request.limit }

pub fn Round.is_free(self, item: Int) -> Bool {
  @appearances.get(item) is some(count)
    and count < @request.max_appearances
    and not @request.unavailable.has(item)
}

pub fn Round.free_items(self) -> List<Int> {
  List.filled_by(@appearances.size, item => item).filter(item => @is_free(item))
}

pub fn Round.can_pair(self, one: Int, other: Int) -> Bool {
  one != other and @is_free(one) and @is_free(other) and not @paired.has(unordered(one, other))
}

// The item with the smaller balance goes first.
pub fn Round.add(edit self, one: Int, other: Int, reason: Reason, edit rng: Rng) {
  require not @is_full(), @can_pair(one, other)

  is_even = @balances[one] == @balances[other]
  goes_first = if is_even { rng.below(2) == 0 } else { @balances[one] < @balances[other] }
  (first, second) = if goes_first { (one, other) } else { (other, one) }
  @pairs.push(Pair { first, second, reason })
  @paired.add(unordered(first, second))
  @appearances[first] += 1
  @appearances[second] += 1
  @balances[first] += 1
  @balances[second] -= 1
}
