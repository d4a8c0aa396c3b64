// Chains of arrows between items. The claims about pools and tiers are all stated with `leads_to`.

part chain_lemmas

import graph { Graph }

spec data Chain<T: Key + Copy + Owned> { items: List<T> }

// Whether a chain of arrows leads from one item to another. It may have no arrows.
pub spec fn leads_to<T: Key + Copy + Owned>(arrows: [(T, T)], from: T, to: T) -> Bool {
  opaque
  any chain: Chain<T> { joins(arrows, chain.items, from, to) }
}

spec fn joins<T: Key + Copy + Owned>(arrows: [(T, T)], items: [T], from: T, to: T) -> Bool {
  items.size > 0
    and items[0] == from
    and items[items.size - 1] == to
    and every at in 1..items.size { arrows.has((items[at - 1], items[at])) }
}

// The same, for a chain that may follow each arrow in either direction.
pub spec fn connects<T: Key + Copy + Owned>(arrows: [(T, T)], one: T, other: T) -> Bool {
  leads_to(both_ways(arrows), one, other)
}

pub spec fn both_ways<T: Key + Copy + Owned>(arrows: [(T, T)]) -> [(T, T)] {
  claim every a: T {
    every b: T {
      result.has((a, b)) == (arrows.has((a, b)) or arrows.has((b, a)))
    }
  }

  arrows + arrows.map(((from, to)) => (to, from))
}

// A graph of numbered items, and the arrows that it was built from.
pub type Arrows { pub readonly graph: Graph, pub readonly pairs: ProofOnly<List<(Int, Int)>> }
  claim every (from, to) in @pairs {
    0 <= from < @graph.node_count and 0 <= to < @graph.node_count
  }
  claim every (from, to) in @pairs { @graph.successors(from).any(next => next == to) }
  claim every from in 0..@graph.node_count {
    every to in @graph.successors(from) { @pairs.has((from, Int(to))) }
  }

pub fn Arrows.new(item_count: Size, pairs: [(Int, Int)]) -> Arrows {
  claim result.pairs == pairs, result.graph.node_count == item_count

  graph = Graph.from_edges(item_count, pairs) else panic("`fit` limits the number of comparisons")
  Arrows { graph, pairs: proof_only(pairs) }
}

// Searches no further than the last of the goals.
pub fn Arrows.lead_to_all(self, from: Int, goals: [Int]) -> Bool {
  claim result == every goal in goals { leads_to(@pairs, from, goal) }

  var search = Search.new(from)
  proof leads_to_itself(@pairs, from)
  for goal in goals {
    invariant search.is_from(@pairs, from)

    while not search.seen.has(goal) {
      if search.is_over() {
        proof carries(@pairs, from, goal, item => search.seen.has(item))
        return false
      }

      search.advance(self)
    }
  }

  true
}

// Everything that a chain leads to, including `from` itself.
pub fn Arrows.reached_from(self, from: Int) -> Set<Int> {
  claim every to: Int { result.has(to) == leads_to(@pairs, from, to) }

  var search = Search.new(from)
  proof leads_to_itself(@pairs, from)
  while not search.is_over() {
    invariant search.is_from(@pairs, from)

    search.advance(self)
  }

  prove every to: Int {
    if leads_to(@pairs, from, to) { search.seen.has(to) }
  } by {
    carries(@pairs, from, to, item => search.seen.has(item))
  }

  search.seen
}

// Arrows that can also be followed backward.
pub type Routes { pub readonly forward: Arrows, pub readonly backward: Arrows }
  claim every (from, to) in @forward.pairs { @backward.pairs.has((to, from)) }
  claim every (to, from) in @backward.pairs { @forward.pairs.has((from, to)) }

pub fn Routes.new(item_count: Size, pairs: [(Int, Int)]) -> Routes {
  claim result.forward.pairs == pairs

  Routes {
    forward: Arrows.new(item_count, pairs),
    backward: Arrows.new(item_count, flipped(pairs)),
  }
}

pub fn Routes.reached_from(self, from: Int) -> Set<Int> { @forward.reached_from(from) }

// Everything that a chain leads from, including `to` itself.
pub fn Routes.leading_to(self, to: Int) -> Set<Int> {
  claim every from: Int { result.has(from) == leads_to(@forward.pairs, from, to) }

  proof reverses(@forward.pairs, @backward.pairs)
  proof reverses(@backward.pairs, @forward.pairs)
  @backward.reached_from(to)
}

// Searches from both ends until they meet. Each turn goes to the end that will then have done less
// work, so that an item with a crowd of arrows is left until nothing else will do.
pub fn Routes.lead(self, from: Int, to: Int) -> Bool {
  claim result == leads_to(@forward.pairs, from, to)

  proof reverses(@forward.pairs, @backward.pairs)
  proof reverses(@backward.pairs, @forward.pairs)
  proof leads_to_itself(@forward.pairs, from)
  proof leads_to_itself(@backward.pairs, to)
  var ahead = Search.new(from), behind = Search.new(to)
  while not ahead.is_over() and not behind.is_over() {
    invariant ahead.is_from(@forward.pairs, from) and behind.is_from(@backward.pairs, to)

    meeting = if ahead.work_after_turn(@forward) <= behind.work_after_turn(@backward) {
      ahead.advance_toward(@forward, behind)
    } else {
      behind.advance_toward(@backward, ahead)
    }

    if meeting is some(middle) {
      proof leads_through(@forward.pairs, from, middle, to)
      return true
    }
  }

  proof if ahead.is_over() {
    carries(@forward.pairs, from, to, item => ahead.seen.has(item))
  }

  proof if behind.is_over() {
    carries(@backward.pairs, to, from, item => behind.seen.has(item))
  }

  ahead.seen.has(to) or behind.seen.has(from)
}

// A breadth-first search. It has followed the arrows from the first `done` items of its queue, and
// there were `work` of those arrows.
type Search { seen: Set<Int>, queue: List<Int>, done: Int = 0, work: Int = 0 }

fn Search.new(from: Int) -> Search { Search { seen: Set.of([from]), queue: [from] } }

fn Search.is_over(self) -> Bool { @done == @queue.size }

fn Search.work_after_turn(self, arrows: Arrows) -> Int {
  @work + arrows.graph.successors(@queue[@done]).size
}

// Follows the arrows from the next item in the queue. It's inline, with no claim, because an
// importer's proof of `fit` fails if it has to rest on one here (test/importer.sh).
inline fn Search.advance(edit self, arrows: Arrows) {
  require 0 <= @done < @queue.size

  spec from = (old @queue)[0]
  spec was_right = (old self).is_from(arrows.pairs, from)

  @work = @work_after_turn(arrows)
  item = @queue[@done]
  for k, next in arrows.graph.successors(item) {
    invariant @done == old @done and @done < @queue.size and @queue[@done] == item
    invariant if was_right { @is_from(arrows.pairs, from) }
    invariant every earlier in arrows.graph.successors(item)[..k] { @seen.has(Int(earlier)) }

    proof if was_right { leads_on(arrows.pairs, from, item, Int(next)) }
    if not @seen.has(Int(next)) {
      @seen.add(Int(next))
      @queue.push(Int(next))
    }
  }

  @done += 1
}

// Also returns a newly found item that the other search has seen, if there is one.
fn Search.advance_toward(edit self, arrows: Arrows, other: Search) -> Int? {
  require 0 <= @done < @queue.size

  spec from = (old @queue)[0]

  claim if (old self).is_from(arrows.pairs, from) { @is_from(arrows.pairs, from) }
  claim if result is some(item) { @queue.has(item) and other.seen.has(item) }

  known = @queue.size
  @advance(arrows)
  @queue[known..].first_where(item => other.seen.has(item))
}

spec fn Search.is_from(self, pairs: [(Int, Int)], from: Int) -> Bool {
  0 <= @done <= @queue.size
    and @queue.first() == from
    and every item: Int { @seen.has(item) == @queue.has(item) }
    and every item in @queue { leads_to(pairs, from, item) }
    and every (a, b) in pairs {
      if @queue[..@done].has(a) { @seen.has(b) }
    }
}

pub fn flipped(arrows: [(Int, Int)]) -> List<(Int, Int)> { arrows.map(((from, to)) => (to, from)) }

// A proof's numbers have no limit, but a chain's items do. The prover works that out for this
// package alone, and needs to be told when it proves the claims for an importer.
pub spec fn fit_in_ints(arrows: [(Int, Int)]) -> Bool {
  every (a, b) in arrows { 0 <= a <= Size.max_items() and 0 <= b <= Size.max_items() }
}
