// Chains of arrows between items. The claims about pools and tiers are all stated with `leads_to`.

part chain_lemmas

import graph { Graph }

spec data Chain<T: Key + Copy + Owned> { items: List<T> }

// Whether a chain of arrows leads from one item to another. It may have no arrows.
pub spec fn leads_to<T: Key + Copy + Owned>(arrows: [(T, T)], from: T, to: T) -> Bool {
  opaque
  any chain: Chain<T> { joins(arrows, chain.items, from, to) }
}

spec fn joins<T: Key + Copy + Owned>(arrows: [(T, T)], items: [T], from: T, to: T) -> Bool {
  items.size > 0
    and items[0] == from
    and items[items.size - 1] == to
    and every at in 1..items.size { arrows.has((items[at - 1], items[at])) }
}

// The same, for a chain that may follow each arrow in either direction.
pub spec fn connects<T: Key + Copy + Owned>(arrows: [(T, T)], one: T, other: T) -> Bool {
  leads_to(both_ways(arrows), one, other)
}

pub spec fn both_ways<T: Key + Copy + Owned>(arrows: [(T, T)]) -> [(T, T)] {
  claim every a: T {
    every b: T {
      result.has((a, b)) == (arrows.has((a, b)) or arrows.has((b, a)))
    }
  }

  arrows + arrows.map(((from, to)) => (to, from))
}

// A graph of numbered items, and the arrows that it was built from.
pub type Arrows { pub readonly graph: Graph, pub readonly pairs: ProofOnly<List<(Int, Int)>> }
  claim every (from, to) in @pairs {
    0 <= from < @graph.node_count and 0 <= to < @graph.node_count
  }
  claim every (from, to) in @pairs { @graph.successors(from).any(next => next == to) }
  claim every from in 0..@graph.node_count {
    every to in @graph.successors(from) { @pairs.has((from, Int(to))) }
  }

pub fn Arrows.new(item_count: Size, pairs: [(Int, Int)]) -> Arrows {
  claim result.pairs == pairs, result.graph.node_count == item_count

  graph = Graph.from_edges(item_count, pairs) else panic("`fit` limits the number of comparisons")
  Arrows { graph, pairs: proof_only(pairs) }
}

// Searches breadth first, and no further than the last of the goals.
pub fn Arrows.lead_to_all(self, from: Int, goals: [Int]) -> Bool {
  claim result == every goal in goals { leads_to(@pairs, from, goal) }

  var seen = Set.of([from]), queue: List<Int> = [from], done = 0
  proof leads_to_itself(@pairs, from)
  for goal in goals {
    invariant @is_search(from, seen, queue, done)

    while not seen.has(goal) {
      invariant @is_search(from, seen, queue, done)

      if done == queue.size {
        proof carries(@pairs, from, goal, item => seen.has(item))
        return false
      }

      item = queue[done]
      for k, next in @graph.successors(item) {
        invariant @is_search(from, seen, queue, done) and done < queue.size and queue[done] == item
        invariant every earlier in @graph.successors(item)[..k] { seen.has(Int(earlier)) }

        proof leads_on(@pairs, from, item, Int(next))
        if not seen.has(Int(next)) {
          seen.add(Int(next))
          queue.push(Int(next))
        }
      }

      done += 1
    }
  }

  true
}

spec fn Arrows.is_search(self, from: Int, seen: Set<Int>, queue: [Int], done: Int) -> Bool {
  0 <= done <= queue.size
    and seen.has(from)
    and every item: Int { seen.has(item) == queue.has(item) }
    and every item in queue { leads_to(@pairs, from, item) }
    and every (a, b) in @pairs {
      if queue[..done].has(a) { seen.has(b) }
    }
}

// A proof's numbers have no limit, but a chain's items do. The prover works that out for this
// package alone, and needs to be told when it proves the claims for an importer.
pub spec fn fit_in_ints(arrows: [(Int, Int)]) -> Bool {
  every (a, b) in arrows { 0 <= a <= Size.max_items() and 0 <= b <= Size.max_items() }
}
