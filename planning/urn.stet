// Numbered items that are drawn lowest score first, and at random among those with equal scores.
//
// Each draw is a new choice. A heap with one shuffled order for its ties would bring the same few
// items together again and again.

import random { Rng }
import sorted { SortedMap }

pub type Urn { by_score: SortedMap<Int, List<Int>> }
  claim @by_score.is_valid()

pub spec fn Urn.has(self, item: Int) -> Bool {
  any entry in @by_score.entries() { entry.value.has(item) }
}

pub fn Urn.of(items: [Int], score_of: fn(Int) -> Int) -> Urn {
  claim every item: Int { result.has(item) == items.has(item) }

  var urn = Urn { by_score: SortedMap.new() }
  for item in items { urn.add(item, score_of(item)) }

  urn
}

pub fn Urn.add(edit self, item: Int, score: Int) {
  claim every other: Int { @has(other) == (other == item or (old self).has(other)) }

  @by_score.get_or_insert(score, []).push(item)
}

pub fn Urn.items(self) -> List<Int> {
  claim every item: Int {
    if @has(item) { result.has(item) }
  }

  var items = List<Int>()
  for entry in @by_score.iter() {
    invariant every item: Int {
      if @has(item) {
        items.has(item) or any later in _rest.entries() { later.value.has(item) }
      }
    }

    items.extend(entry.value)
  }

  items
}

// Takes out an item with the lowest score.
pub fn Urn.draw(edit self, edit rng: Rng) -> Int? {
  claim every item: Int { (old self).has(item) == (@has(item) or result == item) }

  claim if result is none {
    every item: Int { not (old self).has(item) }
  }

  @draw_where(edit rng, Int.min_value(), _ => true)
}

// The same, among the items that are wanted and have a score of at least `floor`. It takes time for
// each unwanted item that it meets, and none for those under the floor.
pub fn Urn.draw_where(edit self, edit rng: Rng, floor: Int, is_wanted: fn(Int) -> Bool) -> Int? {
  claim if result is some(item) { is_wanted(item) }
  claim every item: Int { (old self).has(item) == (@has(item) or result == item) }

  claim if result is none {
    every entry in @by_score.entries() {
      entry.key < floor or not entry.value.any(item => is_wanted(item))
    }
  }

  var score = try @by_score.iter().at_least(floor).first()?.key
  loop {
    invariant every item: Int { (old self).has(item) == @has(item) }

    invariant every entry in @by_score.entries() {
      if floor <= entry.key < score { not entry.value.any(item => is_wanted(item)) }
    }

    edit equals = @by_score.get(score) else panic("that score was just found")
    if take_any(edit equals, edit rng, is_wanted) is some(item) {
      if equals.is_empty() { _ = @by_score.remove(score) }
      return item
    }

    score = try @by_score.iter().greater_than(score).first()?.key
  }
}

// Shuffles the items only as far as the first that's wanted, and takes that one out.
fn take_any(edit items: List<Int>, edit rng: Rng, is_wanted: fn(Int) -> Bool) -> Int? {
  claim if result is some(item) { is_wanted(item) } else { not items.any(item => is_wanted(item)) }
  claim every item: Int { (old items).has(item) == (items.has(item) or result == item) }

  for at in 0..items.size {
    invariant is_permutation(items, old items)

    items.swap(at, at + rng.below(items.size - at))
    if is_wanted(items[at]) { return items.swap_remove(at) }
  }

  none
}
