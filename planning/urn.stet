// Numbered items that are drawn lowest score first, and at random among those with equal scores.
//
// Each draw is a new choice. A heap with one shuffled order for its ties would bring the same few
// items together again and again.

import random { Rng }
import sorted { SortedMap }

pub type Urn { by_score: SortedMap<Int, List<Int>> }

pub fn Urn.of(items: [Int], score_of: fn(Int) -> Int) -> Urn {
  var urn = Urn { by_score: SortedMap.new() }
  for item in items { urn.add(item, score_of(item)) }

  urn
}

pub fn Urn.add(edit self, item: Int, score: Int) { @by_score.get_or_insert(score, []).push(item) }

pub fn Urn.items(self) -> List<Int> {
  var items = List<Int>()
  for entry in @by_score.iter() { items.extend(entry.value) }

  items
}

// Takes out an item with the lowest score.
pub fn Urn.draw(edit self, edit rng: Rng) -> Int? {
  @draw_where(edit rng, Int.min_value(), _ => true)
}

// The same, among the items that are wanted and have a score of at least `floor`. It takes time for
// each unwanted item that it meets, and none for those under the floor.
pub fn Urn.draw_where(edit self, edit rng: Rng, floor: Int, is_wanted: fn(Int) -> Bool) -> Int? {
  var score = try @by_score.iter().at_least(floor).first()?.key
  loop {
    edit equals = @by_score.get(score) else panic("that score was just found")
    if take_any(edit equals, edit rng, is_wanted) is some(item) {
      if equals.is_empty() { _ = @by_score.remove(score) }
      return item
    }

    score = try @by_score.iter().greater_than(score).first()?.key
  }
}

// Shuffles the items only as far as the first that's wanted, and takes that one out.
fn take_any(edit items: List<Int>, edit rng: Rng, is_wanted: fn(Int) -> Bool) -> Int? {
  for at in 0..items.size {
    items.swap(at, at + rng.below(items.size - at))
    if is_wanted(items[at]) { return items.swap_remove(at) }
  }

  none
}
