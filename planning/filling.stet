// Fills a round with pairs for the items that have the fewest results.
//
// This mustn't look at strengths. Pairing by them spreads them out, and makes their errors too
// small.

import random { Rng }
import ./history { History }
import ./rounds { Round }
import ./urn { Urn }

// How often an item has met a partner, and how many results that partner has. The least is best.
type Cost = (Int, Int)

pub fn fill(edit round: Round, past: History, edit rng: Rng) {
  claim round.has_terms_of(old round)
  claim every pair in round.pairs { pair.reason == :fill or (old round).pairs.has(pair) }
  claim round.is_complete()

  var waiting = Urn.of(round.free_items(), item => results_of(item, round, past))

  // Costs only rise, so each item's search starts from the cost of its last partner.
  var floors: List<Cost> = List.filled(past.results.size, (0, 0))
  while not round.is_full() {
    invariant every a: Int {
      every b: Int {
        if round.can_pair(a, b) { waiting.has(a) and waiting.has(b) }
      }
    }

    one = waiting.draw(edit rng) else return

    // An item with no partner isn't anyone else's either, so it stays out of the urn.
    other = draw_partner(one, edit floors[one], edit waiting, round, past, edit rng) else continue
    round.add(one, other, :fill, edit rng)
    if round.is_free(one) { waiting.add(one, results_of(one, round, past)) }
    if round.is_free(other) { waiting.add(other, results_of(other, round, past)) }
  }
}

// Takes out a partner with the least cost, and raises `floor` to that. None may cost under `floor`.
fn draw_partner(
  one: Int,
  edit floor: Cost,
  edit waiting: Urn,
  round: Round,
  past: History,
  edit rng: Rng,
) -> Int? {
  claim every item: Int {
    if (old waiting).has(item) { waiting.has(item) or result == item }
  }

  claim if result is some(other) {
    round.can_pair(one, other)
  } else {
    every item: Int {
      if waiting.has(item) { not round.can_pair(one, item) }
    }
  }

  loop {
    invariant every item: Int {
      if (old waiting).has(item) { waiting.has(item) }
    }

    (times_met, results) = floor
    drawn = waiting.draw_where(edit rng, results, other => {
      round.can_pair(one, other) and past.times_met(one, other) == times_met
    })

    if drawn is some(other) {
      floor = cost_of(one, other, round, past)
      return other
    }

    // Everyone who's waiting has met this item or been paired with it, so a look at all of them
    // takes no longer than one at its own results and pairs.
    partners = waiting.items().filter(other => round.can_pair(one, other))
    floor = try partners.map(other => cost_of(one, other, round, past)).min()
  }
}

fn cost_of(one: Int, partner: Int, round: Round, past: History) -> Cost {
  (past.times_met(one, partner), results_of(partner, round, past))
}

// Each earlier suggestion counts as a result.
fn results_of(item: Int, round: Round, past: History) -> Int {
  past.results[item] + round.appearances[item]
}
