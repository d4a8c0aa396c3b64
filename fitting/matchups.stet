// All the results between two items, which are numbered from 0.

pub type Count = Int where it >= 0

// Which wins and ties a chain may step along. A result with no order serves for all three.
pub type Steps = all | not_from_first | not_from_second

pub data Matchup {
  first: Size,
  second: Size,
  is_ordered: Bool,
  first_wins: Count = 0,
  second_wins: Count = 0,
  ties: Count = 0,
}

pub fn Matchup.count(self) -> Int { @first_wins + @second_wins + @ties }

fn Matchup.has_arrow_from_first(self, steps: Steps) -> Bool {
  (@first_wins > 0 or @ties > 0) and not (@is_ordered and steps == :not_from_first)
}

fn Matchup.has_arrow_from_second(self, steps: Steps) -> Bool {
  (@second_wins > 0 or @ties > 0) and not (@is_ordered and steps == :not_from_second)
}

// Whether this has a win of `from` over `to`, or a tie between them, that `steps` allows.
pub spec fn Matchup.has_arrow(self, from: Int, to: Int, steps: Steps) -> Bool {
  (@first == from and @second == to and @has_arrow_from_first(steps))
    or (@second == from and @first == to and @has_arrow_from_second(steps))
}

pub spec fn are_arrows_of(arrows: [(Int, Int)], matchups: [Matchup], steps: Steps) -> Bool {
  every a: Int {
    every b: Int {
      arrows.has((a, b)) == matchups.any(m => m.has_arrow(a, b, steps))
    }
  }
}

pub fn arrows_of(matchups: [Matchup], steps: Steps) -> List<(Int, Int)> {
  claim are_arrows_of(result, matchups, steps)

  var arrows = List<(Int, Int)>()
  for matchup in matchups {
    if matchup.has_arrow_from_first(steps) { arrows.push((matchup.first, matchup.second)) }
    if matchup.has_arrow_from_second(steps) { arrows.push((matchup.second, matchup.first)) }
  }

  arrows
}

// Adds up the results of matchups that have the same items on the same terms.
pub type Merger { merged: Map<(Size, Size, Bool), Matchup> = Map() }
  claim every key, matchup in @merged { key == (matchup.first, matchup.second, matchup.is_ordered) }

pub spec fn Merger.has_arrow(self, from: Int, to: Int, steps: Steps) -> Bool {
  any _, matchup in @merged { matchup.has_arrow(from, to, steps) }
}

pub fn Merger.new() -> Merger { Merger {} }

pub fn Merger.add(edit self, matchup: Matchup) {
  claim every a: Int {
    every b: Int {
      every steps: Steps {
        @has_arrow(a, b, steps)
          == ((old self).has_arrow(a, b, steps) or matchup.has_arrow(a, b, steps))
      }
    }
  }

  if matchup.count() == 0 { return }
  added = if matchup.is_ordered or matchup.first < matchup.second {
    matchup
  } else {
    matchup.swapped()
  }

  key = (added.first, added.second, added.is_ordered)
  edit sum = @merged.get_or_insert(key, Matchup { ..added, first_wins: 0, second_wins: 0, ties: 0 })
  sum.first_wins += added.first_wins
  sum.second_wins += added.second_wins
  sum.ties += added.ties
}

// Each of these has at least one result.
pub fn Merger.matchups(self) -> List<Matchup> { @merged.values() }

fn Matchup.swapped(self) -> Matchup {
  Matchup {
    ..self,
    first: @second,
    second: @first,
    first_wins: @second_wins,
    second_wins: @first_wins,
  }
}
