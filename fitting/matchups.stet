// All the results between two items, which are numbered from 0.

pub type Count = Int where it >= 0

// Which wins and ties a chain may step along. A result with no order serves for all three.
pub type Steps = all | not_from_first | not_from_second

pub data Matchup {
  first: Size,
  second: Size,
  is_ordered: Bool,
  first_wins: Count = 0,
  second_wins: Count = 0,
  ties: Count = 0,
}

pub fn Matchup.count(self) -> Int { @first_wins + @second_wins + @ties }

// Whether this has a win of `from` over `to`, or a tie between them.
pub spec fn Matchup.has_arrow(self, from: Int, to: Int) -> Bool {
  (@first == from and @second == to and @first_wins + @ties > 0)
    or (@second == from and @first == to and @second_wins + @ties > 0)
}

// Adds up the results of matchups that have the same items on the same terms.
pub type Merger { merged: Map<(Size, Size, Bool), Matchup> = Map() }
  claim every key, matchup in @merged { key.0 == matchup.first and key.1 == matchup.second }

pub spec fn Merger.has_arrow(self, from: Int, to: Int) -> Bool {
  any _, matchup in @merged { matchup.has_arrow(from, to) }
}

pub fn Merger.new() -> Merger { Merger {} }

pub fn Merger.add(edit self, matchup: Matchup) {
  claim every a: Int {
    every b: Int {
      @has_arrow(a, b) == ((old self).has_arrow(a, b) or matchup.has_arrow(a, b))
    }
  }

  if matchup.count() == 0 { return }
  added = if matchup.is_ordered or matchup.first < matchup.second {
    matchup
  } else {
    matchup.swapped()
  }

  key = (added.first, added.second, added.is_ordered)
  edit sum = @merged.get_or_insert(key, Matchup { ..added, first_wins: 0, second_wins: 0, ties: 0 })
  sum.first_wins += added.first_wins
  sum.second_wins += added.second_wins
  sum.ties += added.ties
}

// Each of these has at least one result.
pub fn Merger.matchups(self) -> List<Matchup> { @merged.values() }

fn Matchup.swapped(self) -> Matchup {
  Matchup {
    ..self,
    first: @second,
    second: @first,
    first_wins: @second_wins,
    second_wins: @first_wins,
  }
}
