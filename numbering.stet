// Puts a number in place of each item, which is how fitting/ and planning/ know them.

part of bradleyterry

// The input by number, with its pools and tiers. An item's position in `items` is its number.
type Numbered<Item: Key + Copy + Owned> {
  items: Map<Item, Tally>,
  comparisons: List<Comparison<Int>>,
  matchups: List<Matchup>,
  links: Links,
  input: ProofOnly<List<Comparison<Item>>>,
}
  claim every item: Item { @items.has(item) == is_named(item, @input) }
  claim every item, tally in @items { is_exact(tally, item, @input) }
  claim is_numbering(@comparisons, @items, @input)
  claim are_matchups_of(@matchups, @comparisons)
  claim @items.size == @links.tier_of.size, has_same_chains(@links.arrows, @items, @input, :all)

fn Numbered.new(input: [Comparison<Item>]) -> Numbered<Item> {
  claim result.input == input

  items = tallies(input)
  comparisons = numbered_by(items, input)
  matchups = merged(comparisons)
  links = Links.new(items.size, matchups)
  proof numbers_keep_chains(items, input, comparisons, links.arrows, :all)
  Numbered { items, comparisons, matchups, links, input: proof_only(input) }
}

fn Numbered.check_tier_sizes(self, limit: Size) fails Problem {
  largest = @links.largest_tier_size()
  proof {
    tier_sizes_follow_chains(@items, @links, @input, largest - 1)
    tier_sizes_follow_chains(@items, @links, @input, largest)
  }

  if largest > limit { fail :tier_too_large(largest, limit) }
}

fn Numbered.order_check(self) -> OrderCheck {
  claim is_check_of(result, @items, @input)

  check = OrderCheck.new(@items.size, @matchups)
  proof check_follows_input(check, @items, @input, @comparisons)
  check
}

fn numbered_by<Item: Key + Copy + Owned>(
  items: Map<Item, Tally>,
  comparisons: [Comparison<Item>],
) -> List<Comparison<Int>> {
  claim is_numbering(result, items, comparisons)

  comparisons.map(c => c.renamed(item => items.position(item) else panic("it was tallied")))
}

fn merged(comparisons: [Comparison<Int>]) -> List<Matchup> {
  claim are_matchups_of(result, comparisons)

  var merger = Merger.new()
  for at, comparison in comparisons {
    invariant every a: Int {
      every b: Int {
        every steps: Steps {
          merger.has_arrow(a, b, steps) == has_step(comparisons[..at], a, b, steps)
        }
      }
    }

    merger.add(as_matchup(comparison))
  }

  merger.matchups()
}

fn as_matchup(comparison: Comparison<Int>) -> Matchup {
  Comparison { first, second, is_ordered, .. } = comparison
  var matchup = Matchup { first, second, is_ordered }
  match comparison.outcome {
    :first_won => matchup.first_wins = comparison.count
    :second_won => matchup.second_wins = comparison.count
    :tie => matchup.ties = comparison.count
  }

  matchup
}
