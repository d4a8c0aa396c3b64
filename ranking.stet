// What a fit returns. It's nested, so that no list holds items that can't be ranked together.

part of bradleyterry

pub type Ranking<Item: Key + Copy + Owned> {
  // In the order in which they first appear in the comparisons, which says nothing about strength.
  pub readonly pools: List<Pool<Item>>,
  pub readonly order_advantage: OrderAdvantage,
  pub readonly ties: Ties,
  // An item's position here is its number in the fields below.
  items: Map<Item, Tally>,
  comparisons: List<Comparison<Int>>,
  links: Links,
  solution: Solution,
  order_check: OrderCheck?,
  // By the number that `links` gives each tier.
  misfits: Map<Int, Misfit>,
  // What was passed to `fit`.
  input: ProofOnly<List<Comparison<Item>>>,
}
  claim @input.size == @comparisons.size
  claim lists_each_item_once(@pools, @input)
  claim follows_chains(@pools, @input)
  claim every pool in @pools {
    pool.tiers.size > 0 and every tier in pool.tiers {
      tier.standings.size > 0
        and tier.standings.all(s => (s.strength is none) == (tier.standings.size == 1))
    }
  }
  // These tie the private fields to the input.
  claim is_numbering(@comparisons, @items, @input)
  claim has_same_chains(@links.arrows, @items, @input, :all)
  claim every item: Item { @items.has(item) == is_named(item, @input) }
  claim every item, tally in @items { is_exact(tally, item, @input) }
  claim is_arranged(@pools, @items, @links)
  claim (@order_check is not none) == @order_advantage.is_left_out()
  claim if @order_check is some(check) { is_check_of(check, @items, @input) }

fn Ranking.new(take numbered: Numbered<Item>, take fitted: Fitted) -> Ranking<Item> {
  order_check = if fitted.order_support.is_left_out() { numbered.order_check() } else { none }
  Numbered { items, comparisons, links, input, .. } = take numbered
  pools = arrange(items, links, fitted.solution)
  proof {
    each_item_is_listed(pools, items, links, input)
    places_follow_chains(pools, items, links, input)
    tallies_stay_exact(pools, items, links, input)
  }

  Ranking {
    pools,
    order_advantage: order_advantage_of(fitted.solution, fitted.order_support),
    ties: ties_of(fitted.solution, fitted.tie_support),
    items,
    comparisons,
    links,
    solution: fitted.solution,
    order_check,
    misfits: fitted.misfits,
    input,
  }
}

// All the items, strongest first, if the comparisons put them on one scale. Otherwise it's none,
// and `pools` has what can be said.
pub fn Ranking.single_table(self) -> [Standing<Item>]? {
  claim (result is not none)
    == (@input.size > 0 and every a: Item {
      every b: Item {
        if is_named(a, @input) and is_named(b, @input) { wins_lead(@input, a, b) }
      }
    })

  claim if result is some(standings) {
    identical(standings, @pools[0].tiers[0].standings)
      and every item: Item { standings.any(s => s.item == item) == is_named(item, @input) }
  }

  proof first_places_are_held(self)
  [pool] = @pools else return none
  [tier] = pool.tiers else return none
  tier.standings
}

// Items that are linked by chains of comparisons. Its tiers are listed from the top level down.
pub data Pool<Item: Owned> { tiers: List<Tier<Item>> }

// Items that each lead to all the others by chains of wins and ties, listed strongest first.
//
// `level` is 0 if the tier never lost to another, and otherwise one more than the largest level of
// a tier that beat it.
pub data Tier<Item: Owned> { level: Int, standings: List<Standing<Item>> }

// `rank` counts from 1 in each tier, and equally strong items share one.
//
// `strength` is in log-odds, measured from the mean of the tier. It's none for an item that's alone
// in its tier, since there's nothing to measure it against.
pub data Standing<Item: Owned> { item: Item, rank: Int, strength: Estimate?, tally: Tally }

pub data Estimate { value: F64, standard_error: F64 }

// What coming first adds to an item's strength. Unless it's `estimated`, the fit is made without
// one.
pub type OrderAdvantage =
  | estimated(Estimate)
  // No result inside a tier was ordered.
  | no_ordered_results
  // It can't be told apart from strength, as when the same item of a pair always came first.
  | confounded
  // The results put no limit on it, as when the first item always won, or the second did.
  | unbounded

fn order_advantage_of(solution: Solution, order_support: OrderSupport) -> OrderAdvantage {
  match order_support {
    :determined => :estimated(shared_estimate(solution, parameters => parameters.order))
    :no_ordered_results => :no_ordered_results
    :confounded => :confounded
    :unbounded => :unbounded
  }
}

pub type Ties =
  // The chance of a tie between equally strong items on equal terms.
  | estimated(Estimate)
  | no_ties
  // The results put no limit on how common ties are, as when there's nothing else, or a pair has
  // one win and one tie. Each tie was counted as half a win for both sides, and has no chance of
  // its own.
  | counted_as_halves
  // Ties were counted in that way because `fit` was asked to.
  | halves_as_asked

fn Ties.are_halves(self) -> Bool { self is :counted_as_halves | :halves_as_asked }

fn ties_of(solution: Solution, tie_support: TieSupport) -> Ties {
  match tie_support {
    :determined => {
      term = shared_estimate(solution, parameters => parameters.tie)
      chance = 1.0 / (1.0 + 2.0 * (-term.value).exp())

      // Subtracting from 1 would give no error at all to a chance that rounds to 1.
      rest = 1.0 / (1.0 + term.value.exp() / 2.0)
      :estimated(Estimate { value: chance, standard_error: term.standard_error * chance * rest })
    }
    :no_ties => :no_ties
    :unbounded => :counted_as_halves
    :unwanted => :halves_as_asked
  }
}

fn shared_estimate(solution: Solution, term: fn(Parameters) -> F64) -> Estimate {
  Estimate {
    value: term(solution.parameters),
    standard_error: solution.covariance.shared_variance(term).sqrt(),
  }
}

// Strengths that are this close differ only by rounding. So do the logarithms of chances.
const rounding = 1e-9

fn arrange<Item: Key + Copy + Owned>(
  items: Map<Item, Tally>,
  links: Links,
  solution: Solution,
) -> List<Pool<Item>> {
  require items.size == links.tier_of.size
  claim is_arranged(result, items, links)

  strengths = solution.parameters.strengths
  variances = solution.covariance.centered_variances(links)
  links.pools.map(tiers => Pool {
    tiers: tiers.map(tier => Tier {
      level: links.levels[tier],
      standings: standings_of(links.tiers[tier], items, strengths, variances),
    }),
  })
}

fn standings_of<Item: Key + Copy + Owned>(
  numbers: [Int],
  items: Map<Item, Tally>,
  strengths: [F64],
  variances: [F64],
) -> List<Standing<Item>> {
  claim if groups.is_ascending(numbers) { are_standings_of(result, numbers, items) }

  ranked(numbers, strengths).map(((rank, number)) => Standing {
    item: items.key_at(number),
    rank,
    strength: if numbers.size > 1 {
      Estimate { value: strengths[number], standard_error: variances[number].sqrt() }
    } else {
      none
    },
    tally: items.value_at(number),
  })
}

// Returns each item's rank and number, in order of those.
fn ranked(numbers: [Int], strengths: [F64]) -> List<(Int, Int)> {
  claim is_permutation(result.map(place => place.1), numbers)

  strongest_first = numbers.sorted_by(number => -strengths[number])
  var places = List<(Int, Int)>(), leader = 0
  for at, number in strongest_first {
    invariant places.map(place => place.1) == strongest_first[..at]

    if at > 0 and strengths[strongest_first[at - 1]] - strengths[number] > rounding { leader = at }
    places.push((leader + 1, number))
  }

  places.sorted()
}
