// What a ranking says about any two items.

part of bradleyterry

pub type Prediction =
  // The two are in one tier.
  | chances(Chances)
  // A chain of wins leads from one to the other, and none leads back. The results put no limit on
  // its lead, so no chance is given.
  | first_above
  | second_above
  // They're linked, but no chain of wins leads either way, as when each only beat a third item.
  | undecided
  // No chain of comparisons links them.
  | unlinked

// These add up to 1. `tie` is none if ties were counted as halves, and then each side's chance
// includes half of the chance of a tie.
pub data Chances { first_wins: F64, second_wins: F64, tie: F64? }

// Predicts a new comparison, in which `first` comes first if `is_ordered` is true. Returns none if
// either item isn't in the ranking.
pub fn Ranking.predict(self, first: Item, second: Item, is_ordered: Bool = false) -> Prediction? {
  spec leads = wins_lead(@input, first, second)
  spec trails = wins_lead(@input, second, first)

  claim (result is not none) == (is_named(first, @input) and is_named(second, @input))
  claim if result is some(prediction) {
    (prediction is :unlinked) == not are_linked(@input, first, second) and match prediction {
      :chances(_) => leads and trails
      :first_above => leads and not trails
      :second_above => trails and not leads
      :undecided | :unlinked => not leads and not trails
    }
  }

  pairing = Pairing {
    first: try @items.position(first),
    second: try @items.position(second),
    is_ordered,
  }

  match @links.relation(pairing.first, pairing.second) {
    :same_tier => :chances(@chances(pairing))
    :above => :first_above
    :below => :second_above
    :undecided => :undecided
    :unlinked => :unlinked
  }
}

fn Ranking.chances(self, pairing: Pairing) -> Chances {
  chance = @solution.parameters.chances(pairing)
  Chances {
    first_wins: chance.first,
    second_wins: chance.second,
    tie: if @ties.are_halves() { none } else { chance.tie },
  }
}

// How much stronger `first` is than `second`, or none unless they're in one tier.
//
// Use this to ask whether two items really differ. Their own standard errors can't say, since the
// errors in their strengths are related.
pub fn Ranking.lead(self, first: Item, second: Item) -> Estimate? {
  claim (result is not none)
    == (is_named(first, @input)
      and is_named(second, @input)
      and are_on_one_scale(@input, first, second))

  (a, b) = (try @items.position(first), try @items.position(second))
  if @links.tier_of[a] != @links.tier_of[b] { return none }
  @lead_in_tier(a, b)
}

// The same, for the numbers of two items that share a tier. It's worked out one way round for both,
// so swapping them can only change the sign.
fn Ranking.lead_in_tier(self, a: Size, b: Size) -> Estimate {
  (earlier, later) = (min(a, b), max(a, b))
  lead = Estimate {
    value: @solution.parameters.strengths[earlier] - @solution.parameters.strengths[later],
    standard_error: @solution.covariance.variance_between(@links, earlier, later).sqrt(),
  }

  if a <= b { lead } else { lead.negated() }
}

// Subtracting keeps a value of 0 from becoming -0.
fn Estimate.negated(self) -> Estimate { Estimate { ..self, value: 0.0 - @value } }
