// The order check, which a verdict has to pass if the order advantage was left out. It asks whether
// the stronger item got the better of the weaker without going first, and also without going
// second.

import ./chains { Routes, leads_to }
import ./matchups { Matchup, are_arrows_of, arrows_of }

pub type OrderCheck { pub readonly not_from_first: Routes, pub readonly not_from_second: Routes }

pub fn OrderCheck.new(item_count: Size, matchups: [Matchup]) -> OrderCheck {
  claim are_arrows_of(result.not_from_first.forward.pairs, matchups, :not_from_first)
  claim are_arrows_of(result.not_from_second.forward.pairs, matchups, :not_from_second)

  OrderCheck {
    not_from_first: Routes.new(item_count, arrows_of(matchups, :not_from_first)),
    not_from_second: Routes.new(item_count, arrows_of(matchups, :not_from_second)),
  }
}

pub spec fn OrderCheck.passes(self, stronger: Int, weaker: Int) -> Bool {
  leads_to(@not_from_first.forward.pairs, stronger, weaker)
    and leads_to(@not_from_second.forward.pairs, stronger, weaker)
}

// The items that pass against a control as the stronger of the two, and those that do as the
// weaker.
pub data Passing { as_stronger: Set<Int>, as_weaker: Set<Int> }

pub fn OrderCheck.passing_against(self, control: Int) -> Passing {
  claim every item: Int { result.as_stronger.has(item) == @passes(item, control) }
  claim every item: Int { result.as_weaker.has(item) == @passes(control, item) }

  Passing {
    as_stronger: @not_from_first.leading_to(control)
      .intersection(@not_from_second.leading_to(control)),
    as_weaker: @not_from_first.reached_from(control)
      .intersection(@not_from_second.reached_from(control)),
  }
}
