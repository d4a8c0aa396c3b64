// Finds whether an item got the better of another without going first, and also without going
// second. A verdict needs that if no order advantage could be fitted.

import ./chains { Routes, leads_to }
import ./matchups { Matchup, are_arrows_of, arrows_of }

pub type OrderCheck { pub readonly not_from_first: Routes, pub readonly not_from_second: Routes }

pub fn OrderCheck.new(item_count: Size, matchups: [Matchup]) -> OrderCheck {
  claim are_arrows_of(result.not_from_first.forward.pairs, matchups, :not_from_first)
  claim are_arrows_of(result.not_from_second.forward.pairs, matchups, :not_from_second)

  OrderCheck {
    not_from_first: Routes.new(item_count, arrows_of(matchups, :not_from_first)),
    not_from_second: Routes.new(item_count, arrows_of(matchups, :not_from_second)),
  }
}

pub spec fn OrderCheck.passes(self, stronger: Int, weaker: Int) -> Bool {
  leads_to(@not_from_first.forward.pairs, stronger, weaker)
    and leads_to(@not_from_second.forward.pairs, stronger, weaker)
}

// The items that may be called stronger than some item, and those that may be called weaker.
pub data Cleared { stronger: Set<Int>, weaker: Set<Int> }

pub fn OrderCheck.against(self, item: Int) -> Cleared {
  claim every other: Int { result.stronger.has(other) == @passes(other, item) }
  claim every other: Int { result.weaker.has(other) == @passes(item, other) }

  Cleared {
    stronger: @not_from_first.leading_to(item).intersection(@not_from_second.leading_to(item)),
    weaker: @not_from_first.reached_from(item).intersection(@not_from_second.reached_from(item)),
  }
}
