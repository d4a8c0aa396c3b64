// Decides exactly whether the results determine a term that all the tiers share.
//
// A term has no most likely value if it can grow without end, with the strengths moving to suit,
// while no result becomes less likely. Strengths cancel around a cycle of results, so only a cycle
// can stand in the way of that.

import graph { Network }
import ./matchups { Matchup }

pub type OrderSupport =
  | determined
  | no_ordered_results
  // Any advantage fits equally well, with different strengths.
  | confounded
  // A larger advantage always fits better, or a smaller one does.
  | unbounded

// Whether the fit goes without an order advantage, though one could have shaped the results.
pub fn OrderSupport.is_left_out(self) -> Bool { self is :confounded | :unbounded }

pub type TieSupport =
  | determined
  | no_ties
  | unbounded
  // There are ties, and the caller wants them counted as halves.
  | unwanted

// A step from an item to one that it beat or tied. `order` is 1 if the step is from the item that
// came first, -1 if it's from the second, and 0 if neither came first.
type Arrow { from: Size, to: Size, order: Int, is_win: Bool }

// Suppose that leads of up to 1 are ties, and larger ones are wins. This is the least lead that an
// arrow's start can then have over its end.
fn Arrow.least_lead(self) -> Int {
  if @is_win { 1 } else { -1 }
}

pub type Cycles { arrows: List<Arrow>, network: Network, has_ties: Bool }

// The matchups are those inside tiers, since no other is on a cycle.
pub fn Cycles.new(item_count: Size, matchups: [Matchup]) -> Cycles {
  var arrows = List<Arrow>()
  for m in matchups {
    order = Int(m.is_ordered)
    if m.first_wins + m.ties > 0 {
      arrows.push(Arrow { from: m.first, to: m.second, order, is_win: m.first_wins > 0 })
    }

    if m.second_wins + m.ties > 0 {
      arrows.push(Arrow { from: m.second, to: m.first, order: -order, is_win: m.second_wins > 0 })
    }
  }

  edges = arrows.map(arrow => (Int(arrow.from), Int(arrow.to)))
  network =
    Network.from_edges(item_count, edges) else panic("`fit` limits the number of comparisons")
  Cycles { arrows, network, has_ties: matchups.any(m => m.ties > 0) }
}

// The advantage is limited from above by a cycle in which the second item did better more often
// than the first, and from below by one in which the first did.
pub fn Cycles.order_support(self) -> OrderSupport {
  if @arrows.all(arrow => arrow.order == 0) { return :no_ordered_results }
  has_upper_limit = @negative_cycle(arrow => arrow.order) is not none
  has_lower_limit = @negative_cycle(arrow => -arrow.order) is not none
  if has_upper_limit and has_lower_limit { return :determined }
  if has_upper_limit or has_lower_limit { :unbounded } else { :confounded }
}

// The tie term is unbounded if some strengths and advantage give every arrow its least lead, since
// scaling them all up then makes no result less likely. Such strengths exist unless, around some
// cycle, the least leads add up to more than the advantages do.
//
// Each such cycle says which way the advantage has to move, and how far. So this moves it, as an
// exact fraction, until no cycle objects, or one does that it can't satisfy along with the last.
pub fn Cycles.tie_support(self, fits_order: Bool, ties_as_halves: Bool) -> TieSupport {
  if not @has_ties { return :no_ties }
  if ties_as_halves { return :unwanted }

  var numerator = 0, denominator = 1, last_move = 0
  while @negative_cycle(arrow => arrow.order * numerator - arrow.least_lead() * denominator)
      is some(cycle) {
    net_order = cycle.sum(arrow => arrow.order)
    if not fits_order or net_order == 0 or net_order.sign() == -last_move { return :determined }
    last_move = net_order.sign()
    numerator = last_move * cycle.sum(arrow => arrow.least_lead())
    denominator = net_order.abs()
  }

  :unbounded
}

fn Cycles.negative_cycle(self, cost: fn(Arrow) -> Int) -> List<Arrow>? {
  everyone = List.filled_by(@network.graph.node_count, item => Int(item))
  _ = @network.bellman_ford(everyone, @arrows.map(arrow => i32(cost(arrow)))) catch cycle {
    return cycle.edges.map(edge => @arrows[edge])
  }

  none
}
