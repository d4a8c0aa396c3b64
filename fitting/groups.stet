// Numbered members that are sorted into numbered groups: items into tiers, and tiers into pools.

import ./chains { Arrows, flipped, leads_to }

// Each member is listed once, in its own group, in ascending order.
pub spec fn is_grouping(groups: [List<Int>], group_of: [Int]) -> Bool {
  every member, group in group_of { 0 <= group < groups.size and groups[group].has(member) }
    and every group, members in groups {
      every member in members { 0 <= member < group_of.size and group_of[member] == group }
        and is_ascending(members)
    }
}

pub spec fn is_ascending(members: [Int]) -> Bool {
  every later in 0..members.size {
    every at in 0..later { members[at] < members[later] }
  }
}

pub fn grouped(group_count: Size, group_of: [Int]) -> List<List<Int>> {
  claim result.size == group_count, is_grouping(result, group_of)

  var groups = List.filled(group_count, List<Int>())
  for member, group in group_of { groups[group].push(member) }

  groups
}

// Chains lead from each member of a group to all the others.
pub spec fn is_chained(group_of: [Int], arrows: [(Int, Int)]) -> Bool {
  chains.fit_in_ints(arrows) and group_of.size <= Size.max_items() and every a in 0..group_of.size {
    every b in 0..group_of.size {
      if group_of[a] == group_of[b] { leads_to(arrows, a, b) }
    }
  }
}

// Searches out from each group's first member, and back to it, without leaving the group.
pub fn are_chained(groups: [List<Int>], group_of: [Int], arrows: [(Int, Int)]) -> Bool {
  claim if result and is_grouping(groups, group_of) and chains.fit_in_ints(arrows) {
    groups.all(members => members.size > 0) and is_chained(group_of, arrows)
  }

  inside = arrows.filter(((from, to)) => group_of[from] == group_of[to])
  forward = Arrows.new(group_of.size, inside)
  backward = Arrows.new(group_of.size, flipped(inside))
  proof chains.widens(forward.pairs, arrows)
  proof chains.reverses(backward.pairs, arrows)

  for group, members in groups {
    invariant every earlier in groups[..group] {
      earlier.size > 0 and every member in earlier {
        leads_to(arrows, earlier[0], member) and leads_to(arrows, member, earlier[0])
      }
    }

    first = members.first() else return false
    proof chains.leads_to_itself(arrows, first)
    if members.size == 1 { continue }
    if not (forward.lead_to_all(first, members) and backward.lead_to_all(first, members)) {
      return false
    }
  }

  prove every a in 0..group_of.size {
    every b in 0..group_of.size {
      if is_grouping(groups, group_of) and group_of[a] == group_of[b] { leads_to(arrows, a, b) }
    }
  } by {
    chains.leads_through(arrows, a, groups[group_of[a]][0], b)
  }

  true
}
