// Facts about chains, for the proofs to use. Each `unfold` shows where one rests on the definition.

part of chains

proof fn chain_leads<T: Key + Copy + Owned>(arrows: [(T, T)], chain: Chain<T>, from: T, to: T) {
  require joins(arrows, chain.items, from, to)
  claim leads_to(arrows, from, to)

  unfold leads_to(arrows, from, to)
}

pub proof fn leads_to_itself<T: Key + Copy + Owned>(arrows: [(T, T)], item: T) {
  claim leads_to(arrows, item, item)

  chain_leads(arrows, Chain { items: [item] }, item, item)
}

pub proof fn leads_on<T: Key + Copy + Owned>(arrows: [(T, T)], from: T, middle: T, to: T) {
  require leads_to(arrows, from, middle), arrows.has((middle, to))
  claim leads_to(arrows, from, to)

  unfold leads_to(arrows, from, middle)
  prove every chain: Chain<T> {
    if joins(arrows, chain.items, from, middle) { leads_to(arrows, from, to) }
  } by {
    chain_leads(arrows, Chain { items: chain.items + [to] }, from, to)
  }
}

// What each arrow passes on, a chain does.
pub proof fn carries<T: Key + Copy + Owned>(
  arrows: [(T, T)],
  from: T,
  to: T,
  holds: fn(T) -> Bool,
) {
  require every (a, b) in arrows {
    if holds(a) { holds(b) }
  }

  claim if holds(from) and leads_to(arrows, from, to) { holds(to) }

  unfold leads_to(arrows, from, to)
  prove every chain: Chain<T> {
    if holds(from) and joins(arrows, chain.items, from, to) { holds(to) }
  } by {
    carries_along(arrows, chain.items, from, to, holds)
  }
}

proof fn carries_along<T: Key + Copy + Owned>(
  arrows: [(T, T)],
  items: [T],
  from: T,
  to: T,
  holds: fn(T) -> Bool,
) {
  require every (a, b) in arrows {
    if holds(a) { holds(b) }
  }

  require holds(from), joins(arrows, items, from, to)
  decreases items.size
  claim holds(to)

  if items.size > 1 {
    carries_along(arrows, items[..items.size - 1], from, items[items.size - 2], holds)
  }
}

pub proof fn leads_through<T: Key + Copy + Owned>(arrows: [(T, T)], from: T, middle: T, to: T) {
  require leads_to(arrows, from, middle), leads_to(arrows, middle, to)
  claim leads_to(arrows, from, to)

  prove every (a, b) in arrows {
    if leads_to(arrows, from, a) { leads_to(arrows, from, b) }
  } by {
    leads_on(arrows, from, a, b)
  }

  carries(arrows, middle, to, item => leads_to(arrows, from, item))
}

pub proof fn arrows_lead<T: Key + Copy + Owned>(arrows: [(T, T)]) {
  claim every (a, b) in arrows { leads_to(arrows, a, b) } by {
    leads_to_itself(arrows, a)
    leads_on(arrows, a, a, b)
  }
}

// If each arrow has a matching chain among other arrows, so does each chain.
pub proof fn translates<T: Key + Copy + Owned, U: Key + Copy + Owned>(
  arrows: [(T, T)],
  others: [(U, U)],
  image: fn(T) -> U,
) {
  require every (a, b) in arrows { leads_to(others, image(a), image(b)) }
  claim every from: T {
    every to: T {
      if leads_to(arrows, from, to) { leads_to(others, image(from), image(to)) }
    }
  } by {
    leads_to_itself(others, image(from))
    prove every (a, b) in arrows {
      if leads_to(others, image(from), image(a)) { leads_to(others, image(from), image(b)) }
    } by {
      leads_through(others, image(from), image(a), image(b))
    }

    carries(arrows, from, to, item => leads_to(others, image(from), image(item)))
  }
}

pub proof fn widens<T: Key + Copy + Owned>(arrows: [(T, T)], more: [(T, T)]) {
  require every arrow in arrows { more.has(arrow) }
  claim every from: T {
    every to: T {
      if leads_to(arrows, from, to) { leads_to(more, from, to) }
    }
  }

  // Each arrow is a chain among the others.
  arrows_lead(more)
  translates(arrows, more, item => item)
}

pub proof fn reverses<T: Key + Copy + Owned>(arrows: [(T, T)], opposite: [(T, T)]) {
  require every (a, b) in arrows { opposite.has((b, a)) }
  claim every from: T {
    every to: T {
      if leads_to(arrows, from, to) { leads_to(opposite, to, from) }
    }
  } by {
    arrows_lead(opposite)
    leads_to_itself(opposite, from)
    prove every (a, b) in arrows {
      if leads_to(opposite, a, from) { leads_to(opposite, b, from) }
    } by {
      leads_through(opposite, b, a, from)
    }

    carries(arrows, from, to, item => leads_to(opposite, item, from))
  }
}
