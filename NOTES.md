# Notes

## Open questions
None.

## Rules that must always hold
1. Items with no chain of comparisons between them are never ranked against each other.
2. An item or group that never lost or tied against the rest gets its own higher tier, and its lead
   is never given as a number.
3. Each item's wins, losses and ties are exactly those that I passed in.
4. No other strengths would make my results more likely, and their standard errors are honest.
5. An order advantage or a chance of a tie is only given if my results determine it.
6. The chances for a pair add up to 1, and the surprises are the results with the least chance.
7. `fit` refuses my input for a tier's size exactly when a tier is over my limit, and no earlier
   refusal applies. Those are for too many comparisons, and then for an item compared with itself.
8. If I ask for halves and no result has an order, one more loss to an item of the same tier never
   raises the loser's lead over that item, apart from rounding. This is for leads with an error of up
   to 10,000.
9. If `concerns` is empty, no strength has a standard error over 10, and no pair fits badly.
10. No suggestion pairs an item with itself, repeats a pair, or names an unavailable or unknown item.
    The list exceeds neither of my limits, and is shorter than I asked only if no two free items are
    left that it hasn't already paired.
11. Any outcome of a link makes two pools one. A join's items have met fewer than twice, and a win or a
    tie for the lower one puts the two in one tier.
12. No item is called better or worse than my control unless its lead is more than two standard errors
    from 0, and none is if every result has the control going second.
13. If A is better when B is the control, B is worse when A is the control.

## Other rules
- An item that's alone is a tier of one, so a `max_tier_size` of 0 refuses any input that has an item.
- Pools are listed as they first appear in the input. So are tiers of one level, and items of one rank.
- Strengths within 1e-9 of each other share a rank, as does a run of such strengths. The ranks after
  them are skipped, as in 1, 1, 3.
- A win over a lower tier counts in the tallies, and not in any strength or the order advantage.
- If I ask for halves and there's a tie with a count over 0, `ties` is `:halves_as_asked`. That isn't a
  concern, even if the results would have forced halves. With no such tie, it's `:no_ties`.
- If the results would limit either the order advantage or the tie term but not both at once, the
  order advantage is kept, and ties count as halves.
- If no order advantage was fitted, `predict` gives the same chances whichever item comes first.
- A standard error stops growing at about a million, where it only says that nothing is known. That's
  because each pairing adds 1e-13 to what's known, so errors in the thousands are already a little
  small.
- A barely known item doesn't inflate the errors that `lead` gives for other pairs.
- The search stops where the likelihood is flat to 13 decimal places, which can be short of the peak.
  So one more loss can move a lead with an error over 10,000 either way.
- The `:barely_known` concerns come after all others but the poor fits, and each kind is in the order of
  the tiers. If several items share a tier's largest error, its concern leads to any of them.
- A pair's score is one item's wins plus half its ties, in either order. A tier's worst pair has the
  largest gap from the expected score, divided by √n. That counts as 2.5 if it's within 1e-9 of it, so
  that rounding raises no concern for three items that each beat the next 25 times.
- Surprises are listed one for each comparison, by the chance of its outcome happening once. Equal
  chances keep the input's order, and a run of chances that are each within one part in a billion of
  the next counts as equal. A chance that's too small for a float is given as 0, and is still listed
  in its right place. Wins over a lower tier are left out.
- There's no prediction, lead or list against a control for an item that the input doesn't name.
- In one of the order check's chains, no step starts from the item that went first, and in the other,
  none starts from the item that went second. A result with no order serves for both.

### Suggestions
- An item is free while it's available and can appear again. An unavailable item's past results still
  count, and one that the ranking doesn't have is ignored. Results are numbered by their counts.
- A link pairs the free item with the most results with the free item with the most among those that no
  chain of results and earlier suggestions links it to. That repeats while it can.
- Each tier that a chain puts above or below its pool's main tier gets one join, in the ranking's order.
  The main tier is the largest, or the first listed among equals. A tier above it offers its lowest
  ranked free item, whose partner is the highest ranked of the main tier's free items that it has met
  fewer than twice. For a tier below, the ends are swapped.
- If the item that a tier offers has no partner, another of its rank isn't tried. The tier gets no join
  in this list, and its items stay free.
- Among the free items that it has met least, a fill takes the partner with the fewest results. Only
  fills count earlier suggestions as results.
- The item with the smaller balance goes first. That's its times first less its times second, over the
  ordered results and earlier suggestions.
- Open choices are drawn from the results, and never from what the items are called. So two inputs that
  differ only in their items' names get the same list, under those names.
