# Notes

## Open questions
- **How should a tie count?** SPEC.md doesn't say. Ties follow Davidson's model, which gives them a
  chance of their own. Some results have no most likely fit in that model, such as one win and one
  tie between two items. Then each tie counts as half a win for both sides, and the ranking says so.
- **What if the results don't determine the order advantage,** as when the first item always won?
  The strengths are fitted without one, and the ranking says why. Refusing would be the other choice.
- **Are two unbeaten items in one tier?** If A and B each beat C and never met, each gets a tier of
  its own above C's, and neither is put above the other.

## Rules that must always hold
1. Items with no chain of comparisons between them are never ranked against each other.
2. An item or group that never lost or tied against the rest gets its own higher tier, and its lead
   is never given as a number.
3. Each item's wins, losses and ties are exactly those that I passed in.
4. No other strengths would make my results more likely, and their standard errors are honest.
5. An order advantage or a chance of a tie is only given if my results determine it.
6. The chances for a pair add up to 1, and the surprises are the results with the least chance.
