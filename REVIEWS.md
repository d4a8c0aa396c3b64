# Reviews

## 2027-01-07, of 18eee45
**No bug found.** I called the package from a program that imports it, and tried:
- 6,000 drawn inputs, with ties, orders and counts from 0 to 2^32 - 1, against a separate fit to 70
  digits. With every item as the control, all the verdicts agreed. So did the strengths, leads, errors,
  ranks and surprises' chances, which I compared in the fits with no error over about 3,000.
- 4,000 lists of suggestions, against my own reading of the three stages. All were allowed.
- 600 shuffled inputs in which each item has a twin. Twins only got different ranks where their errors
  were over 30,000.
- 9,999 rivals that all go 2 to 1 against a control, at different counts. They kept the input's order,
  with the right leads and errors, and one more rival was refused.
- 30 large shapes, such as ladders, rings, stars, 100,000 pools and results with almost no upset. All
  settled. The slowest took 33 s, for 4.5 million results with no upset among 3,000 items.
- Items that are texts, optionals, tuples, lists and records, and the three examples in README.md.

### For the owner to decide
These follow the spec and the tickets, but could hurt a user. The worst is first. C is the control, and
"15–0–100" is wins, losses and ties.

1. **With many items and few results for each, the order advantage and the chance of a tie come out too
   high, with small errors and no concern.** I drew 100 leagues of 1,000 items, with strengths of
   standard deviation 0.5, and played 20 random rounds, or 10,000 results. None had a concern.

   | | Truth | Mean estimate | Runs within two errors |
   |-|-|-|-|
   | Order advantage | 0.5 | 0.556 ± 0.029 | 47 of 100 |
   | Chance of a tie | 0.333 | 0.354 ± 0.005 | 5 of 100 |

   With 200 items it was 89 and 69, and with 20 items and 38 rounds, 98 and 96. The most likely fit is
   known to lean this way, and more items only shrink the errors. README.md warned only of "few
   results". Should it be a concern, or be corrected?
2. **An item can be called better just for going first.** A went first 30 times and C went first 10
   times, and whoever went first always won. A is 1.10 ± 0.37, better. A going 300–100 when always first
   is also better. It stays so if C then goes first and wins once, and turns unclear if C goes first
   again and loses. With 20 rivals that equal C, always go first and gain 0.4 by it, 46% got a verdict.
   `concerns` does warn, but the list is what's handed on. Should such rows be unclear, or be marked?
3. **A loss can make an item better.** At 30–0, A is `:above` and unclear, and at 30–1 it's 3.40 ± 1.02,
   better. So a report of the better items leaves out the very best. That's the open question in
   NOTES.md. With ties it also happens inside a tier: 15–0–100 is 0.26 ± 0.19, unclear, and 15–1–100 is
   2.71 ± 1.03, better. Asking for halves stops the second, but not the first.
4. **Halves make the errors too large when ties are common, so real differences are called unclear.**
   15–1–100 is then 0.24 ± 0.19, though 15–1 is very unlikely between equals. With half of the results
   tied, 1 in 400 equal rivals got a verdict, and not 1 in 20. The ticket's case 5 asks for these errors.
   README.md advises halves for anyone who refits, and didn't mention this cost.
5. **Results between unrelated items can change a verdict.** A's 15–0–100 goes from unclear to
   2.84 ± 1.05, better, when X and Y, who met neither A nor C, go 1–1. Pools share the tie term and the
   order advantage, as was settled before there were verdicts. Only NOTES.md says so.
6. **Chance verdicts can come all at once.** Twenty equal rivals met each other 20 times a pair, and met
   C twice each. About 1 in 20 got a verdict overall, but 349 of 400 runs had none, and in 16 runs most
   rivals got one. They all share C's luck, so many items being better is less evidence than it looks.
7. **An item that can't lose can take every small round.** A went 3–1 against B, and B did against D.
   U beat A, and D beat Z. I asked for one suggestion 30 times, adding its result each time, and U always
   won. All 30 were the join U–A, and Z never got its own. Joins go in the ranking's order, as their
   ticket asks.
