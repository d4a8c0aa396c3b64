# Reviews

## 2027-01-07, of 18eee45
**No bug found.** I called the package from a program that imports it, and tried:
- 6,000 drawn inputs, with ties, orders and counts from 0 to 2^32 - 1, against a separate fit to 70
  digits. With every item as the control, all the verdicts agreed. So did the strengths, leads, errors,
  ranks and surprises' chances, which I compared in the fits with no error over about 3,000.
- 4,000 lists of suggestions, against my own reading of the three stages. All were allowed.
- 600 shuffled inputs in which each item has a twin. Twins only got different ranks where their errors
  were over 30,000.
- 9,999 rivals that all go 2 to 1 against a control, at different counts. They kept the input's order,
  with the right leads and errors, and one more rival was refused.
- 30 large shapes, such as ladders, rings, stars, 100,000 pools and results with almost no upset. All
  settled. The slowest took 33 s, for 4.5 million results with no upset among 3,000 items.
- Items that are texts, optionals, tuples, lists and records, and the three examples in README.md.

### For the owner to decide
These follow the spec and the tickets, but could hurt a user. The worst is first. C is the control, and
"15–0–100" is wins, losses and ties.

1. **With many items and few results for each, the order advantage and the chance of a tie come out too
   high, with small errors and no concern.** I drew 100 leagues of 1,000 items, with strengths of
   standard deviation 0.5, and played 20 random rounds, or 10,000 results. None had a concern.

   | | Truth | Mean estimate | Runs within two errors |
   |-|-|-|-|
   | Order advantage | 0.5 | 0.556 ± 0.029 | 47 of 100 |
   | Chance of a tie | 0.333 | 0.354 ± 0.005 | 5 of 100 |

   With 200 items it was 89 and 69, and with 20 items and 38 rounds, 98 and 96. The most likely fit is
   known to lean this way, and more items only shrink the errors. README.md warned only of "few
   results". Should it be a concern, or be corrected?
2. **An item can be called better just for going first.** A went first 30 times and C went first 10
   times, and whoever went first always won. A is 1.10 ± 0.37, better. A going 300–100 when always first
   is also better. It stays so if C then goes first and wins once, and turns unclear if C goes first
   again and loses. With 20 rivals that equal C, always go first and gain 0.4 by it, 46% got a verdict.
   `concerns` does warn, but the list is what's handed on. Should such rows be unclear, or be marked?
3. **A loss can make an item better.** At 30–0, A is `:above` and unclear, and at 30–1 it's 3.40 ± 1.02,
   better. So a report of the better items leaves out the very best. That's the open question in
   NOTES.md. With ties it also happens inside a tier: 15–0–100 is 0.26 ± 0.19, unclear, and 15–1–100 is
   2.71 ± 1.03, better. Asking for halves stops the second, but not the first.
4. **Halves make the errors too large when ties are common, so real differences are called unclear.**
   15–1–100 is then 0.24 ± 0.19, though 15–1 is very unlikely between equals. With half of the results
   tied, 1 in 400 equal rivals got a verdict, and not 1 in 20. The ticket's case 5 asks for these errors.
   README.md advises halves for anyone who refits, and didn't mention this cost.
5. **Results between unrelated items can change a verdict.** A's 15–0–100 goes from unclear to
   2.84 ± 1.05, better, when X and Y, who met neither A nor C, go 1–1. Pools share the tie term and the
   order advantage, as was settled before there were verdicts. Only NOTES.md says so.
6. **Chance verdicts can come all at once.** Twenty equal rivals met each other 20 times a pair, and met
   C twice each. About 1 in 20 got a verdict overall, but 349 of 400 runs had none, and in 16 runs most
   rivals got one. They all share C's luck, so many items being better is less evidence than it looks.
7. **An item that can't lose can take every small round.** A went 3–1 against B, and B did against D.
   U beat A, and D beat Z. I asked for one suggestion 30 times, adding its result each time, and U always
   won. All 30 were the join U–A, and Z never got its own. Joins go in the ranking's order, as their
   ticket asks.

## 2027-01-07, of 514c5be
**One bug found.** I looked where the review above didn't, from a program that imports the package:
- 600 inputs of 1,500 items from a judge who is almost always right, plus a few wild upsets. The pairs
  came from sorts, knockouts, ladders and six other plans. All settled, with each item's expected score
  matching its real one. But the 14 slowest were all sorts, which led to the bug.
- 5,000 small inputs, each also split into single results and shuffled, reversed, played the other way
  round, and multiplied by 10,000. Strengths, errors and ranks changed just as they should, and the
  chances from `predict` added up to each item's score, with and without orders and halves.
- Two tiers of about 10,000 items with ties and orders, one from a Swiss tournament. Each took about
  a minute, as README.md says. A league of 3,000 among 100,000 tiny pools took 4 s.
- 300 inputs in a native build with four tasks, and in JavaScript and WebAssembly builds. All three gave
  the same concerns, suggestions, surprises and lists against a control, to the last digit.

### Bug: the results of a sort, plus one upset, take minutes to fit where seconds would do
**Input.** Sort `n` items by asking a judge who is wrong 1 time in 100. Then add one result, in which
the worst item beats the best. Pass each pair from this Python 3.11 as `win(winner, loser)`, in order,
and call `fit` with no options. There are no ties or orders, and every count is 1.
```python
import functools, random

def results(n, seed):  # Pairs of (winner, loser). A smaller number is a better item.
    rng, wins = random.Random(seed), []
    def judge(a, b):
        a_wins = (a < b) != (rng.random() < 0.01)
        wins.append((a, b) if a_wins else (b, a))
        return -1 if a_wins else 1
    sorted(rng.sample(range(n), n), key=functools.cmp_to_key(judge))
    return wins + [(n - 1, 0)]
```
**The right answer** is a ranking within seconds. README.md says that a tier of 5,000 items takes 5 s,
and only warns of a slower search for counts in the billions. slow/neighbors.stet says that a tier's size
should decide the time. A sort is a common way to choose pairs, and one slip can add the upset.

**What it did.** With a seed of 1, all the items are in one tier, and `fit` took:

| Items | Results | Time | The same pairs, with winners by coin toss |
|-|-|-|-|
| 3,000 | 26,315 | 105 s | 1.2 s |
| 5,000 | 42,778 | **24 minutes** | 4.3 s |

It isn't a rare draw. With 3,000 items, seeds 1 to 6 took 82 to 195 s. With 5,000, seeds 2 and 3 took 5
and 25 minutes. I didn't try 10,000, which the default limit allows. Up to four runs shared four cores.
Both rankings in the table did match every item's score, and had a `:barely_known` concern.

### For the owner to decide
1. **Results that go round in a circle get no concern, and can reverse a verdict.** A went 30–10 against
   the control C, C went 90–10 against B, and B went 90–10 against A. A is -1.46 ± 0.24, *worse*, with a
   chance of 0.19 against C, though it won 3 in 4. Three items that each beat the next 100–0 get chances
   of 0.5. `concerns` is empty both times. Those are the most likely fits, but no strengths could explain
   the results, and README.md doesn't warn of that. Should a poor fit be a concern?
2. **Halves can hide the most surprising result.** A went 99–0–1 against B, and 6–4 against D. By default
   the tie is the first surprise, at 0.005. With halves it's left out, as its ticket asks, and the list
   starts at 0.4. README.md advises halves for anyone who refits, and only NOTES.md gives this cost.
3. **No limit covers the memory of a whole fit.** One ring of 3,000 items took 74 MB, and ten took 722 MB,
   for only 30,000 results. README.md says that memory adds up, but a caller that fits other people's
   data can only limit each tier, and running out stops its program. Should there be a limit on the total?
4. **Many predictions across tiers are slow.** In a chain of 200,000 wins, 2,000 calls of `predict` for
   distant items took 7 s, so one for each item would take minutes. README.md warns of the search.
