# bradleyterry
This Stet package turns wins, losses and ties between pairs of items into a ranking. Use it for taste
tests, matches or side-by-side reviews. It finds the Bradley-Terry strengths that make the results most
likely, with standard errors. Where the results don't support a ranking, it says so and gives no number.

## Ranking your results
Add the package to your project with `stet add PATH_TO_THIS_FOLDER stats/bradleyterry`. It uses no
ports. Then put this in src/main.stet, and run `stet run`.

```stet
import stats/bradleyterry { Comparison, fit, tie, win }

fn main() {
  results: List<Comparison<Text>> = [
    win("tea", "coffee", count: 6),
    win("coffee", "tea", count: 3),
    win("coffee", "cocoa", count: 4),
    win("cocoa", "tea"),
    tie("cocoa", "coffee"),
  ]

  ranking = fit(results)
  for concern in ranking.concerns() { Console.print("Careful: {concern}.") }

  standings = ranking.single_table() else return
  for standing in standings {
    strength = standing.strength else continue
    error = strength.standard_error.to_fixed(2)
    Console.print("{standing.rank}. {standing.item} {strength.value.to_fixed(2)} ± {error}")
  }

  if ranking.predict("tea", "cocoa") is some(:chances(chances)) {
    Console.print("Tea beats cocoa with a chance of {chances.first_wins.to_fixed(2)}.")
  }
}
```
```text
1. tea 0.60 ± 0.54
2. coffee 0.26 ± 0.42
3. cocoa -0.87 ± 0.68
Tea beats cocoa with a chance of 0.77.
```
[demo/main.stet](demo/main.stet) is a longer example, which `stet run demo/main.stet` runs from here.

Write each result with `win(winner, loser)` or `tie(a, b)`. If one item was tasted first, played at home
or opened, write `in_order(first, second, outcome)`, with `:first_won`, `:second_won` or `:tie`. All
three take a `count`, and a count of 0 names the items without linking them. An item can be of any type
that can be a Map's key.

`fit` fails if there are over 2^29 comparisons, if an item is compared with itself, if a tier is
[too large](#size), or if rounding keeps its search from settling. `tallies(results)` counts each item's
wins, losses and ties with no fit.

## Reading a ranking
`ranking.pools` holds pools of tiers of standings, and a standing has an item, its rank, its strength and
its tally. `single_table()` gives the standings if all the items are in one tier.

- A **pool** holds the items that comparisons link, whoever won. Pools are never ranked against each
  other. **But pools share the tie term and the order advantage, so unrelated results can change a
  ranking or a verdict.** Fit pools separately if they shouldn't.
- A **tier** holds the items that each lead to all the others by a *chain* of wins and ties, as when A
  beat B and B tied with C. A group that never lost or tied against the rest has a higher tier, at a
  smaller `level`, than those it beat, and its lead has no number. A smaller level alone doesn't make a
  tier better, since no chain may lead between the two. Ranks and strengths only count inside one tier.
- A **strength** is in log-odds, measured from the mean of its tier. An item that leads by x wins e^x
  times for each time that it loses. Its standard error assumes that the results are independent, and is
  rough when there are few.

To ask whether two items really differ, call `lead(a, b)`, which gives the difference with its own
standard error. `predict(a, b)` gives the chances of a win, a loss and a tie, or says why there are none,
and `is_ordered: true` lets `a` go first. `most_surprising(limit)` lists the results that had the least
chance, each with its index in the input.

### Concerns
Check `concerns()` before you trust a ranking. It reports an input with no items, several pools, several
tiers, an order advantage that was left out, and ties that had to count as halves. It also reports these
two, at most once each for a tier, with positions in `pools[pool].tiers[tier].standings`.

- `:barely_known(pool, tier, row)` leads to the item with the tier's largest error, if that's over 10.
  It needs more results, and can inflate the errors of its whole tier. With an error of 100,000 or more,
  its rank means nothing.
- `:poor_fit(pool, tier, row, other_row)` leads to the tier's worst pair, if the score of their n results
  together is more than 2.5 × √n from what the ranking expects. That happens when results go round in a
  circle. No number or verdict changes, so an item that mostly beat a control can still be called worse.
  **Pairs that seldom met can't raise this concern.** It takes at least 7 results, and 26 between items
  that are ranked as equals.

### Order and ties
`ranking.order_advantage` is what going first adds to an item's lead. It's left out if the results can't
tell it from strength or put no limit on it, as when the first item always won. A lead that only comes
from going first can then look real, in a table or from `lead`.

`ranking.ties` is the chance of a tie between equals, or says why there is none. Ties follow Davidson's
model, in which a win, a loss and a tie have chances in the ratio e^(x/2) : e^(-x/2) : ν. If the results
put no limit on the tie term ν, as with just one win and one tie, `ties` is `:counted_as_halves`. Each
tie is then half a win for both sides, and has no chance of its own.

**With many items and few results for each, the order advantage and the chance of a tie come out too
high.** For 1,000 items and 20 rounds, only about 50 and 5 runs in 100 were within two errors of the
truth, and no concern warned of it.

**Leads under the two ways of counting ties aren't on one scale,** and one result can switch between
them. 30 wins and 70 ties give a lead of 0.62, and one loss raises it to 3.40. So if you compare one fit
with another, call `fit(results, ties_as_halves: true)`. That loss then lowers the lead to 0.59. **But
halves make the errors too large when ties are common, and leave ties out of the surprises.**

## Comparing with a control
`against(control)` compares every other item with the one that you name, whether or not they met.

```stet
import stats/bradleyterry { fit, win }

fn main() {
  ranking = fit([
    win<Text>("mint", "plain", count: 30),
    win("plain", "mint", count: 10),
    win("lemon", "plain", count: 12),
    win("plain", "lemon", count: 8),
    win("honey", "plain", count: 3),
  ])

  rows = ranking.against("plain") else return
  for row in rows {
    lead = match row.lead {
      :estimated(gap) => "{gap.value.to_fixed(2)} ± {gap.standard_error.to_fixed(2)}"
      :above => "in a higher tier"
      :below => "in a lower tier"
      :undecided | :unlinked => "not comparable"
    }

    Console.print("{row.item}, {row.tally.wins}–{row.tally.losses}: {lead}, {row.verdict.name}")
  }
}
```
```text
honey, 3–0: in a higher tier, unmeasured
mint, 30–10: 1.10 ± 0.37, better
lemon, 12–8: 0.41 ± 0.46, unclear
```
A row's tally is over all your results, and its lead is with neither item going first. Its verdict is
`:better` if the lead is more than two standard errors above 0, and `:worse` if it's more than two below.
Otherwise it's `:unclear`, **which doesn't mean equal.**

- **An item outside the control's tier is `:unmeasured`, even at 30–0,** so show those rows in your
  report too. Its lead is `:above` or `:below` if a chain leads just one way, `:undecided` if none leads
  either way, and `:unlinked` if it's in another pool.
- **About 1 in 20 items that equal the control are called better or worse by chance. Rivals share the
  control's luck, so those verdicts can come all at once.**
- If the order advantage was left out, better and worse must also pass the **order check.** That needs
  one chain from the stronger item to the weaker that owes nothing to going first, and one that owes
  nothing to going second. A row that fails is unclear, and keeps its numbers. **A lead that passes may
  still owe something to the order.**
- The rows are in the ranking's order, except that unlinked items come last. Where no chain leads between
  two items, their order says nothing about strength.

## What to compare next
`suggestions(limit)` gives a round of pairs, each with the item that should go `first`, the `second` and
a `reason`. Play them, add their results, and fit again. No pair is listed twice, and each item appears
once unless you raise `max_appearances`. Items that you list as `unavailable` don't appear. The list is
made in three stages, whose exact choices are in [NOTES.md](NOTES.md).

1. A **`:link`** pairs items of two pools, so that any outcome makes those one.
2. A **`:join`** pairs items of two tiers, which a win or a tie for the lower item would make one.
3. A **`:fill`** pairs the item with the fewest results with the one that it has met least.

Any choice that's left open is made as if at random, and afresh when the results change. But the same
input and request always give the same list, and a lower limit gives the start of it.

Fills ignore strengths on purpose, because pairing by strength can double their spread and makes their
errors far too small. **Joins do some of that, most of all in the early rounds.** This table is from 600
simulated runs among 200 essays. Exact errors would put 95% of the largest tier's strengths within two
errors of the truth.

| Rounds | Strengths within two errors | With no joins | Runs with a single table | With no joins |
|-|-|-|-|-|
| 10 | 84% | 96% | 1% | 0% |
| 20 | 93% | 96% | 84% | 2% |

## Size
On one core, 5 million results among 300 items take under a second, a tier of 5,000 items takes 5 s, and
one of 10,000 takes a minute and 1 GB. So `fit` quickly refuses a larger tier than that, with
`:tier_too_large(size, limit)`, unless you pass another `max_tier_size`.

- **Twice the items take 8 times as long and 4 times the memory.** Expect about 8 minutes and 4 GB for
  20,000, and two hours and 20 GB for 50,000. Running out of memory stops your whole program, with no
  failure to catch.
- **The limit is on one tier, but time and memory add up.** Ten tiers of 10,000 items aren't refused, and
  need 8 to 10 GB.
- The results of a sort with a few wild upsets can take twice as long as the same pairs with random
  winners. For 1,000 items or fewer it can be ten times as long, but is still under a second.
- Counts in the billions that contradict each other slow the search. 10,000 small pools of those took up
  to 45 s, and 6 s with no count over a million.
- For two items in different tiers, `predict` may visit every tier of their pool. A whole list against a
  control takes under a second, even for a million tiers.
- Each call of `suggestions` goes through all the results. A round for 200,000 items takes under a
  second, but a large `max_appearances` can be slow. All 499,500 pairs of 1,000 items took up to 40 s.

## What's proved and what's tested
**The arithmetic is only tested.** Nothing proves that a strength, a lead, an error or a chance has the
right value, or even that a lead has the right sign. Nor is it proved that `fit` returns a ranking. The
proofs are for items that are Ints, and for calls that return. [rules.stet](rules.stet) defines their
terms, and [promises.stet](promises.stet) states the main rules.

**The pools and tiers are checked on every call of `fit`,** which would panic if its searches had got them
wrong. The check is proved to be enough: each item is listed once, in the pool and the tier that the
results call for, and a chain between tiers only leads down. The proofs about tiers below rest on it.

**These things are proved:**
- Every tally is exactly the item's wins, losses and ties in the input.
- Items that nothing links are never ranked against each other. A group that never lost or tied against
  the rest shares no tier with an outsider, has no chance or lead against one, and is never put below one
  by `predict`.
- `fit`'s first three refusals come exactly when they apply, with the right index or size.
- An item has a strength exactly when it isn't alone in its tier, and `single_table` gives a table
  exactly when there's one tier. `lead` and `predict` give numbers exactly for two items of one tier,
  and otherwise `predict` gives the right reason.
- `concerns` is empty exactly when the ranking has none of the things that it reports. Finding poor fits
  is only tested, and so is which concerns are listed and where they lead.
- `ties` never reports a fitted term or forced halves if you asked for halves, or says that you asked if
  you didn't. That ties are counted as it says is only tested.
- Each surprise is the input's comparison at its index, between two items of one tier. Which ones are
  listed is only tested.
- The list against a control covers just the other items, with the lead that `lead` gives or the right
  reason for none. Each verdict follows from that lead and the order check, and swapping an item with
  the control swaps better and worse. The rows' order, and that none is repeated, are only tested.
- If the control always went second and the order advantage was left out, no item is better or worse.
  That such results leave it out is only tested.
- Suggestions keep to your limits, pair two different, known and available items, and repeat no pair.
  They only stop short when no pair is left. Links and joins can do what their stages say, and a join's
  items have met fewer than twice. Which pairs are chosen, and who goes first, is only tested.

**These are only tested, too:**
- Strengths, leads, ranks and errors agree with a plain model and two published fits, and chances add up
  to 1. In leagues of five items and 300 results, about 95% of estimates are within two errors of the
  truth.
- The order advantage and the tie term are fitted exactly when a plain search finds that the results
  limit them.
- Each tier has the right level, and pools, tiers and items are listed in the right order.
- With halves and no ordered result, one more loss inside a tier never raises the loser's lead over the
  winner, unless that lead has an error over 10,000.
- Chance verdicts come at the rate above, in simulations with no tie or order.
- The suggestions' open choices come up about equally often. Among the essays, at least 80% of strengths
  are within two errors after 10 rounds, and 90% after 20, when at least half the runs have one table.
- The search settles on 155,000 random inputs that mix counts of 1 with counts in the billions. It only
  returns once its last step is under a millionth of a standard error, apart from rounding.
- Large inputs are fitted or refused in good time.

## Working on the package
Run `stet prove --thorough` and `stet test --thorough --scripts` before you land a change.

- **tests/** has the tests that `stet test` runs, which use the package as a caller would. A test of a
  private part sits beside its module instead.
- **test/** has the scripts that `--scripts` adds, for large inputs, time limits and an importer's proofs.
  Two of them need an optimized build, so they build their checks from tests/sorting/.
- **slow/** has a check that takes minutes. Build and run it by hand when you change the search.
- **bench/** has a benchmark, which prints times and checks nothing.
