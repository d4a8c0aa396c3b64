# bradleyterry
A Stet package that turns wins, losses and ties between pairs of items into a ranking. It finds the
Bradley-Terry strengths that make the results most likely, with standard errors, an order advantage,
chances for any pair and the most surprising results. Where the results don't support a ranking, it
says so and gives no number, and it suggests which pairs to compare next. Items can be names, ids or
any other type that can be a Map's key.

Add it with `stet add PATH_TO_THIS_FOLDER stats/bradleyterry`. It uses no ports.

```stet
import stats/bradleyterry { Comparison, fit, tie, win }

fn main() {
  results: List<Comparison<Text>> = [
    win("tea", "coffee", count: 6),
    win("coffee", "tea", count: 3),
    win("coffee", "cocoa", count: 4),
    win("cocoa", "tea"),
    tie("cocoa", "coffee"),
  ]

  ranking = fit(results)
  for concern in ranking.concerns() { Console.print("Careful: {concern}.") }

  standings = ranking.single_table() else return
  for standing in standings {
    strength = standing.strength else continue
    error = strength.standard_error.to_fixed(2)
    Console.print("{standing.rank}. {standing.item} {strength.value.to_fixed(2)} ± {error}")
  }

  if ranking.predict("tea", "cocoa") is some(:chances(chances)) {
    Console.print("Tea beats cocoa with a chance of {chances.first_wins.to_fixed(2)}.")
  }
}
```
```text
1. tea 0.60 ± 0.54
2. coffee 0.26 ± 0.42
3. cocoa -0.87 ± 0.68
Tea beats cocoa with a chance of 0.77.
```
[demo/main.stet](demo/main.stet) is a taste test with an order advantage, an unbeaten item and two
unlinked sets of drinks. Build it with `stet build demo/main.stet -o tmp/demo`, and run `tmp/demo`.

## Calls
| Call | What it gives |
|-|-|
| `win(winner, loser)`, `tie(a, b)` | A result in which neither item came first. |
| `in_order(first, second, outcome)` | A result in which `first` was tasted first, played at home or opened. The outcome is `:first_won`, `:second_won` or `:tie`. All three calls take a `count`. |
| `fit(comparisons)` | A ranking. It fails if there are over 2^29 comparisons, if an item is compared with itself, if a tier has over 10,000 items, or if rounding keeps the search from settling. |
| `fit(comparisons, max_tier_size: n)` | The same, with a higher or lower limit on a tier. See [Size](#size) for the cost. |
| `fit(comparisons, ties_as_halves: true)` | The same, with every tie counted as half a win for both sides. Use this to compare one fit with another. |
| `tallies(comparisons)` | Each item's wins, losses and ties, with no fit. |
| `ranking.pools` | Pools of tiers of standings. A standing has an item, its rank, its strength and its tally. |
| `ranking.single_table()` | The standings, if all the items are in one tier. |
| `ranking.concerns()` | What keeps the results from supporting one ranking in the full model, and each tier in which a strength is barely known or a pair fits badly. |
| `ranking.order_advantage` | What coming first adds to a strength, or why that wasn't fitted. |
| `ranking.ties` | The chance of a tie between equals, or why that wasn't fitted: `:no_ties`, `:counted_as_halves` if the results forced that, or `:halves_as_asked`. |
| `ranking.predict(a, b)` | The chances of a win, a loss and a tie, or why there are none. With `is_ordered: true`, `a` comes first. |
| `ranking.lead(a, b)` | How much stronger `a` is, with a standard error. Use this to ask if two items really differ. |
| `ranking.against(control)` | Every other item's tally, lead and verdict [against a control](#comparing-with-a-control), or none if the ranking doesn't have it. |
| `ranking.most_surprising(limit)` | The results with the least chance, each with its index in the input. |
| `ranking.suggestions(limit)` | Up to `limit` [pairs to compare next](#what-to-compare-next), with no item twice. Each has the item to go `first`, the `second` and a `reason`. |
| `ranking.suggestions(limit, max_appearances: n, unavailable: items)` | The same, with each item up to `n` times, and none of those `items`. You can give either option alone. |

## Reading a ranking
- A **pool** holds the items that some chain of comparisons links. Pools are never compared.
- A **tier** holds the items that each lead to all the others by chains of wins and ties. A group
  that never lost or tied against the rest has a higher tier, at a smaller `level`, than those it
  beat. Its lead has no finite best value, so none is given. Ranks and strengths only mean something
  inside one tier. A smaller level alone doesn't make a tier better: two tiers may have no chain of
  wins between them, and then `predict` says `:undecided`.
- A **strength** is in log-odds, measured from the mean of its tier. An item that leads by x wins
  e^x times for each time that it loses. Standard errors are the usual large-sample ones, which are
  rough when there are few results, and they assume that the results are independent. An item whose
  error is 100,000 or more could be anywhere in its tier, and its rank means nothing.
- A strength is **barely known** if its error is over 10, and one such item can inflate the errors of
  its whole tier. `concerns` then lists `:barely_known(pool, tier, row)` once for that tier. The item
  with the largest error is `ranking.pools[pool].tiers[tier].standings[row]`, and it needs more results.
- Two items of a tier **fit badly** if the score between them is more than 2.5 × √n from what the
  ranking's chances expect, as when results go round in a circle. The score is one item's wins plus half
  its ties, over all their n results together, in any order. `concerns` then ends with one
  `:poor_fit(pool, tier, row, other_row)` for each such tier, in the order of the tiers. Those two rows
  of its standings are the pair with the largest gap divided by √n. No number or verdict changes, so
  treat that tier's with care. **Pairs that seldom met can't raise this concern,** since a gap is at
  most n. It takes at least 7 results together, and 26 between items that are ranked as equals.
- **Ties** follow Davidson's model: a win, a loss and a tie have chances in the ratio
  e^(x/2) : e^(-x/2) : ν. If the results put no limit on ν, as with just one win and one tie, each
  tie counts as half a win for both sides and gets no chance of its own.
- **Leads under those two ways of counting aren't on one scale,** and one result can switch between
  them. 30 wins and 70 ties give a lead of 0.62, and one loss raises it to 3.40. So if you compare one
  fit with another, as when you refit while results come in, pass `ties_as_halves: true`. That loss
  then lowers the lead to 0.59.
- The **order advantage** adds to x for the item that came first. It's left out if the results can't
  tell it from strength or put no limit on it, as when the first item always won.

## Comparing with a control
Name one item as the control, and get all the others, strongest first. They needn't have met it.
Asking changes nothing in the ranking, so you can try several controls on one fit.
```stet
import stats/bradleyterry { fit, win }

fn main() {
  ranking = fit([
    win<Text>("mint", "plain", count: 30),
    win("plain", "mint", count: 10),
    win("lemon", "plain", count: 12),
    win("plain", "lemon", count: 8),
    win("honey", "plain", count: 3),
  ])

  rows = ranking.against("plain") else return
  for row in rows {
    lead = match row.lead {
      :estimated(gap) => "{gap.value.to_fixed(2)} ± {gap.standard_error.to_fixed(2)}"
      :above => "in a higher tier"
      :below => "in a lower tier"
      :undecided | :unlinked => "not comparable"
    }

    Console.print("{row.item}, {row.tally.wins}–{row.tally.losses}: {lead}, {row.verdict.name}")
  }
}
```
```text
honey, 3–0: in a higher tier, unmeasured
mint, 30–10: 1.10 ± 0.37, better
lemon, 12–8: 0.41 ± 0.46, unclear
```
A row's `tally` is over all your results. Its `lead` is on equal terms, with neither going first, and is
negative if the control is stronger. Its `verdict` is `:better` if the lead is more than two standard
errors above 0, `:worse` if it's more than two below, and otherwise `:unclear`. If the lead isn't a
number, the verdict is `:unmeasured`.
- **Unclear doesn't mean equal.** It means that the results so far can't tell.
- **Each verdict is made alone.** So among many items that are really no different from the control,
  about 1 in 20 will be called better or worse by chance.
- **Only an item in the control's tier has a number for its lead,** so any other is unmeasured, even at
  30–0. Its lead is `:above` or `:below` if a chain of wins leads just one way, `:undecided` if none
  leads either way, and `:unlinked` if no chain of comparisons links the two. Show that in your report,
  and get more results: `suggestions` offers [links and joins](#what-to-compare-next) first.
- **The order is the ranking's,** also for items that share a rank, except that unlinked items come
  last. Where an undecided or unlinked item is listed says nothing about how it compares with the control.
- **If the order advantage was left out** because the results don't determine it, better and worse also
  need two chains of wins and ties from the stronger of the two items to the weaker. In one, no step
  starts from the item that went first, and in the other, none starts from the item that went second. A
  result with no order serves for both. Without them the row is unclear, and keeps its numbers. So if the
  control went second in every result, no item is better or worse. **A lead that passes may still owe
  something to the order.**
- **Check `concerns` too.** If results go round in a circle, an item that mostly beat the control can
  be called worse.

## What to compare next
Fit, ask for a round of pairs, add their results, and fit again:
```stet
import stats/bradleyterry { Comparison, Outcome, fit, in_order, win }

// Judges two or more essays in 20 rounds.
fn judge_essays(essays: [Text], judge: fn(Str, Str) -> Outcome) -> List<Comparison<Text>> {
  // A count of 0 names the items that have no results yet.
  var results = essays[1..].map(essay => win<Text>(essays[0], essay, count: 0))
  for _ in 0..20 {
    ranking = fit(results)
    for pair in ranking.suggestions(essays.size / 2) {
      results.push(in_order(pair.first, pair.second, judge(pair.first, pair.second)))
    }
  }

  results
}
```
An item is **free** while it's available and can appear again. An unavailable item's past results
still count, and one that the ranking doesn't have is ignored. Results are numbered by their counts.
No pair is suggested twice. The list is made in three stages, one for each `reason`, and stops at your
limit.
1. **`:link`** pairs the free item with the most results with the free item with the most among those
   that no chain of results and earlier suggestions links it to. That repeats while it can. Any outcome
   makes two pools one.
2. **`:join`** gives one pair to each tier that a chain of wins puts above or below its pool's main
   tier. The main tier is the largest, or the first listed among equals. A tier above it offers its
   lowest ranked free item, whose partner is the highest ranked of the main tier's free items that it has
   met fewer than twice. For a tier below, the ends are swapped. If there's no such pair, the tier gets
   no join in this list, and its items stay free. A win or a tie for the lower item puts the two in one
   tier.
3. **`:fill`** pairs the free item with the fewest results with the free item that it has met least,
   and among those the one with the fewest results. Each earlier suggestion counts as a result here.
   That repeats until every two free items have been paired.

The item with the smaller balance goes first. That's its times first less its times second, over the
ordered results and earlier suggestions. Every other choice is made as if at random, and afresh when
the results change. But the same input and request always give the same list, and a lower limit gives
the start of it. Asking changes nothing in the ranking.

**Fills ignore strengths on purpose.** Pairing by strength throughout can double the spread of the
strengths, and makes the errors far too small. **Joins do some of that,** since they go by rank, and
it shows most in the early rounds. This is from 600 simulated runs among 200 essays. It counts the
strengths of each run's largest tier, and exact errors would put 95% within two errors of the truth.

| Rounds | Strengths within two errors | With no joins | Runs with a single table | With no joins |
|-|-|-|-|-|
| 10 | 84% | 96% | 1% | 0% |
| 20 | 93% | 96% | 84% | 2% |

## Size
Standard errors take time in proportion to the cube of a tier's size, and memory in proportion to its
square. On one core, 5 million results among 300 items take under a second, a tier of 5,000 items
takes 5 s, and one of 10,000 takes a minute and 1 GB.

So `fit` refuses an input whose largest tier has more than `max_tier_size` items, which is 10,000
unless you pass another. The problem is `:tier_too_large(size, limit)`. It comes quickly, in memory
that's in proportion to the input.
- **A higher limit** lets in tiers that cost far more. Twice the items take 8 times as long and 4 times
  the memory, so expect about 8 minutes and 4 GB for 20,000, and two hours and 20 GB for 50,000.
  Running out of memory stops your whole program, with no failure to catch.
- **Memory adds up over tiers,** and so does time. The limit is on one tier, and not on a pool or the
  whole input, so ten tiers of 10,000 items aren't refused, and need 8 to 10 GB.

The results of a sort, with a few wild upsets, take about 2 s for 3,000 items and 6 s for 5,000. That's
up to twice as long as the same pairs with winners by coin toss. For 1,000 items or fewer it can be
about ten times as long, but is well under a second.

Counts in the billions that contradict each other slow the search: 10,000 small pools of those took
up to 45 s, and 6 s with no count over a million.

For two items in different tiers, `predict` searches from both ends for a chain of wins. That's quick
if they're near each other, but at worst it visits every tier of their pool.

A list against a control takes under a second, for a tier of 10,000 items or a chain of a million tiers.

A full round of suggestions for 200,000 items takes under a second, and a million suggestions among
them take 2 or 3 s. Each call goes through all the results, whatever its limit. With a large
`max_appearances`, each fill may look at everyone that its item has met or been paired with. So asking
for all 499,500 pairs of 1,000 items that had all met unevenly took up to 40 s.

[bench/main.stet](bench/main.stet) times several shapes of data, and
[slow/neighbors.stet](slow/neighbors.stet) checks that a large tier is as quick when only neighbors meet.

## What's proved and what's tested
**The arithmetic is only tested.** Nothing proves that a strength, a lead, an error or a chance has the
right value, or even that a lead has the right sign. So a verdict is proved to follow from its lead and
error, but not to be right. Nor is it proved that `fit` returns a ranking. The proofs are for items that
are Ints, and for calls that return.

Below, a *chain* runs from one item to another through wins and ties, as when A beat B and B tied with
C. Items are *linked* if comparisons connect them, whoever won. [rules.stet](rules.stet) has the exact
definitions.

**Proved:**
- Every tally, from `tallies` or in a ranking's pools, is exactly the item's wins, losses and ties in
  the input. `tallies` lists just the items that the input names.
- `fit` gives `:too_many_comparisons` exactly when there are over 2^29 comparisons. Otherwise it gives
  `:compared_with_itself` exactly when an item is, with the index of the first such comparison.
- If you ask for halves, `ties` is `:halves_as_asked` or `:no_ties`. If you don't, it's never
  `:halves_as_asked`. That the ties are then counted as it says is only tested.
- `concerns` is empty exactly when there's one pool with one tier, no strength has an error over 10,
  the ranking reports neither a left-out order advantage nor forced halves, and no pair was found to
  fit badly. Finding those is only tested.

**Checked on every call of `fit`,** by a check that's proved to be enough. The searches that find the
pools and tiers aren't proved, and `fit` would panic if they were wrong.
- The pools list each item of the input once, and no other. No pool or tier is empty.
- Two items share a pool exactly when they're linked, and a tier exactly when chains run both ways. If
  a chain runs only one way, it starts in an earlier tier with a smaller level.
- An item has a strength exactly when it isn't alone in its tier.

**Proved, once that check has passed:**
- `fit` gives `:tier_too_large` exactly when a tier has over `max_tier_size` items and neither refusal
  above applies. The problem has the largest tier's size, and the limit.
- `predict` gives chances, and `lead` gives a number, exactly when the two items share a tier. `predict`
  puts one above the other exactly when a chain runs only from it, and says `:unlinked` exactly when
  they aren't linked. Neither answers for an item that the input doesn't name.
- `single_table` gives a table exactly when there's just one tier. It then has every item.
- Each surprise is the input's comparison at its index, and is between two items of one tier. Which
  ones are listed is only tested.
- If a group never met the rest, no member shares a pool with an outsider, and `predict` says
  `:unlinked` for the two.
- If a group never lost or tied against the rest, no member shares a tier with an outsider, gets a
  chance or a lead against one, or is put below one by `predict`. A member has a smaller level than each
  outsider that it beat, but may have a larger level than one that it never met. Both rules about
  groups are in [promises.stet](promises.stet).
- `against` gives a list exactly when the input names the control. It has a row for every other item
  and for nothing else, with that item's exact tally. An item in the control's tier gets the number that
  `lead` gives, and any other gets the right reason for having none.
- A row is better exactly when its lead is a number that's more than two standard errors above 0, and
  worse exactly when it's more than two below, so long as it has the two chains that a left-out order
  advantage calls for. A is better with B as the control exactly when B is worse with A as the control.
- A row is unmeasured exactly when its lead isn't a number.
- If the control went second in every result and the order advantage was left out, no item is better or
  worse. That such results leave it out wherever there's a lead is only tested.
- No suggestion pairs an item with itself, repeats a pair either way round, or names an unavailable or
  unknown item. Neither `limit` nor `max_appearances` is exceeded, and the list is shorter than `limit`
  only if it has paired every two items that are still free.
- The two items of a link are in different pools, and any result between them would make those one. A
  join's items have a chain just one way, and a win or a tie for the lower would put them in one tier.
  They have met fewer than twice. Which pairs are chosen, and which item goes first, is only tested.

**Only tested:**
- A tier's exact level, and the order in which pools, tiers of one level and items are listed. Pools,
  tiers and levels agree with a plain search for chains, on generated results and on every pattern of
  wins among four items. The check accepts the tiers of a million items.
- A tier of 50,000 items is refused quickly.
- Strengths, leads, ranks and standard errors agree with a plain model that uses full matrices, and has
  the same limit on errors (NOTES.md). Two published fits are matched.
- In simulated leagues of five items and 300 results, about 95% of estimates are within two errors of
  the truth. With many items and few results for each, the order advantage and the chance of a tie can
  come out too high, by more than their errors suggest ([REVIEWS.md](REVIEWS.md)).
- The order advantage and the tie term are fitted exactly when a plain search finds that the results
  limit them. That's tried on up to three tiers of up to five items, in one pool or several.
- With halves asked for and no ordered result, one more loss to an item of the same tier doesn't raise
  the loser's lead over it by more than 1e-9. That's for leads with an error of up to 10,000. One
  that's known less well than that can move either way, by far more (NOTES.md).
- Asking for halves changes no number if there's no tie, or if the results force halves anyway.
- Chances add up to 1. The surprises are the results that were predicted least, and equally likely
  ones keep the input's order.
- Which concerns are listed, in what order, and which items each one leads to. A tier has a poor fit
  exactly when a plain sum over `predict`'s chances finds a pair that fits badly.
- The order of the list against a control, and that no item is in it twice. It's quick for 2,000 rivals
  and for a chain of 200,000 tiers.
- About 1 in 20 items that equal the control are called better or worse, in simulated tests with no tie
  or order. If many ties count as halves, the errors are too large, and far fewer are.
- Each suggestion's pair, reason and order is one that a plain reading of the three stages allows, on
  generated results among up to 12 items. Each link still makes two pools one after the links before
  it have been played. The same request gives the same list, and a lower limit gives its start.
- The choices that the stages leave open come up about equally often as the results change. The order
  of the joins isn't one of those: tiers take their turns as the ranking lists them.
- A full round for 200,000 items is quick. In 40 simulated runs of the essays, at least half end with
  a single table, and at least 90% of the strengths in the largest tiers are within two errors of the
  truth. After 10 rounds, at least 80% are.
- Drawn sorts of 2,000 items, with upsets and barely known groups, take at most ten times as long as
  their coin tosses, and each item is expected to score what it did.
- The search settles on 155,000 random inputs that mix counts of 1 with counts in the billions, with
  and without asking for halves, and finds the known leads of 100 ladders of up to 500 steps. But
  `:did_not_converge` isn't ruled out. Every fit is also checked as it runs: it's only returned once
  its last step moved it by less than a millionth of a standard error, apart from rounding.

## Working on the package
Run `stet prove --thorough` and `stet test --thorough --scripts` before you land a change.

| Folder | What it holds |
|-|-|
| tests/ | The tests that `stet test` runs, as a caller would use the package. A test of a private part sits beside its module. |
| test/ | Scripts for large inputs, time limits and an importer's proofs, which `--scripts` adds. Two of them need an optimized build, so they build their checks from tests/sorting/. |
| slow/ | A check that takes minutes. Build and run it by hand when you change the search. |
| bench/ | A benchmark, which prints times and never fails. |
