// Small cases whose exact answers are known, each of which touches several features.

import bradleyterry { Comparison, Estimate, Ranking, fit, in_order, tie, win }
import ./helpers { results, series }

fn with_error(estimate: Estimate) -> Text {
  "{estimate.value.to_fixed(4)} ± {estimate.standard_error.to_fixed(4)}"
}

// Each item's lead over C, and its verdict.
fn against_c(ranking: Ranking<Text>) -> List<Text> {
  rows = ranking.against("C") else panic("it was compared")
  rows.map(row => {
    lead = if row.lead is :estimated(estimate) { with_error(estimate) } else { "{row.lead}" }
    "{row.item} {lead} {row.verdict.name}"
  })
}

test "unrelated results change a verdict through the tie term, unless halves are asked for" {
  own = [win<Text>("A", "C", 15), tie("A", "C", 100)]
  expect against_c(fit(own)) == ["A 0.2624 ± 0.1881 unclear"]

  larger = own + series("X", "Y", 1, 1)
  expect against_c(fit(larger))
    == ["A 2.8434 ± 1.0525 better", "X unlinked unmeasured", "Y unlinked unmeasured"]
  expect against_c(fit(larger, ties_as_halves: true))
    == ["A 0.2624 ± 0.1881 unclear", "X unlinked unmeasured", "Y unlinked unmeasured"]
}

test "a seventh upset makes a poor fit, however the upsets are written" {
  chain: List<Comparison<Text>> = [win("A", "C", 1000), win("C", "B", 1000)]
  expect fit(chain + [win("B", "A", 6)]).concerns() == []

  named_second = Comparison { ..win<Text>("A", "B", 3), outcome: :second_won }
  upsets: List<Comparison<Text>> = each([win("B", "A", 7)], [win("B", "A", 4), named_second])
  ranking = fit(chain + upsets)
  expect ranking.concerns() == [:poor_fit(0, 0, 0, 2)]
  expect ranking.single_table()?.map(standing => standing.item) == ["A", "C", "B"]
}

test "one tie in the other order lets a lead pass the order check" {
  first_always_won: List<Comparison<Text>> = [
    in_order("A", "C", :first_won, 30),
    in_order("C", "A", :first_won, 5),
  ]
  expect against_c(fit(first_always_won, ties_as_halves: true)) == ["A 1.7918 ± 0.4830 unclear"]

  ranking = fit(first_always_won + [in_order("C", "A", :tie)], ties_as_halves: true)
  expect ranking.order_advantage == :unbounded
  expect against_c(ranking) == ["A 1.7130 ± 0.4633 better"]
}

test "wins over a lower tier change neither the order advantage nor the surprises" {
  var comparisons: List<Comparison<Text>> = [
    in_order("A", "C", :first_won, 8),
    in_order("A", "C", :second_won, 1),
    in_order("C", "A", :first_won, 3),
    in_order("C", "A", :second_won, 6),
  ]

  if each(false, true) { comparisons.push(in_order("U", "A", :first_won, 50)) }
  ranking = fit(comparisons)
  :estimated(advantage) = ranking.order_advantage else panic("it wasn't estimated")
  expect with_error(advantage) == "0.6931 ± 0.6374"
  expect ranking.most_surprising(9).map(s => "{s.index}: {s.chance.to_fixed(4)}")
    == ["1: 0.1111", "2: 0.3333", "3: 0.6667", "0: 0.8889"]
}

fn only_concern(text: Str) -> Text {
  [concern] = fit(results(text)).concerns() else panic("there isn't exactly one")
  "{concern}"
}

test only_concern {
  ""                => "there are no items to rank"
  "A>B"             => "some items in the pool at index 0 never lost or tied against the rest"
  "A>B B>A X>Y Y>X" => "the items fall into 2 pools with no comparison between them"
  "A>B! A<B!"       => "an order advantage can't be told apart from strength, so none was fitted"
  "A>B! B>A!"       => "the results put no limit on the order advantage, so none was fitted"
  "A=B"             => "the results put no limit on ties, so each counts as half a win"
}

test "a refusal says which comparison has the same item on both sides" {
  _ = fit(results("A>B B>B")) catch problem {
    expect "{problem}" == "the comparison at index 1 has the same item on both sides"
    return
  }

  panic("it wasn't refused")
}

test "renaming the items gives the same suggestions under the new names" {
  new_names = Map<Text, Text>.of_pairs([
    ("A", "Z"),
    ("B", "Y"),
    ("C", "X"),
    ("D", "W"),
    ("E", "V"),
    ("F", "U"),
  ])
  before = fit(results("A>B B>C C>D D>E E>F F>A")).suggestions(6, max_appearances: 2)
  after = fit(results("Z>Y Y>X X>W W>V V>U U>Z")).suggestions(6, max_appearances: 2)
  expect before.size == 6
  expect after.map(s => (some(s.first), some(s.second), s.reason))
    == before.map(s => (new_names.get(s.first), new_names.get(s.second), s.reason))
}
