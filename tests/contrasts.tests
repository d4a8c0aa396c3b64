import bradleyterry { Comparison, Contrast, Ranking, Tally, fit, in_order, tie }
import ./helpers { results, series }

fn line(row: Contrast<Text>) -> Text {
  lead = match row.lead {
    :estimated(estimate) =>
      "{estimate.value.round_to(4).to_fixed(4)} ± {estimate.standard_error.to_fixed(4)}"
    :above | :below | :undecided | :unlinked => "{row.lead}"
  }

  "{row.item} {lead} {row.verdict.name}"
}

fn report(ranking: Ranking<Text>, control: Str = "C") -> Text {
  rows = ranking.against(control) else return "no list"
  rows.map(line).join(", ")
}

fn tally_in_row(ranking: Ranking<Text>, item: Str, control: Str = "C") -> Tally? {
  (try ranking.against(control)).first_where(row => row.item == item)?.tally
}

fn three_rivals() -> Ranking<Text> {
  fit(series("A", "C", 30, 10) + series("B", "C", 12, 8) + series("D", "C", 5, 20))
}

test "a control's rivals are listed strongest first, each with its lead over it" {
  ranking = three_rivals()
  expect report(ranking)
    == "A 1.0986 ± 0.3651 better, B 0.4055 ± 0.4564 unclear, D -1.3863 ± 0.5000 worse"
  expect tally_in_row(ranking, "A") == Tally { wins: 30, losses: 10, ties: 0 }
}

test "one fit can be asked about another control, which the items needn't have met" {
  ranking = three_rivals()
  before = report(ranking)
  expect report(ranking, "A")
    == "B -0.6931 ± 0.5845 unclear, C -1.0986 ± 0.3651 worse, D -2.4849 ± 0.6191 worse"
  expect tally_in_row(ranking, "C", control: "A") == Tally { wins: 38, losses: 47, ties: 0 }
  expect report(ranking) == before
}

test "there's no list for a control that the ranking doesn't have" {
  expect three_rivals().against("Q") is none
  expect fit(List<Comparison<Text>>()).against("C") is none
}

test "a verdict's line is at two standard errors, and a larger lead can be less clear" {
  ranking = fit(
    series("A", "C", 8, 1)
      + series("B", "C", 23, 11)
      + series("D", "C", 20, 9)
      + series("F", "C", 11, 23)
  )
  expect report(ranking)
    == "A 2.0794 ± 1.0607 unclear, D 0.7985 ± 0.4014 unclear, "
      + "B 0.7376 ± 0.3666 better, F -0.7376 ± 0.3666 worse"
}

test "items that share a rank keep the ranking's order" {
  ranking = fit(series("Y", "C", 6, 3) + series("X", "C", 60, 30) + series("Z", "C", 5, 5))
  expect report(ranking)
    == "Y 0.6931 ± 0.7071 unclear, X 0.6931 ± 0.2236 better, Z 0.0000 ± 0.6325 unclear"
}

test "a lead counts ties as the fit did, and a tally counts them as ties" {
  comparisons = series("A", "C", 30, 10) + [tie<Text>("A", "C", 20)]
  (fitted, halved) = (fit(comparisons), fit(comparisons, ties_as_halves: true))
  expect report(fitted) == "A 1.0986 ± 0.3651 better"
  expect report(halved) == "A 0.6931 ± 0.2739 better"
  expect tally_in_row(each(fitted, halved), "A") == Tally { wins: 30, losses: 10, ties: 20 }
}

test "a lead is on equal terms" {
  ranking = fit([
    in_order<Text>("A", "C", :first_won, 40),
    in_order("A", "C", :second_won, 10),
    in_order("C", "A", :first_won, 25),
    in_order("C", "A", :second_won, 25),
  ])

  expect report(ranking) == "A 0.6931 ± 0.2264 better"
}

test "an item that never lost or never won is listed in its place, with no number" {
  count: u32 = each(1, 30)
  ranking = fit(series("D", "C", 0, count) + series("B", "C", 30, 10) + series("A", "C", count, 0))
  expect report(ranking) == "A above unmeasured, B 1.0986 ± 0.3651 better, D below unmeasured"
  expect report(ranking, "A") == "B below unmeasured, C below unmeasured, D below unmeasured"
  expect tally_in_row(ranking, "A") == Tally { wins: count }
}

test "a level alone doesn't put an item above or below the control" {
  expect report(fit(results("A>B B>D C>D")), "C")
    == "A undecided unmeasured, B undecided unmeasured, D below unmeasured"
}

test "unlinked items come last, with no number, however strong they are in their own pool" {
  ranking = fit(series("X", "Y", 90, 1) + series("A", "C", 10, 30) + series("N", "C", 0, 0))
  expect report(ranking)
    == "A -1.0986 ± 0.3651 worse, X unlinked unmeasured, Y unlinked unmeasured, "
      + "N unlinked unmeasured"
}

// The wins and losses of `first` against `second`, in that order.
fn going_first(first: Str, second: Str, wins: u32, losses: u32) -> List<Comparison<Text>> {
  [in_order(first, second, :first_won, wins), in_order(first, second, :second_won, losses)]
}

test "an item that always went first is unclear, and keeps its numbers" {
  ranking = fit(
    going_first("A", "C", 300, 100) + going_first("D", "C", 100, 300) + series("B", "C", 40, 10)
  )
  expect report(ranking)
    == "B 1.3863 ± 0.3536 better, A 1.0986 ± 0.1155 unclear, D -1.0986 ± 0.1155 unclear"
  expect report(ranking, "A").contains("C -1.0986 ± 0.1155 unclear")
}

test "an item that only won when it went first is unclear" {
  ranking = fit(going_first("A", "C", 30, 0) + going_first("C", "A", 10, 0))
  expect report(ranking) == "A 1.0986 ± 0.3651 unclear"
}

test "wins in both orders earn a verdict, also at the end of a chain" {
  comparisons = going_first("A", "C", 20, 0) + going_first("C", "A", 5, 15)
  expect fit(comparisons).order_advantage == :unbounded
  expect report(fit(comparisons)) == "A 1.9459 ± 0.4781 better"
  expect report(fit(comparisons + series("B", "A", 6, 6)))
    == "A 1.9459 ± 0.4781 better, B 1.9459 ± 0.7496 better"
}

test "the most lopsided items are unmeasured, and aren't among the close calls" {
  ranking = fit(
    series("X", "Y", 3, 1)
      + series("A", "C", 30, 0)
      + series("B", "C", 29, 1)
      + series("D", "C", 5, 5)
      + series("E", "C", 0, 30)
      + series("F", "E", 1, 0)
  )
  expect report(ranking)
    == "A above unmeasured, F undecided unmeasured, B 3.3673 ± 1.0171 better, "
      + "D 0.0000 ± 0.6325 unclear, E below unmeasured, X unlinked unmeasured, "
      + "Y unlinked unmeasured"
}
