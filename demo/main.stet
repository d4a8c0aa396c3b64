// A taste test. Each pair of cups was served both ways round, since the first tends to taste
// better.

import bradleyterry { Comparison, Estimate, Ranking, Standing, fit, in_order, win }

fn tastings() -> List<Comparison<Text>> {
  // The first cup, the second cup, and how many tasters chose the first, the second and neither.
  panels: List<(Text, Text, u32, u32, u32)> = [
    ("Assam", "Ceylon", 12, 4, 4),
    ("Ceylon", "Assam", 7, 9, 4),
    ("Assam", "Sencha", 15, 2, 3),
    ("Sencha", "Assam", 5, 12, 3),
    ("Ceylon", "Sencha", 12, 5, 3),
    ("Sencha", "Ceylon", 7, 8, 5),
    ("Cola", "Lemonade", 6, 3, 1),
    ("Lemonade", "Cola", 5, 4, 1),
  ]

  var results = List<Comparison<Text>>()
  for (first, second, for_first, for_second, for_neither) in panels {
    results.push(in_order(first, second, :first_won, for_first))
    results.push(in_order(first, second, :second_won, for_second))
    results.push(in_order(first, second, :tie, for_neither))
  }

  // A late entry, which won all three of its tastings.
  results.push(win("Oolong", "Assam", 3))
  results
}

fn main() {
  ranking = fit(tastings())
  for concern in ranking.concerns() { Console.print("Careful: {concern}.") }

  for index, pool in ranking.pools {
    Console.print("\nPool {index}")
    for tier in pool.tiers {
      Console.print("  Tier at level {tier.level}")
      for standing in tier.standings { Console.print("    {row(standing)}") }
    }
  }

  Console.print("")
  if ranking.order_advantage is :estimated(advantage) {
    Console.print("Being served first is worth {with_error(advantage)}.")
  }

  if ranking.lead("Assam", "Ceylon") is some(lead) {
    Console.print("Assam leads Ceylon by {with_error(lead)}.")
  }

  for rival in ["Sencha", "Oolong", "Cola"] {
    Console.print("Assam against {rival}: {forecast(ranking, "Assam", rival)}.")
  }

  for surprise in ranking.most_surprising(2) {
    Comparison { first, second, outcome, .. } = surprise.comparison
    Console.print(
      "A surprise, at {percent(surprise.chance)}: {first} then {second}, {outcome.name}."
    )
  }
}

fn row(standing: Standing<Text>) -> Text {
  strength = standing.strength.map(estimate => with_error(estimate)) else ""
  tally = standing.tally
  record = "won {tally.wins}, lost {tally.losses}, tied {tally.ties}"
  "{standing.rank}. {standing.item.pad_end(9)}{strength.pad_start(13)}  {record}"
}

fn forecast(ranking: Ranking<Text>, first: Text, second: Text) -> Text {
  prediction = ranking.predict(first, second) else return "one of them was never tasted"
  match prediction {
    :chances(chances) => "wins {percent(chances.first_wins)}, loses {percent(chances.second_wins)}"
    :first_above => "{first} is in a higher tier"
    :second_above => "{second} is in a higher tier"
    :undecided => "no chain of wins leads either way"
    :unlinked => "nothing links them"
  }
}

fn with_error(estimate: Estimate) -> Text {
  "{estimate.value.to_fixed(2)} ± {estimate.standard_error.to_fixed(2)}"
}

fn percent(chance: F64) -> Text { "{(100.0 * chance).to_fixed(0)}%" }
