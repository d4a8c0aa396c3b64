// Checks the fit of what test/review_sort.sh wrote, which has a winner and a loser on each line.

import bradleyterry { fit, win }
import io

fn main() {
  wins = io.read("wins").utf8_lossy().lines().map(line => {
    [winner, loser] = line.words().filter_map(word => word.to_int()) else panic("it isn't a pair")
    win(winner, loser)
  })

  if wins.size != 26_315 { panic("those aren't the review's results") }

  start = Clock.monotonic()
  ranking = fit(wins)
  took = Clock.monotonic() - start
  Console.print("The fit took {took}.")

  var excess = List.filled(3000, 0.0)
  for c in wins {
    some(:chances(chances)) = ranking.predict(c.first, c.second) else panic("it has no chances")
    excess[c.first] += chances.second_wins
    excess[c.second] -= chances.second_wins
  }

  if ranking.single_table()?.size != 3000 { panic("the items aren't all in one tier") }
  if not excess.all(score => score.abs() < 1e-12) { panic("an expected score isn't the real one") }
  if ranking.concerns() is not [:barely_known(0, 0, _)] { panic("the concerns are wrong") }
  if took > 30s { panic("that took too long") }
}
