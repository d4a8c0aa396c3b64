// Checks the fit of what test/python_sort.sh wrote, which has a winner and a loser on each line.

import bradleyterry { fit, win }
import io
import ./scores { check_expected_scores }

fn main() {
  wins = io.read("wins").utf8_lossy().lines().map(line => {
    [winner, loser] = line.words().filter_map(word => word.to_int()) else panic("it isn't a pair")
    win(winner, loser)
  })

  if wins.size != 26_315 { panic("those aren't the results that once took minutes") }

  start = Clock.monotonic()
  ranking = fit(wins)
  took = Clock.monotonic() - start
  Console.print("The fit took {took}.")

  if ranking.single_table()?.size != 3000 { panic("the items aren't all in one tier") }
  if not wins.all(c => ranking.predict(c.first, c.second) is some(:chances(_))) {
    panic("a result has no chances")
  }

  check_expected_scores(ranking, wins, tolerance: 1e-12)
  if ranking.concerns() is not [:barely_known(0, 0, _)] { panic("the concerns are wrong") }
  if took > 30s { panic("that took too long") }
}
