import bradleyterry { fit, tie, win }
import ./helpers { numbered_results, results, strength_of }

fn handling_of_ties(text: Str) -> Str {
  match fit(results(text)).ties {
    :estimated(_) => "estimated"
    :no_ties => "no ties"
    :counted_as_halves => "halves"
    :halves_as_asked => panic("they weren't asked for")
  }
}

test handling_of_ties {
  "a>b b>a"                  => "no ties"
  "a=b"                      => "halves"
  "a>b a=b"                  => "halves"
  "a>b b>a a=b"              => "estimated"
  "a>b b=c c=a"              => "halves"
  "a>b b>c c=a"              => "estimated"
  "a=b c>d d>c"              => "estimated"
  "a>b! b>a! a=b! b=a!"      => "halves"
  "a<b! b<a! a=b! b=a!"      => "halves"
  "a>b! b>a! a=b! b=a! a<b!" => "estimated"
  "a>b! a<b! a=b!"           => "estimated"
}

test "a lone pair's ties get the chance that they had" {
  ranking = fit([win(1, 2, 3), win(2, 1, 3), tie(1, 2, 4)])
  :estimated(chance) = ranking.ties else panic("it wasn't estimated")
  expect chance.value.is_near(0.4, 1e-9)
  expect chance.standard_error.is_near((0.4 * 0.6 / 10.0).sqrt(), 1e-9)
}

test "a lone pair's lead is the log of its odds, however often it tied" {
  strength = strength_of(fit([win(1, 2, 6), win(2, 1, 2), tie(1, 2, each(1, 5, 1_000_000))]), 1)
  expect strength.value.is_near(3.0.ln() / 2.0, 1e-9)
  expect strength.standard_error.is_near((1.0 / 6.0 + 1.0 / 2.0).sqrt() / 2.0, 1e-9)
}

test "a chance of a tie that rounds to 1 isn't said to be certain" {
  text = "2=1 4=3*most 3<4!*most 5<1!*most 0>4!*most 5=3!*most 2<0! 0=1!*most 2<5!*most 4>2!*most"
  :estimated(chance) = fit(numbered_results(text)).ties else panic("it wasn't estimated")
  expect chance.value == 1.0 and chance.standard_error > 0.0
}

test "a win and a tie count as one and a half wins to a half" {
  expect strength_of(fit(results("a>b a=b")), "a").value.is_near(3.0.ln() / 2.0, 1e-9)
}

test "items that only ever tied are equal" {
  standings = fit(results("a=b b=c b=c")).pools[0].tiers[0].standings
  expect standings.map(s => s.rank) == [1, 1, 1]
}
