import bradleyterry { Comparison, Concern, fit, win }
import ./helpers { results }

fn concerns_of(text: Str) -> List<Concern> { fit(results(text)).concerns() }

test concerns_of {
  ""            => [:no_items]
  "a>b b>a a=b" => []
  "a>b b>a c>d" => [:unlinked_pools(2), :separate_tiers(1)]
  "a>b! a<b!"   => [:order_confounded]
  "a>b! b>a!"   => [:order_unbounded]
  "a>b a=b b>c" => [:separate_tiers(0), :ties_counted_as_halves]
}

// Each of the items from 1 on beats the next `wins` times, and loses to it once.
fn ladder(size: Int, wins: u32) -> List<Comparison<Int>> {
  var comparisons = List<Comparison<Int>>()
  for item in 1..size {
    comparisons.extend([win(item, item + 1, wins), win(item + 1, item)])
  }

  comparisons
}

const newcomer = 0

test "a newcomer who could be anywhere on a ladder is a concern" {
  expect fit(ladder(12, 20)).concerns() == []
  ranking = fit(ladder(12, 20) + [win(1, newcomer), win(newcomer, 12)])
  expect ranking.concerns().size == 1
}

fn table_of(text: Str) -> Text? {
  ranking = fit(results(text))
  (try ranking.single_table()).map(standing => standing.item).join(" ")
}

test table_of {
  "a>b b>a b>a" => "b a"
  ""            => none
  "a>b"         => none
  "a=b c=d"     => none
}
