import bradleyterry { Concern, fit }
import ./helpers { results }

fn concerns_of(text: Str) -> List<Concern> { fit(results(text)).concerns() }

test concerns_of {
  ""            => [:no_items]
  "a>b b>a a=b" => []
  "a>b b>a c>d" => [:unlinked_pools(2), :separate_tiers(1)]
  "a>b! a<b!"   => [:order_confounded]
  "a>b! b>a!"   => [:order_unbounded]
  "a>b a=b b>c" => [:separate_tiers(0), :ties_counted_as_halves]
}

fn table_of(text: Str) -> Text? {
  ranking = fit(results(text))
  (try ranking.single_table()).map(standing => standing.item).join(" ")
}

test table_of {
  "a>b b>a b>a" => "b a"
  ""            => none
  "a>b"         => none
  "a=b c=d"     => none
}
