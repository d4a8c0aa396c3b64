#!/bin/sh
# A program that imports the package has to be provable, both with no claims of its own and with
# claims that rest on the package's, for an item type that the package has never seen.
set -eu
package=$PWD
scratch=$(mktemp -d)
trap 'rm -rf "$scratch"' EXIT

cd "$scratch"
stet new user tool empty
cd user
stet add "$package" stats/bradleyterry

cat > src/main.stet <<'END'
import stats/bradleyterry { Comparison, fit, tie }

data Player { name: Text, team: u8 }

fn tiers_in_first_pool(results: [Comparison<Player>]) -> Int {
  claim if results.any(c => c.first == c.second) { fails }
  claim if succeeds { result > 0 }

  ranking = fit(results)
  pool = ranking.pools.first() else return 1
  pool.tiers.size
}

fn has_lead_if_chances(results: [Comparison<Player>], one: Player, other: Player) -> Bool {
  claim if succeeds { result }

  ranking = fit(results)
  ranking.predict(one, other) is not some(:chances(_)) or ranking.lead(one, other) is not none
}

fn table_size(results: [Comparison<Player>], limit: Size) -> Int {
  claim if succeeds { result <= limit }

  ranking = fit(results, max_tier_size: limit, ties_as_halves: true)
  if not ranking.concerns().is_empty() { return 0 }
  ranking.pools[0].tiers[0].standings.size
}

fn opener(results: [Comparison<Player>], injured: Player) -> Player? {
  claim if succeeds { result != injured }

  suggestions = fit(results).suggestions(1, unavailable: [injured])
  (try suggestions.first()).first
}

fn first_to_beat(results: [Comparison<Player>], champion: Player) -> Player? {
  claim if succeeds { result != champion }

  rows = try fit(results).against(champion)
  rows.first_where(row => row.verdict == :better)?.item
}

fn main() {
  results = [tie(Player { name: "ann", team: 1 }, Player { name: "bo", team: 2 })]
  Console.print("{tiers_in_first_pool(results)} {table_size(results, 2)}")
  Console.print("{has_lead_if_chances(results, results[0].first, results[0].second)}")
  Console.print("{opener(results, results[0].first) is none}")
  Console.print("{first_to_beat(results, results[0].first) is none}")
}
END
stet prove --thorough

# The same program, with no claims.
grep -v '^  claim ' src/main.stet > without_claims
mv without_claims src/main.stet
stet prove
