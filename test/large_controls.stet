// Asks how large fits compare with a control. Each list takes well under a second alone.

import bradleyterry { Comparison, Contrast, fit, in_order, win }

fn ask(
  name: Str,
  comparisons: [Comparison<Int>],
  control: Int,
  time_limit: Duration,
) -> List<Contrast<Int>> {
  ranking = fit(comparisons)
  start = Clock.monotonic()
  rows = ranking.against(control) else panic("the control wasn't found")
  took = Clock.monotonic() - start
  Console.print("{name}: {rows.size} rows in {took}")
  if took > time_limit { panic("that took too long") }
  rows
}

// Each item went 2–1 against the control, so they all share a rank.
fn equal_rivals_are_right() -> Bool {
  (size, control) = (2000, -1)
  items = List.filled_by(size, item => item)
  comparisons = items.flat_map(item => [win(item, control, 2), win(control, item)])
  rows = ask("equal rivals", comparisons, control, 1s)
  rows.map(row => row.item) == items
    and rows.all(
      row => row.verdict == :unclear
        and row.lead is :estimated(lead)
        and lead.value.to_fixed(4) == "0.6931"
        and lead.standard_error.to_fixed(4) == "1.2247"
    )
}

// Each item beat the next. Searching for a chain to each of them in turn would take minutes.
fn long_chain_is_right() -> Bool {
  (size, control) = (200_000, 100_000)
  rows = ask("a chain", List.filled_by(size - 1, item => win(item, item + 1)), control, 8s)
  rows.map(row => row.item) == List.filled_by(size, item => item).filter(item => item != control)
    and rows[..control].all(row => row.lead is :above)
    and rows[control..].all(row => row.lead is :below)
}

// Each item beat the next in both orders, and only lost when it went second. So the order advantage
// is left out, and each verdict needs two long chains.
fn ordered_ladder_is_right() -> Bool {
  (size, control) = (2000, 1000)
  comparisons = List.filled_by(size - 1, item => item).flat_map(item => [
    in_order(item, item + 1, :first_won, 20),
    in_order(item + 1, item, :second_won, 15),
    in_order(item + 1, item, :first_won, 5),
  ])
  rows = ask("an ordered ladder", comparisons, control, 1s)
  rows[..control].all(row => row.verdict == :better)
    and rows[control..].all(row => row.verdict == :worse)
}

fn main() {
  if not ordered_ladder_is_right() { panic("the ordered ladder was listed wrongly") }
  if not equal_rivals_are_right() { panic("the equal rivals were listed wrongly") }
  if not long_chain_is_right() { panic("the chain was listed wrongly") }
}
