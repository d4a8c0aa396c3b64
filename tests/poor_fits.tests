// The concern for two items whose results together are far from what the ranking expects.

import bradleyterry { Comparison, fit }
import ./helpers { series }

fn circle() -> List<Comparison<Text>> {
  series("A", "C", 30, 10) + series("C", "B", 90, 10) + series("B", "A", 90, 10)
}

test "results that go round in a circle get one concern, which changes no number or verdict" {
  ranking = fit(circle())
  expect ranking.concerns().size == 1 and ranking.single_table() is not none

  rows = ranking.against("C") else panic("it was compared")
  row = rows.first_where(r => r.item == "A") else panic("it was compared")
  :estimated(lead) = row.lead else panic("they're in one tier")
  expect lead.value.is_near(-1.4634, 5e-5) and lead.standard_error.is_near(0.2420, 5e-5)
  expect row.verdict == :worse
}

test "a circle is only a concern once its gaps are over the line" {
  (wins, count) = each((u32(24), 0), (u32(25), 0), (u32(26), 1))
  ranking = fit(series("A", "C", wins, 0) + series("C", "B", wins, 0) + series("B", "A", wins, 0))
  expect ranking.concerns().size == count
}
