import ./money_weighted as own_money
import ./samples { history_of }
import ./time_weighted as own_time

fn days_of(ledger_rows: Str, price_rows: Str) -> List<Day> {
  history_of(ledger_rows, price_rows, "2026-01-01", "2026-01-10").days
}

test "a portfolio that holds only the index has the index's returns" {
  days = days_of(
    """
      2026-01-02,contribution,,,1000,
      2026-01-02,buy,INDEX,10,1000,
      2026-01-04,contribution,,,3000,
      2026-01-04,buy,INDEX,20,3000,
      2026-01-05,split,INDEX,,,2:1
      2026-01-06,sell,INDEX,15,900,
      2026-01-06,withdrawal,,,900,
      """,
    "2026-01-02,INDEX,100\n2026-01-04,INDEX,150\n2026-01-06,INDEX,60\n2026-01-09,INDEX,55",
  )
  expect time_weighted(days).factor.is_near(1.1, 1e-12)
  expect own_time.growth_over(days).factor.is_near(1.1, 1e-12)
  expect money_weighted(days).factor.is_near(own_money.growth_over(days).factor, 1e-12)
}

test "the index is measured while money is in, even if more is withdrawn than it would have made" {
  days = days_of(
    "2026-01-03,contribution,,,100,\n2026-01-06,interest,,,900,\n2026-01-06,withdrawal,,,1000,",
    "2026-01-01,INDEX,1\n2026-01-03,INDEX,100\n2026-01-06,INDEX,90\n2026-01-07,INDEX,500",
  )
  expect time_weighted(days).factor.is_near(0.9, 1e-12)
  expect money_weighted(days).factor.is_near(0.9, 1e-12)
}
