import ./samples { history_of }

test "a period with no money in it has none of the four returns" {
  (row, first, last) = each(
    ("2026-02-01,contribution,,,5,", "2026-01-01", "2026-01-09"),
    ("2024-01-01,contribution,,,1,", "2021-01-01", "2023-01-01"),
  )
  days = history_of(row, each("", "2026-01-05,ACME,100\n2026-01-06,ACME,110"), first, last).days
  for found in [of_portfolio(days), of_index(days)] {
    expect found.time_weighted is :undefined(:nothing_invested)
    expect found.money_weighted is :undefined(:nothing_invested)
  }
}
