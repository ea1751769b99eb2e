import ./samples { monday, one }

fn totals(portfolio: Portfolio) -> (Cents, Cents, Cents) {
  valuation = portfolio.valuation(monday, 0)
  (valuation.value, valuation.net_contributions, valuation.gain)
}

test "gains come from prices, trades, dividends, interest and fees" {
  var portfolio = Portfolio.new()
  portfolio.apply(:contribution(100_000))
  portfolio.set_price("ACME", monday, 50 * one)
  expect totals(portfolio) == (100_000, 100_000, 0)

  portfolio.apply(:buy(Trade { symbol: "ACME", shares: 10 * one, amount: 50_500 }))
  expect totals(portfolio) == (99_500, 100_000, -500)

  portfolio.set_price("ACME", monday, 60 * one)
  portfolio.apply(:split("ACME", Ratio { new_shares: 2, old_shares: 1 }))
  expect totals(portfolio) == (109_500, 100_000, 9500)

  portfolio.apply(:sell(Trade { symbol: "ACME", shares: 5 * one, amount: 15_100 }))
  portfolio.apply(:dividend("ACME", 300))
  portfolio.apply(:interest(20))
  portfolio.apply(:fee(1))
  portfolio.apply(:withdrawal(40_000))
  expect totals(portfolio) == (69_919, 60_000, 9919)
}

test "a split changes its own holding's shares, and no other's" {
  var portfolio = Portfolio.new()
  for symbol in ["ACME", "BOLT"] {
    portfolio.apply(:buy(Trade { symbol, shares: 10 * one, amount: 0 }))
  }

  portfolio.apply(:split("ACME", Ratio { new_shares: 3, old_shares: 2 }))
  portfolio.apply(:split("CORE", Ratio { new_shares: 5, old_shares: 1 }))
  shares = portfolio.positions.map((_, held) => amounts.shares_text(held.holding.count.steps()))
  expect shares == ["15", "10", "0"]
}
