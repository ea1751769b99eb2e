import ./samples { history_of }

const rows = """
  2026-01-01,contribution,,,1000,
  2026-01-01,buy,GONE,1,100,
  2026-01-01,buy,SOLD,1,100,
  2026-01-01,buy,DOWN,1,100,
  2026-01-02,sell,GONE,1,500,
  2026-01-02,dividend,DOWN,,50,
  2026-01-02,fee,,,7,
  2026-01-05,sell,SOLD,1,130,
  2026-01-05,buy,PAID,1,100,
  2026-01-06,dividend,PAID,,10,
  2026-01-06,fee,,,2,
  """

const quotes = "2026-01-02,SOLD,120\n2026-01-02,DOWN,100\n2026-01-06,DOWN,60\n2026-01-06,NEVER,5"

test "only the report's own gains are ranked, with dividends and sales, and ties by symbol" {
  ranked = Ranking.of(history_of(rows, quotes, "2026-01-03", "2026-01-06"))
  expect ranked.standings.map(standing => "{standing.symbol} {standing.gain}").join(", ")
    == "PAID 1000, SOLD 1000, DOWN -4000"
  expect ranked.interest_less_fees == -200

  sold = ranked.standings[1]
  expect (sold.opening, sold.net_purchases, sold.dividends, sold.closing) == (12_000, -13_000, 0, 0)
  expect ranked.standings.map(standing => standing.purchases) == [10_000, 0, 0]
  expect ranked.standings.map(standing => standing.is_closing_stale) == [true, false, false]
}

test "a holding that's sold for no gain is still listed, if it was held or paid a dividend" {
  even_rows = """
    2026-01-01,contribution,,,200,
    2026-01-01,buy,HELD,1,100,
    2026-01-04,sell,HELD,1,100,
    2026-01-04,buy,PAID,1,100,
    2026-01-05,dividend,PAID,,10,
    2026-01-05,sell,PAID,1,90,
    """
  ranked = Ranking.of(history_of(even_rows, "", "2026-01-03", "2026-01-06"))
  expect ranked.standings.map(standing => "{standing.symbol} {standing.gain}").join(", ")
    == "HELD 0, PAID 0"
}

test "a holding's return is rounded from the exact quotient, with a half going away from 0" {
  (gain, invested, points) = each(
    (1, 20_000, 1),
    (1, 20_001, 0),
    (1005, 100_000, 101),
    (7, 7, 10_000),
    (100_000_000_000_000, 2_000_000_000_000_000_001, 0),
  )
  sign = each(1, -1)
  standing = Standing { symbol: "A", opening: 3, purchases: invested - 3, gain: sign * gain }
  expect standing.holding_return() == :known(sign * points)
}

test "a holding with nothing invested has no return to withhold" {
  standing = Standing { symbol: "A", gain: each(0, 5), is_closing_stale: each(false, true) }
  expect standing.holding_return() == :nothing_invested
}
