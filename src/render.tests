import ./samples { history_of }

// Spaces are squeezed, since main.tests checks the columns' widths.
fn lines_for(
  ledger_rows: Str,
  price_rows: Str,
  last: Str = "2026-01-06",
  has_holding_returns: Bool = false,
) -> List<Text> {
  figures = Report.of(history_of(ledger_rows, price_rows, "2026-01-02", last, 2), :year)
  text(figures, has_holding_returns).lines().map(line => line.words().list().join(" "))
}

const index_prices = "2026-01-01,INDEX,100\n2026-01-04,INDEX,110\n"

const purchase = """
  2026-01-01,contribution,,,100,
  2026-01-01,buy,ACME,1,50,

  """

test "a single period is shown once, and interest less fees has a row in the ranking" {
  rows = purchase + "2026-01-02,interest,,,5,\n2026-01-03,fee,,,7,"
  expect lines_for(rows, index_prices + "2026-01-01,ACME,50\n2026-01-04,ACME,60").join("\n") == """
    Portfolio returns, 2026-01-02 to 2026-01-06

    VALUE
    Period Opening Net contributions Gains Closing
    Total 100.00 0.00 8.00 108.00

    RETURNS, with INDEX as the index
    Period Time-weighted Index Lead Money-weighted Index Lead Timing
    Total 8.00% 10.00% -2.00 8.00% 10.00% -2.00 0.00
    Time-weighted is how the holdings did, and money-weighted is how your money did.
    Lead is points ahead of the index. Timing is money-weighted less time-weighted.

    HOLDINGS, ranked by gain
    Holding Shares Opening Net purchases Closing Dividends Gain
    1. ACME 1 50.00 0.00 60.00 0.00 10.00
    Interest less fees -2.00
    Total 8.00
    """
}

test "a holding's figures are marked if they rest on an old price, and the note names the first" {
  (quotes, row, reason) = each(
    (
      "2026-01-01,ACME,50\n2026-01-03,ACME,60",
      "50.00 0.00 ~60.00 0.00 ~10.00",
      "ACME's price from 2026-01-03 is needed more than 2 days later.",
    ),
    (
      "2025-12-29,ACME,50\n2026-01-04,ACME,60",
      "~50.00 0.00 60.00 0.00 ~10.00",
      "ACME's price from 2025-12-29 is needed more than 2 days later.",
    ),
    (
      "2025-12-29,ACME,50\n2026-01-02,ACME,60",
      "~50.00 0.00 ~60.00 0.00 ~10.00",
      "ACME's price from 2025-12-29 is needed more than 2 days later.",
    ),
    ("", "~50.00 0.00 ~50.00 0.00 ~0.00", "ACME has to be valued before it has any price."),
  )
  lines = lines_for(purchase, index_prices + quotes)
  expect lines.has("1. ACME 1 {row}") and lines.has("withheld: {reason}")
  expect lines.has("Total withheld withheld - withheld withheld - -")
  expect lines.count(line => line == "~ An estimate: a holding has no price within 2 days.") == 2
}

test "a holding's return is withheld just when its own opening or closing price is too old" {
  (quotes, cells) = each(
    ("2025-12-30,ACME,50\n2026-01-04,ACME,60", "50.00 0.00 60.00 0.00 10.00 20.00%"),
    ("2025-12-29,ACME,50\n2026-01-04,ACME,60", "~50.00 0.00 60.00 0.00 ~10.00 withheld"),
    ("2025-12-30,ACME,50\n2026-01-03,ACME,60", "50.00 0.00 ~60.00 0.00 ~10.00 withheld"),
    ("", "~50.00 0.00 ~50.00 0.00 ~0.00 withheld"),
    ("2025-12-29,ACME,0\n2026-01-04,ACME,60", "~0.00 0.00 60.00 0.00 ~60.00 n/a"),
  )
  rows = purchase + "2026-01-02,buy,BOLT,1,40,\n2026-01-05,sell,BOLT,1,30,"
  lines = lines_for(rows, index_prices + quotes, has_holding_returns: true)
  expect lines.has("1. ACME 1 {cells}")

  // BOLT never has a price. The portfolio's returns need one, but its own doesn't.
  expect lines.has("Total withheld withheld - withheld withheld - -")
  expect lines.has("2. BOLT 0 0.00 10.00 0.00 0.00 -10.00 -25.00%")
}

test "the largest gain on the smallest purchase has an exact return" {
  rows = """
    2026-01-02,buy,ACME,1,0.01,
    2026-01-02,sell,ACME,1,92233720368547758.07,
    """
  lines = lines_for(rows, index_prices, has_holding_returns: true)
  expect lines.any(line => line.ends_with(",758.06 922,337,203,685,477,580,600.00%"))
}

test "a return that doesn't exist is n/a, with the reason" {
  (rows, row, reasons) = each(
    ("2026-02-01,contribution,,,1,", "n/a n/a - n/a n/a - -", "nothing was invested."),
    (
      "2026-01-03,interest,,,1,",
      "n/a 10.00% - n/a 0.00% - -",
      "there was a gain on 2026-01-03, with nothing invested. "
        + "no rate of return fits the money that went in and out.",
    ),
  )
  lines = lines_for(rows, index_prices)
  expect lines.has("Total {row}")
  expect lines.filter_map(line => line.strip_prefix("n/a: ")).join(" ") == reasons
}

test "an index that grows beyond any float has no return" {
  var rows = "2026-01-01,contribution,,,1,\n", quotes: Text = index_prices
  for day in 5..=25 {
    rows.add("2026-01-{day.zero_pad(2)},split,INDEX,,,1000000000000000000:1\n")
    quotes.add("2026-01-{day.zero_pad(2)},INDEX,110\n")
  }

  lines = lines_for(rows, quotes, "2026-01-25")
  expect lines.has("Total 0.00% n/a - 0.00% n/a - 0.00")
  expect lines.has("n/a: the return is too large to show.")
}

test "a loss that rounds to nothing has no sign" {
  expect percent_text(:known(Growth { factor: 0.99999, days: 1 })) == "0.00%"
}
