import ./samples { dividends_header, prices_header }

test "prices are put in order of date" {
  quotes =
    parse(prices_header + "2026-01-06,A,1.5\n2026-01-05,B,0\n2026-01-05,A,0.00000001\n").quotes
  expect quotes.map(quote => "{quote.date} {quote.symbol} {quote.price}").join(", ")
    == "2026-01-05 A 1, 2026-01-05 B 0, 2026-01-06 A 150000000"
}

test "a price may be repeated, but not contradicted" {
  first = prices_header + "2026-01-05,A,2\n2026-01-05,B,3\n"
  expect parse(first + "2026-01-05,A,2.00\n").quotes.size == 3
  expect parse(first + "2026-01-05,A,2.01\n") fails Mistake {
    line: some(4),
    message: "A has a different price for 2026-01-05 on line 2",
  }
}

test "a bad price is refused" {
  expect parse(
    prices_header + "2026-01-05,A," + each("", "-1", "null", "1.000000001", "1e99")
  ) fails Mistake { line: some(2), .. }
}

fn dividends_in(lines: Str) -> Text {
  dividends = parse(dividends_header + lines).dividends
  dividends.map(paid => "{paid.date} {paid.symbol} {paid.per_share}").join(", ")
}

test "dividends are put in order of date, and one may come without a price" {
  lines = "2026-01-07,A,,0.00000001\n2026-01-06,B,9,1.5\n2026-01-05,A,2,\n2026-01-06,A,2,0\n"
  expect dividends_in(lines) == "2026-01-06 B 150000000, 2026-01-07 A 1"
  expect parse(dividends_header + lines).quotes.map(quote => quote.line) == [4, 5, 3]
}

test "a dividend may be repeated, but not contradicted" {
  first = "2026-01-05,A,9,2\n2026-01-05,B,9,3\n"
  expect dividends_in(first + "2026-01-05,A," + each("9,2.00", ",2", "9,0", "9,"))
    == "2026-01-05 A 200000000, 2026-01-05 B 300000000"
  expect dividends_in(first + "2026-01-05,A,9,0\n2026-01-05,A,,2.01") fails Mistake {
    line: some(5),
    message: "A has a different dividend for 2026-01-05 on line 2",
  }
}

test "a dividend needs a price for its symbol, on any date" {
  expect dividends_in("2026-01-05,A,,2\n2030-01-01,A,0,") == "2026-01-05 A 200000000"
  expect dividends_in("2026-01-05,A,9,\n2030-01-01,B,,2") fails Mistake {
    line: some(3),
    message: "B has a dividend, but no prices",
  }
}

test "a bad dividend is refused, and so is a row with neither a price nor a dividend" {
  cells = each("9,-1", "9,+1", "9,-0", "9,null", "9,0.000000001", "9,1e99", "x,1", ",0", ",")
  expect dividends_in("2026-01-05,A,9,\n2026-01-06,A,{cells}") fails Mistake { line: some(3), .. }
}
