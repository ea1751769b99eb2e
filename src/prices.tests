const header = "date,symbol,price\n"

test "prices are put in order of date" {
  quotes = parse(header + "2026-01-06,A,1.5\n2026-01-05,B,0\n2026-01-05,A,0.00000001\n")
  expect quotes.map(quote => "{quote.date} {quote.symbol} {quote.price}").join(", ")
    == "2026-01-05 A 1, 2026-01-05 B 0, 2026-01-06 A 150000000"
}

test "a price may be repeated, but not contradicted" {
  first = header + "2026-01-05,A,2\n2026-01-05,B,3\n"
  expect parse(first + "2026-01-05,A,2.00\n").size == 3
  expect parse(first + "2026-01-05,A,2.01\n") fails Mistake {
    line: some(4),
    message: "A has a different price for 2026-01-05 on line 2",
  }
}

test "a bad price is refused" {
  expect parse(
    header + "2026-01-05,A," + each("", "-1", "null", "1.000000001", "1e99")
  ) fails Mistake { line: some(2), .. }
}
