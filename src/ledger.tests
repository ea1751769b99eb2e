import ./samples { ledger_header, priced_ledger_header }

fn events(text: Str) -> List<Event> { parse(text).map(entry => entry.event) }

fn mistake_in(text: Str) -> Text {
  _ = parse(text) catch e { return "{e.line else 0}: {e.message}" }
  "no mistake"
}

test "rows are put in order of date, and then of type" {
  text = """
    2026-01-06,split,ACME,,,3:2
    2026-01-05,withdrawal,,,1,
    2026-01-05,fee,,,0.25,
    2026-01-05,sell,ACME,0.5,30,
    2026-01-05,buy,ACME,2,100.5,
    2026-01-05,contribution,,,1000.00,
    2026-01-05,interest,,,0.02,
    2026-01-05,dividend,ACME,,3,
    """
  expected: List<Event> = [
    :dividend("ACME", 300),
    :interest(2),
    :contribution(100_000),
    :buy(Trade { symbol: "ACME", shares: 200_000_000, amount: 10_050 }),
    :sell(Trade { symbol: "ACME", shares: 50_000_000, amount: 3000 }),
    :fee(25),
    :withdrawal(100),
    :split("ACME", Ratio { new_shares: 3, old_shares: 2 }),
  ]
  expect events(ledger_header + text) == expected
}

test "a spreadsheet's spaces, capitals, extra columns and empty rows are accepted" {
  text = "Amount, Note, Type, Date\r\n 5 ,\"a, b\",Contribution,2026-01-05\r\n,,,\r\n"
  expect events(text) == [:contribution(500)]
}

test "a bad cell is named, with its line" {
  (row, message) = each(
    ("2026-02-30,fee,,,1,", `date is "2026-02-30", but should be a date`),
    ("2026-01-05,gift,,,1,", `type is "gift", but should be one of split, dividend,`),
    ("2026-01-05,fee,,,-1,", `amount is "-1", but`),
    ("2026-01-05,fee,,,1.000,", `amount is "1.000", but`),
    ("2026-01-05,fee,,,99999999999999999999,", `amount is "99999999999999999999", but`),
    ("2026-01-05,fee,,,,", "amount is empty, but"),
    ("2026-01-05,buy,,1,1,", "symbol is empty, but"),
    ("2026-01-05,buy,ACME,0,1,", `shares is "0", but`),
    ("2026-01-05,buy,ACME,0.000000001,1,", `shares is "0.000000001", but`),
    ("2026-01-05,split,ACME,,,2", `ratio is "2", but`),
    ("2026-01-05,split,ACME,,,2:0", `ratio is "2:0", but`),
    ("2026-01-05,dividend,ACME,2,1,", `shares is "2", but should be empty`),
    ("2026-01-05,fee,,,1,000.00,", "a row"),
  )
  expect mistake_in(ledger_header + row).starts_with("2: {message}")
}

test "a purchase or a sale may give its trade price" {
  rows =
    "2026-01-05,buy,A,1,3,,2.50000001\n2026-01-05,sell,A,1,2,,0.00000001\n2026-01-06,buy,A,1,1,,"
  expected: List<Event> = [
    :buy(Trade { symbol: "A", shares: 100_000_000, amount: 300, price: 250_000_001 }),
    :sell(Trade { symbol: "A", shares: 100_000_000, amount: 200, price: 1 }),
    :buy(Trade { symbol: "A", shares: 100_000_000, amount: 100, price: none }),
  ]
  expect events(priced_ledger_header + rows) == expected
}

test "a trade price is above 0, with at most 8 decimal places" {
  price = each("0", "-1", "1.000000001", "ten", "99999999999999999999")
  expect mistake_in("{priced_ledger_header}2026-01-05,{each("buy", "sell")},A,1,1,,{price}")
    == "2: trade_price is \"{price}\", but should be a number above 0, with at most 8 decimal places"
}

test "no other type of row may give a trade price" {
  (kind, cells) = each(
    ("split", "A,,,2:1"),
    ("dividend", "A,,5,"),
    ("interest", ",,5,"),
    ("contribution", ",,5,"),
    ("fee", ",,5,"),
    ("withdrawal", ",,5,"),
  )
  expect mistake_in("{priced_ledger_header}2026-01-05,{kind},{cells},100")
    == "2: trade_price is \"100\", but should be empty when the type is {kind}"
}

expect mistake_in(ledger_header) == "0: the ledger has no entries"
expect mistake_in("") == "0: the header has no column named date"

expect mistake_in(ledger_header + "2026-01-05,split,ACME,,,2:1\n".repeat(2))
  == "3: ACME already has a split on 2026-01-05"
