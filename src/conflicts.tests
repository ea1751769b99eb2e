import ./samples { history_of }

const purchase = "2026-01-05,contribution,,,1000,\n2026-01-05,buy,ACME,10,900,\n"

fn conflict_in(ledger_rows: Str, price_rows: Str = "") -> Text {
  _ = history_of(ledger_rows, price_rows, "2026-01-06", "2026-01-09") catch Conflict(conflict) {
    return match conflict {
      :in_ledger(mistake) => "ledger {mistake.line else 0}: {mistake.message}"
      :in_prices(mistake) => "prices {mistake.line else 0}: {mistake.message}"
    }
  }

  "no conflict"
}

test "a sale can pay for a purchase on the same day" {
  expect conflict_in(purchase + "2026-01-06,buy,BOLT,1,1000,\n2026-01-06,sell,ACME,10,900,")
    == "no conflict"
}

test "rows that can't have happened are refused" {
  expect conflict_in(purchase + "2026-01-05,withdrawal,,,100.01,\n2026-01-06,contribution,,,5,")
    == "ledger 4: cash is 0.01 short on 2026-01-05. Is a contribution missing?"
  expect conflict_in(purchase + "2026-01-06,sell,ACME,10.5,900,")
    == "ledger 4: this sells more shares than the 10 that are held"
  expect conflict_in(purchase + "2026-01-06,split,ACEM,,,2:1")
    == "ledger 4: ACEM is never bought, and has no prices"
  expect conflict_in("2026-01-05,buy,ACME,90000000000,0,", "2026-01-06,ACME,90000000000")
    == "prices 2: this makes the holding's value too large to count"
  expect conflict_in(purchase, "2026-01-06,INDEX,0") == "prices 2: the index's price can't be 0"
}

test "a dividend from a security that she never owned is refused, though it has prices" {
  expect conflict_in(purchase + "2026-01-07,dividend,INDEX,,20,", "2026-01-05,INDEX,100")
    == "ledger 4: this dividend comes before any purchase of INDEX"
}

type Security = acme | bolt
type Action = buy | dividend
type Weekday = Int where 5 <= it <= 9

test "dividends are accepted just when each could have come from shares that she bought" (
  steps: List<(Weekday, Security, Action)>,
) {
  var rows = ""
  for (day, security, action) in steps {
    start = "2026-01-0{day},{action.name},{security.name}"
    rows.add(if action is :dividend { "{start},,1,\n" } else { "{start},1,0,\n" })
  }

  is_possible = steps.all(((paid_on, payer, action)) => {
    action is :buy or any day in 5..=paid_on { steps.has((day, payer, :buy)) }
  })

  conflict = conflict_in(purchase + rows, "2026-01-05,acme,1\n2026-01-05,bolt,1")
  expect (conflict == "no conflict") == is_possible
}
