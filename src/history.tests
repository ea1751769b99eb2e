import ./samples { history_of }

const purchase = "2026-01-05,contribution,,,1000,\n2026-01-05,buy,ACME,10,900,\n"

fn closing_values(played: History) -> Text {
  played.days.map(day => money_text(day.closing.value)).join(" ")
}

fn conflict_in(ledger_rows: Str, price_rows: Str = "") -> Text {
  _ = history_of(ledger_rows, price_rows, "2026-01-06", "2026-01-09") catch Conflict(conflict) {
    return match conflict {
      :in_ledger(mistake) => "ledger {mistake.line else 0}: {mistake.message}"
      :in_prices(mistake) => "prices {mistake.line else 0}: {mistake.message}"
    }
  }

  "no conflict"
}

test "every day is valued at the latest price" {
  quotes = "2026-01-02,ACME,89\n2026-01-07,ACME,95\n2026-01-09,ACME,1"
  expect closing_values(history_of(purchase, quotes, "2026-01-04", "2026-01-08"))
    == "0.00 990.00 990.00 1,050.00 1,050.00"
}

test "earlier rows make the opening value" {
  quotes = "2026-01-07,ACME,95\n2026-01-08,ACME,96"
  day = history_of(purchase, quotes, "2026-01-08", "2026-01-08").days[0]
  expect (day.opening.value, day.closing.value) == (105_000, 106_000)
}

test "a split changes no value, whenever the next price comes" {
  quotes = "2026-01-05,ACME,90\n{each("2026-01-06", "2026-01-07")},ACME,30"
  played = history_of(purchase + "2026-01-06,split,ACME,,,3:1", quotes, "2026-01-05", "2026-01-07")
  expect closing_values(played) == "1,000.00 1,000.00 1,000.00"
}

test "a sale can pay for a purchase on the same day" {
  expect conflict_in(purchase + "2026-01-06,buy,BOLT,1,1000,\n2026-01-06,sell,ACME,10,900,")
    == "no conflict"
}

test "after cash in place of a fraction, a later split leaves whole shares to sell" {
  (bought, fraction, sold) = each((200, "0.66666667", 132), (100, "0.33333333", 66))
  rows = """
    2026-01-05,contribution,,,1000,
    2026-01-05,buy,ACME,{bought},1000,
    2026-01-06,split,ACME,,,1:3
    2026-01-06,sell,ACME,{fraction},10,
    2026-01-07,split,ACME,,,2:1
    2026-01-08,sell,ACME,{sold},990,
    """
  expect stale_days(history_of(rows, "2026-01-05,ACME,10", "2026-01-05", "2026-01-31")).is_empty()
}

test "rows that can't have happened are refused" {
  expect conflict_in(purchase + "2026-01-05,withdrawal,,,100.01,\n2026-01-06,contribution,,,5,")
    == "ledger 4: cash is 0.01 short on 2026-01-05. Is a contribution missing?"
  expect conflict_in(purchase + "2026-01-06,sell,ACME,10.5,900,")
    == "ledger 4: this sells more shares than the 10 that are held"
  expect conflict_in(purchase + "2026-01-06,split,ACEM,,,2:1")
    == "ledger 4: ACEM is never bought, and has no prices"
  expect conflict_in("2026-01-05,buy,ACME,90000000000,0,", "2026-01-06,ACME,90000000000")
    == "prices 2: this makes the holding's value too large to count"
  expect conflict_in(purchase, "2026-01-06,INDEX,0") == "prices 2: the index's price can't be 0"
}

test "a dividend from a security that she never owned is refused, though it has prices" {
  expect conflict_in(purchase + "2026-01-07,dividend,INDEX,,20,", "2026-01-05,INDEX,100")
    == "ledger 4: this dividend comes before any purchase of INDEX"
}

type Security = acme | bolt
type Action = buy | dividend
type Weekday = Int where 5 <= it <= 9

test "dividends are accepted just when each could have come from shares that she bought" (
  steps: List<(Weekday, Security, Action)>,
) {
  var rows = ""
  for (day, security, action) in steps {
    start = "2026-01-0{day},{action.name},{security.name}"
    rows.add(if action is :dividend { "{start},,1,\n" } else { "{start},1,0,\n" })
  }

  is_possible = steps.all(((paid_on, payer, action)) => {
    action is :buy or any day in 5..=paid_on { steps.has((day, payer, :buy)) }
  })

  conflict = conflict_in(purchase + rows, "2026-01-05,acme,1\n2026-01-05,bolt,1")
  expect (conflict == "no conflict") == is_possible
}

fn stale_days(played: History) -> List<Int> {
  played.days.filter(day => day.closing.stale is not none).map(day => Int(day.date.day))
}

test "a price is stale once it's older than the limit, and neither a split nor a trade renews it" {
  rows = purchase + "2026-01-07,split,ACME,,,2:1\n2026-01-07,buy,ACME,1,45,"
  quotes = "2026-01-05,ACME,90\n2026-01-10,ACME,45"
  expect stale_days(history_of(rows, quotes, "2026-01-05", "2026-01-11", 2)) == [8, 9]
}

test "a holding needs a price from its first day to its last, and no longer" {
  rows = purchase + "2026-01-08,sell,ACME,10,900,"
  expect stale_days(history_of(rows, "2026-01-07,ACME,90", "2026-01-01", "2026-01-31")) == [5, 6]
}

test "the calendar's first and last days can be reported" {
  day = each("0000-01-01", "9999-12-31")
  played = history_of("{day},contribution,,,9,\n{day},buy,ACME,1,9,", "{day},ACME,10", day, day, 0)
  expect closing_values(played) == "10.00" and played.days[0].stale() is none
}
