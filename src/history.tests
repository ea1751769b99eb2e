import ./samples { history_of }

const purchase = "2026-01-05,contribution,,,1000,\n2026-01-05,buy,ACME,10,900,\n"

fn closing_values(played: History) -> Text {
  played.days.map(day => money_text(day.closing.value)).join(" ")
}

test "every day is valued at the latest price" {
  quotes = "2026-01-02,ACME,89\n2026-01-07,ACME,95\n2026-01-09,ACME,1"
  expect closing_values(history_of(purchase, quotes, "2026-01-04", "2026-01-08"))
    == "0.00 990.00 990.00 1,050.00 1,050.00"
}

test "earlier rows make the opening value" {
  quotes = "2026-01-07,ACME,95\n2026-01-08,ACME,96"
  day = history_of(purchase, quotes, "2026-01-08", "2026-01-08").days[0]
  expect (day.opening.value, day.closing.value) == (105_000, 106_000)
}

test "a split changes no value, whenever the next price comes" {
  quotes = "2026-01-05,ACME,90\n{each("2026-01-06", "2026-01-07")},ACME,30"
  played = history_of(purchase + "2026-01-06,split,ACME,,,3:1", quotes, "2026-01-05", "2026-01-07")
  expect closing_values(played) == "1,000.00 1,000.00 1,000.00"
}

test "after cash in place of a fraction, a later split leaves whole shares to sell" {
  (bought, fraction, sold) = each((200, "0.66666667", 132), (100, "0.33333333", 66))
  rows = """
    2026-01-05,contribution,,,1000,
    2026-01-05,buy,ACME,{bought},1000,
    2026-01-06,split,ACME,,,1:3
    2026-01-06,sell,ACME,{fraction},10,
    2026-01-07,split,ACME,,,2:1
    2026-01-08,sell,ACME,{sold},990,
    """
  expect stale_days(history_of(rows, "2026-01-05,ACME,10", "2026-01-05", "2026-01-31")).is_empty()
}

fn stale_days(played: History) -> List<Int> {
  played.days.filter(day => day.closing.stale is not none).map(day => Int(day.date.day))
}

test "a price is stale once it's older than the limit, and neither a split nor a trade renews it" {
  rows = purchase + "2026-01-07,split,ACME,,,2:1\n2026-01-07,buy,ACME,1,45,"
  quotes = "2026-01-05,ACME,90\n2026-01-10,ACME,45"
  expect stale_days(history_of(rows, quotes, "2026-01-05", "2026-01-11", 2)) == [8, 9]
}

test "a holding needs a price from its first day to its last, and no longer" {
  rows = purchase + "2026-01-08,sell,ACME,10,900,"
  expect stale_days(history_of(rows, "2026-01-07,ACME,90", "2026-01-01", "2026-01-31")) == [5, 6]
}

test "the calendar's first and last days can be reported" {
  day = each("0000-01-01", "9999-12-31")
  played = history_of("{day},contribution,,,9,\n{day},buy,ACME,1,9,", "{day},ACME,10", day, day, 0)
  expect closing_values(played) == "10.00" and played.days[0].stale() is none
}
