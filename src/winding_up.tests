import ./samples { history_of }

// The rows of each day are written as "type amount", and a trade is of one share. For each day
// after the first, this gives the sums for its income and its fees, in dollars.
fn sums_for(days: [Str]) -> Text {
  var rows = ""
  for at, day in days {
    for row in day.split_text(", ") {
      (kind, some(amount)) = row.cut(' ') else continue
      cells = if kind == "buy" or kind == "sell" { "ACME,1" } else { "," }
      rows.add("2026-01-0{at + 1},{kind},{cells},{amount},\n")
    }
  }

  played = history_of(rows, "2026-01-01,ACME,0", "2026-01-02", "2026-01-0{days.size}")
  sums = played.days.map(day => day.winding_up)
  sums.map(sum => "{sum.for_income / 100}/{sum.for_fees / 100}").join(" ")
}

const closure = "contribution 1000, withdrawal 1000"

test "it starts when less than 5% of the day's withdrawals is left" {
  expect sums_for(["contribution 1049.99, withdrawal 600, withdrawal 400", ""]) == "1000/1000"
  expect sums_for(["contribution 1050, withdrawal 1000", ""]) == "0/0"
}

test "it doesn't start if any shares are kept, even worthless ones" {
  expect sums_for(["{closure}, buy 0", ""]) == "0/0"
}

test "it doesn't start when a fee, and not a withdrawal, takes the cash" {
  expect sums_for(["contribution 1100, withdrawal 1000", "fee 99", ""]) == "0/0 0/0"
}

test "it ends when contributions bring the cash to 5%, even if a fee then takes it" {
  expect sums_for([closure, "contribution 49.99", "contribution 0.01, fee 50", ""])
    == "1000/1000 1000/0 0/0"
}

test "income doesn't end it, but counts toward the cash that a contribution leaves" {
  expect sums_for([closure, "interest 60", "contribution 0", "contribution 0.01", ""])
    == "1000/1000 1000/1000 1000/0 0/0"
}

test "any purchase ends it, even one that's sold the same day" {
  expect sums_for([closure, "buy 0, sell 0", ""]) == "1000/0 0/0"
}

test "later withdrawals don't change the sum" {
  expect sums_for([closure, "interest 2000, withdrawal 2000", ""]) == "1000/1000 1000/1000"
}

test "it can end and start again on one day, with a new sum" {
  expect sums_for([closure, "contribution 300, withdrawal 300", ""]) == "1000/0 300/300"
}
