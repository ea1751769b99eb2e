import ./mix { Schedule }
import ./report { Period, Report }
import ./samples {
  all_returns, history_of, history_of_files, later, ledger_header, mix_of, priced_ledger_header,
  prices_header,
}
import ./time_weighted

// The rows of each day are written as "type amount", and a trade is of one share. For each day
// after the first, this gives the payouts for its income and its fees, in dollars, or - for none.
fn payouts_for(days: [Str], price: Str = "0", max_age: Size = 7) -> Text {
  var rows = ""
  for at, day in days {
    for row in day.split_text(", ") {
      (kind, some(amount)) = row.cut(' ') else continue
      cells = if kind == "buy" or kind == "sell" { "ACME,1" } else { "," }
      rows.add("2026-01-0{at + 1},{kind},{cells},{amount},\n")
    }
  }

  quotes = "2026-01-01,ACME,{price}"
  played = history_of(rows, quotes, "2026-01-02", "2026-01-0{days.size}", max_age)
  payouts = played.days.map(day => day.winding_up)
  payouts.map(steps => "{dollars(steps.at_opening)}/{dollars(steps.before_withdrawals)}").join(" ")
}

fn dollars(payout: Payout?) -> Text { payout.map(cents => "{cents / 100}") else "-" }

const closure = "contribution 1000, withdrawal 1000"

test "it starts when less than 5% of the day's withdrawals is left" {
  expect payouts_for(["contribution 1049.99, withdrawal 600, withdrawal 400", ""]) == "1000/1000"
  expect payouts_for(["contribution 1050, withdrawal 1000", ""]) == "-/-"
}

test "it starts with less than 10.00 in shares, and no more" {
  expect payouts_for(["{closure}, buy 0", ""]) == "1000/1000"
  expect payouts_for(["{closure}, buy 0", ""], price: "9.99") == "1000/1000"
  expect payouts_for(["{closure}, buy 0", ""], price: "10") == "-/-"
}

test "the 10.00 is for all of the holdings together" {
  rows = """
    2026-01-01,contribution,,,1010,
    2026-01-01,buy,ACME,1,5,
    2026-01-01,buy,BOLT,1,5,
    2026-01-01,withdrawal,,,1000,
    """
  (price, payout) = each(("5", none), ("4.99", Payout.of(100_000)))
  quotes = "2026-01-01,ACME,5\n2026-01-01,BOLT,{price}"
  expect history_of(rows, quotes, "2026-01-01", "2026-01-01").days[0].winding_up.at_close == payout
}

test "shares count toward the 5% that starts it, but not toward the cash that ends it" {
  expect payouts_for(["contribution 1041, buy 0, withdrawal 1000", ""], price: "9") == "-/-"
  days: List<Str> = ["contribution 1040.99, buy 0, withdrawal 1000", "contribution 9", ""]
  expect payouts_for(days, price: "9") == "1000/1000 1000/1000"
}

test "a sale doesn't end it" {
  expect payouts_for(["{closure}, buy 0", "sell 900", ""], price: "9") == "1000/1000 1000/1000"
}

test "a sliver's old price still withholds returns" {
  rows = "2026-01-01,contribution,,,100,\n2026-01-01,buy,ACME,1,0,\n2026-01-01,withdrawal,,,100,"
  played = history_of(rows, "2026-01-01,ACME,0", "2026-01-01", "2026-01-09")
  expect all_returns(Report.of(played, :year).total).all(found => found is :withheld(_))
}

test "it doesn't start when a fee, and not a withdrawal, takes the cash" {
  expect payouts_for(["contribution 1100, withdrawal 1000", "fee 99", ""]) == "-/- -/-"
}

test "it ends when contributions bring the cash to 5%, even if a fee then takes it" {
  expect payouts_for([closure, "contribution 49.99", "contribution 0.01, fee 50", ""])
    == "1000/1000 1000/- -/-"
}

test "income doesn't end it, but counts toward the cash that a contribution leaves" {
  expect payouts_for([closure, "interest 60", "contribution 0", "contribution 0.01", ""])
    == "1000/1000 1000/1000 1000/- -/-"
}

test "any purchase ends it, even one that's sold the same day" {
  expect payouts_for([closure, "buy 0, sell 0", ""]) == "1000/- -/-"
}

test "later withdrawals don't change the payout" {
  expect payouts_for([closure, "interest 2000, withdrawal 2000", ""]) == "1000/1000 1000/1000"
}

test "it can end and start again on one day, with a new payout" {
  expect payouts_for([closure, "contribution 300, withdrawal 300", ""]) == "1000/- 300/300"
}

test "with an old price, it can end but can't start again" {
  days: List<Str> = ["{closure}, buy 0", "contribution 300, withdrawal 300", ""]
  expect payouts_for(days, max_age: 1) == "1000/- 300/300"
  expect payouts_for(days, max_age: 0) == "1000/- -/-"
}

test "the limit on a price's age is the same before the report as within it" {
  rows = "2026-01-01,contribution,,,100,\n2026-01-01,buy,ACME,1,0,\n2026-01-04,withdrawal,,,100,"
  (max_age, payout) = each((2, none), (3, Payout.of(10_000)))
  first = each("2026-01-01", "2026-01-05", "2026-01-09")
  days = history_of(rows, "2026-01-01,ACME,1\n2026-01-05,ACME,1", first, "2026-01-09", max_age).days
  expect days[days.size - 1].winding_up.at_opening == payout
}

test "if a sliver's old price stops it, the index needs its prices on the days that follow" {
  rows = "2026-01-01,contribution,,,100,\n2026-01-01,buy,ACME,1,0,\n2026-01-09,withdrawal,,,100,"
  (priced_on, is_withheld) = each(("2026-01-01", true), ("2026-01-02", false))
  played = history_of(rows, "{priced_on},ACME,1\n2026-01-10,ACME,1", "2026-01-11", "2026-01-12")
  total = Report.of(played, :year).total
  expect total.portfolio.time_weighted is :known(_)
  expect (total.index.time_weighted is :withheld(_)) == is_withheld
}

const purchase = "2026-01-05,contribution,,,1000,\n2026-01-05,buy,ACME,10,1000,\n"

test "late income in an emptied account is measured against what was withdrawn" {
  (proceeds, late_row, factor) =
    each((1050, "dividend,ACME,,5,", "1.055"), (1100, "interest,,,0.02,", "1.10002"))
  sale = "2026-01-06,sell,ACME,10,{proceeds},\n2026-01-06,withdrawal,,,{proceeds},\n"
  quotes = "2026-01-05,ACME,100\n2026-01-06,ACME,110\n2026-01-08,ACME,99"
  days =
    history_of("{purchase}{sale}2026-01-08,{late_row}", quotes, "2026-01-01", "2026-01-09").days
  expect time_weighted.growth_over(days).factor.to_fixed(9).without_trailing_zeros() == factor
}

type Sum = Int where 0 <= it <= 20_000
type GainKind = dividend | interest | fee
type LateGains = List<(GainKind, Sum)> where it.size <= 6

// She sells out on the 6th, and a late row comes on each day from the 10th. The report starts
// before the sale, or on any of those days that has money in it.
test "whatever comes after an account is closed, the return is as if the money had stayed" (
  proceeds: Sum,
  kept: Sum,
  late: LateGains,
  skipped: u8?,
) {
  // This leaves less than 5% of what's withdrawn.
  var cash = kept % (proceeds / 21 + 1)
  withdrawn = proceeds + 1 - cash
  var rows = purchase + "2026-01-06,sell,ACME,10,{proceeds + 1},\n"
  rows.add("2026-01-06,withdrawal,,,{withdrawn},\n")
  var first = "2026-01-05", began_with = 1000
  for at, (kind, wanted) in late {
    day = "2026-01-1{at}"
    if skipped is some(count) and at == Int(count) % late.size and (cash > 0 or kind is not :fee) {
      (first, began_with) = (day, cash + withdrawn)
    }

    amount = if kind is :fee { min(wanted, cash) } else { wanted + 1 }
    rows.add("{day},{kind.name},{if kind is :dividend { "ACME" } else { "" }},,{amount},\n")
    cash += if kind is :fee { -amount } else { amount }
  }

  days = history_of(rows, "2026-01-05,ACME,100", first, "2026-01-20").days
  expect (time_weighted.growth_over(days).factor * F64(began_with) / F64(cash + withdrawn)).is_near(
    1.0,
    1e-12,
  )
}

// At these prices, the largest sliver is worth just under 10.00.
type Sliver = Int where 1 <= it <= 4_997_000
type Quoted = Int where 1 <= it <= 200
data Aftermath { price: Quoted?, dividend: u8, fee: u8, sold_at: Quoted? }
type Aftermaths = List<Aftermath> where it.size <= 4

// She sells all but a sliver, and withdraws what that fetched. She may sell the sliver later.
test "whatever a sliver goes on to gain or lose, the return is as if the money had stayed" (
  sliver: Sliver,
  sold_at: Quoted,
  close: Quoted,
  has_trade_prices: Bool,
  aftermaths: Aftermaths,
) {
  withdrawn = 1000 * sold_at
  var rows = """
    2026-01-05,contribution,,,100005,,
    2026-01-05,buy,ACME,1000.{sliver.zero_pad(8)},100005,,
    2026-01-06,sell,ACME,1000,{withdrawn},,{if has_trade_prices { "{sold_at}" } else { "" }}
    2026-01-06,withdrawal,,,{withdrawn},,

    """
  var prices = "2026-01-05,ACME,100\n2026-01-06,ACME,{close}\n", is_held = true
  for at, news in aftermaths {
    day = "2026-01-1{at}"
    if news.price is some(price) { prices.add("{day},ACME,{price}\n") }
    rows.add(
      "{day},dividend,ACME,,{news.dividend},,\n{day},fee,,,{min(news.fee, news.dividend)},,\n"
    )
    if is_held and news.sold_at is some(price) {
      rows.add("{day},sell,ACME,{sliver}e-8,{sliver * price / 1_000_000}e-2,,{price}\n")
      is_held = false
    }
  }

  days = history_of(rows, prices, "2026-01-05", "2026-01-20", header: priced_ledger_header).days
  ended_with = F64(days[days.size - 1].closing.value) / 100.0 + F64(withdrawn)
  expect (time_weighted.growth_over(days).factor * 100_005.0 / ended_with).is_near(1.0, 1e-12)
}

type Dollars = Int where 1 <= it <= 400
type Wait = Int where 0 <= it <= 400
type LateKind = dividend | interest | contribution | fee | withdrawal

// Something that comes after a wait. The index has new prices on every such day.
data Late { wait: Wait, kind: LateKind, amount: Dollars, index_prices: (Dollars, Dollars) }
type LateRows = List<Late> where it.size <= 5

// She invests 100,000, takes out 110,000, and leaves `kept` and perhaps a sliver of a share. After
// the late rows she may come back.
data Story {
  invested_for: Wait,
  kept: Dollars?,
  has_sliver: Bool,
  late: LateRows,
  last_wait: Wait,
  is_reopened: Bool,
  rebalance: Schedule,
}

fn Story.total(self, has_waits: Bool) -> Period {
  first = samples.date("2026-01-01")
  var date = later(first, @invested_for), cash = @kept else 0
  var rows = "{first},contribution,,,100000,\n{first},buy,ACME,1000,100000,\n"
  sold = if @has_sliver { "999.95" } else { "1000" }
  rows.add("{date},sell,ACME,{sold},{110_000 + cash},\n{date},withdrawal,,,110000,\n")
  var quotes = "{first},ACME,100\n{first},X,100\n{first},Y,100\n"
  for late in @late {
    date = later(date, if has_waits { late.wait + 1 } else { 1 })
    is_paid_out = late.kind is :fee | :withdrawal
    amount = if is_paid_out { min(late.amount, cash) } else { late.amount }
    cash += if is_paid_out { -amount } else { amount }
    rows.add(
      "{date},{late.kind.name},{if late.kind is :dividend { "ACME" } else { "" }},,{amount},\n"
    )
    quotes.add("{date},X,{late.index_prices.0}\n{date},Y,{late.index_prices.1}\n")
  }

  if has_waits { date = later(date, @last_wait) }
  if @is_reopened {
    date = later(date, 1)
    rows.add("{date},contribution,,,50000,\n{date},buy,ACME,500,50000,\n")
    date = later(date, 200)
    quotes.add("{date},ACME,120\n{date},X,130\n{date},Y,90\n")
  }

  played = history_of_files(
    ledger_header + rows,
    prices_header + quotes,
    first,
    last: date,
    max_age: 9999,
    index: mix_of("X=60,Y=40"),
    rebalance: @rebalance,
  )
  Report.of(played, :year).total
}

// A yearly rate comes from just a return's factor and its days.
test "once an account is winding up, quiet days change no total return or yearly rate" (
  story: Story,
) {
  hurried = all_returns(story.total(has_waits: false))
  for at, found in all_returns(story.total(has_waits: true)) {
    expect (found, hurried[at]) is (:known(slow), :known(fast))
      and slow.days == fast.days
      and (slow.factor / fast.factor).is_near(1.0, 1e-9)
  }
}
