// An owner copies the index with real trades, so the program values the same thing in two ways.
import ./mix { Schedule }
import ./report { Report }
import ./samples { dividends_header, history_of_files, later, ledger_header, mix_of }

type Few = Int where 1 <= it <= 3
type Price = Int where 20 <= it <= 200
type Percent = Int where 1 <= it <= 99

// What happens to one fund on one day, in whole units of money.
data News { split: (Few, Few)?, dividend: Few?, price: Price? }
type Move = add(millions: Few) | take_half | take_all
data Plan { news: [News; 2], move: Move? }
type Plans = List<Plan> where it.size <= 10

// What she means to hold is `shares`, and `waiting` in cash for each. The ledger has `steps`.
data Fund {
  symbol: Text,
  weight: F64,
  price: F64 = 100.0,
  waiting: F64 = 0.0,
  shares: F64 = 0.0,
  steps: Int = 0,
}

fn Fund.value(self) -> F64 { @shares * (@price + @waiting) }

data Owner { funds: List<Fund>, cents: Int = 0, ledger_rows: Text = "", price_rows: Text = "" }

fn rounded(number: F64) -> Int { number.round().to_int() else panic("it's small") }

fn Owner.value(self) -> F64 { @funds.sum(fund => fund.value()) }

fn Owner.hear(edit self, date: Date, which: Int, news: News) {
  edit fund = @funds[which]
  if news.split is some((new, was)) {
    @ledger_rows.add("{date},split,{fund.symbol},,,{new}:{was}\n")
    ratio = F64(new) / F64(was)
    (fund.shares, fund.steps) = (fund.shares * ratio, fund.steps * new / was)
    (fund.price, fund.waiting) = (fund.price / ratio, fund.waiting / ratio)
  }

  if news.dividend is some(per_share) {
    @price_rows.add("{date},{fund.symbol},,{per_share}\n")
    fund.waiting += F64(per_share)
    paid = rounded(fund.shares * F64(per_share) * 100.0)
    if paid > 0 {
      @ledger_rows.add("{date},dividend,{fund.symbol},,{paid}e-2,\n")
    }

    @cents += paid
  }

  if news.price is some(price) {
    @price_rows.add("{date},{fund.symbol},{price},\n")
    fund.shares += fund.shares * fund.waiting / F64(price)
    (fund.price, fund.waiting) = (F64(price), 0.0)
  }
}

fn Owner.set_weights(edit self, value: F64) {
  for edit fund in @funds {
    fund.shares = value * fund.weight / (fund.price + fund.waiting)
  }
}

fn Owner.make(edit self, move: Move) {
  value = @value()
  wanted = match move {
    :add(millions) => value + F64(millions) * 1e6
    :take_half => value / 2.0
    :take_all => 0.0
  }

  if value == 0.0 { return @set_weights(wanted) }
  for edit fund in @funds { fund.shares *= wanted / value }
}

// She trades at the close, and then adds or withdraws whatever leaves just the waiting cash. Her
// steps are a multiple of 6, so that no split leaves a fraction of one.
fn Owner.trade(edit self, date: Date) {
  for edit fund in @funds {
    bought = rounded(fund.shares * 1e8 / 6.0) * 6 - fund.steps
    if bought == 0 { continue }
    cost = rounded(F64(bought) * fund.price / 1e6)
    kind = if bought > 0 { "buy" } else { "sell" }
    @ledger_rows.add("{date},{kind},{fund.symbol},{bought.abs()}e-8,{cost.abs()}e-2,\n")
    fund.steps += bought
    @cents -= cost
  }

  added = rounded(@funds.sum(fund => fund.shares * fund.waiting * 100.0)) - @cents
  kind = if added >= 0 { "contribution" } else { "withdrawal" }
  @ledger_rows.add("{date},{kind},,,{added.abs()}e-2,\n")
  @cents += added
}

// The fifth day after each start begins a new month, and rebalances on these schedules.
table Start | date: Str    | due_for: Str {
  february  | "2026-01-27" | "month"
  april     | "2026-03-27" | "month quarter"
  january   | "2026-12-27" | "month quarter year"
}

test "an owner who holds exactly the mix has no lead, in any period" (
  plans: Plans,
  percent: Percent,
  start: Start,
  schedule: Schedule,
) {
  first = samples.date(start.date)
  var owner = Owner {
    funds: [
      Fund { symbol: "A", weight: F64(percent) / 100.0 },
      Fund { symbol: "B", weight: F64(100 - percent) / 100.0 },
    ],
    price_rows: "{first},A,100,\n{first},B,100,\n",
  }

  owner.make(:add(1))
  owner.trade(first)

  var date = first
  for at, plan in plans {
    date = later(date, 1)
    for which, news in plan.news { owner.hear(date, which, news) }
    if plan.move is some(move) { owner.make(move) }
    if at == 3 and start.due_for.contains(schedule.name) { owner.set_weights(owner.value()) }
    owner.trade(date)
  }

  played = history_of_files(
    ledger_header + owner.ledger_rows,
    dividends_header + owner.price_rows,
    first,
    last: date,
    max_age: 10,
    index: mix_of("A={percent},B={100 - percent}"),
    rebalance: schedule,
  )

  // Each day rounds two holdings, two trades, two dividends and her cash, each by half a cent.
  values = played.days.flat_map(day => [day.marked.value, day.closing.value])
  least = values.filter(value => value > 0).min() else panic("she starts with a million")
  rounding = 3.5 * F64(played.days.size) / F64(least)

  figures = Report.of(played, each(:day, :month))
  for period in figures.periods + [figures.total] {
    for pair in [
      (period.portfolio.time_weighted, period.index.time_weighted),
      (period.portfolio.money_weighted, period.index.money_weighted),
    ] {
      if pair is (:known(own), :known(copied)) {
        expect (own.factor - copied.factor).abs() <= rounding * own.factor
      } else {
        expect pair is (:undefined(:nothing_invested), :undefined(:nothing_invested))
      }
    }
  }
}
