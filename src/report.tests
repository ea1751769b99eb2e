// Compares the report with a plain model, which shares none of the program's code.
import ./samples { history_of }

type Security = acme | bolt
type Few = Int where 1 <= it <= 3
type Sum = Int where 1 <= it <= 500
type Plans = List<Plan> where 1 <= it.size <= 12

// What happens on one day. The model leaves out whatever couldn't be paid for or delivered.
data Plan {
  security: Security,
  split: (Few, Few)?,
  acme_price: Sum?,
  bolt_price: Sum?,
  dividend: Sum?,
  contribution: Sum?,
  buy: (Few, Sum)?,
  sell: (Few, Sum)?,
  withdrawal: Sum?,
}

// Shares and prices are fractions, and money is in cents.
data Stock {
  shares: (Int, Int) = (0, 1),
  price: (Int, Int) = (100, 1),
  age: Int = 0,
  cash_earned: Int = 0,
}

fn Stock.value(self) -> Int {
  (@shares.0 * @price.0).mul_div(1, @shares.1 * @price.1, :half_up) else panic("it's small")
}

const max_age = 2

data Model {
  stocks: [Stock; 2] = [Stock {}, Stock {}],
  cash: Int = 0,
  ledger_rows: Text = "2025-12-31,contribution,,,0,\n",
  price_rows: Text = "2025-12-31,acme,1\n2025-12-31,bolt,1\n",
}

fn Model.value(self) -> Int { @cash + @stocks.sum(stock => stock.value()) }

fn Model.is_stale(self) -> Bool {
  @stocks.any(stock => stock.shares.0 > 0 and stock.age > max_age)
}

// Rows are written latest first, so that the program has to put them in order.
fn Model.record(edit self, row: Str, cash_change: Int) {
  @ledger_rows = "{row}\n{@ledger_rows}"
  @cash += cash_change
}

fn Model.overnight(edit self, date: Str, plan: Plan) {
  at = Int(plan.security)
  if plan.split is some((new, was)) {
    @record("{date},split,{plan.security.name},,,{new}:{was}", 0)
    @stocks[at].shares = (@stocks[at].shares.0 * new, @stocks[at].shares.1 * was)
    @stocks[at].price = (@stocks[at].price.0 * was, @stocks[at].price.1 * new)
  }

  for which, quoted in [plan.acme_price, plan.bolt_price] {
    @stocks[which].age += 1
    price = quoted else continue
    @price_rows = "{date},{Security.all[which].name},{price}e-2\n{@price_rows}"
    (@stocks[which].price, @stocks[which].age) = ((price, 1), 0)
  }

  if plan.dividend is some(amount) and @value() > 0 {
    @record("{date},dividend,{plan.security.name},,{amount}e-2,", amount)
    @stocks[at].cash_earned += amount
  }
}

fn Model.trade(edit self, date: Str, kind: Str, security: Security, shares: Int, cost: Int) {
  (top, bottom) = @stocks[Int(security)].shares
  if cost > @cash or top + shares * bottom < 0 { return }
  @record("{date},{kind},{security.name},{shares.abs()},{cost.abs()}e-2,", -cost)
  @stocks[Int(security)].shares = (top + shares * bottom, bottom)
  @stocks[Int(security)].cash_earned -= cost
}

data Expected { opening: Int, added: Int, closing: Int, is_stale: Bool, factor: F64 }

fn ratio(after: Int, before: Int) -> F64 {
  if after == before { 1.0 } else { F64(after) / F64(before) }
}

fn Model.play(edit self, date: Str, plan: Plan) -> Expected {
  (opening, was_stale) = (@value(), @is_stale())
  @overnight(date, plan)
  (marked, is_marked_stale) = (@value(), @is_stale())

  added = plan.contribution else 0
  @record("{date},contribution,,,{added}e-2,", added)
  if plan.buy is some((shares, cost)) { @trade(date, "buy", plan.security, shares, cost) }
  if plan.sell is some((shares, cost)) { @trade(date, "sell", plan.security, -shares, -cost) }
  removed = min(plan.withdrawal else 0, @cash)
  @record("{date},withdrawal,,,{removed}e-2,", -removed)
  Expected {
    opening,
    added: added - removed,
    closing: @value(),
    is_stale: was_stale or is_marked_stale or @is_stale(),
    factor: ratio(marked, opening) * ratio(@value() + removed, marked + added),
  }
}

fn check_period(found: Period, days: [Expected]) {
  (opening, closing) = (days[0].opening, days[days.size - 1].closing)
  added = days.sum(day => day.added)
  gains = closing - opening - added
  expect (found.statement.opening, found.statement.closing) == (i128(opening), i128(closing))
  expect (found.statement.net_contributions, found.statement.gains) == (i128(added), i128(gains))

  is_stale = days.any(day => day.is_stale)
  expect (found.portfolio.time_weighted is :withheld(_)) == is_stale
  expect (found.portfolio.money_weighted is :withheld(_)) == is_stale
  if is_stale { return }

  var factor = 1.0
  for day in days { factor *= day.factor }
  match found.portfolio.time_weighted {
    :known(earned) => expect (earned.factor - factor).abs() <= 1e-9 * factor
    :undefined(:nothing_invested) => expect opening == 0 and closing == 0 and added == 0
    else => expect not factor.is_finite()
  }

  if found.portfolio.money_weighted is :known(earned) {
    expect (earned.factor > 1.0, earned.factor < 1.0) == (gains > 0, gains < 0)
    check_savings_account(earned.factor, days)
  }
}

// A savings account that paid the money-weighted rate would end with the same balance.
fn check_savings_account(factor: F64, days: [Expected]) {
  nights = days.count(day => day.opening > 0)
  if nights == 0 { return }
  var balance = F64(days[0].opening), largest = 1.0
  for day in days {
    if day.opening > 0 { balance *= factor.pow(1.0 / F64(nights)) }
    balance += F64(day.added)
    largest = max(largest, balance.abs())
  }

  error = (balance - F64(days[days.size - 1].closing)).abs()
  expect error <= 1e-9 * largest * max(factor, 1.0)
}

test "every figure agrees with the model's" (plans: Plans, skipped: u8) {
  first = Int(skipped) % plans.size
  var model = Model {}, expected = List<Expected>(), opening = model.stocks
  for at, plan in plans {
    if at == first { opening = model.stocks }
    expected.push(model.play(day_text(at), plan))
  }

  last = day_text(plans.size - 1)
  figures =
    Report.of(history_of(model.ledger_rows, model.price_rows, day_text(first), last, max_age), :day)
  expect figures.periods.size == plans.size - first
  for at, found in figures.periods { check_period(found, expected[first + at..first + at + 1]) }
  check_period(figures.total, expected[first..])

  for at, stock in model.stocks {
    gain = stock.value() + stock.cash_earned - opening[at].value() - opening[at].cash_earned
    found = figures.ranking.standings.filter(standing => standing.symbol == Security.all[at].name)
    expect found.sum(standing => standing.gain) == gain
    expect found.sum(row => row.closing + row.dividends - row.opening - row.net_purchases) == gain
  }
}

fn day_text(at: Int) -> Text { "2026-01-{(at + 1).zero_pad(2)}" }
