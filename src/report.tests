// Compares the report with a plain model, which shares none of the program's code.
import ./mix { Mix, Schedule }
import ./ranking { HoldingReturn }
import ./render
import ./samples { dividends_header, history_of_files, later, mix_of, priced_ledger_header }

type Security = acme | bolt | index
type Few = Int where 1 <= it <= 3
type Sum = Int where 1 <= it <= 500
type Plans = List<Plan> where 1 <= it.size <= 12

// What happens on one day, and how long it's then quiet for. The model leaves out whatever couldn't
// be paid for or delivered.
data Plan {
  security: Security = :acme,
  split: (Few, Few)? = none,
  acme_price: Sum? = none,
  bolt_price: Sum? = none,
  index_price: Sum? = none,
  listed_dividends: [Sum?; 3] = [none, none, none],
  dividend: Sum? = none,
  interest: Sum? = none,
  contribution: Sum? = none,
  buy: Order? = none,
  sell: Order? = none,
  fee: Sum? = none,
  withdrawal: Sum? = none,
  pause: Pause? = none,
}

data Order { shares: Few, amount: Sum, price: Sum? }

table Pause | days: Size {
  day       | 1
  weekend   | 2
  week      | 7
  month     | 26
  quarter   | 87
  year      | 362
}

fn Security.symbol(self) -> Text { @name.upper_ascii() }

// Shares and prices are fractions, and money is in cents.
data Stock {
  shares: (Int, Int) = (0, 1),
  price: (Int, Int) = (100, 1),
  age: Int = 0,
  cash_earned: Int = 0,
  spent: Int = 0,
  was_bought: Bool = false,
}

fn Stock.value(self) -> Int {
  (@shares.0 * @price.0).mul_div(1, @shares.1 * @price.1, :half_up) else panic("it's small")
}

fn Stock.is_stale(self, max_age: Int) -> Bool { @shares.0 > 0 and @age > max_age }
fn Stock.float_price(self) -> F64 { F64(@price.0) / F64(@price.1) }

// What someone who follows the index has in one security.
data Stake { shares: F64 = 1.0, cash: F64 = 0.0 }

table Limit | days: Size {
  same_day  | 0
  two_days  | 2
  week      | 7
  ten_years | 3653
}

// What the portfolio is compared with, and the percentage of each security in it.
table Blend | option: Str                       | percentages: [F64; 3] {
  one       | "INDEX=100"                       | [0.0, 0.0, 100.0]
  two       | "INDEX=60,BOLT=40"                | [0.0, 40.0, 60.0]
  three     | "BOLT=0.01,INDEX=87.49,ACME=12.5" | [12.5, 0.01, 87.49]
}

data Model {
  max_age: Int,
  blend: Blend,
  schedule: Schedule,
  is_due: Bool = false,
  today: Date,
  stocks: [Stock; 3] = [Stock {}, Stock {}, Stock {}],
  stakes: [Stake; 3] = [Stake {}, Stake {}, Stake {}],
  cash: Int = 0,
  interest_less_fees: Int = 0,
  wound_up_with: Int? = none,
  ledger_rows: Text,
  price_rows: Text,
}

// The first plans may fall on both sides of the end of a quarter, a year or a leap February.
table Start | eve: Str {
  new_year  | "2025-12-31"
  march     | "2026-03-28"
  december  | "2026-12-27"
  leap      | "2028-02-25"
}

fn Model.new(start: Start, max_age: Int, blend: Blend, schedule: Schedule) -> Model {
  Model {
    max_age,
    blend,
    schedule,
    today: later(samples.date(start.eve), 1),
    ledger_rows: "{start.eve},contribution,,,0,,\n",
    price_rows: Security.all.map(security => "{start.eve},{security.symbol()},1,\n").join(""),
  }
}

fn Model.value(self) -> Int { @cash + @stocks.sum(stock => stock.value()) }

fn Model.is_stale(self) -> Bool { @stocks.any(stock => stock.is_stale(@max_age)) }

fn Model.is_index_stale(self) -> Bool {
  any which in 0..3 {
    @blend.percentages[which] > 0.0 and @stocks[which].age > @max_age
  }
}

fn Model.stake_value(self, which: Int) -> F64 {
  @stakes[which].shares * @stocks[which].float_price() + @stakes[which].cash
}

fn Model.index_value(self) -> F64 { @stake_value(0) + @stake_value(1) + @stake_value(2) }

// Each stake grows or shrinks as a whole, with any cash that it has.
fn Model.rebalance(edit self) {
  total = @index_value()
  for which, percentage in @blend.percentages {
    if percentage == 0.0 {
      @stakes[which] = Stake { shares: 0.0 }
      continue
    }

    scale = total * percentage / 100.0 / @stake_value(which)
    @stakes[which] = Stake {
      shares: @stakes[which].shares * scale,
      cash: @stakes[which].cash * scale,
    }
  }

  @is_due = false
}

// Rows are written latest first, so that the program has to put them in order.
fn Model.record(edit self, row: Str, cash_change: Int, trade_price: Str = "") {
  @ledger_rows = "{row},{trade_price}\n{@ledger_rows}"
  @cash += cash_change
}

// Returns what the day's prices and dividends made of 1 that was held in the index.
fn Model.overnight(edit self, date: Str, plan: Plan) -> F64 {
  index_before = @index_value()
  at = Int(plan.security)
  if plan.split is some((new, was)) {
    @record("{date},split,{plan.security.symbol()},,,{new}:{was}", 0)
    @stocks[at].shares = (@stocks[at].shares.0 * new, @stocks[at].shares.1 * was)
    @stocks[at].price = (@stocks[at].price.0 * was, @stocks[at].price.1 * new)
    @stakes[at].shares *= F64(new) / F64(was)
  }

  for which, quoted in [plan.acme_price, plan.bolt_price, plan.index_price] {
    @stocks[which].age += 1
    listed = plan.listed_dividends[which]
    if quoted is none and listed is none { continue }
    cells = [quoted, listed].map(cell => cell.map(cents => "{cents}e-2") else "").join(",")
    @price_rows = "{date},{Security.all[which].symbol()},{cells}\n{@price_rows}"
    edit stake = @stakes[which]
    stake.cash += stake.shares * F64(listed else 0)
    price = quoted else continue
    stake = Stake { shares: stake.shares + stake.cash / F64(price) }
    (@stocks[which].price, @stocks[which].age) = ((price, 1), 0)
  }

  if plan.dividend is some(amount) and @stocks[at].was_bought {
    @record("{date},dividend,{plan.security.symbol()},,{amount}e-2,", amount)
    @stocks[at].cash_earned += amount
  }

  if plan.interest is some(amount) {
    @record("{date},interest,,,{amount}e-2,", amount)
    @interest_less_fees += amount
  }

  @index_value() / index_before
}

// Returns whether the trade could be made.
fn Model.trade(edit self, date: Str, kind: Str, security: Security, order: Order) -> Bool {
  sign = if kind == "buy" { 1 } else { -1 }
  (shares, cost) = (sign * order.shares, sign * order.amount)
  (top, bottom) = @stocks[Int(security)].shares
  if cost > @cash or top + shares * bottom < 0 { return false }
  price = order.price.map(cents => "{cents}e-2") else ""
  @record("{date},{kind},{security.symbol()},{order.shares},{order.amount}e-2,", -cost, price)
  @stocks[Int(security)].shares = (top + shares * bottom, bottom)
  @stocks[Int(security)].cash_earned -= cost
  if kind == "buy" { @stocks[Int(security)].spent += order.amount }
  @stocks[Int(security)].was_bought = true
  true
}

// The value with one security at the average price of these orders, which all have one.
fn Model.value_at(self, security: Security, orders: [Order]) -> Int {
  paid = orders.sum(order => order.shares * (order.price else panic("it has a price")))
  var repriced = @stocks
  if orders.size > 0 {
    repriced[Int(security)].price = (paid, orders.sum(order => order.shares))
  }

  @cash + repriced.sum(stock => stock.value())
}

// What these shares come to, if they're the first to go in a sale.
fn Stock.value_with_sale(self, sold: Int, proceeds: Int) -> Int {
  (top, bottom) = @shares
  if top >= sold * bottom {
    return proceeds + Stock { ..self, shares: (top - sold * bottom, bottom) }.value()
  }

  steps = top.mul_div(100_000_000, bottom, :half_up) else panic("it's small")
  proceeds.mul_div(steps, sold * 100_000_000, :half_up) else panic("it's small")
}

data Expected {
  date: Date,
  is_counted: Bool,
  opening: Int,
  added: Int,
  removed: Int,
  closing: Int,
  is_stale: Bool,
  factor: F64,
  is_index_stale: Bool,
  index_factor: F64,
}

fn ratio(after: Int, before: Int) -> F64 {
  if after == before { 1.0 } else { F64(after) / F64(before) }
}

fn Model.play(edit self, plan: Plan) -> Expected {
  today = @today
  date = "{today}"
  @today = later(today, 1)
  (opening, was_stale) = (@value(), @is_stale())
  was_index_stale = @is_index_stale()
  if Interval.from_name(@schedule.name) is some(interval) {
    yesterday = later(today, -1)
    if name_of_period(today, interval) != name_of_period(yesterday, interval) { @is_due = true }
  }

  if @is_due and not was_index_stale { @rebalance() }
  is_counted = opening > 0 and @wound_up_with is none
  if @wound_up_with is not none or (opening == 0 and not was_stale) { @is_due = true }
  index_factor = @overnight(date, plan)
  (marked, is_marked_stale) = (@value(), @is_stale())

  before_contribution = Model { ..self, ledger_rows: "", price_rows: "" }
  added = plan.contribution else 0
  if plan.contribution is not none { @record("{date},contribution,,,{added}e-2,", added) }
  for_income = @wound_up_with else 0
  if added > 0 and @cash * 100 >= for_income * 5 { @wound_up_with = none }
  held = @stocks[Int(plan.security)]
  var with_sale = marked, made = List<Order>()
  if plan.buy is some(order) and @trade(date, "buy", plan.security, order) {
    made.push(order)
    @wound_up_with = none
  }

  if plan.sell is some(order) and @trade(date, "sell", plan.security, order) {
    made.push(order)
    with_sale += held.value_with_sale(order.shares, order.amount) - held.value()
  }

  fee = min(plan.fee else 0, @cash)
  if plan.fee is not none { @record("{date},fee,,,{fee}e-2,", -fee) }
  @interest_less_fees -= fee
  removed = min(plan.withdrawal else 0, @cash)
  if plan.withdrawal is not none { @record("{date},withdrawal,,,{removed}e-2,", -removed) }
  for_fees = @wound_up_with else 0
  is_emptied = @value() * 100 < removed * 5 and @stocks.sum(stock => stock.value()) < 1000
  if is_emptied and not @is_stale() and @wound_up_with is none { @wound_up_with = removed }
  for_close = @wound_up_with else 0

  (first, second) = if added + removed > 0 and made.all(order => order.price is not none) {
    (before_contribution.value_at(plan.security, made), @value_at(plan.security, made) + removed)
  } else {
    // The old money has its sale's gain or loss, as far as the whole day's trading does.
    ([marked, with_sale, @value() + removed - added].sorted()[1], @value() + removed)
  }

  Expected {
    date: today,
    is_counted,
    opening,
    added,
    removed,
    closing: @value(),
    is_stale: was_stale or is_marked_stale or @is_stale(),
    factor: ratio(first + for_income, opening + for_income)
      * ratio(second + for_fees, first + added + for_fees)
      * ratio(@value() + for_close, second - removed + for_close),
    is_index_stale: is_counted and (was_index_stale or @is_index_stale()),
    index_factor: if is_counted { index_factor } else { 1.0 },
  }
}

fn check_period(found: Period, days: [Expected]) {
  (opening, closing) = (days[0].opening, days[days.size - 1].closing)
  added = days.sum(day => day.added - day.removed)
  gains = closing - opening - added
  expect (found.statement.opening, found.statement.closing) == (i128(opening), i128(closing))
  expect (found.statement.net_contributions, found.statement.gains) == (i128(added), i128(gains))

  is_stale = days.any(day => day.is_stale)
  check_returns(found.portfolio, days, is_stale, days.map(day => day.factor), own_account(days))
  if found.portfolio.money_weighted is :known(earned) {
    expect (earned.factor > 1.0, earned.factor < 1.0) == (gains > 0, gains < 0)
  }

  is_index_stale = is_stale or days.any(day => day.is_index_stale)
  check_returns(
    found.index,
    days,
    is_index_stale,
    days.map(day => day.index_factor),
    index_account(days),
  )
}

// The money that went into an investment, less what came out, on each day. A day only earns a
// return if it starts with money invested, and isn't winding up.
data Account { opening: F64, days: List<(Bool, F64)>, closing: F64 }

fn own_account(days: [Expected]) -> Account {
  Account {
    opening: F64(days[0].opening),
    days: days.map(day => (day.is_counted, F64(day.added - day.removed))),
    closing: F64(days[days.size - 1].closing),
  }
}

// The owner buys units of an index fund, and sells the share of them that she did of her portfolio.
fn index_account(days: [Expected]) -> Account {
  var units = F64(days[0].opening), price = 1.0, moves = List<(Bool, F64)>()
  for day in days {
    price *= day.index_factor
    units += F64(day.added) / price
    kept = units * ratio(day.closing, day.closing + day.removed)
    moves.push((day.is_counted, F64(day.added) - (units - kept) * price))
    units = kept
  }

  Account { opening: F64(days[0].opening), days: moves, closing: units * price }
}

// What a savings account that grew steadily by `factor` would have beyond the closing balance, and
// the most that it would ever hold or owe.
fn Account.excess_at(self, factor: F64) -> (F64, F64) {
  nights = @days.count(day => day.0)
  var balance = @opening, largest = 1.0
  for (earns, added) in @days {
    if earns { balance *= factor.pow(1.0 / F64(nights)) }
    balance += added
    largest = max(largest, balance.abs())
  }

  (balance - @closing, largest)
}

fn check_returns(
  found: Returns,
  days: [Expected],
  is_stale: Bool,
  factors: [F64],
  account: Account,
) {
  expect (found.time_weighted is :withheld(_)) == is_stale
  expect (found.money_weighted is :withheld(_)) == is_stale
  if is_stale { return }

  is_empty = days.all(day => day.opening + day.added + day.removed + day.closing == 0)
  expect (found.time_weighted is :undefined(:nothing_invested)) == is_empty
  expect (found.money_weighted is :undefined(:nothing_invested)) == is_empty
  if is_empty { return }

  nights = days.count(day => day.is_counted)
  var factor = 1.0
  for each_factor in factors { factor *= each_factor }
  if found.time_weighted is :known(earned) {
    expect factor.is_finite() and (earned.factor - factor).abs() <= 1e-9 * factor
    expect earned.days == nights
  } else {
    expect not factor.is_finite()
  }

  if found.money_weighted is :known(earned) {
    // A savings account that paid the money-weighted rate would end with the same balance.
    (excess, largest) = account.excess_at(earned.factor)
    tolerance = 1e-9 * largest * max(earned.factor, 1.0)
    expect earned.days == nights
    if nights == 0 { return }

    // A factor that's too small to search for is given as 0, and the true one lies between.
    reach = if earned.factor == 0.0 { account.excess_at(1e-260).0 } else { excess }
    expect excess <= tolerance and reach >= -tolerance
  } else {
    // There's no rate only if a gain is beyond any rate, or a loss is beyond -100%.
    (excess, largest) = account.excess_at(1.0)
    expect excess.abs() > 1e-9 * largest
    expect if excess < 0.0 {
      account.excess_at(1e260).0 < 0.0
    } else {
      account.excess_at(0.0).0 > 0.0
    }
  }
}

fn name_of_period(date: Date, interval: Interval) -> Text {
  text = "{date}"
  match interval {
    :year => text[..4]
    :quarter => "{text[..4]}-Q{[1, 1, 1, 2, 2, 2, 3, 3, 3, 4, 4, 4][date.month - 1]}"
    :month => text[..7]
    :day => text
  }
}

fn check_periods(figures: Report, days: [Expected], interval: Interval) {
  groups = days.group_by(day => name_of_period(day.date, interval))
  expect figures.periods.map(found => found.label) == groups.keys()
  for at, group in groups.values() { check_period(figures.periods[at], group) }
  check_period(figures.total, days)
}

fn check_holding_return(found: HoldingReturn, gain: Int, invested: Int, is_stale: Bool) {
  expect (found is :nothing_invested) == (invested == 0)
  expect (found is :known(_)) == (invested > 0 and not is_stale)
  :known(points) = found else return

  (whole, left) = (gain.abs() * 10_000 / invested, gain.abs() * 10_000 % invested)
  expect points == gain.sign() * if left * 2 >= invested { whole + 1 } else { whole }
  expect points >= -10_000
}

fn check_ranking(found: Ranking, opening: Model, closing: Model) {
  expect found.interest_less_fees == closing.interest_less_fees - opening.interest_less_fees
  for at, after in closing.stocks {
    before = opening.stocks[at]
    gain = after.value() + after.cash_earned - before.value() - before.cash_earned
    rows = found.standings.filter(standing => standing.symbol == Security.all[at].symbol())
    expect rows.sum(standing => standing.gain) == gain
    expect rows.sum(row => row.closing + row.dividends - row.opening - row.net_purchases) == gain
    expect rows.sum(row => row.opening) == before.value()
    expect rows.sum(row => row.closing) == after.value()
    expect rows.all(row => row.purchases == after.spent - before.spent)
    expect rows.any(row => row.is_opening_stale) == before.is_stale(opening.max_age)
    expect rows.any(row => row.is_closing_stale) == after.is_stale(closing.max_age)
    for row in rows {
      invested = before.value() + after.spent - before.spent
      is_stale = before.is_stale(opening.max_age) or after.is_stale(closing.max_age)
      check_holding_return(row.holding_return(), gain, invested, is_stale)
    }

    if before.shares.0 > 0 or after.shares.0 > 0 {
      steps = after.shares.0.mul_div(100_000_000, after.shares.1, :half_up) else panic("it's small")
      expect rows.map(row => row.shares.decimal()) == ["{steps}"]
    }
  }
}

// The report leaves out `skipped` plans at the start, and may leave out `cut` days at the end.
test "every figure agrees with the model's" (
  plans: Plans,
  skipped: u8,
  cut: u8?,
  start: Start,
  limit: Limit,
  blend: Blend,
  schedule: Schedule,
) {
  var days = List<Plan>(), first = 0
  for at, plan in plans {
    if at == Int(skipped) % plans.size { first = days.size }
    days.push(plan)
    days.grow_by(plan.pause?.days else 0, Plan {})
  }

  last = days.size - 1 - Int(cut else 0) % (days.size - first)
  var model = Model(start, limit.days, blend, schedule)
  var expected = List<Expected>()
  var opening = model
  var closing = model
  for at, plan in days {
    if at == first { (opening, model.is_due) = (model, true) }
    expected.push(model.play(plan))
    if at == last { closing = model }
  }

  played = history_of_files(
    priced_ledger_header + model.ledger_rows,
    dividends_header + model.price_rows,
    first: expected[first].date,
    last: expected[last].date,
    max_age: limit.days,
    index: mix_of(blend.option),
    rebalance: schedule,
  )
  for interval in Interval.all {
    figures = Report.of(played, interval)
    check_periods(figures, expected[first..last + 1], interval)
    check_ranking(figures.ranking, opening, closing)
  }
}

// The report on all of these plans, with no pauses. The fifth day begins a year.
fn report_on(plans: [Plan], index: Mix, rebalance: Schedule, interval: Interval) -> Report {
  var model = Model(:december, 2, :one, rebalance)
  days = plans.map(plan => model.play(plan))
  played = history_of_files(
    priced_ledger_header + model.ledger_rows,
    dividends_header + model.price_rows,
    first: days[0].date,
    last: days[days.size - 1].date,
    max_age: 2,
    index: index,
    rebalance: rebalance,
  )
  Report.of(played, interval)
}

test "neither the index nor the listed dividends change the owner's own figures" (
  plans: Plans,
  blend: Blend,
  schedule: Schedule,
) {
  unlisted = plans.map(plan => Plan { ..plan, listed_dividends: [none, none, none] })
  plain = report_on(unlisted, Mix.of_one("ACME"), :never, :day)
  other = report_on(plans, mix_of(blend.option), schedule, :day)
  expect plain.ranking == other.ranking
  expect (plain.periods + [plain.total]).map(found => (found.statement, found.portfolio))
    == (other.periods + [other.total]).map(found => (found.statement, found.portfolio))
}

test "a mix of one symbol has exactly that symbol's figures, however it's rebalanced" (
  plans: Plans,
  schedule: Schedule,
) {
  plain = report_on(plans, Mix.of_one("INDEX"), :never, :day)
  other = report_on(plans, mix_of(Blend.one.option), schedule, :day)
  expect (plain.periods, plain.total) == (other.periods, other.total)
}

test "the length of the periods doesn't change the total" (
  plans: Plans,
  blend: Blend,
  schedule: Schedule,
  interval: Interval,
) {
  expect report_on(plans, mix_of(blend.option), schedule, interval).total
    == report_on(plans, mix_of(blend.option), schedule, :year).total
}

test "the holdings' returns add one column and one line, and change nothing else" (plans: Plans) {
  figures = report_on(plans, Mix.of_one("INDEX"), :never, :year)
  plain = render.text(figures).lines()
  var other = render.text(figures, has_holding_returns: true).lines()

  total = other.find_last_where(line => line.starts_with("Total")) else panic("there's a total")
  expect other.remove(total + 1).starts_with("Return is the gain")
  expect other.size == plain.size

  heading = plain.find_where(line => line.starts_with("Holding")) else panic("there's a ranking")
  for at, line in plain {
    if heading <= at <= heading + figures.ranking.standings.size {
      expect other[at].starts_with("{line}  ") and other[at].size == other[heading].size
      expect other[at][line.size..].words().count() == 1
      expect not (line.contains("~") and other[at].ends_with("%"))
    } else {
      expect other[at] == line
    }
  }
}
