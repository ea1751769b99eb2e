// Tells one story twice, with different figures for the prices that are too old to rely on.
import time { Date }
import ./growth { Growth }
import ./history { Scope }
import ./mix { Mix, Schedule }
import ./report { Interval, Report }
import ./samples { history_of_files, ledger_header, prices_header }

type Dollars = Int where 1 <= it <= 400
type Limit = Int where 0 <= it <= 3

// These are on each side of nothing, and of the 10.00 that's no longer a sliver.
table Price | text: Str {
  nothing   | "0"
  cent      | "0.01"
  sliver    | "9.99"
  ten       | "10"
  large     | "500"
}

type Move =
  | withdraw_all
  | contribute(Dollars)
  | withdraw(Dollars)
  | interest(Dollars)
  | fee(Dollars)

type Moves = List<Move> where it.size <= 3

// What she does on one day, and that day's prices. The other half of the index stays at 100.
data Plan { moves: Moves, price: Price, index_price: Dollars }
type Plans = List<Plan> where 1 <= it.size <= 3

// She gets a share of ACME just as its last price becomes too old. It has no new price on the
// `unpriced` days, and one on each of the `priced` days. Then she sells it.
data Spell { old_price: Price, cash: Dollars?, unpriced: Plans, priced: Plans }
type Spells = List<Spell> where 1 <= it.size <= 3

// The report leaves out `skipped` days at the start.
data Story { spells: Spells, limit: Limit, rebalance: Schedule, skipped: u8? }

data Files { today: Date, cash: Int = 0, ledger_rows: Text = "", price_rows: Text = "" }

fn later(date: Date, days: Int) -> Date { date.plus_days(days) else panic("it's long before 9999") }

fn Files.make(edit self, move: Move) {
  (kind, change) = match move {
    :contribute(amount) => ("contribution", amount)
    :interest(amount) => ("interest", amount)
    :fee(amount) => ("fee", -min(amount, @cash))
    :withdraw(amount) => ("withdrawal", -min(amount, @cash))
    :withdraw_all => ("withdrawal", -@cash)
  }

  @ledger_rows.add("{@today},{kind},,,{change.abs()},\n")
  @cash += change
}

fn Files.quote(edit self, price: Price) { @price_rows.add("{@today},ACME,{price.text}\n") }

fn Files.end_day(edit self, index_price: Dollars = 100) {
  @price_rows.add("{@today},X,{index_price}\n{@today},Y,100\n")
  @today = later(@today, 1)
}

fn Files.play(edit self, spell: Spell, old_price: Price, limit: Limit) {
  @quote(old_price)
  for _ in 0..=limit { @end_day() }

  if spell.cash is some(amount) { @make(:contribute(amount)) }
  @ledger_rows.add("{@today},buy,ACME,1,0,\n")
  for at, plan in spell.unpriced + spell.priced {
    if at >= spell.unpriced.size { @quote(plan.price) }
    for move in plan.moves { @make(move) }
    @end_day(plan.index_price)
  }

  @ledger_rows.add("{@today},sell,ACME,1,0,\n")
  @end_day()
}

// With `instead`, every price that's too old is that one.
fn Story.report(self, interval: Interval, instead: Price? = none) -> Report {
  start = samples.date("2026-01-25")
  var files = Files { today: start }
  for spell in @spells { files.play(spell, instead else spell.old_price, @limit) }

  days = time.days_between(start, files.today)
  scope = Scope {
    first: later(start, Int(@skipped else 0) % days),
    last: later(start, days - 1),
    max_age: @limit,
    index: Mix.parse("X=50,Y=50") else panic("it's a valid mix"),
    rebalance: @rebalance,
  }

  (ledger_text, prices_text) = (ledger_header + files.ledger_rows, prices_header + files.price_rows)
  Report.of(history_of_files(ledger_text, prices_text, scope), interval)
}

// Each period's four returns, with none where there's no figure.
fn shown(figures: Report) -> List<Growth?> {
  (figures.periods + [figures.total])
    .flat_map(period => [period.portfolio, period.index])
    .flat_map(pair => [pair.time_weighted, pair.money_weighted])
    .map(found => if found is :known(earned) { earned } else { none })
}

fn shown_for_holdings(figures: Report) -> List<i128> {
  figures.ranking.standings.filter_map(standing => {
    if standing.holding_return() is :known(points) { points } else { none }
  })
}

test "a price that's too old whenever it values her shares changes no return that's shown" (
  story: Story,
) {
  for interval in [Interval.day, :month] {
    told = story.report(interval)
    for price in Price.all {
      retold = story.report(interval, instead: price)
      expect shown(retold) == shown(told)
      expect shown_for_holdings(retold) == shown_for_holdings(told)
    }
  }
}
