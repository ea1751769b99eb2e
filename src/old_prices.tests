// A price that's too old withholds its own periods, and has to decide nothing for the later ones.
import time { Date }
import ./growth { Growth }
import ./mix { Schedule }
import ./report { Interval, Report }
import ./samples { all_returns, history_of_files, later, ledger_header, mix_of, prices_header }

type Dollars = Int where 1 <= it <= 400
type Limit = Int where 0 <= it <= 3

// These are on each side of nothing, and of the 10.00 that's no longer a sliver.
table Price | text: Str {
  nothing   | "0"
  cent      | "0.01"
  sliver    | "9.99"
  ten       | "10"
  large     | "500"
}

type Move =
  | withdraw_all
  | contribute(Dollars)
  | withdraw(Dollars)
  | interest(Dollars)
  | fee(Dollars)

type Moves = List<Move> where it.size <= 3

// What she does on one day, and that day's prices. The other half of the index stays at 100.
data Plan { moves: Moves, price: Price, index_price: Dollars }
type Plans = List<Plan> where 1 <= it.size <= 3

// She gets a share of ACME just as its last price becomes too old. It has no new price on the
// `unpriced` days, and one on each of the `priced` days. Then she sells it.
data Spell { old_price: Price, cash: Dollars?, unpriced: Plans, priced: Plans }
type Spells = List<Spell> where 1 <= it.size <= 3

// The report leaves out `skipped` days at the start.
data Story { spells: Spells, limit: Limit, rebalance: Schedule, skipped: u8? }

data Files { today: Date, cash: Int = 0, ledger_rows: Text = "", price_rows: Text = "" }

const halves = "X=50,Y=50"

fn Files.make(edit self, move: Move) {
  (kind, change) = match move {
    :contribute(amount) => ("contribution", amount)
    :interest(amount) => ("interest", amount)
    :fee(amount) => ("fee", -min(amount, @cash))
    :withdraw(amount) => ("withdrawal", -min(amount, @cash))
    :withdraw_all => ("withdrawal", -@cash)
  }

  @ledger_rows.add("{@today},{kind},,,{change.abs()},\n")
  @cash += change
}

fn Files.quote(edit self, price: Price) { @price_rows.add("{@today},ACME,{price.text}\n") }

fn Files.end_day(edit self, index_price: Dollars = 100) {
  @price_rows.add("{@today},X,{index_price}\n{@today},Y,100\n")
  @today = later(@today, 1)
}

fn Files.play(edit self, spell: Spell, old_price: Price, limit: Limit) {
  @quote(old_price)
  for _ in 0..=limit { @end_day() }

  if spell.cash is some(amount) { @make(:contribute(amount)) }
  @ledger_rows.add("{@today},buy,ACME,1,0,\n")
  for at, plan in spell.unpriced + spell.priced {
    if at >= spell.unpriced.size { @quote(plan.price) }
    for move in plan.moves { @make(move) }
    @end_day(plan.index_price)
  }

  @ledger_rows.add("{@today},sell,ACME,1,0,\n")
  @end_day()
}

// With `instead`, every price that's too old is that one.
fn Story.report(self, interval: Interval, instead: Price? = none) -> Report {
  start = samples.date("2026-01-25")
  var files = Files { today: start }
  for spell in @spells { files.play(spell, instead else spell.old_price, @limit) }

  days = time.days_between(start, files.today)
  played = history_of_files(
    ledger_header + files.ledger_rows,
    prices_header + files.price_rows,
    first: later(start, Int(@skipped else 0) % days),
    last: later(start, days - 1),
    max_age: @limit,
    index: mix_of(halves),
    rebalance: @rebalance,
  )
  Report.of(played, interval)
}

// Each period's four returns, with none where there's no figure.
fn shown(figures: Report) -> List<Growth?> {
  (figures.periods + [figures.total])
    .flat_map(period => all_returns(period))
    .map(found => if found is :known(earned) { earned } else { none })
}

fn shown_for_holdings(figures: Report) -> List<i128> {
  figures.ranking.standings.filter_map(standing => {
    if standing.holding_return() is :known(points) { points } else { none }
  })
}

test "a price that's too old whenever it values her shares changes no return that's shown" (
  story: Story,
) {
  for interval in [Interval.day, :month] {
    told = story.report(interval)
    for price in Price.all {
      retold = story.report(interval, instead: price)
      expect shown(retold) == shown(told)
      expect shown_for_holdings(retold) == shown_for_holdings(told)
    }
  }
}

// She holds worthless shares from January 20, and contributes on the 31st. Returns February's
// growth in the index, which is 1.1 if the mix was set again at January's end, and 1.12 if it
// drifted.
fn mix_growth(ledger_rows: Str, price_rows: Str) -> F64 {
  rows = "2026-01-20,buy,ACME,10,0,\n2026-01-31,contribution,,,1000,\n{ledger_rows}"
  var quotes = "2026-01-31,ACME,0\n"
  for (day, price) in [("01-19", 100), ("01-25", 125), ("01-31", 150), ("02-05", 180)] {
    quotes.add("2026-{day},X,{price}\n2026-{day},Y,100\n")
  }

  played = history_of_files(
    ledger_header + rows,
    prices_header + quotes + price_rows,
    first: samples.date("2026-01-20"),
    last: samples.date("2026-02-05"),
    max_age: 7,
    index: mix_of(halves),
    rebalance: :never,
  )
  :known(earned) = Report.of(played, :month).periods[1].index.time_weighted
    else panic("February's prices are fresh")
  earned.factor
}

test "a day that begins empty makes a mix due only if its holdings open with fresh prices" {
  expect mix_growth("", "2026-01-23,ACME,0").is_near(1.1, 1e-12)
  expect mix_growth("", "").is_near(1.12, 1e-12)

  // This price is too old when the 31st opens, so the mix is last set with X at 125.
  expect mix_growth("", "2026-01-22,ACME,0").is_near(1.0 + 0.2 * 1.2 / 2.2, 1e-12)
}

test "a day that begins winding up makes a mix due, however old its holdings' prices are" {
  closure = "2026-01-20,contribution,,,100,\n2026-01-20,withdrawal,,,100,"
  expect mix_growth(closure, "2026-01-13,ACME,0").is_near(1.1, 1e-12)
}
