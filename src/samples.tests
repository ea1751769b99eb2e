// What the tests share: the files' headers, some plain values, and ways to build a history.
import time { Date }
import ./history { History, Scope }
import ./ledger
import ./mix { Mix, Schedule }
import ./prices
import ./report { Period }
import ./returns { Return }

pub const ledger_header = "date,type,symbol,shares,amount,ratio\n"
pub const priced_ledger_header = "date,type,symbol,shares,amount,ratio,trade_price\n"
pub const prices_header = "date,symbol,price\n"
pub const dividends_header = "date,symbol,price,dividend\n"

pub const one = 100_000_000  // One share, or a price of 1.00, in steps.
pub const monday = Date { year: 2026, month: 1, day: 5 }

pub fn date(text: Str) -> Date { Date.parse(text) else panic("a test's date is valid") }

pub fn later(start: Date, days: Int) -> Date {
  start.plus_days(days) else panic("a test's dates are far from the calendar's ends")
}

pub fn mix_of(text: Str) -> Mix { Mix.parse(text) else panic("a test's mix is valid") }

// This takes rows with no header, and compares with the symbol INDEX.
pub fn history_of(
  ledger_rows: Str,
  price_rows: Str,
  first: Str,
  last: Str,
  max_age: Size = 7,
  header: Str = ledger_header,
) -> History {
  (ledger_text, prices_text) = (header + ledger_rows, prices_header + price_rows)
  history_of_files(ledger_text, prices_text, date(first), date(last), max_age, Mix.of_one("INDEX"))
}

pub fn history_of_files(
  ledger_text: Str,
  prices_text: Str,
  first: Date,
  last: Date,
  max_age: Size,
  index: Mix,
  rebalance: Schedule = :month,
) -> History {
  scope = Scope { first, last, max_age, index, rebalance }
  history.replay(ledger.parse(ledger_text), prices.parse(prices_text), scope)
}

// The owner's two returns, and then the index's.
pub fn all_returns(period: Period) -> List<Return> {
  [period.portfolio, period.index].flat_map(pair => [pair.time_weighted, pair.money_weighted])
}
