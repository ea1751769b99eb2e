// Builds histories for the tests, from rows with no header.
import time { Date }
import ./history { History, Scope }
import ./ledger
import ./mix { Mix }
import ./prices

pub const ledger_header = "date,type,symbol,shares,amount,ratio\n"
pub const priced_ledger_header = "date,type,symbol,shares,amount,ratio,trade_price\n"
pub const prices_header = "date,symbol,price\n"
pub const dividends_header = "date,symbol,price,dividend\n"

pub fn date(text: Str) -> Date { Date.parse(text) else panic("a test's date is valid") }

pub fn history_of(
  ledger_rows: Str,
  price_rows: Str,
  first: Str,
  last: Str,
  max_age: Size = 7,
  header: Str = ledger_header,
) -> History {
  scope = Scope {
    first: date(first),
    last: date(last),
    max_age,
    index: Mix.of_one("INDEX"),
    rebalance: :month,
  }

  history_of_files(header + ledger_rows, prices_header + price_rows, scope)
}

pub fn history_of_files(ledger_text: Str, prices_text: Str, scope: Scope) -> History {
  history.replay(ledger.parse(ledger_text), prices.parse(prices_text), scope)
}
