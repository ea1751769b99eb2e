// Checks the ledger and the prices against each other.
import ./ledger { Entry }
import ./prices { Quote }
import ./rows { Mistake }

// A mistake that only shows when the two files are put together.
pub type Conflict = in_ledger(Mistake) | in_prices(Mistake)

// This covers every row, whatever its date. The replay finds the conflicts that depend on what's
// held, such as a sale of too many shares.
pub fn check(entries: [Entry], quotes: [Quote]) {
  check_symbols(entries, quotes)
  check_payers_were_bought(entries)
}

// A split with a mistyped symbol would do nothing, and the real holding would seem to crash.
fn check_symbols(entries: [Entry], quotes: [Quote]) {
  var known = Set<Text>()
  for quote in quotes { _ = known.add(quote.symbol) }
  for entry in entries {
    if entry.event is :buy(trade) { _ = known.add(trade.symbol) }
  }

  for entry in entries {
    if entry.event is :split(symbol, _) | :dividend(symbol, _) and not known.has(symbol) {
      fail in_ledger(entry, "{symbol} is never bought, and has no prices")
    }
  }
}

// A dividend may come after the shares are sold, but not before any were bought.
fn check_payers_were_bought(entries: [Entry]) {
  var bought = Set<Text>()
  for day in entries.chunks_by(entry => entry.date) {
    for entry in day {
      if entry.event is :buy(trade) { _ = bought.add(trade.symbol) }
    }

    for entry in day {
      if entry.event is :dividend(symbol, _) and not bought.has(symbol) {
        fail in_ledger(entry, "this dividend comes before any purchase of {symbol}")
      }
    }
  }
}

pub fn in_ledger(entry: Entry, message: Str) -> Conflict {
  :in_ledger(Mistake { line: entry.line, message })
}

pub fn in_prices(quote: Quote, message: Str) -> Conflict {
  :in_prices(Mistake { line: quote.line, message })
}
