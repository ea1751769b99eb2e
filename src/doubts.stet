// Finds what the report's `check` notes point out: numbers that may be mistyped or missing. None of
// them changes a figure.
import time { Date }
import ./mix { Mix }
import ./portfolio { Portfolio, Trade }
import ./prices { Dividend, Quote }

pub type Doubt =
  | price_jump(symbol: Text, date: Date)
  | unlisted_dividends(symbol: Text)
  | far_trade(symbol: Text, date: Date)
  | large_dividend(symbol: Text, date: Date)

// The notes go by kind. Each kind is found by date and then by symbol, and keeps that order.
pub fn sort_by_kind(edit found: [Doubt]) {
  found.sort_by_int(doubt => match doubt {
    :price_jump(_, _) => 0
    :unlisted_dividends(_) => 1
    :far_trade(_, _) => 2
    :large_dividend(_, _) => 3
  })
}

// The portfolio has had the day's splits, and still carries the prices from before these quotes.
pub fn price_jumps(quotes: [Quote], overnight: Portfolio, index: Mix) -> List<Doubt> {
  var found = List<Doubt>()
  for quote in quotes {
    position = overnight.positions.get(quote.symbol) else continue
    is_needed = position.holding.is_held() or index.percentages.has(quote.symbol)
    if is_needed and position.holding.is_far_price(quote.price) {
      found.push(:price_jump(quote.symbol, quote.date))
    }
  }

  found
}

// The index's symbols that paid the owner dividends within the report, and have none in the prices.
pub fn unlisted_dividends(
  listed: [Dividend],
  opening: Portfolio,
  closing: Portfolio,
  index: Mix,
) -> List<Doubt> {
  payers = index.percentages.keys().sorted().filter(symbol => {
    closing.dividends_from(symbol) > opening.dividends_from(symbol)
      and not listed.any(paid => paid.symbol == symbol)
  })

  payers.map(symbol => Doubt.unlisted_dividends(symbol))
}

// Here and below, the portfolio has the day's closing prices.
pub fn far_trades(date: Date, trades: [Trade], marked: Portfolio) -> List<Doubt> {
  var symbols = List<Str>()
  for trade in trades {
    position = marked.positions.get(trade.symbol) else continue
    if position.holding.is_far_amount(trade.shares, trade.amount)
        or (trade.price is some(price) and position.holding.is_far_price(price)) {
      symbols.push(trade.symbol)
    }
  }

  symbols.sort()
  symbols.map(symbol => Doubt.far_trade(symbol, date))
}

pub fn large_dividends(dividends: [Dividend], marked: Portfolio, index: Mix) -> List<Doubt> {
  var found = List<Doubt>()
  for paid in dividends {
    position = marked.positions.get(paid.symbol) else continue
    if index.percentages.has(paid.symbol) and position.holding.is_large_dividend(paid.per_share) {
      found.push(:large_dividend(paid.symbol, paid.date))
    }
  }

  found
}
