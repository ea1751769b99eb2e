// Reads the price history: each security's closing prices, as it traded on the day, and its
// dividends.
import time { Date }
import ./amounts { Positive, PriceSteps }
import ./rows { Mistake, Row }

pub data Quote { date: Date, symbol: Text, price: PriceSteps, line: Int }

// What one share paid on its ex-dividend date, in the same steps as a price.
pub data Dividend { date: Date, symbol: Text, per_share: Positive, line: Int }

// Each list is by date and then by symbol. A row may add to either, or to both.
pub data Prices { quotes: List<Quote>, dividends: List<Dividend> }

pub spec fn is_by_date(quotes: [Quote]) -> Bool {
  every later in 0..quotes.size {
    every earlier in 0..later {
      quotes[earlier].date.day_number() <= quotes[later].date.day_number()
    }
  }
}

// Whether the file has a price that may be relied on, on the day with this number.
pub spec fn has_price(quotes: [Quote], symbol: Str, day: Int, max_age: Int) -> Bool {
  any quote in quotes {
    quote.symbol == symbol and day - max_age <= quote.date.day_number() <= day
  }
}

// A repeated row is harmless, as when two downloads overlap, but there's no choosing between two
// different prices, or two different dividends.
pub fn parse(text: Str) -> Prices {
  claim if succeeds { is_by_date(result.quotes) }

  // A repeated dividend is kept just once, so that the index doesn't earn it twice.
  claim if succeeds {
    every later in 0..result.dividends.size {
      every earlier in 0..later {
        (one, other) = (result.dividends[earlier], result.dividends[later])
        one.date != other.date or one.symbol != other.symbol
      }
    }
  }

  var quotes = List<Quote>(), dividends = List<Dividend>()
  rows.each_row(text, ["date", "symbol", "price"], optional: "dividend", row => {
    (date, symbol, line) = (row.date(), row.symbol(), row.line())
    if read_dividend(row) is some(per_share) {
      dividends.push(Dividend { date, symbol, per_share, line })
      if row.cell("price").is_empty() { return }
    }

    quotes.push(Quote { date, symbol, price: read_price(row), line })
  })

  quotes.sort_by(quote => (quote.date, quote.symbol[..]))
  check_prices(quotes)
  dividends.sort_by(dividend => (dividend.date, dividend.symbol[..]))
  check_dividends(dividends, quotes)
  dividends.dedup_by(dividend => (dividend.date, dividend.symbol[..]))
  Prices { quotes, dividends }
}

fn check_prices(quotes: [Quote]) {
  for at in 1..quotes.size {
    earlier = quotes[at - 1]
    quote = quotes[at]
    if quote.date == earlier.date
        and quote.symbol == earlier.symbol
        and quote.price != earlier.price {
      message = "{quote.symbol} has a different price for {quote.date} on line {earlier.line}"
      fail Mistake { line: quote.line, message }
    }
  }
}

fn check_dividends(dividends: [Dividend], quotes: [Quote]) {
  if dividends.is_empty() { return }

  var priced = Set<Text>()
  for quote in quotes { _ = priced.add(quote.symbol) }
  for at, paid in dividends {
    if not priced.has(paid.symbol) {
      fail Mistake { line: paid.line, message: "{paid.symbol} has a dividend, but no prices" }
    }

    if dividends.get(at - 1) is some(earlier)
        and paid.date == earlier.date
        and paid.symbol == earlier.symbol
        and paid.per_share != earlier.per_share {
      message = "{paid.symbol} has a different dividend for {paid.date} on line {earlier.line}"
      fail Mistake { line: paid.line, message }
    }
  }
}

fn read_price(row: Row) -> PriceSteps {
  if row.steps("price") is some(price) and price >= 0 { return price }
  fail row.bad_cell("price", "a number with no sign, and at most 8 decimal places")
}

// Returns none for an empty cell, and for 0.
fn read_dividend(row: Row) -> Positive? {
  cell = row.cell("dividend")
  if cell.is_empty() { return none }
  if cell[0] is not '+' | '-' and row.steps("dividend") is some(steps) { return Positive.of(steps) }
  fail row.bad_cell("dividend", "a number with no sign, and at most 8 decimal places")
}
