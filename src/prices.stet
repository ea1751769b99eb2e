// Reads the price history: each security's closing prices, as it traded on the day.
import time { Date }
import ./amounts { PriceSteps }
import ./rows { Mistake, Row }

pub data Quote { date: Date, symbol: Text, price: PriceSteps, line: Int }

pub spec fn is_by_date(quotes: [Quote]) -> Bool {
  every later in 0..quotes.size {
    every earlier in 0..later {
      quotes[earlier].date.day_number() <= quotes[later].date.day_number()
    }
  }
}

// Whether the file has a price that may be relied on, on the day with this number.
pub spec fn has_price(quotes: [Quote], symbol: Str, day: Int, max_age: Int) -> Bool {
  any quote in quotes {
    quote.symbol == symbol and day - max_age <= quote.date.day_number() <= day
  }
}

// Returns the quotes by date and then by symbol. A repeated row is harmless, as when two downloads
// overlap, but there's no choosing between two different prices.
pub fn parse(text: Str) -> List<Quote> {
  claim if succeeds { is_by_date(result) }

  var quotes = List<Quote>()
  rows.each_row(text, ["date", "symbol", "price"], row => {
    quotes.push(Quote {
      date: row.date(),
      symbol: row.symbol(),
      price: read_price(row),
      line: row.line(),
    })
  })

  quotes.sort_by(quote => (quote.date, quote.symbol[..]))
  for at in 1..quotes.size {
    earlier = quotes[at - 1]
    quote = quotes[at]
    if quote.date == earlier.date
        and quote.symbol == earlier.symbol
        and quote.price != earlier.price {
      message = "{quote.symbol} has a different price for {quote.date} on line {earlier.line}"
      fail Mistake { line: quote.line, message }
    }
  }

  quotes
}

fn read_price(row: Row) -> PriceSteps {
  if row.steps("price") is some(price) and price >= 0 { return price }
  fail row.bad_cell("price", "a number with no sign, and at most 8 decimal places")
}
