// The terms and lemmas that tie a replay to the rows of the two files.
part of history

spec fn Replay.is_playing(self, entries: [Entry], quotes: [Quote], index: Str) -> Bool {
  identical(@entries, entries) and identical(@quotes, quotes) and @index.symbol == index
}

spec fn Replay.has_prices_through(self, day: Int) -> Bool {
  every at, quote in @quotes { (at < @quotes_played) == (quote.date.day_number() <= day) }
}

// The calendar's first day is its own eve.
spec fn is_eve(yesterday: Date, date: Date) -> Bool {
  yesterday.day_number() == max(date.day_number() - 1, -719_528)
}

// The date of the last of the first `count` quotes that is for this symbol.
spec fn last_priced(quotes: [Quote], count: Int, symbol: Str) -> Date? {
  if not (0 < count <= quotes.size) { return none }
  quote = quotes[count - 1]
  if quote.symbol == symbol { quote.date } else { last_priced(quotes, count - 1, symbol) }
}

proof fn last_price_is_latest(quotes: [Quote], count: Int, symbol: Str, since: Int) {
  require prices.is_by_date(quotes), 0 <= count <= quotes.size
  claim (last_priced(quotes, count, symbol) is some(date) and date.day_number() >= since)
    == any at in 0..count {
      quotes[at].symbol == symbol and quotes[at].date.day_number() >= since
    }

  if count > 0 { last_price_is_latest(quotes, count - 1, symbol, since) }
}

// Once a day's prices are played, the last one is recent enough if any in the file is.
proof fn last_price_decides(quotes: [Quote], count: Int, symbol: Str, day: Int, max_age: Int) {
  require prices.is_by_date(quotes), 0 <= count <= quotes.size
  require every at, quote in quotes { (at < count) == (quote.date.day_number() <= day) }
  claim (last_priced(quotes, count, symbol) is some(date) and date.day_number() >= day - max_age)
    == has_price(quotes, symbol, day, max_age)

  last_price_is_latest(quotes, count, symbol, day - max_age)
}
