// The terms and lemmas that tie a replay to the rows of the two files.
part of history

spec fn Replay.is_playing(self, entries: [Entry], quotes: [Quote], index: Mix) -> Bool {
  identical(@entries, entries) and identical(@quotes, quotes) and @index.is_of(index)
}

// Whether it has the same rows and the same symbols in its index as before.
spec fn Replay.plays_on_from(self, before: Replay) -> Bool {
  identical(@entries, before.entries)
    and identical(@quotes, before.quotes)
    and every symbol: Text { @index.has(symbol) == before.index.has(symbol) }
}

spec fn Replay.has_entries_through(self, day: Int) -> Bool {
  every at, entry in @entries { (at < @entries_played) == (entry.date.day_number() <= day) }
}

spec fn Replay.has_prices_through(self, day: Int) -> Bool {
  every at, quote in @quotes { (at < @quotes_played) == (quote.date.day_number() <= day) }
}

spec fn Replay.is_before(self, day: Int) -> Bool {
  (every at in 0..@entries_played { @entries[at].date.day_number() < day })
    and every at in 0..@quotes_played { @quotes[at].date.day_number() < day }
}

spec fn Replay.is_at_close_of(self, day: Int) -> Bool {
  @has_entries_through(day) and @has_prices_through(day) and @portfolio.cash >= 0
}

// The number of 0000-01-01, which is its own eve.
const first_day = -719_528

spec fn is_eve(yesterday: Date, date: Date) -> Bool {
  yesterday.day_number() == max(date.day_number() - 1, first_day)
}

// The date of the last of the first `count` quotes that is for this symbol.
spec fn last_priced(quotes: [Quote], count: Int, symbol: Str) -> Date? {
  if not (0 < count <= quotes.size) { return none }
  quote = quotes[count - 1]
  if quote.symbol == symbol { quote.date } else { last_priced(quotes, count - 1, symbol) }
}

proof fn last_price_is_latest(quotes: [Quote], count: Int, symbol: Str, since: Int) {
  require prices.is_by_date(quotes), 0 <= count <= quotes.size
  claim (last_priced(quotes, count, symbol) is some(date) and date.day_number() >= since)
    == any at in 0..count {
      quotes[at].symbol == symbol and quotes[at].date.day_number() >= since
    }

  if count > 0 { last_price_is_latest(quotes, count - 1, symbol, since) }
}

// Once a day's prices are played, the last one is recent enough if any in the file is.
proof fn last_price_decides(quotes: [Quote], count: Int, symbol: Str, day: Int, max_age: Int) {
  require prices.is_by_date(quotes), 0 <= count <= quotes.size
  require every at, quote in quotes { (at < count) == (quote.date.day_number() <= day) }
  claim (last_priced(quotes, count, symbol) is some(date) and date.day_number() >= day - max_age)
    == has_price(quotes, symbol, day, max_age)

  last_price_is_latest(quotes, count, symbol, day - max_age)
}

// The shares that the first `count` entries leave.
spec fn shares_played(entries: [Entry], count: Int, symbol: Str) -> Fraction {
  if not (0 < count <= entries.size) { return Fraction { top: 0, bottom: 1 } }
  portfolio.shares_after(
    entries[count - 1].event,
    symbol,
    shares_played(entries, count - 1, symbol),
  )
}

proof fn later_entries_are_skipped(entries: [Entry], size: Int, count: Int, symbol: Str, day: Int) {
  require 0 <= size <= entries.size, 0 <= count
  require every at, entry in entries { (at < count) == (entry.date.day_number() <= day) }
  claim ledger.shares_held(entries[..size], symbol, day)
    == shares_played(entries, min(size, count), symbol)

  if size > 0 {
    later_entries_are_skipped(entries, size - 1, count, symbol, day)
  }
}

spec fn Replay.holds_those_of(self, day: Int) -> Bool {
  every symbol: Text {
    (@portfolio.shares(symbol).top == 0) == (ledger.shares_held(@entries, symbol, day).top == 0)
  }
}

proof fn holds_the_ledgers_shares(state: Replay, day: Int) {
  require state.has_entries_through(day)
  claim state.holds_those_of(day)

  prove every symbol: Text {
    state.portfolio.shares(symbol) == ledger.shares_held(state.entries, symbol, day)
  } by {
    later_entries_are_skipped(state.entries, state.entries.size, state.entries_played, symbol, day)
  }
}

// The portfolio's own test of its prices gives the answer that the files do.
proof fn files_decide(state: Replay, held_on: Int, date: Date, day: Int, max_age: Int) {
  require state.holds_those_of(held_on), state.has_prices_through(day)
  require date.day_number() == max(day, first_day)
  claim state.portfolio.is_priced(date, max_age)
    == is_priced(state.entries, held_on, state.quotes, day, max_age)

  prove every symbol: Text {
    freshness.is_within(state.portfolio.priced_on(symbol), date, max_age)
      == has_price(state.quotes, symbol, day, max_age)
  } by {
    last_price_decides(state.quotes, state.quotes_played, symbol, day, max_age)
  }
}

proof fn files_decide_at_close(state: Replay, date: Date, day: Int, max_age: Int) {
  require state.is_at_close_of(day), date.day_number() == max(day, first_day)
  claim state.holds_those_of(day)
  claim state.portfolio.is_priced(date, max_age)
    == is_priced(state.entries, day, state.quotes, day, max_age)
  claim state.index.is_priced(date, max_age) == every symbol: Text {
    not state.index.has(symbol) or has_price(state.quotes, symbol, day, max_age)
  }

  holds_the_ledgers_shares(state, day)
  files_decide(state, day, date, day, max_age)
  prove every symbol: Text {
    not state.index.has(symbol)
      or freshness.is_within(state.index.priced_on(symbol), date, max_age)
        == has_price(state.quotes, symbol, day, max_age)
  } by {
    last_price_decides(state.quotes, state.quotes_played, symbol, day, max_age)
  }
}

proof fn filter_is_slice(entries: [Entry], date: Date, start: Int, end: Int) {
  require 0 <= start <= end <= entries.size
  require every at, entry in entries { (start <= at < end) == (entry.date == date) }
  claim identical(entries.filter(entry => entry.date == date), entries[start..end])
}

// A date's entries are `start..end`, and none of those before `middle` moves the owner's money.
proof fn trading_moves_the_money(entries: [Entry], date: Date, start: Int, middle: Int, end: Int) {
  require 0 <= start <= middle <= end <= entries.size
  require every at, entry in entries { (start <= at < end) == (entry.date == date) }
  require every at in start..middle { is_overnight(entries[at].event) }

  spec todays = entries.filter(entry => entry.date == date)
  claim todays.sum(entry => entry.paid_in()) == entries[middle..end].sum(entry => entry.paid_in())
  claim todays.sum(entry => entry.paid_out()) == entries[middle..end].sum(entry => entry.paid_out())

  filter_is_slice(entries, date, start, end)
  sum_join(entries[start..middle], entries[middle..end], entry => entry.paid_in())
  sum_join(entries[start..middle], entries[middle..end], entry => entry.paid_out())
}
