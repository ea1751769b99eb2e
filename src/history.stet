// Plays the ledger and the prices forward, and values the portfolio on every day.
import time { Date }
import ./amounts { Cents, Positive, money_text, shares_text }
import ./freshness { MaxAge, Stale }
import ./index { Index, Reading }
import ./ledger { Entry }
import ./portfolio { Event, Portfolio, Valuation }
import ./prices { Quote }
import ./rows { Mistake }

// A mistake that only shows when the two files are put together.
pub type Conflict = in_ledger(Mistake) | in_prices(Mistake)

// A day has two parts. First, what was held overnight is split, gets the day's prices and earns its
// income, which gives `marked`. Then the owner moves money and trades, which gives `closing`.
pub type Day {
  pub readonly date: Date,
  pub readonly opening: Valuation,
  pub readonly marked: Valuation,
  pub readonly closing: Valuation,
  pub readonly contributed: Cents,
  pub readonly withdrawn: Cents,
  pub readonly index_opening: Reading,
  pub readonly index_closing: Reading,
}
  // The money that the returns count is the money that the statement does, and none of it moves in
  // the first part of the day, where it would pass for growth.
  claim @marked.net_contributions == @opening.net_contributions
  claim @closing.net_contributions == @opening.net_contributions + @contributed - @withdrawn

// Whether each day opens where the last one closed.
pub spec fn is_unbroken(days: [Day]) -> Bool {
  every at in 1..days.size {
    days[at].opening.gain == days[at - 1].closing.gain
      and days[at].opening.net_contributions == days[at - 1].closing.net_contributions
  }
}

pub fn Day.stale(self) -> Stale? { @opening.stale else @marked.stale else @closing.stale }

pub fn Day.starts_invested(self) -> Bool { @opening.value > 0 }

pub fn Day.has_money(self) -> Bool {
  @starts_invested() or @contributed > 0 or @withdrawn > 0 or @closing.value > 0
}

// What the report is to cover.
pub data Scope { first: Date, last: Date, max_age: MaxAge, index: Text } where first <= last

// The day whose close opens the report. Nothing can be held before the calendar's first day.
pub fn Scope.eve(self) -> Date { @first.plus_days(-1) else @first }

pub type History {
  pub readonly scope: Scope,
  pub readonly days: List<Day>,
  pub readonly opening: Portfolio,
  pub readonly closing: Portfolio,
}
  // The days lead from the opening portfolio to the closing one.
  claim @days.size > 0 and is_unbroken(@days)
  claim @days[0].opening.is_of(@opening) and @days[@days.size - 1].closing.is_of(@closing)

// The portfolio and the index so far, and the rows that are still to come.
type Replay { portfolio: Portfolio, index: Index, entries: [Entry], quotes: [Quote] }

// Both lists are in order of date. Rows before the scope only build the opening portfolio, and
// those after it aren't played.
pub fn replay(entries: [Entry], quotes: [Quote], scope: Scope) -> History {
  check_symbols(entries, quotes)
  var state = Replay { portfolio: Portfolio.new(), index: Index.new(scope.index), entries, quotes }
  while state.next_date() is some(date) and date < scope.first {
    state.mark(date)
    _ = state.trade(date)
  }

  opening = state.portfolio
  var days = List<Day>()
  for at, date in scope.first.through(scope.last) {
    invariant days.size == at and is_unbroken(days)
    invariant if at == 0 {
      identical(state.portfolio, opening)
    } else {
      days[0].opening.is_of(opening) and days[at - 1].closing.is_of(state.portfolio)
    }

    days.push(state.play(days.last()?.date else scope.eve(), date, scope.max_age))
  }

  History { scope, days, opening, closing: state.portfolio }
}

fn Replay.play(edit self, yesterday: Date, date: Date, max_age: MaxAge) -> Day {
  claim if succeeds {
    result.opening.is_of(old @portfolio) and result.closing.is_of(@portfolio)
  }

  opening = @portfolio.valuation(yesterday, max_age)
  index_opening = @index.reading(yesterday, max_age)
  @mark(date)
  marked = @portfolio.valuation(date, max_age)
  (contributed, withdrawn) = @trade(date)
  closing = @portfolio.valuation(date, max_age)
  index_closing = @index.reading(date, max_age)
  Day { date, opening, marked, closing, contributed, withdrawn, index_opening, index_closing }
}

// A split with a mistyped symbol would do nothing, and the real holding would seem to crash.
fn check_symbols(entries: [Entry], quotes: [Quote]) {
  var known = Set<Text>()
  for quote in quotes { _ = known.add(quote.symbol) }
  for entry in entries {
    if entry.event is :buy(trade) { _ = known.add(trade.symbol) }
  }

  for entry in entries {
    if entry.event is :split(symbol, _) | :dividend(symbol, _) and not known.has(symbol) {
      fail in_ledger(entry, "{symbol} is never bought, and has no prices")
    }
  }
}

fn in_ledger(entry: Entry, message: Str) -> Conflict {
  :in_ledger(Mistake { line: entry.line, message })
}

fn in_prices(quote: Quote, message: Str) -> Conflict {
  :in_prices(Mistake { line: quote.line, message })
}

fn Replay.next_date(self) -> Date? {
  entry = @entries.first() else return @quotes.first()?.date
  quote = @quotes.first() else return entry.date
  if quote.date < entry.date { quote.date } else { entry.date }
}

fn is_overnight(event: Event) -> Bool { event is :split(_, _) | :dividend(_, _) | :interest(_) }

// Splits come before prices, since the price on the day of a split is that of a new share.
fn Replay.mark(edit self, date: Date) {
  claim @portfolio.net_contributions == old @portfolio.net_contributions

  while @entries.first() is some(entry) and entry.date == date and is_overnight(entry.event) {
    apply(edit @portfolio, entry)
    if entry.event is :split(symbol, ratio) and symbol == @index.symbol { @index.split(ratio) }
    @entries = @entries[1..]
  }

  while @quotes.first() is some(quote) and quote.date == date {
    @portfolio.set_price(quote.symbol, date, quote.price) catch _ {
      fail in_prices(quote, too_large)
    }

    if quote.symbol == @index.symbol {
      price = Positive.of(quote.price) else fail in_prices(quote, "the index's price can't be 0")
      @index.set_price(date, price)
    }

    @quotes = @quotes[1..]
  }
}

// Returns the money that was contributed, and the money that was withdrawn.
fn Replay.trade(edit self, date: Date) -> (Cents, Cents) {
  claim if succeeds {
    @portfolio.net_contributions == old @portfolio.net_contributions + result.0 - result.1
  }

  var contributed: Cents = 0, withdrawn: Cents = 0
  while @entries.first() is some(entry) and entry.date == date {
    apply(edit @portfolio, entry)
    if entry.event is :contribution(amount) { contributed += amount }
    if entry.event is :withdrawal(amount) { withdrawn += amount }
    @entries = @entries[1..]

    // A purchase may be paid for by a sale later in the day.
    if @portfolio.cash < 0 and @entries.first()?.date != date {
      shortfall = money_text(-@portfolio.cash)
      fail in_ledger(entry, "cash is {shortfall} short on {date}. Is a contribution missing?")
    }
  }

  (contributed, withdrawn)
}

const too_large = "this makes the holding's value too large to count"

fn apply(edit portfolio: Portfolio, entry: Entry) {
  portfolio.apply(entry.event) catch refusal {
    fail in_ledger(entry, match refusal {
      :too_large => too_large
      :too_few_shares(held) => "this sells more shares than the {shares_text(held)} that are held"
    })
  }
}
