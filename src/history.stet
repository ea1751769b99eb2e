// Plays the ledger and the prices forward, and values the portfolio on every day.
part history_rules, history_proofs

import time { Date }
import ./amounts { Cents, money_text, shares_text }
import ./conflicts { in_ledger, in_prices }
import ./doubts { Doubt }
import ./exact { Fraction }
import ./freshness { MaxAge, Stale }
import ./index { Index, Reading }
import ./ledger { Entry }
import ./mix { Mix, Schedule }
import ./portfolio { Event, Gap, Portfolio, Trade, Valuation }
import ./prices { Dividend, Prices, Quote, has_price }
import ./winding_up { Activity, WindingUp }

// A day is valued three times. `opening` is the last close. Then what was held overnight is split,
// earns its income and gets the day's prices, which gives `marked`. Then the owner moves money and
// trades, which gives `closing`.
//
// The time-weighted return cuts the day where the money moves instead, into three steps: up to the
// contributions, from there to the withdrawals, and from there to the close. `sale_gain` and the
// two gaps are for finding the values at those cuts, and `winding_up` has a payout for each step.
pub type Day {
  pub readonly date: Date,
  pub readonly opening: Valuation,
  pub readonly marked: Valuation,
  pub readonly closing: Valuation,
  pub readonly contributed: Cents,
  pub readonly withdrawn: Cents,
  pub readonly sale_gain: Cents,  // what the overnight shares were sold for, beyond `marked`
  pub readonly marked_gap: Gap,   // what the day's trade prices would add to `marked`
  pub readonly closing_gap: Gap,  // and to `closing`
  pub readonly winding_up: WindingUp,
  pub readonly index_opening: Reading,
  pub readonly index_closing: Reading,
}
  // The money that the returns count is the money that the statement does, and none of it moves
  // before `marked`, where it would pass for growth.
  claim @marked.net_contributions == @opening.net_contributions
  claim @closing.net_contributions == @opening.net_contributions + @contributed - @withdrawn

  // Later days are measured by the payout, so a close that rests on an old price never sets it.
  claim @closing.stale is none or @winding_up.at_close == @winding_up.before_withdrawals

// Whether each day opens where the last one closed.
pub spec fn is_unbroken(days: [Day]) -> Bool {
  every at in 1..days.size {
    days[at].opening.gain == days[at - 1].closing.gain
      and days[at].opening.net_contributions == days[at - 1].closing.net_contributions
  }
}

pub fn Day.stale(self) -> Stale? { @opening.stale else @marked.stale else @closing.stale }

fn Day.is_winding_up_at_opening(self) -> Bool { @winding_up.at_opening is not none }

// Whether the day counts for the index, the money-weighted return and a yearly rate. What's left in
// an account that's winding up isn't invested, or a few cents would keep all three running.
pub fn Day.starts_invested(self) -> Bool { @opening.value > 0 and not @is_winding_up_at_opening() }

// A mix's weights carry into later periods, so an old price can't be what says that it began empty.
fn Day.makes_mix_due(self) -> Bool {
  @is_winding_up_at_opening() or (@opening.value == 0 and @opening.stale is none)
}

pub fn Day.has_money(self) -> Bool {
  @opening.value > 0 or @contributed > 0 or @withdrawn > 0 or @closing.value > 0
}

// What the report is to cover.
pub data Scope { first: Date, last: Date, max_age: MaxAge, index: Mix, rebalance: Schedule }
  where first <= last

// The day whose close opens the report. Nothing can be held before the calendar's first day.
pub fn Scope.eve(self) -> Date { @first.plus_days(-1) else @first }

pub type History {
  pub readonly scope: Scope,
  pub readonly days: List<Day>,
  pub readonly opening: Portfolio,
  pub readonly closing: Portfolio,
  pub readonly doubts: List<Doubt>,  // in the order of their notes
}
  // The days lead from the opening portfolio to the closing one.
  claim @days.size > 0 and is_unbroken(@days)
  claim @days[0].opening.is_of(@opening) and @days[@days.size - 1].closing.is_of(@closing)
  claim @opening.cash >= 0 and @closing.cash >= 0
  claim @closing.builds_on(@opening)

// The portfolio and the index, after the first so many rows of each file.
type Replay {
  portfolio: Portfolio,
  index: Index,
  entries: [Entry],
  quotes: [Quote],
  dividends: [Dividend],
  entries_played: Size = 0,
  quotes_played: Size = 0,
  dividends_played: Size = 0,
  winding_up: WindingUp = WindingUp.new(),
}
  claim @entries_played <= @entries.size and @quotes_played <= @quotes.size
  claim ledger.is_by_date(@entries) and prices.is_by_date(@quotes)
  claim every symbol: Text {
    @portfolio.shares(symbol) == shares_played(@entries, @entries_played, symbol)
  }

  // The date of each price, the index's included, is that of the last row played for its symbol.
  claim every symbol: Text {
    @portfolio.priced_on(symbol) == last_priced(@quotes, @quotes_played, symbol)
  }
  claim every symbol: Text {
    not @index.has(symbol)
      or @index.priced_on(symbol) == last_priced(@quotes, @quotes_played, symbol)
  }

// The rows are in order of date. Those before the scope only build the opening portfolio and index,
// and those after it aren't played.
pub fn replay(entries: [Entry], market: Prices, scope: Scope) -> History {
  proved require ledger.is_by_date(entries) and prices.is_by_date(market.quotes)

  // Every date in the scope has a day, which is checked with that date and the scope's limit.
  claim if succeeds {
    result.scope == scope and result.days.size == scope.first.through(scope.last).size
  }

  claim if succeeds {
    every at, day in result.days {
      day.date.day_number() == scope.first.day_number() + at
        and day.follows(entries, market.quotes, scope.index, scope.max_age)
    }
  }

  quotes = market.quotes
  conflicts.check(entries, quotes)
  var state = Replay {
    portfolio: Portfolio.new(),
    index: Index.new(scope.index),
    entries,
    quotes,
    dividends: market.dividends,
  }

  while state.next_date() is some(date) and date < scope.first {
    invariant state.is_playing(entries, quotes, scope.index) and state.portfolio.cash >= 0
    invariant state.is_before(scope.first.day_number())

    state.play_overnight(date)
    state.play_prices(date)
    activity = state.trade(date)
    state.advance_winding_up(activity, scope.max_age)
  }

  opening = state.portfolio
  var days = List<Day>(), doubted = List<Doubt>()
  for at, date in scope.first.through(scope.last) {
    invariant state.is_at_close_of(scope.first.day_number() + at - 1)
    invariant days.size == at and is_unbroken(days)

    // These two carry each day's own claims through to the whole history.
    invariant state.portfolio.builds_on(opening)
    invariant every earlier, day in days {
      day.date.day_number() == scope.first.day_number() + earlier
        and day.follows(entries, quotes, scope.index, scope.max_age)
    }

    invariant if at == 0 {
      identical(state.portfolio, opening)
    } else {
      days[0].opening.is_of(opening) and days[at - 1].closing.is_of(state.portfolio)
    }

    days.push(state.play(days.last()?.date else scope.eve(), date, scope, edit doubted))
  }

  closing = state.portfolio
  doubted.append(doubts.unlisted_dividends(market.dividends, opening, closing, scope.index))
  doubts.sort_by_kind(edit doubted)
  History { scope, days, opening, closing, doubts: doubted }
}

// Plays a day of the report, and adds its doubts to `doubted`.
fn Replay.play(
  edit self,
  yesterday: Date,
  date: Date,
  scope: Scope,
  edit doubted: List<Doubt>,
) -> Day {
  spec today = date.day_number()
  proved require @is_at_close_of(today - 1) and is_eve(yesterday, date)
  proved require @index.is_of(scope.index)
  claim @is_playing(old @entries, old @quotes, scope.index)
  claim @portfolio.builds_on(old @portfolio)
  claim if succeeds {
    result.date == date
      and result.follows(@entries, @quotes, scope.index, scope.max_age)
      and result.opening.is_of(old @portfolio)
      and result.closing.is_of(@portfolio)
      and @is_at_close_of(today)
  }

  max_age = scope.max_age
  opening = @portfolio.valuation(yesterday, max_age)
  if scope.rebalance.falls_on(date) { @index.fall_due() }
  @index.rebalance_if_due(yesterday, max_age)
  index_opening = @index.reading(yesterday, max_age)
  proof files_decide_at_close(self, yesterday, today - 1, max_age)

  first_dividend = @dividends_played
  @play_overnight(date)
  doubted.append(doubts.price_jumps(@quotes_to_come(date), @portfolio, scope.index))
  @play_prices(date)
  marked = @portfolio.valuation(date, max_age)
  proof files_decide(self, today - 1, date, today, max_age)
  spec overnight_end = @entries_played
  (purchases, sales) = @trades_to_come(date)
  sale_gain = @portfolio.gain_on_selling(sales)
  trades = purchases + sales
  marked_gap = @portfolio.gap_to(trades)
  paid = @dividends[first_dividend..@dividends_played]
  doubted.append(doubts.far_trades(date, trades, @portfolio))
  doubted.append(doubts.large_dividends(paid, @portfolio, scope.index))

  activity = @trade(date)
  @advance_winding_up(activity, max_age)
  closing = @portfolio.valuation(date, max_age)
  closing_gap = @portfolio.gap_to(trades)
  index_closing = @index.reading(date, max_age)
  proof files_decide_at_close(self, date, today, max_age)
  proof trading_moves_the_money(@entries, date, old @entries_played, overnight_end, @entries_played)

  day = Day {
    date,
    opening,
    marked,
    closing,
    contributed: activity.contributed,
    withdrawn: activity.withdrawn,
    sale_gain,
    marked_gap,
    closing_gap,
    winding_up: @winding_up,
    index_opening,
    index_closing,
  }

  if day.makes_mix_due() { @index.fall_due() }
  day
}

fn Replay.next_date(self) -> Date? {
  next_quoted = earliest(@quotes.get(@quotes_played)?.date, @dividends.get(@dividends_played)?.date)
  earliest(@entries.get(@entries_played)?.date, next_quoted)
}

fn earliest(one: Date?, other: Date?) -> Date? {
  (some(first), some(second)) = (one, other) else return one else other
  if second < first { second } else { first }
}

// Returns the purchases, and the sales.
fn Replay.trades_to_come(self, date: Date) -> (List<Trade>, List<Trade>) {
  var purchases = List<Trade>(), sales = List<Trade>()
  for entry in @entries[@entries_played..] {
    if entry.date != date { break }
    if entry.event is :buy(trade) { purchases.push(trade) }
    if entry.event is :sell(trade) { sales.push(trade) }
  }

  (purchases, sales)
}

fn Replay.quotes_to_come(self, date: Date) -> [Quote] {
  rest = @quotes[@quotes_played..]
  rest[..rest.find_where(quote => quote.date != date) else rest.size]
}

fn is_overnight(event: Event) -> Bool { event is :split(_, _) | :dividend(_, _) | :interest(_) }

// Plays the day's splits and income. Splits come first, since that day's dividend is for a new
// share.
fn Replay.play_overnight(edit self, date: Date) {
  claim @portfolio.net_contributions == old @portfolio.net_contributions
  claim @portfolio.cash >= old @portfolio.cash
  claim @plays_on_from(old self) and @portfolio.builds_on(old @portfolio)
  claim every symbol: Text {
    (@portfolio.shares(symbol).top == 0) == ((old @portfolio).shares(symbol).top == 0)
  }

  claim @entries_played >= old @entries_played and @quotes_played == old @quotes_played
  claim every at in old @entries_played..@entries_played {
    @entries[at].date == date and is_overnight(@entries[at].event)
  }

  while @entries.get(@entries_played) is some(entry)
      and entry.date == date
      and is_overnight(entry.event) {
    apply(edit @portfolio, entry)
    if entry.event is :split(symbol, ratio) { @index.split(symbol, ratio) }
    @entries_played += 1
  }

  while @dividends.get(@dividends_played) is some(paid) and paid.date == date {
    @index.earn(paid.symbol, paid.per_share)
    @dividends_played += 1
  }
}

// These come after `play_overnight`, since they're the prices of a new share, and they reinvest the
// index's dividends.
fn Replay.play_prices(edit self, date: Date) {
  claim @portfolio.net_contributions == old @portfolio.net_contributions
  claim @portfolio.cash == old @portfolio.cash
  claim @plays_on_from(old self) and @portfolio.builds_on(old @portfolio)
  claim every symbol: Text { @portfolio.shares(symbol) == (old @portfolio).shares(symbol) }
  claim @entries_played == old @entries_played and @quotes_played >= old @quotes_played
  claim every at in old @quotes_played..@quotes_played { @quotes[at].date == date }
  claim if succeeds {
    @quotes_played == @quotes.size or @quotes[@quotes_played].date != date
  }

  while @quotes.get(@quotes_played) is some(quote) and quote.date == date {
    is_index = @index.has(quote.symbol)
    if is_index and quote.price == 0 { fail in_prices(quote, "the index's price can't be 0") }
    @portfolio.set_price(quote.symbol, date, quote.price) catch _ {
      fail in_prices(quote, too_large)
    }

    if is_index { @index.set_price(quote.symbol, date, quote.price) }
    @quotes_played += 1
  }
}

// Plays the rest of the day's rows: its contributions, trades, fees and withdrawals.
fn Replay.trade(edit self, date: Date) -> Activity {
  // A day that would end overdrawn is refused.
  claim if succeeds and old @portfolio.cash >= 0 { @portfolio.cash >= 0 }
  claim if succeeds {
    @portfolio.net_contributions
      == old @portfolio.net_contributions + result.contributed - result.withdrawn
  }

  claim @plays_on_from(old self) and @portfolio.builds_on(old @portfolio)
  claim @entries_played >= old @entries_played and @quotes_played == old @quotes_played
  claim every at in old @entries_played..@entries_played { @entries[at].date == date }
  claim if succeeds {
    @entries_played == @entries.size or @entries[@entries_played].date != date
  }

  claim if succeeds { result.date == date }
  claim if succeeds {
    played = @entries[old @entries_played..@entries_played]
    result.contributed == played.sum(entry => entry.paid_in())
      and result.withdrawn == played.sum(entry => entry.paid_out())
  }

  marked_cash = @portfolio.cash
  var contributed: Cents = 0, withdrawn: Cents = 0, has_purchase = false
  while @entries.get(@entries_played) is some(entry) and entry.date == date {
    apply(edit @portfolio, entry)
    if entry.event is :contribution(amount) { contributed += amount }
    if entry.event is :withdrawal(amount) { withdrawn += amount }
    if entry.event is :buy(_) { has_purchase = true }
    @entries_played += 1

    // A purchase may be paid for by a sale later in the day.
    if @portfolio.cash < 0 and @entries.get(@entries_played)?.date != date {
      shortfall = money_text(-@portfolio.cash)
      fail in_ledger(entry, "cash is {shortfall} short on {date}. Is a contribution missing?")
    }
  }

  cash_with_contributions = marked_cash + contributed
  Activity { date, contributed, cash_with_contributions, has_purchase, withdrawn }
}

// This is for the close of each day that's played, in the report or before it.
fn Replay.advance_winding_up(edit self, activity: Activity, max_age: MaxAge) {
  // The payout carries over from the last day played, and an old price never sets a new one.
  claim @winding_up.at_opening == old @winding_up.at_close
  claim if not @portfolio.is_priced(activity.date, max_age) {
    @winding_up.at_close == @winding_up.before_withdrawals
  }

  @winding_up = @winding_up.next_day(activity, @portfolio, max_age)
}

const too_large = "this makes the holding's value too large to count"

fn apply(edit portfolio: Portfolio, entry: Entry) {
  portfolio.apply(entry.event) catch refusal {
    fail in_ledger(entry, match refusal {
      :too_large => too_large
      :too_few_shares(held) => "this sells more shares than the {shares_text(held)} that are held"
    })
  }
}
