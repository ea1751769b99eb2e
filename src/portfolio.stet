// The cash and holdings at one moment, and what each event in the ledger does to them.
import time { Date }
import ./amounts { Amount, Cents, PriceSteps, Ratio, ShareSteps, TradePrice }
import ./exact { Fraction }
import ./freshness { MaxAge, Stale }
import ./holding { Holding }
import ./share_count { left_by_sale }

// The amount is the cash that moved. The price, if it's given, is what one share traded at.
pub data Trade { symbol: Text, shares: ShareSteps, amount: Amount, price: TradePrice? = none }

pub type Event =
  | split(symbol: Text, ratio: Ratio)
  | dividend(symbol: Text, amount: Amount)
  | interest(Amount)
  | contribution(Amount)
  | buy(Trade)
  | sell(Trade)
  | fee(Amount)
  | withdrawal(Amount)

// A holding, and the cash that has gone into it and come out of it so far.
pub data Position {
  holding: Holding,
  purchases: Cents = 0,
  net_purchases: Cents = 0,  // less sales
  dividends: Cents = 0,
}

pub fn Position.new() -> Position { Position { holding: Holding.new() } }
pub fn Position.gain(self) -> Cents { @holding.value + @dividends - @net_purchases }

pub fn Position.is_stale(self, today: Date, max_age: MaxAge) -> Bool {
  @holding.is_held() and not freshness.is_fresh(@holding.priced_on, today, max_age)
}

pub type Portfolio {
  pub readonly positions: Map<Text, Position> = Map(),
  pub readonly cash: Cents = 0,
  pub readonly net_contributions: Cents = 0,
  pub readonly interest_less_fees: Cents = 0,
}
  // Every cent of cash is accounted for.
  claim @cash
    == @net_contributions
      + @interest_less_fees
      + @positions.values().sum(position => position.dividends - position.net_purchases)

pub fn Portfolio.new() -> Portfolio {
  claim result.positions.is_empty() and result.cash == 0 and result.net_contributions == 0

  Portfolio {}
}

pub spec fn Portfolio.total_gain(self) -> Int {
  @interest_less_fees + @positions.values().sum(position => gain_of(position))
}

pub spec fn gain_of(position: Position) -> Int {
  position.holding.value + position.dividends - position.net_purchases
}

pub spec fn money_added_by(event: Event) -> Int {
  match event {
    :contribution(amount) => amount
    :withdrawal(amount) => -amount
    else => 0
  }
}

spec fn is_about(event: Event, symbol: Str) -> Bool {
  match event {
    :split(named, _) | :dividend(named, _) => named == symbol
    :buy(trade) | :sell(trade) => trade.symbol == symbol
    :interest(_) | :contribution(_) | :fee(_) | :withdrawal(_) => false
  }
}

pub spec fn shares_after(event: Event, symbol: Str, before: Fraction) -> Fraction {
  if not is_about(event, symbol) { return before }
  match event {
    :split(_, ratio) => before.times(ratio)
    :buy(trade) => before.plus(trade.shares)
    :sell(trade) => left_by_sale(before, trade.shares)
    else => before
  }
}

pub spec fn Portfolio.shares(self, symbol: Str) -> Fraction {
  position = @positions.get(symbol) else return Fraction { top: 0, bottom: 1 }
  position.holding.shares()
}

pub spec fn Portfolio.priced_on(self, symbol: Str) -> Date? {
  position = try @positions.get(symbol)
  position.holding.priced_on
}

pub spec fn Portfolio.spent_on(self, symbol: Str) -> Int {
  position = @positions.get(symbol) else return 0
  position.purchases
}

// The cash that a holding has paid out so far, in sales and dividends.
pub spec fn Portfolio.proceeds(self, symbol: Str) -> Int {
  position = @positions.get(symbol) else return 0
  position.purchases - position.net_purchases + position.dividends
}

// Whether no holding's purchases or proceeds have gone down.
pub spec fn Portfolio.builds_on(self, before: Portfolio) -> Bool {
  every symbol: Text {
    @spent_on(symbol) >= before.spent_on(symbol) and @proceeds(symbol) >= before.proceeds(symbol)
  }
}

pub fn Portfolio.apply(edit self, event: Event) {
  // Neither moving money nor splitting shares is a gain or a loss.
  claim if event is :contribution(_) | :withdrawal(_) | :split(_, _) {
    succeeds and @total_gain() == (old self).total_gain()
  }

  // Nothing else is ever counted as the owner's money.
  claim @net_contributions == old @net_contributions + money_added_by(event)

  // An event does just what it says to its own security's shares, and nothing to any other.
  claim if succeeds {
    every symbol: Text {
      @shares(symbol) == shares_after(event, symbol, (old self).shares(symbol))
    }
  }

  claim every symbol: Text {
    is_about(event, symbol) or identical(@positions.get(symbol), (old @positions).get(symbol))
  }

  claim if fails {
    every symbol: Text { @shares(symbol) == (old self).shares(symbol) }
  }

  // No split, trade or dividend makes a price seem fresher or older than it is.
  claim every symbol: Text { @priced_on(symbol) == (old self).priced_on(symbol) }

  // A sale takes nothing off the purchases, and nothing takes back what a holding has paid out.
  claim @builds_on(old self)

  match event {
    :contribution(amount) => {
      @cash += amount
      @net_contributions += amount
    }
    :withdrawal(amount) => {
      @cash -= amount
      @net_contributions -= amount
    }
    :interest(amount) => {
      @cash += amount
      @interest_less_fees += amount
    }
    :fee(amount) => {
      @cash -= amount
      @interest_less_fees -= amount
    }
    :buy(trade) => {
      edit position = @positions.get_or_insert_by(trade.symbol, () => Position.new())
      position.holding.buy(trade.shares, trade.amount)
      position.purchases += trade.amount
      position.net_purchases += trade.amount
      @cash -= trade.amount
    }
    :sell(trade) => {
      edit position = @positions.get_or_insert_by(trade.symbol, () => Position.new())
      position.holding.sell(trade.shares)
      position.net_purchases -= trade.amount
      @cash += trade.amount
    }
    :dividend(symbol, amount) => {
      @positions.get_or_insert_by(symbol, () => Position.new()).dividends += amount
      @cash += amount
    }
    :split(symbol, ratio) => {
      @positions.get_or_insert_by(symbol, () => Position.new()).holding.split(ratio)
    }
  }
}

// The price is kept even if no shares are held, since they may be bought before the next one.
pub fn Portfolio.set_price(edit self, symbol: Str, date: Date, price: PriceSteps) {
  claim @net_contributions == old @net_contributions and @cash == old @cash
  claim @priced_on(symbol) == if succeeds { date } else { (old self).priced_on(symbol) }
  claim every any_symbol: Text { @shares(any_symbol) == (old self).shares(any_symbol) }
  claim every other: Text {
    other == symbol or identical(@positions.get(other), (old @positions).get(other))
  }

  @positions.get_or_insert_by(symbol, () => Position.new()).holding.set_price(date, price)
}

// What a day's sales would gain on the shares that are held now, leaving out any bought since.
pub fn Portfolio.gain_on_selling(self, sales: [Trade]) -> Cents {
  var gain: Cents = 0
  for symbol, trades in sales.group_by(trade => trade.symbol) {
    position = @positions.get(symbol) else continue
    gain += position.holding.gain_on_selling(trades.map(trade => (trade.shares, trade.amount)))
  }

  gain
}

// How much more the holdings are worth at a day's trade prices than at the prices that they carry.
pub type Gap = known(Cents) | trade_has_no_price | too_large

pub fn Portfolio.gap_to(self, trades: [Trade]) -> Gap {
  if trades.any(trade => trade.price is none) { return :trade_has_no_price }

  var gap: Cents = 0
  for symbol, group in trades.group_by(trade => trade.symbol) {
    position = @positions.get(symbol) else continue
    priced = group.map(trade => (trade.shares, trade.price else panic("every trade has a price")))
    value = position.holding.value_at(priced) catch _ { return :too_large }
    gap += value - position.holding.value
  }

  :known(gap)
}

pub fn Portfolio.dividends_from(self, symbol: Str) -> Cents {
  @positions.get(symbol)?.dividends else 0
}

// Returns none if that would rest on a price that's too old, or on none.
pub fn Portfolio.value_of_shares(self, today: Date, max_age: MaxAge) -> Cents? {
  claim (result is not none) == @is_priced(today, max_age)

  if @first_stale(today, max_age) is not none { return none }
  var value: Cents = 0
  for _, position in @positions { value += position.holding.value }
  value
}

pub spec fn Portfolio.is_priced(self, today: Date, max_age: Int) -> Bool {
  every _, position in @positions {
    position.holding.count.units.value() == 0
      or freshness.is_within(position.holding.priced_on, today, max_age)
  }
}

fn Portfolio.first_stale(self, today: Date, max_age: MaxAge) -> Stale? {
  claim (result is none) == @is_priced(today, max_age)

  for symbol, position in @positions {
    if position.is_stale(today, max_age) {
      return Stale { symbol, priced_on: position.holding.priced_on }
    }
  }

  none
}

// The portfolio's value, and where it has come from since the ledger began.
pub type Valuation {
  pub readonly value: Cents,
  pub readonly net_contributions: Cents,
  pub readonly gain: Cents,
  pub readonly stale: Stale?,
}
  claim @value == @net_contributions + @gain

pub spec fn Valuation.is_of(self, portfolio: Portfolio) -> Bool {
  @gain == portfolio.total_gain() and @net_contributions == portfolio.net_contributions
}

// The gain is added up holding by holding, and isn't what's left over from the value.
pub fn Portfolio.valuation(self, today: Date, max_age: MaxAge) -> Valuation {
  claim (result.stale is none) == @is_priced(today, max_age)
  claim result.value == @cash + @positions.values().sum(position => position.holding.value)
  claim result.gain == @total_gain() and result.net_contributions == @net_contributions

  var value = @cash, gain = @interest_less_fees
  for _, position in @positions {
    value += position.holding.value
    gain += position.gain()
  }

  stale = @first_stale(today, max_age)
  Valuation { value, net_contributions: @net_contributions, gain, stale }
}
