// Follows the level of the index that the portfolio is compared with.
import time { Date }
import ./amounts { Positive, Ratio }
import ./freshness { MaxAge, Stale }
import ./mix { Mix, Percentage }

// One symbol of the index. Its level is the value of what began as one share, through its splits
// and dividends, and the index holds so many units of that.
data Part {
  percentage: Percentage,
  priced_on: Date? = none,
  shares: F64 = 1.0,
  cash: F64 = 0.0,  // dividends that are waiting for a price
  level: F64 = 0.0,
  units: F64 = 1.0,
}

// The parts are in the owner's order. The index is due while it has to be set to their percentages.
pub type Index { parts: Map<Text, Part>, is_due: Bool = true }

// Rebalancing changes the scale, so only the levels at one day's opening and close can be compared.
pub type Reading = fresh(level: F64) | stale(Stale)

pub fn Index.new(chosen: Mix) -> Index {
  claim result.is_of(chosen) and every symbol: Text { result.priced_on(symbol) is none }

  var parts = Map<Text, Part>()
  for symbol, percentage in chosen.percentages { parts[symbol] = Part { percentage } }
  Index { parts }
}

pub fn Index.has(self, symbol: Str) -> Bool { @parts.has(symbol) }

pub spec fn Index.is_of(self, chosen: Mix) -> Bool {
  every symbol: Text { @parts.has(symbol) == chosen.percentages.has(symbol) }
}

pub spec fn Index.priced_on(self, symbol: Str) -> Date? {
  part = try @parts.get(symbol)
  part.priced_on
}

pub fn Index.split(edit self, symbol: Str, ratio: Ratio) {
  // A split changes only shares, so it leaves each level, and the date of each price, as they were.
  claim @is_due == old @is_due
  claim every named: Text {
    identical(
      @parts.get(named).map(part => Part { ..part, shares: 0.0 }),
      (old @parts).get(named).map(part => Part { ..part, shares: 0.0 }),
    )
  }

  edit part = @parts.get(symbol) else return
  part.shares *= F64(ratio.new_shares) / F64(ratio.old_shares)
}

pub fn Index.earn(edit self, symbol: Str, per_share: Positive) {
  // A dividend renews no price.
  claim every named: Text {
    @has(named) == (old self).has(named) and @priced_on(named) == (old self).priced_on(named)
  }

  edit part = @parts.get(symbol) else return
  paid = F64(per_share) * part.shares
  part.cash += paid
  part.level += paid
}

pub fn Index.set_price(edit self, symbol: Str, date: Date, price: Positive) {
  claim every named: Text {
    @has(named) == (old self).has(named)
      and @priced_on(named)
        == if named == symbol and @has(symbol) { date } else { (old self).priced_on(named) }
  }

  edit part = @parts.get(symbol) else return
  part.shares += part.cash / F64(price)
  (part.cash, part.level, part.priced_on) = (0.0, F64(price) * part.shares, date)
}

pub fn Index.fall_due(edit self) { @is_due = true }

// This is for a day's opening, so it's given the day before. With a price too old, it stays due.
pub fn Index.rebalance_if_due(edit self, yesterday: Date, max_age: MaxAge) {
  // The weights are never set from an old price, or when they aren't due.
  claim if not old @is_due or not (old self).is_priced(yesterday, max_age) {
    identical(self, old self)
  }

  // So the wait ends at the first opening with no price too old, which the setting doesn't renew.
  claim @is_due == (old @is_due and not (old self).is_priced(yesterday, max_age))
  claim every named: Text {
    @has(named) == (old self).has(named) and @priced_on(named) == (old self).priced_on(named)
  }

  if not @is_due or @reading(yesterday, max_age) is :stale(_) { return }
  @is_due = false

  // A lone part is always at its percentage, and setting it would only add rounding.
  if @parts.size == 1 { return }
  for _, edit part in @parts { part.units = F64(part.percentage) / part.level }
}

pub spec fn Index.is_priced(self, today: Date, max_age: Int) -> Bool {
  every _, part in @parts { freshness.is_within(part.priced_on, today, max_age) }
}

pub fn Index.reading(self, today: Date, max_age: MaxAge) -> Reading {
  claim (result is :fresh(_)) == @is_priced(today, max_age)

  var level = 0.0
  for symbol, part in @parts {
    if not freshness.is_fresh(part.priced_on, today, max_age) {
      return :stale(Stale { symbol, priced_on: part.priced_on })
    }

    level += part.units * part.level
  }

  :fresh(level)
}
