// Follows the level of the index that the portfolio is compared with.
import time { Date }
import ./amounts { Positive, Ratio }
import ./freshness { MaxAge, Stale }

// The level is the value of what began as one share, through its splits and dividends.
pub type Index {
  pub readonly symbol: Text,
  pub readonly priced_on: Date? = none,
  shares: F64 = 1.0,
  cash: F64 = 0.0,  // dividends that are waiting for a price
  level: F64 = 0.0,
}

pub type Reading = fresh(level: F64) | stale(Stale)

pub fn Index.new(symbol: Str) -> Index {
  claim result.symbol == symbol and result.priced_on is none

  Index { symbol }
}

pub fn Index.split(edit self, ratio: Ratio) {
  // A split leaves the level, and the date of its price, as they were.
  claim identical(self, Index { ..old self, shares: @shares })

  @shares *= F64(ratio.new_shares) / F64(ratio.old_shares)
}

pub fn Index.earn(edit self, per_share: Positive) {
  // A dividend renews no price.
  claim identical(self, Index { ..old self, cash: @cash, level: @level })

  paid = F64(per_share) * @shares
  @cash += paid
  @level += paid
}

pub fn Index.set_price(edit self, date: Date, price: Positive) {
  claim @priced_on == date and @symbol == old @symbol

  @shares += @cash / F64(price)
  (@cash, @level, @priced_on) = (0.0, F64(price) * @shares, date)
}

pub fn Index.reading(self, today: Date, max_age: MaxAge) -> Reading {
  claim (result is :fresh(_)) == freshness.is_within(@priced_on, today, max_age)

  if freshness.is_fresh(@priced_on, today, max_age) { return :fresh(@level) }
  :stale(Stale { symbol: @symbol, priced_on: @priced_on })
}
