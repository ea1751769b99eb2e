// One security's shares, and what they're worth. Nothing is rounded until that's put in cents.
import big { Nat }
import time { Date }
import ./amounts { Amount, Cents, Positive, PriceSteps, Ratio, ShareSteps, TradePrice }
import ./exact { Fraction, is_nearest, nat, nearest }
import ./share_count { ShareCount, left_by_sale }

// A million shares, in steps. They cost as many cents as one share's price has steps.
const steps_per_lot = 100_000_000_000_000

pub type Refusal = too_large | too_few_shares(held: Nat)

pub type Holding {
  pub readonly count: ShareCount,

  // The price is `lot_cents` for `lot_units`. Until there's a closing price, it's the average cost.
  pub readonly lot_cents: Nat,
  pub readonly lot_units: Nat,
  pub readonly priced_on: Date?,
  pub readonly value: Amount,
}
  claim if @lot_units.value() == 0 { @count.units.value() == 0 and @priced_on is none }

  // The value is always the shares times the price, to the nearest cent.
  claim is_worth(@count.units.value(), @lot_cents.value(), @lot_units.value(), @value)

// The shares, in steps.
pub spec fn Holding.shares(self) -> Fraction { @count.shares() }

// The price that's carried for one of today's shares, in steps.
spec fn Holding.price(self) -> Fraction {
  Fraction {
    top: @lot_cents.value() * @count.units_per_step.value() * steps_per_lot,
    bottom: @lot_units.value(),
  }
}

spec fn is_worth(units: Int, lot_cents: Int, lot_units: Int, value: Int) -> Bool {
  if lot_units == 0 { value == 0 } else { is_nearest(value, units * lot_cents, lot_units) }
}

fn worth(units: Nat, lot_cents: Nat, lot_units: Nat) -> Amount {
  proved require lot_units.value() > 0
  claim if succeeds {
    is_worth(units.value(), lot_cents.value(), lot_units.value(), result)
  }

  cents = nearest(units.mul(lot_cents), lot_units).to_u64() else fail Refusal.too_large
  Amount.of(cents) else fail Refusal.too_large
}

pub fn Holding.new() -> Holding {
  claim result.value == 0 and result.shares() == Fraction { top: 0, bottom: 1 }
  claim result.priced_on is none

  Holding {
    count: ShareCount.new(),
    lot_cents: nat(0),
    lot_units: nat(0),
    priced_on: none,
    value: 0,
  }
}

pub fn Holding.is_held(self) -> Bool { not @count.units.is_zero() }

// The limits for a `check` note, as percentages of the price that's carried.
const lowest_price_percent = 70
const highest_price_percent = 140
const largest_dividend_percent = 20

// An amount for each share, and the price that's carried, as whole numbers on one scale.
data Comparison { found: Nat, carried: Nat }

// Compares `cents` for so many steps of a share with the last price, which any splits since have
// divided. Returns none if there has been no price.
fn Holding.compare(self, cents: Amount, steps: ShareSteps) -> Comparison? {
  if @priced_on is none { return none }
  Comparison {
    found: @lot_units.mul(nat(cents)),
    carried: @lot_cents.mul(@count.units_per_step).mul(nat(steps)),
  }
}

fn Comparison.is_below(self, percent: Positive) -> Bool {
  @found.mul(nat(100)).compare(@carried.mul(nat(percent))) < 0
}

fn Comparison.is_above(self, percent: Positive) -> Bool {
  @found.mul(nat(100)).compare(@carried.mul(nat(percent))) > 0
}

fn Comparison.is_far(self) -> Bool {
  claim result == not (70 * @carried.value() <= 100 * @found.value() <= 140 * @carried.value())

  @is_below(lowest_price_percent) or @is_above(highest_price_percent)
}

// The last price as it was quoted, unless a split has divided it since.
fn Holding.quoted_price(self) -> u64? {
  if @priced_on is none { return none }
  (lot_units, units_per_step) = (try @lot_units.to_u64(), try @count.units_per_step.to_u64())
  if i128(lot_units) == i128(units_per_step) * steps_per_lot { @lot_cents.to_u64() } else { none }
}

pub fn Holding.is_far_price(self, price: PriceSteps) -> Bool {
  spec last = @price()
  claim result
    == (@priced_on is not none
      and not (70 * last.top <= 100 * price * last.bottom <= 140 * last.top))

  // Nearly every price has had no split since the last, and needs no slow big numbers.
  if @quoted_price() is some(quoted) {
    (found, carried) = (i128(price), i128(quoted))
    return not (lowest_price_percent * carried <= 100 * found <= highest_price_percent * carried)
  }

  @compare(price, steps_per_lot) is some(comparison) and comparison.is_far()
}

// The same, for the price that a trade's amount comes to for each of its shares.
pub fn Holding.is_far_amount(self, shares: ShareSteps, amount: Amount) -> Bool {
  spec last = @price()
  spec paid = Fraction { top: amount * steps_per_lot, bottom: shares }
  claim result
    == (@priced_on is not none
      and not (70 * last.top * paid.bottom
        <= 100 * paid.top * last.bottom
        <= 140 * last.top * paid.bottom))

  @compare(amount, shares) is some(comparison) and comparison.is_far()
}

pub fn Holding.is_large_dividend(self, per_share: Positive) -> Bool {
  spec last = @price()
  claim result == (@priced_on is not none and 100 * per_share * last.bottom > 20 * last.top)

  @compare(per_share, steps_per_lot) is some(comparison)
    and comparison.is_above(largest_dividend_percent)
}

pub fn Holding.set_price(edit self, date: Date, price: PriceSteps) {
  claim if succeeds {
    @priced_on == date and @price().top == price * @price().bottom
  }

  claim if fails { identical(self, old self) }
  claim @shares() == (old self).shares()

  lot_cents = nat(price)
  lot_units = @count.units_per_step.mul(nat(steps_per_lot))
  @value = worth(@count.units, lot_cents, lot_units)
  (@lot_cents, @lot_units, @priced_on) = (lot_cents, lot_units, date)
}

pub fn Holding.buy(edit self, shares: ShareSteps, cost: Amount) {
  claim if succeeds { @shares() == (old self).shares().plus(shares) }
  claim if fails { identical(self, old self) }

  // A trade doesn't set a price.
  claim @priced_on == old @priced_on
  claim if @priced_on is not none { @price() == (old self).price() }

  // With no price to compare it with, a purchase is neither a gain nor a loss.
  claim if succeeds and @priced_on is none { @value == old @value + cost }

  count = @count.after_buying(shares)
  if @priced_on is not none {
    @value = worth(count.units, @lot_cents, @lot_units)
  } else {
    lot_cents = nat(@value).add(nat(cost))
    @value = worth(count.units, lot_cents, count.units)
    (@lot_cents, @lot_units) = (lot_cents, count.units)
  }

  @count = count
}

pub fn Holding.sell(edit self, shares: ShareSteps) {
  claim if succeeds { @shares() == left_by_sale((old self).shares(), shares) }
  claim if fails { identical(self, old self) }
  claim @priced_on == old @priced_on and @price() == (old self).price()

  count = @count.after_selling(nat(shares)) else fail Refusal.too_few_shares(@count.steps())
  @value = worth(count.units, @lot_cents, @lot_units)
  @count = count
}

// What a day's sales would gain on the shares that are held now. If more are sold than these, as
// after a purchase, these fetch the sales' average price.
pub fn Holding.gain_on_selling(self, sales: [(ShareSteps, Amount)]) -> Cents {
  if not @is_held() { return 0 }

  var sold = nat(0)
  for (shares, _) in sales { sold = sold.add(nat(shares)) }
  if @count.after_selling(sold) is some(left) {
    kept = worth(left.units, @lot_cents, @lot_units) catch _ {
      panic("fewer shares are worth no more")
    }

    return sales.sum(((_, amount)) => i128(amount)) + kept - @value
  }

  var fetched: Cents = 0
  for (_, amount) in sales {
    fetched += nearest(nat(amount).mul(@count.steps()), sold).to_u64()
      else panic("it's a part of the amount")
  }

  fetched - @value
}

// What the shares are worth at the average price of these trades, weighted by shares.
pub fn Holding.value_at(self, trades: [(ShareSteps, TradePrice)]) -> Amount {
  require trades.size > 0
  claim if succeeds {
    is_nearest(
      result,
      @shares().top * trades.sum(((shares, price)) => shares * price),
      @shares().bottom * trades.sum(((shares, _)) => shares) * steps_per_lot,
    )
  }

  var lot_cents = nat(0), lots = nat(0)
  for (shares, price) in trades {
    lot_cents = lot_cents.add(nat(shares).mul(nat(price)))
    lots = lots.add(nat(shares))
  }

  worth(@count.units, lot_cents, @count.units_per_step.mul(lots).mul(nat(steps_per_lot)))
}

// The last price is carried across the split, and gets no fresher by it.
pub fn Holding.split(edit self, ratio: Ratio) {
  claim @value == old @value and @priced_on == old @priced_on

  // The shares are multiplied by exactly the ratio, and the price is divided by it.
  claim @shares() == (old self).shares().times(ratio)
  claim @price().is_scaled((old self).price(), ratio.old_shares, ratio.new_shares)

  @count.split(ratio)
  @lot_units = @lot_units.mul(nat(ratio.new_shares))
}
