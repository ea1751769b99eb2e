// One security's shares, and what they're worth.
//
// Shares are counted exactly, in units that a split subdivides. So a 1-for-3 split of 100 shares
// leaves 33 1/3 of them, and nothing is rounded until the value is put in cents.
import big { Nat }
import time { Date }
import ./amounts { Amount, Cents, Positive, PriceSteps, Ratio, ShareSteps, TradePrice }

const steps_per_share = 100_000_000

// A million shares, in steps. They cost as many cents as one share's price has steps.
const steps_per_lot: u64 = 100_000_000_000_000

pub type Refusal = too_large | too_few_shares(held: Nat)

pub type Holding {
  pub readonly units: Nat,
  pub readonly units_per_step: Nat,

  // The price is `lot_cents` for `lot_units`. Until there's a closing price, it's the average cost.
  pub readonly lot_cents: Nat,
  pub readonly lot_units: Nat,
  pub readonly priced_on: Date?,
  pub readonly value: Amount,
}
  claim @units_per_step.value() > 0
  claim if @lot_units.value() == 0 { @units.value() == 0 and @priced_on is none }

  // The value is always the shares times the price, to the nearest cent.
  claim is_worth(@units.value(), @lot_cents.value(), @lot_units.value(), @value)

// An exact number of shares, or an exact price.
pub spec data Fraction { top: Int, bottom: Int }

spec fn Fraction.is_scaled(self, before: Fraction, times: Int, over: Int) -> Bool {
  @top * before.bottom * over == before.top * @bottom * times
}

pub spec fn Fraction.plus(self, n: Int) -> Fraction {
  Fraction { top: @top + n * @bottom, bottom: @bottom }
}

pub spec fn Fraction.times(self, ratio: Ratio) -> Fraction {
  Fraction { top: @top * ratio.new_shares, bottom: @bottom * ratio.old_shares }
}

// If what's left would be shown as a whole number of shares, or as none, it's exactly that.
pub spec fn Fraction.after_selling(self, sold: Int) -> Fraction {
  shown = (2 * @top + @bottom) / (2 * @bottom) - sold
  if shown % steps_per_share == 0 {
    Fraction { ..self, top: shown * @bottom }
  } else {
    @plus(-sold)
  }
}

// The shares, in steps.
pub spec fn Holding.shares(self) -> Fraction {
  Fraction { top: @units.value(), bottom: @units_per_step.value() }
}

// The price that's carried for one of today's shares, in steps.
spec fn Holding.price(self) -> Fraction {
  Fraction {
    top: @lot_cents.value() * @units_per_step.value() * steps_per_lot,
    bottom: @lot_units.value(),
  }
}

spec fn is_worth(units: Int, lot_cents: Int, lot_units: Int, value: Int) -> Bool {
  if lot_units == 0 { value == 0 } else { is_nearest(value, units * lot_cents, lot_units) }
}

// Whether `n` is the whole number nearest to `top / bottom`, with a half rounded up.
spec fn is_nearest(n: Int, top: Int, bottom: Int) -> Bool {
  2 * n * bottom - bottom <= 2 * top < 2 * n * bottom + bottom
}

fn nearest(top: Nat, bottom: Nat) -> Nat {
  proved require bottom.value() > 0
  claim is_nearest(result.value(), top.value(), bottom.value())

  division = top.add(top).add(bottom).div_rem(bottom.add(bottom)) else panic("bottom isn't 0")
  division.quotient
}

fn worth(units: Nat, lot_cents: Nat, lot_units: Nat) -> Amount {
  proved require lot_units.value() > 0
  claim if succeeds {
    is_worth(units.value(), lot_cents.value(), lot_units.value(), result)
  }

  cents = nearest(units.mul(lot_cents), lot_units).to_u64() else fail Refusal.too_large
  Amount.of(cents) else fail Refusal.too_large
}

fn nat(n: Int) -> Nat {
  require n >= 0
  claim result.value() == n

  Nat.from_u64(u64(n))
}

pub fn Holding.new() -> Holding {
  claim result.value == 0 and result.shares() == Fraction { top: 0, bottom: 1 }
  claim result.priced_on is none

  Holding {
    units: nat(0),
    units_per_step: nat(1),
    lot_cents: nat(0),
    lot_units: nat(0),
    priced_on: none,
    value: 0,
  }
}

pub fn Holding.is_held(self) -> Bool { not @units.is_zero() }

// The shares as a statement would show them, to the nearest step.
pub fn Holding.share_steps(self) -> Nat { nearest(@units, @units_per_step) }

// Whether a price is too far from the last one, which any splits since have divided.
pub fn Holding.is_far_price(self, price: PriceSteps) -> Bool {
  spec last = @price()
  claim result
    == (@priced_on is not none
      and not (70 * last.top <= 100 * price * last.bottom <= 140 * last.top))

  if @priced_on is none { return false }

  // Nearly every price has had no split since the last, and needs no slow big numbers.
  if (@lot_cents.to_u64(), @lot_units.to_u64(), @units_per_step.to_u64())
        is (some(quoted), some(lot_units), some(units_per_step))
      and i128(lot_units) == i128(units_per_step) * steps_per_lot {
    return not (70 * i128(quoted) <= 100 * i128(price) <= 140 * i128(quoted))
  }

  is_far(
    @lot_units.mul(nat(price)),
    @lot_cents.mul(@units_per_step).mul(Nat.from_u64(steps_per_lot)),
  )
}

// The same, for the price that a trade's amount comes to for each of its shares.
pub fn Holding.is_far_amount(self, shares: ShareSteps, amount: Amount) -> Bool {
  spec last = @price()
  spec paid = Fraction { top: amount * steps_per_lot, bottom: shares }
  claim result
    == (@priced_on is not none
      and not (70 * last.top * paid.bottom
        <= 100 * paid.top * last.bottom
        <= 140 * last.top * paid.bottom))

  if @priced_on is none { return false }
  is_far(@lot_units.mul(nat(amount)), @lot_cents.mul(@units_per_step).mul(nat(shares)))
}

fn is_far(found: Nat, expected: Nat) -> Bool {
  claim result == not (70 * expected.value() <= 100 * found.value() <= 140 * expected.value())

  // The floor is 70%, so twice the floor is 140%.
  (percent, floor) = (found.mul(nat(100)), expected.mul(nat(70)))
  percent.compare(floor) < 0 or percent.compare(floor.add(floor)) > 0
}

pub fn Holding.is_large_dividend(self, per_share: Positive) -> Bool {
  spec last = @price()
  claim result == (@priced_on is not none and 100 * per_share * last.bottom > 20 * last.top)

  if @priced_on is none { return false }
  limit = @lot_cents.mul(@units_per_step).mul(Nat.from_u64(steps_per_lot / 100 * 20))
  @lot_units.mul(nat(per_share)).compare(limit) > 0
}

pub fn Holding.set_price(edit self, date: Date, price: PriceSteps) {
  claim if succeeds {
    @priced_on == date and @price().top == price * @price().bottom
  }

  claim if fails { identical(self, old self) }
  claim @shares() == (old self).shares()

  lot_cents = nat(price)
  lot_units = @units_per_step.mul(Nat.from_u64(steps_per_lot))
  @value = worth(@units, lot_cents, lot_units)
  (@lot_cents, @lot_units, @priced_on) = (lot_cents, lot_units, date)
}

pub fn Holding.buy(edit self, shares: ShareSteps, cost: Amount) {
  claim if succeeds { @shares() == (old self).shares().plus(shares) }
  claim if fails { identical(self, old self) }

  // A trade doesn't set a price.
  claim @priced_on == old @priced_on
  claim if @priced_on is not none { @price() == (old self).price() }

  // With no price to compare it with, a purchase is neither a gain nor a loss.
  claim if succeeds and @priced_on is none { @value == old @value + cost }

  units = @units.add(@units_per_step.mul(nat(shares)))
  if @priced_on is not none {
    @value = worth(units, @lot_cents, @lot_units)
  } else {
    lot_cents = nat(@value).add(nat(cost))
    @value = worth(units, lot_cents, units)
    (@lot_cents, @lot_units) = (lot_cents, units)
  }

  @units = units
}

fn is_whole(steps: Nat) -> Bool {
  claim result == (steps.value() % steps_per_share == 0)

  shares = steps.div_rem(nat(steps_per_share)) else panic("a share has steps")
  shares.remainder.is_zero()
}

pub fn Holding.is_whole_after_selling(self, shares: ShareSteps) -> Bool {
  @share_steps().checked_sub(nat(shares)) is some(shown) and is_whole(shown)
}

// A sale that leaves a whole number of shares also clears a fraction too small to write, which a
// later split would magnify. Returns none if there aren't enough shares.
fn Holding.units_after_selling(self, sold: Nat) -> Nat? {
  spec left = @shares().after_selling(sold.value()).top
  claim if result is some(units) { units.value() == left } else { left < 0 }

  shown = try @share_steps().checked_sub(sold)
  if is_whole(shown) { return @units_per_step.mul(shown) }
  @units.checked_sub(@units_per_step.mul(sold))
}

pub fn Holding.sell(edit self, shares: ShareSteps) {
  claim if succeeds { @shares() == (old self).shares().after_selling(shares) }
  claim if fails { identical(self, old self) }
  claim @priced_on == old @priced_on and @price() == (old self).price()

  units = @units_after_selling(nat(shares)) else fail Refusal.too_few_shares(@share_steps())
  @value = worth(units, @lot_cents, @lot_units)
  @units = units
}

// What a day's sales would gain on the shares that are held now. If more are sold than these, as
// after a purchase, these fetch the sales' average price.
pub fn Holding.gain_on_selling(self, sales: [(ShareSteps, Amount)]) -> Cents {
  if not @is_held() { return 0 }

  var sold = nat(0)
  for (shares, _) in sales { sold = sold.add(nat(shares)) }
  if @units_after_selling(sold) is some(units) {
    kept = worth(units, @lot_cents, @lot_units) catch _ { panic("fewer shares are worth no more") }
    return sales.sum(((_, amount)) => i128(amount)) + kept - @value
  }

  var fetched: Cents = 0
  for (_, amount) in sales {
    fetched += nearest(nat(amount).mul(@share_steps()), sold).to_u64()
      else panic("it's a part of the amount")
  }

  fetched - @value
}

// What the shares are worth at the average price of these trades, weighted by shares.
pub fn Holding.value_at(self, trades: [(ShareSteps, TradePrice)]) -> Amount {
  require trades.size > 0
  claim if succeeds {
    is_nearest(
      result,
      @shares().top * trades.sum(((shares, price)) => shares * price),
      @shares().bottom * trades.sum(((shares, _)) => shares) * steps_per_lot,
    )
  }

  var lot_cents = nat(0), lots = nat(0)
  for (shares, price) in trades {
    lot_cents = lot_cents.add(nat(shares).mul(nat(price)))
    lots = lots.add(nat(shares))
  }

  worth(@units, lot_cents, @units_per_step.mul(lots).mul(Nat.from_u64(steps_per_lot)))
}

// The last price is carried across the split, and gets no fresher by it.
pub fn Holding.split(edit self, ratio: Ratio) {
  claim @value == old @value and @priced_on == old @priced_on

  // The shares are multiplied by exactly the ratio, and the price is divided by it.
  claim @shares() == (old self).shares().times(ratio)
  claim @price().is_scaled((old self).price(), ratio.old_shares, ratio.new_shares)

  @units = @units.mul(nat(ratio.new_shares))
  @lot_units = @lot_units.mul(nat(ratio.new_shares))
  @units_per_step = @units_per_step.mul(nat(ratio.old_shares))
}
