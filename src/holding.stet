// One security's shares, and what they're worth.
//
// Shares are counted exactly, in units that a split subdivides. So a 1-for-3 split of 100 shares
// leaves 33 1/3 of them, and nothing is rounded until the value is put in cents.
import big { Nat }
import time { Date }
import ./amounts { Amount, PriceSteps, Ratio, ShareSteps }

// A million shares, in steps. They cost as many cents as one share's price has steps.
const steps_per_lot: u64 = 100_000_000_000_000

pub type Refusal = too_large | too_few_shares(held: Nat)

pub type Holding {
  pub readonly units: Nat,
  pub readonly units_per_step: Nat,

  // The price is `lot_cents` for `lot_units`. Until there's a closing price, it's the average cost.
  pub readonly lot_cents: Nat,
  pub readonly lot_units: Nat,
  pub readonly priced_on: Date?,
  pub readonly value: Amount,
}
  claim @units_per_step.value() > 0
  claim if @lot_units.value() == 0 { @units.value() == 0 and @priced_on is none }

  // The value is always the shares times the price, to the nearest cent.
  claim is_worth(@units.value(), @lot_cents.value(), @lot_units.value(), @value)

spec fn is_worth(units: Int, lot_cents: Int, lot_units: Int, value: Int) -> Bool {
  if lot_units == 0 { value == 0 } else { is_nearest(value, units * lot_cents, lot_units) }
}

// Whether `n` is the whole number nearest to `top / bottom`, with a half rounded up.
spec fn is_nearest(n: Int, top: Int, bottom: Int) -> Bool {
  2 * n * bottom - bottom <= 2 * top < 2 * n * bottom + bottom
}

fn nearest(top: Nat, bottom: Nat) -> Nat {
  proved require bottom.value() > 0
  claim is_nearest(result.value(), top.value(), bottom.value())

  division = top.add(top).add(bottom).div_rem(bottom.add(bottom)) else panic("bottom isn't 0")
  division.quotient
}

fn worth(units: Nat, lot_cents: Nat, lot_units: Nat) -> Amount {
  proved require lot_units.value() > 0
  claim if succeeds {
    is_worth(units.value(), lot_cents.value(), lot_units.value(), result)
  }

  cents = nearest(units.mul(lot_cents), lot_units).to_u64() else fail Refusal.too_large
  Amount.of(cents) else fail Refusal.too_large
}

fn nat(n: Int) -> Nat {
  require n >= 0
  claim result.value() == n

  Nat.from_u64(u64(n))
}

pub fn Holding.new() -> Holding {
  claim result.value == 0 and result.units.value() == 0

  Holding {
    units: nat(0),
    units_per_step: nat(1),
    lot_cents: nat(0),
    lot_units: nat(0),
    priced_on: none,
    value: 0,
  }
}

pub fn Holding.is_held(self) -> Bool { not @units.is_zero() }

// The shares as a statement would show them, to the nearest step.
pub fn Holding.share_steps(self) -> Nat { nearest(@units, @units_per_step) }

pub fn Holding.set_price(edit self, date: Date, price: PriceSteps) {
  claim if succeeds { @priced_on == date }

  lot_cents = nat(price)
  lot_units = @units_per_step.mul(Nat.from_u64(steps_per_lot))
  @value = worth(@units, lot_cents, lot_units)
  (@lot_cents, @lot_units, @priced_on) = (lot_cents, lot_units, date)
}

pub fn Holding.buy(edit self, shares: ShareSteps, cost: Amount) {
  claim @priced_on == old @priced_on

  bought = @units_per_step.mul(nat(shares))
  units = @units.add(bought)
  if @priced_on is not none {
    @value = worth(units, @lot_cents, @lot_units)
  } else {
    lot_cents = @lot_cents.add(nat(cost))
    lot_units = @lot_units.add(bought)
    @value = worth(units, lot_cents, lot_units)
    (@lot_cents, @lot_units) = (lot_cents, lot_units)
  }

  @units = units
}

// Selling all the shares that `share_steps` shows also clears a fraction too small to write.
pub fn Holding.sell(edit self, shares: ShareSteps) {
  claim @priced_on == old @priced_on

  held = @share_steps()
  if held == nat(shares) {
    (@units, @value) = (nat(0), 0)
    return
  }

  units =
    @units.checked_sub(@units_per_step.mul(nat(shares))) else fail Refusal.too_few_shares(held)
  @value = worth(units, @lot_cents, @lot_units)
  @units = units
}

// The last price is carried across the split, and gets no fresher by it.
pub fn Holding.split(edit self, ratio: Ratio) {
  claim @value == old @value and @priced_on == old @priced_on

  // The shares are multiplied by exactly the ratio.
  claim @units.value() * (old @units_per_step.value()) * ratio.old_shares
    == (old @units.value()) * @units_per_step.value() * ratio.new_shares

  @units = @units.mul(nat(ratio.new_shares))
  @lot_units = @lot_units.mul(nat(ratio.new_shares))
  @units_per_step = @units_per_step.mul(nat(ratio.old_shares))
}
