// A number of shares, through purchases, sales and splits.
//
// Shares are counted exactly, in units that a split subdivides. So a 1-for-3 split of 100 shares
// leaves 33 1/3 of them.
import big { Nat }
import ./amounts { Ratio, ShareSteps }
import ./exact { Fraction, nat, nearest }

const steps_per_share = 100_000_000

pub type ShareCount { pub readonly units: Nat, pub readonly units_per_step: Nat }
  claim @units_per_step.value() > 0

// The shares, in steps.
pub spec fn ShareCount.shares(self) -> Fraction {
  Fraction { top: @units.value(), bottom: @units_per_step.value() }
}

// If what's left would be shown as a whole number of shares, or as none, it's exactly that.
pub spec fn left_by_sale(held: Fraction, sold: Int) -> Fraction {
  shown = (2 * held.top + held.bottom) / (2 * held.bottom) - sold
  if shown % steps_per_share == 0 {
    Fraction { ..held, top: shown * held.bottom }
  } else {
    held.plus(-sold)
  }
}

pub fn ShareCount.new() -> ShareCount {
  claim result.shares() == Fraction { top: 0, bottom: 1 }

  ShareCount { units: nat(0), units_per_step: nat(1) }
}

// The shares as a statement would show them, to the nearest step.
pub fn ShareCount.steps(self) -> Nat { nearest(@units, @units_per_step) }

pub fn ShareCount.split(edit self, ratio: Ratio) {
  claim @shares() == (old self).shares().times(ratio)

  @units = @units.mul(nat(ratio.new_shares))
  @units_per_step = @units_per_step.mul(nat(ratio.old_shares))
}

pub fn ShareCount.after_buying(self, bought: ShareSteps) -> ShareCount {
  claim result.shares() == @shares().plus(bought)

  ShareCount { ..copy self, units: @units.add(@units_per_step.mul(nat(bought))) }
}

// A sale that leaves a whole number of shares also clears a fraction too small to write, which a
// later split would magnify. Returns none if there aren't enough shares.
pub fn ShareCount.after_selling(self, sold: Nat) -> ShareCount? {
  spec left = left_by_sale(@shares(), sold.value())
  claim if result is some(count) { count.shares() == left } else { left.top < 0 }

  shown = try @steps().checked_sub(sold)
  if is_whole(shown) {
    return ShareCount { ..copy self, units: @units_per_step.mul(shown) }
  }

  ShareCount { ..copy self, units: try @units.checked_sub(@units_per_step.mul(sold)) }
}

pub fn ShareCount.is_whole_after_selling(self, sold: ShareSteps) -> Bool {
  @steps().checked_sub(nat(sold)) is some(shown) and is_whole(shown)
}

fn is_whole(steps: Nat) -> Bool {
  claim result == (steps.value() % steps_per_share == 0)

  shares = steps.div_rem(nat(steps_per_share)) else panic("a share has steps")
  shares.remainder.is_zero()
}
