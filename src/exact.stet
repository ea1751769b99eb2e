// Arithmetic that rounds only when it's asked to.
import big { Nat }
import ./amounts { Ratio }

// An exact number of shares, or an exact price.
pub spec data Fraction { top: Int, bottom: Int }

pub spec fn Fraction.is_scaled(self, before: Fraction, times: Int, over: Int) -> Bool {
  @top * before.bottom * over == before.top * @bottom * times
}

pub spec fn Fraction.plus(self, n: Int) -> Fraction {
  Fraction { top: @top + n * @bottom, bottom: @bottom }
}

pub spec fn Fraction.times(self, ratio: Ratio) -> Fraction {
  Fraction { top: @top * ratio.new_shares, bottom: @bottom * ratio.old_shares }
}

// Whether `n` is the whole number nearest to `top / bottom`, with a half rounded up.
pub spec fn is_nearest(n: Int, top: Int, bottom: Int) -> Bool {
  2 * n * bottom - bottom <= 2 * top < 2 * n * bottom + bottom
}

pub fn nearest(top: Nat, bottom: Nat) -> Nat {
  proved require bottom.value() > 0
  claim is_nearest(result.value(), top.value(), bottom.value())

  division = top.add(top).add(bottom).div_rem(bottom.add(bottom)) else panic("bottom isn't 0")
  division.quotient
}

pub fn nat(n: Int) -> Nat {
  require n >= 0
  claim result.value() == n

  Nat.from_u64(u64(n))
}
