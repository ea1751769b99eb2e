// When an account is winding up, and the sum that its late income and fees are measured against.
import ./amounts { Cents }
import ./portfolio { Portfolio }

// The sum that was withdrawn, at three points of one day. It's 0 unless the account is winding up.
pub type WindingUp {
  pub readonly for_income: Cents = 0,
  pub readonly for_fees: Cents = 0,
  at_close: Cents = 0,
}

// What the owner did on one day.
pub data Activity {
  contributed: Cents,
  cash_with_contributions: Cents,
  has_purchase: Bool,
  withdrawn: Cents,
}

pub fn WindingUp.new() -> WindingUp { WindingUp {} }

// Income comes before the contributions and purchases that can end it, and fees come after them.
// An account that's back in use may start winding up again at that day's close.
pub fn WindingUp.next_day(self, activity: Activity, closing: Portfolio) -> WindingUp {
  sum = @at_close
  is_refilled = activity.contributed > 0 and not is_remnant(activity.cash_with_contributions, sum)
  if sum > 0 and not is_refilled and not activity.has_purchase {
    return WindingUp { for_income: sum, for_fees: sum, at_close: sum }
  }

  starts = is_remnant(closing.cash, activity.withdrawn) and not closing.has_shares()
  WindingUp { for_income: sum, at_close: if starts { activity.withdrawn } else { 0 } }
}

// Whether the cash is less than 5% of the sum.
fn is_remnant(cash: Cents, sum: Cents) -> Bool { cash * 20 < sum }
