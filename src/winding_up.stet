// When an account is winding up, and the sum that its late gains and losses are measured against.
import time { Date }
import ./amounts { Cents }
import ./freshness { MaxAge }
import ./portfolio { Portfolio }

// The sum that was withdrawn, at three points of one day. It's 0 unless the account is winding up.
pub type WindingUp {
  pub readonly at_opening: Cents = 0,
  pub readonly after_purchases: Cents = 0,
  pub readonly at_close: Cents = 0,
}
  // Only the close can set a new sum.
  claim @after_purchases == 0 or @after_purchases == @at_opening

// What the owner did on one day.
pub data Activity {
  date: Date,
  contributed: Cents,
  cash_with_contributions: Cents,
  has_purchase: Bool,
  withdrawn: Cents,
}

pub fn WindingUp.new() -> WindingUp { WindingUp {} }

// Income and prices come before the contributions and purchases that can end it, and fees come
// after them. An account that's back in use may start winding up again at that day's close.
pub fn WindingUp.next_day(
  self,
  activity: Activity,
  closing: Portfolio,
  max_age: MaxAge,
) -> WindingUp {
  claim closing.is_priced(activity.date, max_age) or result.at_close == result.after_purchases

  sum = @at_close
  is_refilled = activity.contributed > 0 and not is_remnant(activity.cash_with_contributions, sum)
  if sum > 0 and not is_refilled and not activity.has_purchase {
    return WindingUp { at_opening: sum, after_purchases: sum, at_close: sum }
  }

  starts = activity.withdrawn > 0 and is_emptied(closing, activity, max_age)
  WindingUp { at_opening: sum, at_close: if starts { activity.withdrawn } else { 0 } }
}

// Shares that are worth less than this in all are only a sliver.
const sliver_limit = 1000

fn is_emptied(closing: Portfolio, activity: Activity, max_age: MaxAge) -> Bool {
  in_shares = closing.value_of_shares(activity.date, max_age) else return false
  in_shares < sliver_limit and is_remnant(closing.cash + in_shares, activity.withdrawn)
}

// Whether what's left is less than 5% of the sum.
fn is_remnant(left: Cents, sum: Cents) -> Bool { left * 20 < sum }
