// When an account is winding up, and the payout that its late gains and losses are measured
// against.
import time { Date }
import ./amounts { Cents }
import ./freshness { MaxAge }
import ./portfolio { Portfolio }

// The total of the day's withdrawals that started it.
pub type Payout = Cents where it > 0

// The payout in each of a day's three steps, or none if the account isn't then winding up.
pub type WindingUp {
  // This is carried over from the last close.
  pub readonly at_opening: Payout? = none,
  // By now the day's contributions or purchases may have ended it.
  pub readonly before_withdrawals: Payout? = none,
  // And by now the day's withdrawals may have started it.
  pub readonly at_close: Payout? = none,
}
  // Only the close can set a new payout.
  claim @before_withdrawals is none or @before_withdrawals == @at_opening

// What the owner did on one day.
pub data Activity {
  date: Date,
  contributed: Cents,
  cash_with_contributions: Cents,
  has_purchase: Bool,
  withdrawn: Cents,
}

pub fn WindingUp.new() -> WindingUp { WindingUp {} }

// An account that's back in use may start winding up again at that day's close.
pub fn WindingUp.next_day(
  self,
  activity: Activity,
  closing: Portfolio,
  max_age: MaxAge,
) -> WindingUp {
  claim closing.is_priced(activity.date, max_age) or result.at_close == result.before_withdrawals

  if @at_close is some(payout) and not is_back_in_use(activity, payout) {
    return WindingUp { at_opening: payout, before_withdrawals: payout, at_close: payout }
  }

  WindingUp { at_opening: @at_close, at_close: new_payout(activity, closing, max_age) }
}

fn is_back_in_use(activity: Activity, payout: Payout) -> Bool {
  activity.has_purchase
    or (activity.contributed > 0 and not is_remnant(activity.cash_with_contributions, payout))
}

// Shares that are worth less than this in all are only a sliver.
const sliver_limit_cents = 1000

// Returns none unless the day's withdrawals emptied the account, at prices that aren't too old.
fn new_payout(activity: Activity, closing: Portfolio, max_age: MaxAge) -> Payout? {
  payout = try Payout.of(activity.withdrawn)
  in_shares = try closing.value_of_shares(activity.date, max_age)
  is_emptied = in_shares < sliver_limit_cents and is_remnant(closing.cash + in_shares, payout)
  if is_emptied { payout } else { none }
}

// Whether what's left is less than 5% of the payout.
fn is_remnant(left: Cents, payout: Payout) -> Bool { left * 20 < payout }
