// The return with the effect of contributions removed.
import time { Date }
import ./amounts { Cents }
import ./growth { Growth, Undefined }
import ./history { Day }
import ./winding_up { Payout }

// Whether no step of any day makes a gain or a loss. A move to a trade price is such a step.
pub spec fn is_flat(days: [Day]) -> Bool {
  every day in days {
    is_at_close = day.marked_gap is :trade_has_no_price
      or (day.contributed == 0 and day.withdrawn == 0)
      or (day.marked_gap is :known(0) and day.closing_gap is :known(0))
    is_at_close and day.opening.gain == day.marked.gain == day.closing.gain
  }
}

fn uses_trade_prices(day: Day) -> Bool {
  (day.contributed > 0 or day.withdrawn > 0) and day.marked_gap is not :trade_has_no_price
}

// Chains three steps of each day, cut so that no money goes in or out during any of them:
//   1. From the opening to just before the contributions. This has the day's income and what the
//      overnight shares did, which new money would dilute.
//   2. From just after the contributions to just before the withdrawals. This has the fees and the
//      other costs of trading, which would otherwise all fall on what little was there before.
//   3. From just after the withdrawals to the close. This has the move from the trade prices to the
//      closing prices, so it's flat if the trade prices aren't used.
pub fn growth_over(days: [Day]) -> Growth {
  // Moving money can't make a return: with no gain or loss, it's exactly 0%.
  claim if is_flat(days) { succeeds }
  claim if is_flat(days) and succeeds { result.factor == 1.0 }

  var factor = 1.0
  for day in days {
    invariant if is_flat(days) { identical(factor, 1.0) }

    (before_contributions, before_withdrawals) = values_between(day)
    after_contributions = before_contributions + day.contributed
    after_withdrawals = before_withdrawals - day.withdrawn
    payouts = day.winding_up
    factor *= change(day.opening.value, before_contributions, day.date, payouts.at_opening)
    factor *= change(after_contributions, before_withdrawals, day.date, payouts.before_withdrawals)
    factor *= change(after_withdrawals, day.closing.value, day.date, payouts.at_close)
  }

  Growth.of(factor, days.count(day => day.starts_invested()))
}

// Returns the value just before the day's contributions, and just before its withdrawals.
fn values_between(day: Day) -> (Cents, Cents) {
  with_withdrawals = day.closing.value + day.withdrawn
  if not uses_trade_prices(day) { return (old_money_at_close(day), with_withdrawals) }
  (:known(marked_gap), :known(closing_gap)) =
    (day.marked_gap, day.closing_gap) else fail Undefined.too_large
  (day.marked.value + marked_gap, with_withdrawals + closing_gap)
}

// Shares that were sold count at what they fetched, and not at the close. But as far as the rest of
// the day's trading cancels that gap, as in a switch of funds, the two are left together. Apart,
// the new money would dilute just one of them.
fn old_money_at_close(day: Day) -> Cents {
  trading_gain = day.closing.gain - day.marked.gain
  day.marked.value + day.sale_gain.clamp(min(trading_gain, 0), max(trading_gain, 0))
}

// While the account is winding up, a step is measured as if the payout were still in it.
fn change(before: Cents, after: Cents, date: Date, payout: Payout?) -> F64 {
  if after == before { return 1.0 }
  (start, end) = if payout is some(cents) {
    (before + cents, after + cents)
  } else {
    (before, after)
  }

  if start == 0 { fail Undefined.gain_on_nothing(date) }
  F64(end) / F64(start)
}
