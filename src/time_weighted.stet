// The return with the effect of contributions removed.
import time { Date }
import ./amounts { Cents }
import ./growth { Growth, Undefined }
import ./history { Day }

pub spec fn is_flat(days: [Day]) -> Bool {
  every day in days { day.opening.gain == day.marked.gain == day.closing.gain }
}

// Chains the growth of each part of each day. New money has no share in what the overnight shares
// did, which it would dilute. It does share in the day's other trading costs, which would otherwise
// all fall on what little was there before it.
pub fn growth_over(days: [Day]) -> Growth {
  // Moving money can't make a return: with no gain or loss, it's exactly 0%.
  claim if is_flat(days) and days.any(day => day.has_money()) { succeeds }
  claim if is_flat(days) and succeeds { result.factor == 1.0 }

  if not days.any(day => day.has_money()) { fail Undefined.nothing_invested }

  var factor = 1.0
  for day in days {
    invariant if is_flat(days) { identical(factor, 1.0) }

    old_money = value_before_contributions(day)
    factor *= change(day.opening.value, old_money, day.date)
    factor *= change(old_money + day.contributed, day.closing.value + day.withdrawn, day.date)
  }

  Growth.of(factor, days.count(day => day.starts_invested()))
}

// Shares that were sold count at what they fetched, and not at the close. But as far as the rest of
// the day's trading cancels that gap, as in a switch of funds, the two are left together. Apart,
// the new money would dilute just one of them.
fn value_before_contributions(day: Day) -> Cents {
  trading_gain = day.closing.gain - day.marked.gain
  day.marked.value + day.sale_gain.clamp(min(trading_gain, 0), max(trading_gain, 0))
}

fn change(before: Cents, after: Cents, date: Date) -> F64 {
  if after == before { return 1.0 }
  if before == 0 { fail Undefined.gain_on_nothing(date) }
  F64(after) / F64(before)
}
