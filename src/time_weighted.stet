// The return with the effect of contributions removed.
import time { Date }
import ./amounts { Cents }
import ./growth { Growth, Undefined }
import ./history { Day }

pub spec fn is_flat(days: [Day]) -> Bool {
  every day in days { day.opening.gain == day.marked.gain == day.closing.gain }
}

// Chains the growth of each part of each day. New money has no share in the day's price moves,
// which would dilute them. It does share in the day's trading costs, which would otherwise all fall
// on what little was there before it.
pub fn growth_over(days: [Day]) -> Growth {
  // Moving money can't make a return: with no gain or loss, it's exactly 0%.
  claim if is_flat(days) and days.any(day => day.has_money()) { succeeds and result.factor == 1.0 }

  if not days.any(day => day.has_money()) { fail Undefined.nothing_invested }

  var factor = 1.0
  for day in days {
    invariant if is_flat(days) { identical(factor, 1.0) }

    factor *= change(day.opening.value, day.marked.value, day.date)
    factor *= change(
      day.marked.value + day.contributed,
      day.closing.value + day.withdrawn,
      day.date,
    )
  }

  Growth.of(factor, days.count(day => day.starts_invested()))
}

fn change(before: Cents, after: Cents, date: Date) -> F64 {
  if after == before { return 1.0 }
  if before == 0 { fail Undefined.gain_on_nothing(date) }
  F64(after) / F64(before)
}
