// The rule for when a price is too old to rely on.
import time { Date }

// The most calendar days for which a price may be carried forward.
pub type MaxAge = Int where it >= 0

// A security whose latest price is too old, or that has had no price at all.
pub data Stale { symbol: Text, priced_on: Date? }

pub spec fn is_within(priced_on: Date?, today: Date, max_age: Int) -> Bool {
  priced_on is some(date) and today.day_number() <= date.day_number() + max_age
}

pub fn is_fresh(priced_on: Date?, today: Date, max_age: MaxAge) -> Bool {
  claim result == is_within(priced_on, today, max_age)

  priced_on is some(date) and time.days_between(date, today) <= max_age
}
