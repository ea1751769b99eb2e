// A return, and the reasons that there may not be one.
import time { Date }

// What 1 grew to, over the days on which money was invested.
pub data Growth { factor: F64, days: Int }

pub type Undefined = nothing_invested | gain_on_nothing(Date) | no_rate | too_large

pub fn Growth.of(factor: F64, days: Int) -> Growth {
  if not factor.is_finite() { fail Undefined.too_large }
  Growth { factor, days }
}

// Less than a year's return isn't stretched to a year, since that would be a forecast.
pub fn Growth.per_year(self) -> Growth? {
  if @days < 365 { return none }
  Growth { factor: @factor.pow(365.0 / F64(@days)), days: 365 }
}

test "two years' growth compounds" {
  expect Growth { factor: 1.21, days: 730 }.per_year() is some(yearly)
    and yearly.factor.is_near(1.1, 1e-12)
}

expect Growth { factor: 1.21, days: 364 }.per_year() is none
expect Growth { factor: 1.21, days: 365 }.per_year() is not none
expect Growth.of(F64.infinity(), 1) fails :too_large
