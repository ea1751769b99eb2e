// A period's returns, which are withheld if they'd rest on a stale price.
import ./freshness { Stale }
import ./growth { Growth, Undefined }
import ./history { Day }
import ./money_weighted
import ./time_weighted

pub type Return = known(Growth) | withheld(Stale) | undefined(Undefined)

pub data Returns { time_weighted: Return, money_weighted: Return }

spec fn has_fresh_prices(days: [Day]) -> Bool {
  every day in days {
    day.opening.stale is none and day.marked.stale is none and day.closing.stale is none
  }
}

fn first_stale(days: [Day]) -> Stale? {
  claim (result is none) == has_fresh_prices(days)

  for day in days {
    if day.stale() is some(stale) { return stale }
  }

  none
}

pub fn of_portfolio(days: [Day]) -> Returns {
  claim (result.time_weighted is :withheld(_)) == not has_fresh_prices(days)
  claim (result.money_weighted is :withheld(_)) == not has_fresh_prices(days)

  if first_stale(days) is some(stale) { return withheld(stale) }
  Returns {
    time_weighted: attempt(() => time_weighted.growth_over(days)),
    money_weighted: attempt(() => money_weighted.growth_over(days)),
  }
}

fn withheld(stale: Stale) -> Returns {
  Returns { time_weighted: :withheld(stale), money_weighted: :withheld(stale) }
}

fn attempt(measure: fn() -> Growth fails Undefined) -> Return {
  Return.known(measure()) catch reason { :undefined(reason) }
}

// The same returns as yearly rates. Returns none if one of them covers less than a year.
pub fn Returns.per_year(self) -> Returns? {
  Returns {
    time_weighted: try @time_weighted.per_year(),
    money_weighted: try @money_weighted.per_year(),
  }
}

fn Return.per_year(self) -> Return? {
  if self is :known(earned) { :known(try earned.per_year()) } else { self }
}

pub fn Returns.has_any(self) -> Bool { @time_weighted is :known(_) or @money_weighted is :known(_) }
