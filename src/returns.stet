// A period's returns, which are withheld if they'd rest on a stale price.
import ./benchmark
import ./freshness { Stale }
import ./growth { Growth, Undefined }
import ./history { Day }
import ./money_weighted
import ./time_weighted

pub type Return = known(Growth) | withheld(Stale) | undefined(Undefined)

pub data Returns { time_weighted: Return, money_weighted: Return }

pub spec fn Returns.is_withheld_unless(self, is_priced: Bool) -> Bool {
  (@time_weighted is :withheld(_)) == not is_priced
    and (@money_weighted is :withheld(_)) == not is_priced
}

pub spec fn has_fresh_prices(days: [Day]) -> Bool {
  every day in days {
    day.opening.stale is none and day.marked.stale is none and day.closing.stale is none
  }
}

fn first_stale(days: [Day]) -> Stale? {
  claim (result is none) == has_fresh_prices(days)

  for day in days {
    if day.stale() is some(stale) { return stale }
  }

  none
}

pub fn of_portfolio(days: [Day]) -> Returns {
  claim (result.time_weighted is :withheld(_)) == not has_fresh_prices(days)
  claim (result.money_weighted is :withheld(_)) == not has_fresh_prices(days)
  claim if time_weighted.is_flat(days) and result.time_weighted is :known(earned) {
    earned.factor == 1.0
  }

  if first_stale(days) is some(stale) { return withheld(stale) }
  Returns {
    time_weighted: attempt(days, () => time_weighted.growth_over(days)),
    money_weighted: attempt(days, () => money_weighted.growth_over(days)),
  }
}

// The index is only needed on the days that begin with money invested, and not winding up.
pub spec fn has_fresh_index(days: [Day]) -> Bool {
  every day in days {
    day.opening.value <= 0
      or day.winding_up.at_opening is not none
      or (day.index_opening is :fresh(_) and day.index_closing is :fresh(_))
  }
}

fn first_stale_index(days: [Day]) -> Stale? {
  claim (result is none) == has_fresh_index(days)

  for day in days {
    if not day.starts_invested() { continue }
    if day.index_opening is :stale(stale) { return stale }
    if day.index_closing is :stale(stale) { return stale }
  }

  none
}

// These rest on the holdings' prices too, which say how much money there was to put in the index.
pub fn of_index(days: [Day]) -> Returns {
  spec is_priced = has_fresh_prices(days) and has_fresh_index(days)
  claim (result.time_weighted is :withheld(_)) == not is_priced
  claim (result.money_weighted is :withheld(_)) == not is_priced

  if (first_stale_index(days) else first_stale(days)) is some(stale) { return withheld(stale) }
  Returns {
    time_weighted: attempt(days, () => benchmark.time_weighted(days)),
    money_weighted: attempt(days, () => benchmark.money_weighted(days)),
  }
}

fn withheld(stale: Stale) -> Returns {
  Returns { time_weighted: :withheld(stale), money_weighted: :withheld(stale) }
}

// No measure has an answer for a period with no money in it.
fn attempt(days: [Day], measure: fn() -> Growth fails Undefined) -> Return {
  if not days.any(day => day.has_money()) { return :undefined(:nothing_invested) }
  Return.known(measure()) catch reason { :undefined(reason) }
}

// The same returns as yearly rates. Returns none if one of them covers less than a year.
pub fn Returns.per_year(self) -> Returns? {
  // A return that's withheld stays withheld, and no other is.
  claim if result is some(yearly) {
    (yearly.time_weighted is :withheld(_)) == (@time_weighted is :withheld(_))
      and (yearly.money_weighted is :withheld(_)) == (@money_weighted is :withheld(_))
  }

  Returns {
    time_weighted: try @time_weighted.per_year(),
    money_weighted: try @money_weighted.per_year(),
  }
}

fn Return.per_year(self) -> Return? {
  if self is :known(earned) { :known(try earned.per_year()) } else { self }
}

pub fn Returns.has_any(self) -> Bool { @time_weighted is :known(_) or @money_weighted is :known(_) }
