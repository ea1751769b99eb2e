// The two returns that the same money would have earned in the index, on the same days.
import ./growth { Growth }
import ./history { Day }
import ./money_weighted { Flows }

fn index_change(day: Day) -> F64 {
  if not day.starts_invested() { return 1.0 }
  (:fresh(before), :fresh(after)) = (day.index_opening, day.index_closing)
    else panic("a period with a stale index is withheld, and not measured")
  after / before
}

pub fn time_weighted(days: [Day]) -> Growth {
  var factor = 1.0
  for day in days { factor *= index_change(day) }
  Growth.of(factor, days.count(day => day.starts_invested()))
}

// The opening value and each contribution buy the index. A withdrawal takes the same fraction of
// that as it did of the portfolio. The same sum might be more than the index had to give.
pub fn money_weighted(days: [Day]) -> Growth {
  require days.size > 0

  var value = F64(days[0].opening.value)
  var flows = Flows.new(value)
  for day in days {
    value = value * index_change(day) + F64(day.contributed)
    withdrawn = value * withdrawn_fraction(day)
    value -= withdrawn
    flows.add_day(day, F64(day.contributed), withdrawn)
  }

  flows.growth_to(value)
}

fn withdrawn_fraction(day: Day) -> F64 {
  if day.withdrawn == 0 { 0.0 } else { F64(day.withdrawn) / F64(day.closing.value + day.withdrawn) }
}
