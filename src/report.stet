// Divides a history into periods, and works out each one's figures.
import time { Date }
import ./doubts { Doubt }
import ./history { Day, History, Scope, is_unbroken }
import ./portfolio { Valuation }
import ./ranking { Ranking }
import ./returns { Returns, has_fresh_index, has_fresh_prices }
import ./statement { Statement }
import ./time_weighted { is_flat }

pub type Interval = year | quarter | month | day

pub data Period { label: Text, statement: Statement, portfolio: Returns, index: Returns }

pub type Report {
  pub readonly scope: Scope,
  pub readonly periods: List<Period>,
  pub readonly total: Period,
  pub readonly ranking: Ranking,
  pub readonly doubts: List<Doubt>,
}
  // Each period opens where the last one closed, from the total's opening value to its closing one.
  claim @periods.size > 0
  claim @periods[0].statement.opening == @total.statement.opening
  claim every at in 1..@periods.size {
    @periods[at].statement.opening == @periods[at - 1].statement.closing
  }
  claim @periods[@periods.size - 1].statement.closing == @total.statement.closing

  // The periods add up to the total, and so does the ranking that's printed above it.
  claim @periods.sum(period => period.statement.gains) == @total.statement.gains
  claim @periods.sum(period => period.statement.net_contributions)
    == @total.statement.net_contributions
  claim @ranking.standings.sum(standing => standing.gain) + @ranking.interest_less_fees
    == @total.statement.gains

// Whether the periods, taken in turn, lead from one valuation to the other.
spec fn leads(periods: [Period], opening: Valuation, closing: Valuation) -> Bool {
  periods.size > 0
    and periods[0].statement.opening == opening.value
    and periods[periods.size - 1].statement.closing == closing.value
    and periods.sum(period => period.statement.gains) == closing.gain - opening.gain
    and periods.sum(period => period.statement.net_contributions)
      == closing.net_contributions - opening.net_contributions
    and every at in 1..periods.size {
      periods[at].statement.opening == periods[at - 1].statement.closing
    }
}

proof fn leads_on(periods: [Period], next: Period, days: [Day], start: Int, end: Int) {
  require is_unbroken(days), 0 < start < end <= days.size
  require leads(periods, days[0].opening, days[start - 1].closing)
  require leads([next], days[start].opening, days[end - 1].closing)
  claim leads(periods + [next], days[0].opening, days[end - 1].closing)
}

// Whether a period's figures are those of these days.
spec fn Period.covers(self, days: [Day]) -> Bool {
  days.size > 0
    and @statement.opening == days[0].opening.value
    and @statement.closing == days[days.size - 1].closing.value
    and @statement.is_opening_stale == (days[0].opening.stale is not none)
    and @statement.is_closing_stale == (days[days.size - 1].closing.stale is not none)
    and @statement.net_contributions == days.sum(day => day.contributed - day.withdrawn)
    and @portfolio.is_withheld_unless(has_fresh_prices(days))
    and @index.is_withheld_unless(has_fresh_prices(days) and has_fresh_index(days))
    and if is_flat(days) and @portfolio.time_weighted is :known(earned) {
      earned.factor == 1.0
    } else {
      true
    }
}

pub fn Report.of(played: History, interval: Interval) -> Report {
  spec runs = played.days.chunks_by(day => label(day.date, interval))
  claim result.scope == played.scope and result.total.covers(played.days)
  claim result.periods.size == runs.size
  claim every at, run in runs { result.periods[at].covers(run) }

  days = played.days
  parts = days.chunks_by(day => label(day.date, interval))
  var periods = List<Period>()
  spec var done = 0
  for at, part in parts {
    invariant periods.size == at and 0 <= done <= days.size and (at == 0) == (done == 0)
    invariant identical(parts[at..].flat_map(part => part), days[done..])
    invariant at == 0 or leads(periods, days[0].opening, days[done - 1].closing)
    invariant every earlier in 0..at { periods[earlier].covers(parts[earlier]) }

    prove identical(part, days[done..done + part.size])
    next = period(label(part[0].date, interval), part)
    proof if at > 0 { leads_on(periods, next, days, done, done + part.size) }
    periods.push(next)
    spec done += part.size
  }

  Report {
    scope: played.scope,
    periods,
    total: period("Total", days),
    ranking: Ranking.of(played),
    doubts: played.doubts,
  }
}

fn period(name: Str, days: [Day]) -> Period {
  proved require days.size > 0 and is_unbroken(days)
  claim result.covers(days)
  claim leads([result], days[0].opening, days[days.size - 1].closing)

  Period {
    label: name,
    statement: Statement.of(days),
    portfolio: returns.of_portfolio(days),
    index: returns.of_index(days),
  }
}

fn label(date: Date, interval: Interval) -> Text {
  match interval {
    :year => date.year.zero_pad(4)
    :quarter => "{date.year.zero_pad(4)}-Q{(date.month + 2) / 3}"
    :month => "{date.year_month()}"
    :day => "{date}"
  }
}

test "a period is named for its place in the calendar" {
  date = Date { year: 2026, month: 9, day: 30 }
  expect Interval.all.map(interval => label(date, interval)).join(" ")
    == "2026 2026-Q3 2026-09 2026-09-30"
}
