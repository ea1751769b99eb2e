// Divides a history into periods, and works out each one's figures.
import time { Date }
import ./history { Day, History, Scope }
import ./ranking { Ranking }
import ./returns { Returns }
import ./statement { Statement }

pub type Interval = year | quarter | month | day

pub data Period { label: Text, statement: Statement, portfolio: Returns, index: Returns }
pub data Report { scope: Scope, periods: List<Period>, total: Period, ranking: Ranking }

pub fn Report.of(played: History, interval: Interval) -> Report {
  days = played.days
  var periods = List<Period>()
  for part in days.chunks_by(day => label(day.date, interval)) {
    periods.push(period(label(part[0].date, interval), part))
  }

  Report { scope: played.scope, periods, total: period("Total", days), ranking: Ranking.of(played) }
}

fn period(name: Str, days: [Day]) -> Period {
  Period {
    label: name,
    statement: Statement.of(days),
    portfolio: returns.of_portfolio(days),
    index: returns.of_index(days),
  }
}

fn label(date: Date, interval: Interval) -> Text {
  match interval {
    :year => date.year.zero_pad(4)
    :quarter => "{date.year.zero_pad(4)}-Q{(date.month + 2) / 3}"
    :month => "{date.year_month()}"
    :day => "{date}"
  }
}

test "a period is named for its place in the calendar" {
  date = Date { year: 2026, month: 9, day: 30 }
  expect Interval.all.map(interval => label(date, interval)).join(" ")
    == "2026 2026-Q3 2026-09 2026-09-30"
}
