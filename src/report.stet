// Divides a history into periods, and works out each one's figures.
import time { Date }
import ./freshness { MaxAge }
import ./history { Day, History }
import ./returns { Returns }
import ./statement { Statement }

pub type Interval = year | quarter | month | day

pub data Period { label: Text, statement: Statement, portfolio: Returns }
pub data Report { first: Date, last: Date, max_age: MaxAge, periods: List<Period>, total: Period }

pub fn Report.of(played: History, interval: Interval) -> Report {
  days = played.days
  var periods = List<Period>()
  for part in days.chunks_by(day => label(day.date, interval)) {
    periods.push(period(label(part[0].date, interval), part))
  }

  Report {
    first: days[0].date,
    last: days[days.size - 1].date,
    max_age: played.max_age,
    periods,
    total: period("Total", days),
  }
}

fn period(name: Str, days: [Day]) -> Period {
  Period { label: name, statement: Statement.of(days), portfolio: returns.of_portfolio(days) }
}

fn label(date: Date, interval: Interval) -> Text {
  match interval {
    :year => date.year.zero_pad(4)
    :quarter => "{date.year.zero_pad(4)}-Q{(date.month + 2) / 3}"
    :month => "{date.year_month()}"
    :day => "{date}"
  }
}

test "a period is named for its place in the calendar" {
  date = Date { year: 2026, month: 9, day: 30 }
  expect Interval.all.map(interval => label(date, interval)).join(" ")
    == "2026 2026-Q3 2026-09 2026-09-30"
}
