// Lays a report out as plain text.
import printf
import unicode
import ./amounts { Cents, money_text }
import ./growth { Growth }
import ./report { Period, Report }
import ./returns { Return }

pub fn text(figures: Report) -> Text {
  sections: List<Text> = [
    "Portfolio returns, {figures.first} to {figures.last}\n",
    value_section(figures),
    returns_section(figures),
  ]
  sections.join("\n")
}

// The first column is for names, and the rest are for numbers.
fn section(title: Str, rows: [List<Text>]) -> Text {
  alignments = List.filled_by(rows[0].size, at => if at == 0 { unicode.Align.left } else { :right })
  "{title}\n{unicode.format_table(rows, alignments)}"
}

// A single period would only repeat the total.
fn shown_periods(figures: Report) -> List<Period> {
  if figures.periods.size == 1 { [figures.total] } else { figures.periods + [figures.total] }
}

fn value_section(figures: Report) -> Text {
  var rows: List<List<Text>> = [["Period", "Opening", "Net contributions", "Gains", "Closing"]]
  for period in shown_periods(figures) {
    statement = period.statement
    rows.push([
      period.label,
      marked(statement.opening, statement.is_opening_stale),
      money_text(statement.net_contributions),
      marked(statement.gains, statement.is_opening_stale or statement.is_closing_stale),
      marked(statement.closing, statement.is_closing_stale),
    ])
  }

  section("VALUE", rows) + footnote(rows, figures)
}

fn marked(cents: Cents, is_stale: Bool) -> Text {
  if is_stale { "~{money_text(cents)}" } else { money_text(cents) }
}

fn footnote(rows: [List<Text>], figures: Report) -> Text {
  if not rows.any(row => row[1..].any(cell => cell.starts_with("~"))) { return "" }
  "~ An estimate: a holding has no price within {limit_text(figures)}.\n"
}

fn limit_text(figures: Report) -> Text { figures.max_age.with_noun("day", "days") }

fn returns_section(figures: Report) -> Text {
  var rows: List<List<Text>> = [["Period", "Time-weighted"]]
  var notes = Set<Text>()
  for period in shown_periods(figures) {
    outcome = period.portfolio.time_weighted
    rows.push([period.label, percent_text(outcome)])
    if note(outcome, figures) is some(line) { _ = notes.add(line) }
  }

  if figures.total.portfolio.time_weighted is :known(total) and total.per_year() is some(yearly) {
    rows.push(["Per year", percent_text(:known(yearly))])
  }

  section("RETURNS", rows)
    + notes.keys().map(line => "{printf.replace_control_chars(line)}\n").join("")
}

// A return in hundredths of a percent. Adding 0 turns -0 into 0.
fn basis_points(earned: Growth) -> F64 { ((earned.factor - 1.0) * 10_000.0).round() + 0.0 }

fn percent_text(outcome: Return) -> Text {
  match outcome {
    :known(earned) => "{(basis_points(earned) / 100.0).to_fixed(2).with_commas()}%"
    :withheld(_) => "withheld"
    :undefined(_) => "n/a"
  }
}

// Says why a return isn't shown.
fn note(outcome: Return, figures: Report) -> Text? {
  match outcome {
    :known(_) => none
    :withheld(stale) => if stale.priced_on is some(date) {
      "withheld: {stale.symbol}'s price from {date} is needed more than {limit_text(figures)} later."
    } else {
      "withheld: {stale.symbol} has to be valued before it has any price."
    }
    :undefined(:nothing_invested) => "n/a: nothing was invested."
    :undefined(:gain_on_nothing(date)) => "n/a: there was a gain on {date}, with nothing invested."
    :undefined(:too_large) => "n/a: the return is too large to show."
  }
}
