// Lays a report out as plain text.
import unicode
import ./amounts { Cents, money_text }
import ./report { Period, Report }

pub fn text(figures: Report) -> Text {
  sections: List<Text> = [
    "Portfolio returns, {figures.first} to {figures.last}\n",
    value_section(figures),
  ]
  sections.join("\n")
}

// The first column is for names, and the rest are for numbers.
fn section(title: Str, rows: [List<Text>]) -> Text {
  alignments = List.filled_by(rows[0].size, at => if at == 0 { unicode.Align.left } else { :right })
  "{title}\n{unicode.format_table(rows, alignments)}"
}

// A single period would only repeat the total.
fn shown_periods(figures: Report) -> List<Period> {
  if figures.periods.size == 1 { [figures.total] } else { figures.periods + [figures.total] }
}

fn value_section(figures: Report) -> Text {
  var rows: List<List<Text>> = [["Period", "Opening", "Net contributions", "Gains", "Closing"]]
  for period in shown_periods(figures) {
    statement = period.statement
    rows.push([
      period.label,
      marked(statement.opening, statement.is_opening_stale),
      money_text(statement.net_contributions),
      marked(statement.gains, statement.is_opening_stale or statement.is_closing_stale),
      marked(statement.closing, statement.is_closing_stale),
    ])
  }

  section("VALUE", rows) + footnote(rows, figures)
}

fn marked(cents: Cents, is_stale: Bool) -> Text {
  if is_stale { "~{money_text(cents)}" } else { money_text(cents) }
}

fn footnote(rows: [List<Text>], figures: Report) -> Text {
  if not rows.any(row => row[1..].any(cell => cell.starts_with("~"))) { return "" }
  "~ An estimate: a holding has no price within {figures.max_age.with_noun("day", "days")}.\n"
}
