// Lays a report out as plain text.
import unicode
import ./amounts { money_text }
import ./report { Period, Report }

pub fn text(figures: Report) -> Text {
  sections: List<Text> = [
    "Portfolio returns, {figures.first} to {figures.last}\n",
    value_section(figures),
  ]
  sections.join("\n")
}

// The first column is for names, and the rest are for numbers.
fn section(title: Str, rows: [List<Text>]) -> Text {
  alignments = List.filled_by(rows[0].size, at => if at == 0 { unicode.Align.left } else { :right })
  "{title}\n{unicode.format_table(rows, alignments)}"
}

// A single period would only repeat the total.
fn shown_periods(figures: Report) -> List<Period> {
  if figures.periods.size == 1 { [figures.total] } else { figures.periods + [figures.total] }
}

fn value_section(figures: Report) -> Text {
  var rows: List<List<Text>> = [["Period", "Opening", "Net contributions", "Gains", "Closing"]]
  for period in shown_periods(figures) {
    statement = period.statement
    rows.push([
      period.label,
      money_text(statement.opening),
      money_text(statement.net_contributions),
      money_text(statement.gains),
      money_text(statement.closing),
    ])
  }

  section("VALUE", rows)
}
