// Lays a report out as plain text.
import decimal
import printf
import unicode
import ./amounts { Cents, money_text, shares_text }
import ./doubts { Doubt }
import ./growth { Growth }
import ./ranking { HoldingReturn, Standing }
import ./report { Period, Report }
import ./returns { Return, Returns }
import ./statement { Statement }

pub fn text(figures: Report, has_holding_returns: Bool = false) -> Text {
  sections: List<Text> = [
    "Portfolio returns, {figures.scope.first} to {figures.scope.last}\n",
    value_section(figures),
    returns_section(figures),
    holdings_section(figures, has_holding_returns),
  ]
  sections.join("\n")
}

// The first column is for names, and the rest are for numbers.
fn section(title: Str, rows: [List<Text>]) -> Text {
  alignments = List.filled_by(rows[0].size, at => if at == 0 { unicode.Align.left } else { :right })
  "{title}\n{unicode.format_table(rows, alignments)}"
}

// A single period would only repeat the total.
fn shown_periods(figures: Report) -> List<Period> {
  if figures.periods.size == 1 { [figures.total] } else { figures.periods + [figures.total] }
}

fn value_section(figures: Report) -> Text {
  var rows: List<List<Text>> = [["Period", "Opening", "Net contributions", "Gains", "Closing"]]
  for period in shown_periods(figures) {
    statement = period.statement
    rows.push([
      period.label,
      marked(statement.opening, statement.is_opening_stale),
      money_text(statement.net_contributions),
      gains_text(statement),
      marked(statement.closing, statement.is_closing_stale),
    ])
  }

  section("VALUE", rows) + footnote(rows, figures)
}

fn gains_text(statement: Statement) -> Text {
  marked(statement.gains, statement.is_opening_stale or statement.is_closing_stale)
}

fn marked(cents: Cents, is_stale: Bool) -> Text {
  if is_stale { "~{money_text(cents)}" } else { money_text(cents) }
}

fn footnote(rows: [List<Text>], figures: Report) -> Text {
  if not rows.any(row => row[1..].any(cell => cell.starts_with("~"))) { return "" }
  "~ An estimate: a holding has no price within {limit_text(figures)}.\n"
}

fn limit_text(figures: Report) -> Text { figures.scope.max_age.with_noun("day", "days") }

fn returns_section(figures: Report) -> Text {
  title = "RETURNS, with {printf.replace_control_chars(figures.scope.index.name)} as the index"
  section(title, returns_rows(figures)) + legend + notes(figures)
}

// Whether a row shows no withheld return, and no difference that would give one away.
spec fn withholds(row: [Text], own: Returns, index: Returns) -> Bool {
  row.size == 8
    and hides(own.time_weighted, row[1], [row[3], row[7]])
    and hides(index.time_weighted, row[2], [row[3]])
    and hides(own.money_weighted, row[4], [row[6], row[7]])
    and hides(index.money_weighted, row[5], [row[6]])
}

spec fn hides(outcome: Return, cell: Str, leads: [Text]) -> Bool {
  outcome is not :withheld(_) or (cell == "withheld" and every lead in leads { lead == "-" })
}

fn returns_rows(figures: Report) -> List<List<Text>> {
  // The periods come after the heading. Every row after them, "Per year" too, is about the total.
  spec listed = if figures.periods.size == 1 { 0 } else { figures.periods.size }
  claim result.size >= listed + 2
  claim every at in 1..result.size {
    period = if at <= listed { figures.periods[at - 1] } else { figures.total }
    withholds(result[at], period.portfolio, period.index)
  }

  var rows: List<List<Text>> = [
    ["Period", "Time-weighted", "Index", "Lead", "Money-weighted", "Index", "Lead", "Timing"],
  ]
  for period in shown_periods(figures) {
    rows.push(returns_row(period.label, period.portfolio, period.index))
  }

  total = figures.total
  if total.portfolio.has_any()
      and (total.portfolio.per_year(), total.index.per_year()) is (some(own), some(index)) {
    rows.push(returns_row("Per year", own, index))
  }

  rows
}

const legend = """
  Time-weighted is how the holdings did, and money-weighted is how your money did.
  Lead is points ahead of the index. Timing is money-weighted less time-weighted.

  """

fn returns_row(label: Str, own: Returns, index: Returns) -> List<Text> {
  claim withholds(result, own, index)

  [
    label,
    percent_text(own.time_weighted),
    percent_text(index.time_weighted),
    lead_text(own.time_weighted, index.time_weighted),
    percent_text(own.money_weighted),
    percent_text(index.money_weighted),
    lead_text(own.money_weighted, index.money_weighted),
    lead_text(own.money_weighted, own.time_weighted),
  ]
}

// This subtracts the rounded figures, so that it agrees with the ones beside it.
fn lead_text(ahead: Return, behind: Return) -> Text {
  (:known(first), :known(second)) = (ahead, behind) else return "-"
  lead = basis_points(first) - basis_points(second)
  "{if lead > 0.0 { "+" } else { "" }}{hundredths_text(lead)}"
}

fn hundredths_text(count: F64) -> Text { (count / 100.0).to_fixed(2).with_commas() }

// A return in hundredths of a percent. Adding 0 turns -0 into 0.
fn basis_points(earned: Growth) -> F64 { ((earned.factor - 1.0) * 10_000.0).round() + 0.0 }

fn percent_text(outcome: Return) -> Text {
  match outcome {
    :known(earned) => "{hundredths_text(basis_points(earned))}%"
    :withheld(_) => "withheld"
    :undefined(_) => "n/a"
  }
}

// Says why any returns aren't shown, and then which numbers to check. Each line is given once.
fn notes(figures: Report) -> Text {
  var lines = Set<Text>()
  for period in shown_periods(figures) {
    for pair in [period.portfolio, period.index] {
      for outcome in [pair.time_weighted, pair.money_weighted] {
        if note(outcome, figures) is some(line) { _ = lines.add(line) }
      }
    }
  }

  for doubt in figures.doubts { _ = lines.add(check_note(doubt)) }
  lines.map(line => "{printf.replace_control_chars(line)}\n").join("")
}

fn check_note(doubt: Doubt) -> Text {
  match doubt {
    :price_jump(symbol, date) =>
      "check: {symbol}'s price jumps on {date}. Is a split missing, or are its prices adjusted?"
    :unlisted_dividends(symbol) =>
      "check: {symbol} paid you dividends, but the prices list none, so the index leaves them out."
    :far_trade(symbol, date) => "check: {symbol}'s trade on {date} is far from its price. "
      + "Is a number mistyped, or are its prices adjusted?"
    :large_dividend(symbol, date) =>
      "check: {symbol}'s dividend on {date} is large for its price. Is it mistyped?"
  }
}

fn note(outcome: Return, figures: Report) -> Text? {
  match outcome {
    :known(_) => none
    :withheld(stale) => if stale.priced_on is some(date) {
      limit = limit_text(figures)
      "withheld: {stale.symbol}'s price from {date} is needed more than {limit} later."
    } else {
      "withheld: {stale.symbol} has to be valued before it has any price."
    }
    :undefined(:nothing_invested) => "n/a: nothing was invested."
    :undefined(:gain_on_nothing(date)) => "n/a: there was a gain on {date}, with nothing invested."
    :undefined(:no_rate) => "n/a: no rate of return fits the money that went in and out."
    :undefined(:too_large) => "n/a: the return is too large to show."
  }
}

fn holdings_section(figures: Report, has_returns: Bool) -> Text {
  var rows: List<List<Text>> = [
    ["Holding", "Shares", "Opening", "Net purchases", "Closing", "Dividends", "Gain"],
  ]
  if has_returns { rows[0].push("Return") }
  for at, standing in figures.ranking.standings {
    rows.push(holding_row(at + 1, standing, has_returns))
  }

  other = figures.ranking.interest_less_fees
  if other != 0 {
    rows.push(["Interest less fees", "", "", "", "", "", money_text(other)])
  }

  rows.push(["Total", "", "", "", "", "", gains_text(figures.total.statement)])
  explanation = if has_returns { holdings_legend } else { "" }
  section("HOLDINGS, ranked by gain", rows) + explanation + footnote(rows, figures)
}

const holdings_legend =
  "Return is the gain, as a percentage of the opening value plus all purchases.\n"

fn holding_row(rank: Int, standing: Standing, has_return: Bool) -> List<Text> {
  claim result.size == if has_return { 8 } else { 7 }

  // No percentage is shown beside a value that rests on an old price.
  claim if has_return and (standing.is_opening_stale or standing.is_closing_stale) {
    result[7] == "withheld" or result[7] == "n/a"
  }

  var row: List<Text> = [
    "{rank}. {standing.symbol}",
    shares_text(standing.shares),
    marked(standing.opening, standing.is_opening_stale),
    money_text(standing.net_purchases),
    marked(standing.closing, standing.is_closing_stale),
    money_text(standing.dividends),
    marked(standing.gain, standing.is_gain_stale()),
  ]
  if has_return { row.push(holding_return_text(standing.holding_return())) }
  row
}

fn holding_return_text(outcome: HoldingReturn) -> Text {
  match outcome {
    :known(points) => "{decimal.text(points, 2).with_commas()}%"
    :withheld => "withheld"
    :nothing_invested => "n/a"
  }
}
