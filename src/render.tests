import ./samples { dividends_header, history_of, history_of_files, mix_of, priced_ledger_header }

// Spaces are squeezed, since main.tests checks the columns' widths.
fn lines_for(
  ledger_rows: Str,
  price_rows: Str,
  last: Str = "2026-01-06",
  has_holding_returns: Bool = false,
) -> List<Text> {
  figures = Report.of(history_of(ledger_rows, price_rows, "2026-01-02", last, 2), :year)
  text(figures, has_holding_returns).lines().map(line => line.words().list().join(" "))
}

const index_prices = "2026-01-01,INDEX,100\n2026-01-04,INDEX,110\n"

const purchase = """
  2026-01-01,contribution,,,100,
  2026-01-01,buy,ACME,1,50,

  """

test "a single period is shown once, and interest less fees has a row in the ranking" {
  rows = purchase + "2026-01-02,interest,,,5,\n2026-01-03,fee,,,7,"
  expect lines_for(rows, index_prices + "2026-01-01,ACME,50\n2026-01-04,ACME,60").join("\n") == """
    Portfolio returns, 2026-01-02 to 2026-01-06

    VALUE
    Period Opening Net contributions Gains Closing
    Total 100.00 0.00 8.00 108.00

    RETURNS, with INDEX as the index
    Period Time-weighted Index Lead Money-weighted Index Lead Timing
    Total 8.00% 10.00% -2.00 8.00% 10.00% -2.00 0.00
    Time-weighted is how the holdings did, and money-weighted is how your money did.
    Lead is points ahead of the index. Timing is money-weighted less time-weighted.

    HOLDINGS, ranked by gain
    Holding Shares Opening Net purchases Closing Dividends Gain
    1. ACME 1 50.00 0.00 60.00 0.00 10.00
    Interest less fees -2.00
    Total 8.00
    """
}

test "a holding's figures are marked if they rest on an old price, and the note names the first" {
  (quotes, row, reason) = each(
    (
      "2026-01-01,ACME,50\n2026-01-03,ACME,60",
      "50.00 0.00 ~60.00 0.00 ~10.00",
      "ACME's price from 2026-01-03 is needed more than 2 days later.",
    ),
    (
      "2025-12-29,ACME,50\n2026-01-04,ACME,60",
      "~50.00 0.00 60.00 0.00 ~10.00",
      "ACME's price from 2025-12-29 is needed more than 2 days later.",
    ),
    (
      "2025-12-29,ACME,50\n2026-01-02,ACME,60",
      "~50.00 0.00 ~60.00 0.00 ~10.00",
      "ACME's price from 2025-12-29 is needed more than 2 days later.",
    ),
    ("", "~50.00 0.00 ~50.00 0.00 ~0.00", "ACME has to be valued before it has any price."),
  )
  lines = lines_for(purchase, index_prices + quotes)
  expect lines.has("1. ACME 1 {row}") and lines.has("withheld: {reason}")
  expect lines.has("Total withheld withheld - withheld withheld - -")
  expect lines.count(line => line == "~ An estimate: a holding has no price within 2 days.") == 2
}

test "a holding's return is withheld just when its own opening or closing price is too old" {
  (quotes, cells) = each(
    ("2025-12-30,ACME,50\n2026-01-04,ACME,60", "50.00 0.00 60.00 0.00 10.00 20.00%"),
    ("2025-12-29,ACME,50\n2026-01-04,ACME,60", "~50.00 0.00 60.00 0.00 ~10.00 withheld"),
    ("2025-12-30,ACME,50\n2026-01-03,ACME,60", "50.00 0.00 ~60.00 0.00 ~10.00 withheld"),
    ("", "~50.00 0.00 ~50.00 0.00 ~0.00 withheld"),
    ("2025-12-29,ACME,0\n2026-01-04,ACME,60", "~0.00 0.00 60.00 0.00 ~60.00 n/a"),
  )
  rows = purchase + "2026-01-02,buy,BOLT,1,40,\n2026-01-05,sell,BOLT,1,30,"
  lines = lines_for(rows, index_prices + quotes, has_holding_returns: true)
  expect lines.has("1. ACME 1 {cells}")

  // BOLT never has a price. The portfolio's returns need one, but its own doesn't.
  expect lines.has("Total withheld withheld - withheld withheld - -")
  expect lines.has("2. BOLT 0 0.00 10.00 0.00 0.00 -10.00 -25.00%")
}

test "the largest gain on the smallest purchase has an exact return" {
  rows = """
    2026-01-02,buy,ACME,1,0.01,
    2026-01-02,sell,ACME,1,92233720368547758.07,
    """
  lines = lines_for(rows, index_prices, has_holding_returns: true)
  expect lines.any(line => line.ends_with(",758.06 922,337,203,685,477,580,600.00%"))
}

test "a return that doesn't exist is n/a, with the reason" {
  (rows, row, reasons) = each(
    ("2026-02-01,contribution,,,1,", "n/a n/a - n/a n/a - -", "nothing was invested."),
    (
      "2026-01-03,interest,,,1,",
      "n/a 10.00% - n/a 0.00% - -",
      "there was a gain on 2026-01-03, with nothing invested. "
        + "no rate of return fits the money that went in and out.",
    ),
  )
  lines = lines_for(rows, index_prices)
  expect lines.has("Total {row}")
  expect lines.filter_map(line => line.strip_prefix("n/a: ")).join(" ") == reasons
}

test "an index that grows beyond any float has no return" {
  var rows = "2026-01-01,contribution,,,1,\n", quotes: Text = index_prices
  for day in 5..=25 {
    rows.add("2026-01-{day.zero_pad(2)},split,INDEX,,,1000000000000000000:1\n")
    quotes.add("2026-01-{day.zero_pad(2)},INDEX,110\n")
  }

  lines = lines_for(rows, quotes, "2026-01-25")
  expect lines.has("Total 0.00% n/a - 0.00% n/a - 0.00")
  expect lines.has("n/a: the return is too large to show.")
}

test "a loss that rounds to nothing has no sign" {
  expect percent_text(:known(Growth { factor: 0.99999, days: 1 })) == "0.00%"
}

// The index's symbol sorts between the others.
type Security = acme | index | zinc
type Few = Int where 1 <= it <= 3

// These fall on each side of 70% and 140% of one another, with and without a split.
table Level | price: Int {
  nothing   | 0
  half      | 50
  under     | 69
  low       | 70
  par       | 100
  high      | 140
  over      | 141
  double    | 200
}

// What happens to one security on one day. A trade buys it, or sells all that's held.
data News { split: (Few, Few)?, level: Level?, is_traded: Bool, is_repeated: Bool }
type Week = List<[News; 3]> where it.size <= 7

// Shares and the last price are fractions, in today's shares.
data Watched { shares: (Int, Int) = (0, 1), price: (Int, Int)? = none }

fn Watched.split(edit self, new: Few, was: Few) {
  @shares = (@shares.0 * new, @shares.1 * was)
  @price = @price.map(((top, bottom)) => (top * was, bottom * new))
}

fn Watched.is_far(self, price: Int) -> Bool {
  @price is some((top, bottom)) and not (70 * top <= 100 * price * bottom <= 140 * top)
}

// The notes end with those that are expected, and no other line has the `word` that they share.
fn expect_last_notes(figures: Report, word: Str, expected: [Text]) {
  lines = text(figures).lines()
  end = (lines.find("HOLDINGS, ranked by gain") else panic("every report has a ranking")) - 1
  expect lines.count(line => line.contains(word)) == expected.size
  expect lines[end - expected.size..end].join("\n") == expected.join("\n")
}

test "there's a note for just the prices that the ledger's splits don't explain" (
  week: Week,
  is_reported_from_start: Bool,
) {
  first = if is_reported_from_start { 1 } else { 3 }
  var rows = "2025-12-31,contribution,,,1,\n", quotes = ""
  var watched = [Watched {}, Watched {}, Watched {}], expected = List<Text>()
  var trade_notes = List<Text>()
  for at, day in week {
    date = "2026-01-0{at + 1}"
    for which, news in day {
      symbol = Security.all[which].name.upper_ascii()
      is_index = Security.all[which] is :index
      edit known = watched[which]
      if news.split is some((new, was)) {
        rows.add("{date},split,{symbol},,,{new}:{was}\n")
        known.split(new, was)
      }

      // The index's price can't be 0.
      if news.level is some(level) and not (is_index and level is :nothing) {
        quotes =
          "{date},{symbol},{level.price}\n".repeat(if news.is_repeated { 2 } else { 1 }) + quotes
        if known.is_far(level.price) and (is_index or known.shares.0 > 0) and first <= at + 1 <= 6 {
          expected.push("check: {symbol}'s price jumps on {date}. {question}")
        }

        known.price = (level.price, 1)
      }

      if news.is_traded {
        // No run of splits leaves a fraction of this many shares.
        (top, bottom) = known.shares
        (kind, shares) = if top > 0 { ("sell", top / bottom) } else { ("buy", 6.pow(6)) }
        rows.add("{date},{kind},{symbol},{shares},0,\n")
        known.shares = (if top > 0 { 0 } else { shares }, 1)

        // An amount of 0 is far from any price but 0.
        if known.price is some((price, _)) and price > 0 and first <= at + 1 <= 6 {
          trade_notes.push(trade_note(symbol, date))
        }
      }
    }
  }

  expected.append(trade_notes)

  // A price after the report makes each symbol known.
  for security in Security.all { quotes.add("2026-02-01,{security.name.upper_ascii()},1\n") }
  played = history_of(rows, quotes, "2026-01-0{first}", "2026-01-06")
  expect_last_notes(Report.of(played, each(:year, :day)), "check:", expected)
}

const question = "Is a split missing, or are its prices adjusted?"

// A trade of `shares`, for `paid` each. A sale is of shares that were bought long before.
data Deal { is_sale: Bool, shares: Few, paid: Level, trade_price: Level? }
type Deals = List<Deal> where it.size <= 2

// A dividend is a fifth of a Level, so it too falls on each side of its limit.
data Typed { split: (Few, Few)?, level: Level?, deals: Deals, dividend: Level? }
type TypedWeek = List<[Typed; 3]> where it.size <= 7

test "there's a note for just the trades and the index's dividends that don't fit their price" (
  week: TypedWeek,
  is_reported_from_start: Bool,
) {
  first = if is_reported_from_start { 1 } else { 3 }
  var rows = "2025-12-31,contribution,,,1000000,,\n", quotes = ""
  for security in Security.all {
    rows.add("2025-12-31,buy,{security.name},1000000,0,,\n")
    quotes.add("2026-02-01,{security.name},1,\n")
  }

  var watched = [Watched {}, Watched {}, Watched {}]
  var trade_notes = List<Text>(), dividend_notes = List<Text>()
  for at, day in week {
    date = "2026-01-0{at + 1}"
    for which, typed in day {
      symbol = Security.all[which].name
      is_index = Security.all[which] is not :acme
      edit known = watched[which]
      if typed.split is some((new, was)) {
        rows.add("{date},split,{symbol},,,{new}:{was},\n")
        known.split(new, was)
      }

      if typed.level is some(level) and not (is_index and level is :nothing) {
        quotes.add("{date},{symbol},{level.price},\n")
        known.price = (level.price, 1)
      }

      var traded_at = List<Int>()
      for deal in typed.deals {
        price = deal.trade_price?.price else 0
        cells =
          "{deal.shares},{deal.shares * deal.paid.price},,{if price > 0 { "{price}" } else { "" }}"
        rows = "{date},{if deal.is_sale { "sell" } else { "buy" }},{symbol},{cells}\n{rows}"
        traded_at.push(deal.paid.price)
        if price > 0 { traded_at.push(price) }
      }

      fifths = typed.dividend?.price else 0
      if fifths > 0 { quotes = "{date},{symbol},,{fifths * 2}e-1\n{quotes}" }

      (top, bottom) = known.price else continue
      if not (first <= at + 1 <= 6) { continue }
      if traded_at.any(price => known.is_far(price)) { trade_notes.push(trade_note(symbol, date)) }

      if is_index and fifths * bottom > top {
        dividend_notes.push(
          "check: {symbol}'s dividend on {date} is large for its price. Is it mistyped?"
        )
      }
    }
  }

  played = history_of_files(
    priced_ledger_header + rows,
    dividends_header + quotes,
    first: samples.date("2026-01-0{first}"),
    last: samples.date("2026-01-06"),
    max_age: 1,
    index: mix_of("zinc=50,index=50"),
  )
  expect_last_notes(Report.of(played, :year), "mistyped", trade_notes + dividend_notes)
}

fn trade_note(symbol: Str, date: Str) -> Text {
  "check: {symbol}'s trade on {date} is far from its price. "
    + "Is a number mistyped, or are its prices adjusted?"
}
