import ./render
import ./report { Report }
import ./samples { dividends_header, history_of, history_of_files, mix_of, priced_ledger_header }

// The index's symbol sorts between the others.
type Security = acme | index | zinc
type Few = Int where 1 <= it <= 3

// These fall on each side of 70% and 140% of one another, with and without a split.
table Level | price: Int {
  nothing   | 0
  half      | 50
  under     | 69
  low       | 70
  par       | 100
  high      | 140
  over      | 141
  double    | 200
}

// What happens to one security on one day. A trade buys it, or sells all that's held.
data News { split: (Few, Few)?, level: Level?, is_traded: Bool, is_repeated: Bool }
type Week = List<[News; 3]> where it.size <= 7

// Shares and the last price are fractions, in today's shares.
data Watched { shares: (Int, Int) = (0, 1), price: (Int, Int)? = none }

fn Watched.split(edit self, new: Few, was: Few) {
  @shares = (@shares.0 * new, @shares.1 * was)
  @price = @price.map(((top, bottom)) => (top * was, bottom * new))
}

fn Watched.is_far(self, price: Int) -> Bool {
  @price is some((top, bottom)) and not (70 * top <= 100 * price * bottom <= 140 * top)
}

// The notes end with those that are expected, and no other line has the `word` that they share.
fn expect_last_notes(figures: Report, word: Str, expected: [Text]) {
  lines = render.text(figures).lines()
  end = (lines.find("HOLDINGS, ranked by gain") else panic("every report has a ranking")) - 1
  expect lines.count(line => line.contains(word)) == expected.size
  expect lines[end - expected.size..end].join("\n") == expected.join("\n")
}

test "there's a note for just the prices that the ledger's splits don't explain" (
  week: Week,
  is_reported_from_start: Bool,
) {
  first = if is_reported_from_start { 1 } else { 3 }
  var rows = "2025-12-31,contribution,,,1,\n", quotes = ""
  var watched = [Watched {}, Watched {}, Watched {}], expected = List<Text>()
  var trade_notes = List<Text>()
  for at, day in week {
    date = "2026-01-0{at + 1}"
    for which, news in day {
      symbol = Security.all[which].name.upper_ascii()
      is_index = Security.all[which] is :index
      edit known = watched[which]
      if news.split is some((new, was)) {
        rows.add("{date},split,{symbol},,,{new}:{was}\n")
        known.split(new, was)
      }

      // The index's price can't be 0.
      if news.level is some(level) and not (is_index and level is :nothing) {
        quotes =
          "{date},{symbol},{level.price}\n".repeat(if news.is_repeated { 2 } else { 1 }) + quotes
        if known.is_far(level.price) and (is_index or known.shares.0 > 0) and first <= at + 1 <= 6 {
          expected.push("check: {symbol}'s price jumps on {date}. {question}")
        }

        known.price = (level.price, 1)
      }

      if news.is_traded {
        // No run of splits leaves a fraction of this many shares.
        (top, bottom) = known.shares
        (kind, shares) = if top > 0 { ("sell", top / bottom) } else { ("buy", 6.pow(6)) }
        rows.add("{date},{kind},{symbol},{shares},0,\n")
        known.shares = (if top > 0 { 0 } else { shares }, 1)

        // An amount of 0 is far from any price but 0.
        if known.price is some((price, _)) and price > 0 and first <= at + 1 <= 6 {
          trade_notes.push(trade_note(symbol, date))
        }
      }
    }
  }

  expected.append(trade_notes)

  // A price after the report makes each symbol known.
  for security in Security.all { quotes.add("2026-02-01,{security.name.upper_ascii()},1\n") }
  played = history_of(rows, quotes, "2026-01-0{first}", "2026-01-06")
  expect_last_notes(Report.of(played, each(:year, :day)), "check:", expected)
}

const question = "Is a split missing, or are its prices adjusted?"

// A trade of `shares`, for `paid` each. A sale is of shares that were bought long before.
data Deal { is_sale: Bool, shares: Few, paid: Level, trade_price: Level? }
type Deals = List<Deal> where it.size <= 2

// A dividend is a fifth of a Level, so it too falls on each side of its limit.
data Typed { split: (Few, Few)?, level: Level?, deals: Deals, dividend: Level? }
type TypedWeek = List<[Typed; 3]> where it.size <= 7

test "there's a note for just the trades and the index's dividends that don't fit their price" (
  week: TypedWeek,
  is_reported_from_start: Bool,
) {
  first = if is_reported_from_start { 1 } else { 3 }
  var rows = "2025-12-31,contribution,,,1000000,,\n", quotes = ""
  for security in Security.all {
    rows.add("2025-12-31,buy,{security.name},1000000,0,,\n")
    quotes.add("2026-02-01,{security.name},1,\n")
  }

  var watched = [Watched {}, Watched {}, Watched {}]
  var trade_notes = List<Text>(), dividend_notes = List<Text>()
  for at, day in week {
    date = "2026-01-0{at + 1}"
    for which, typed in day {
      symbol = Security.all[which].name
      is_index = Security.all[which] is not :acme
      edit known = watched[which]
      if typed.split is some((new, was)) {
        rows.add("{date},split,{symbol},,,{new}:{was},\n")
        known.split(new, was)
      }

      if typed.level is some(level) and not (is_index and level is :nothing) {
        quotes.add("{date},{symbol},{level.price},\n")
        known.price = (level.price, 1)
      }

      var traded_at = List<Int>()
      for deal in typed.deals {
        price = deal.trade_price?.price else 0
        cells =
          "{deal.shares},{deal.shares * deal.paid.price},,{if price > 0 { "{price}" } else { "" }}"
        rows = "{date},{if deal.is_sale { "sell" } else { "buy" }},{symbol},{cells}\n{rows}"
        traded_at.push(deal.paid.price)
        if price > 0 { traded_at.push(price) }
      }

      fifths = typed.dividend?.price else 0
      if fifths > 0 { quotes = "{date},{symbol},,{fifths * 2}e-1\n{quotes}" }

      (top, bottom) = known.price else continue
      if not (first <= at + 1 <= 6) { continue }
      if traded_at.any(price => known.is_far(price)) { trade_notes.push(trade_note(symbol, date)) }

      if is_index and fifths * bottom > top {
        dividend_notes.push(
          "check: {symbol}'s dividend on {date} is large for its price. Is it mistyped?"
        )
      }
    }
  }

  played = history_of_files(
    priced_ledger_header + rows,
    dividends_header + quotes,
    first: samples.date("2026-01-0{first}"),
    last: samples.date("2026-01-06"),
    max_age: 1,
    index: mix_of("zinc=50,index=50"),
  )
  expect_last_notes(Report.of(played, :year), "mistyped", trade_notes + dividend_notes)
}

fn trade_note(symbol: Str, date: Str) -> Text {
  "check: {symbol}'s trade on {date} is far from its price. "
    + "Is a number mistyped, or are its prices adjusted?"
}
