import ./ledger
import ./prices

table Joint  | text: Str {
  nothing    | ""
  space      | " "
  hyphen     | "-"
  underscore | "_"
  several    | " - "
}

// How each letter is written, and what comes before it.
data Spelling { letters: [(Joint, Bool); 11], is_plural: Bool, ending: Joint }

fn Spelling.of(self, word: Str) -> Text {
  var heading = ""
  letters = if @is_plural { "{word}s" } else { "{word}" }
  for at in 0..letters.size {
    (joint, is_capital) = @letters[at]
    letter = letters[at..at + 1]
    heading.add(
      "{joint.text}{if is_capital { letter.upper_ascii() } else { letter.lower_ascii() }}"
    )
  }

  heading + @ending.text
}

// Each of these has a 2 under every one of the headings.
fn trade_price_under(headings: [Str]) -> Int? {
  row = "2026-01-05,buy,A,1,2{",2".repeat(headings.size)}"
  entries = ledger.parse("date,type,symbol,shares,amount,{headings.join(",")}\n{row}")
  :buy(trade) = entries[0].event else panic("it's a purchase")
  trade.price.map(price => Int(price))
}

fn dividend_under(headings: [Str]) -> Int? {
  row = "2026-01-05,A,10{",2".repeat(headings.size)}"
  dividends = prices.parse("date,symbol,price,{headings.join(",")}\n{row}").dividends
  dividends.first().map(paid => Int(paid.per_share))
}

const two = 200_000_000

test "an optional column is read however its name is spelled" (spelling: Spelling) {
  expect trade_price_under([spelling.of("tradeprice")]) == two
  expect dividend_under([spelling.of("dividend")]) == two
}

test "two headings for one column are refused" (one: Spelling, other: Spelling) {
  expect trade_price_under([one.of("tradeprice"), other.of("tradeprice")]) fails Mistake {
    line: some(1),
    ..,
  }

  expect dividend_under([one.of("dividend"), other.of("dividend")]) fails Mistake {
    line: some(1),
    ..,
  }
}

test "other columns are ignored, even those that only the other file has" {
  expect trade_price_under(["trades price", "trade pricess", "trade.price", "price"]) is none
  expect trade_price_under(["dividend", "dividends", "note", "notes", "ratios"]) is none
  expect dividend_under(["dividend yield", "dividendss", "prices", "trade_price", "Trade Price"])
    is none
}

test "a required column still needs its own name" {
  expect prices.parse("date,symbol,prices") fails Mistake { line: none, .. }
}
