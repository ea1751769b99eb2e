import ./samples { history_of, priced_ledger_header }

const purchase = "2026-01-05,contribution,,,1000,\n2026-01-05,buy,ACME,10,1000,\n"
const quotes = "2026-01-05,ACME,100\n2026-01-06,ACME,110\n2026-01-08,ACME,99"

fn factor_for(ledger_rows: Str) -> Text {
  days = history_of(ledger_rows, quotes, "2026-01-01", "2026-01-09").days
  growth_over(days).factor.to_fixed(9).without_trailing_zeros()
}

test "however much is added at the day's price, the return is the holding's" (shares: u16) {
  cost = (Int(shares) + 1) * 110
  more = "2026-01-06,contribution,,,{cost},\n2026-01-06,buy,ACME,{Int(shares) + 1},{cost},"
  expect factor_for(purchase + more) == "0.99"
}

test "selling out ends the return at the price that was received" {
  sale = "2026-01-06,sell,ACME,10,1050,\n2026-01-06,withdrawal,,,1050,\n"
  expect factor_for(purchase + sale) == "1.05"
}

test "a contribution doesn't turn a sale at cost into a gain or a loss" {
  // The closes are 110 and 99, but she sold at 100.
  day = each("2026-01-06", "2026-01-08")
  expect factor_for(purchase + "{day},sell,ACME,10,1000,\n{day},contribution,,,10000,") == "1"
}

test "shares that were sold before they became worthless return what they fetched" {
  rows = purchase + "2026-01-06,sell,ACME,10,500,"
  days = history_of(rows, "2026-01-05,ACME,100\n2026-01-06,ACME,0", "2026-01-05", "2026-01-06").days
  expect growth_over(days).factor == 0.5
}

type Dollars = Int where 0 <= it <= 20_000
type Lot = Int where 1 <= it <= 5
type Sales = List<(Lot, Dollars)> where it.size <= 2

test "whatever is contributed on the day, shares held overnight return just what they earned" (
  sales: Sales,
  close: u8?,
  dividend: u8,
  added: Dollars,
  is_invested_at_close: Bool,
  is_withdrawn: Bool,
) {
  var rows = purchase + "2026-01-06,dividend,ACME,,{dividend},\n"
  var prices = "2026-01-05,ACME,100\n2026-01-06,BOLT,{added}\n"
  if close is some(price) { prices.add("2026-01-06,ACME,{price}") }
  for (shares, amount) in sales { rows.add("2026-01-06,sell,ACME,{shares},{amount},\n") }
  cash = Int(dividend) + sales.sum(sale => sale.1)
  rows.add("2026-01-06,contribution,,,{added},\n")
  if is_invested_at_close { rows.add("2026-01-06,buy,BOLT,1,{added},\n") }
  if is_withdrawn { rows.add("2026-01-06,withdrawal,,,{cash},\n") }

  ended_with = cash + (10 - sales.sum(sale => sale.0)) * Int(close else 100)
  days = history_of(rows, prices, "2026-01-06", "2026-01-06").days
  expect growth_over(days).factor.is_near(F64(ended_with) / 1000.0, 1e-12)
}

test "the sales of several holdings on one day all belong to the money that held them" {
  rows = """
    2026-01-05,contribution,,,1000,
    2026-01-05,buy,BOLT,1,1000,
    2026-01-06,sell,ACME,10,1100,
    2026-01-06,sell,BOLT,1,1300,
    2026-01-06,contribution,,,10000,
    """
  prices = "2026-01-05,ACME,100\n2026-01-05,BOLT,1000"
  days = history_of(purchase + rows, prices, "2026-01-05", "2026-01-06").days
  expect growth_over(days).factor == 1.2
}

test "a switch at any price gains nothing, even on the day of a contribution" (amount: Dollars) {
  rows = """
    2026-01-06,sell,ACME,10,{amount},
    2026-01-06,buy,BOLT,1,{amount},
    2026-01-06,contribution,,,{each(0, 10_000)},
    """
  prices = "2026-01-05,ACME,100\n2026-01-06,BOLT,1000"
  days = history_of(purchase + rows, prices, "2026-01-05", "2026-01-06").days
  expect growth_over(days).factor == 1.0
}

test "the gain on shares that are bought and sold in a day isn't put down to the old ones" {
  // Her old shares and her new ones go at an average of 110, whichever sale is written first.
  sales: List<Text> = ["2026-01-07,sell,ACME,10,2100,\n", "2026-01-07,sell,ACME,100,10000,\n"]
  rows = purchase
    + "2026-01-07,contribution,,,10000,\n2026-01-07,buy,ACME,100,10000,\n"
    + each(sales, sales.reversed()).join("")
  days = history_of(rows, "2026-01-05,ACME,100", "2026-01-05", "2026-01-07").days
  expect growth_over(days).factor.is_near(1.1 * 12_100.0 / 11_100.0, 1e-12)
}

test "a commission doesn't fall on the cent that was there before the contribution" {
  rows = """
    2026-01-02,contribution,,,0.01,
    2026-01-08,contribution,,,999.99,
    2026-01-08,buy,ACME,10,1000,
    """
  expect factor_for(rows) == "0.99"
}

expect factor_for(purchase + "2026-01-08,dividend,ACME,,30,") == "1.02"
expect factor_for("2026-01-05,contribution,,,5,\n2026-01-07,withdrawal,,,2,") == "1"
expect factor_for("2026-01-05,interest,,,5,") fails :gain_on_nothing(_)

// Prices are large, so that rounding a value to the cent moves the return by less than 1e-7.
type Price = Int where 1_000_000 <= it <= 300_000_000
type Shares = Int where 1 <= it <= 1000
type Fills = List<(Shares, Price)> where it.size <= 3
data Move { is_split: Bool, is_withdrawal: Bool, fills: Fills, close: Price? }
type Moves = List<Move> where it.size <= 6

// She keeps at least one share. Each purchase is paid for by a contribution, and each sale is
// withdrawn. The report runs on to a last price, and its answer is that price over the first.
test "with one security and every trade price, the return is the security's however money moves" (
  first_price: Price,
  moves: Moves,
  last_price: Price,
) {
  var rows = "2026-01-01,contribution,,,{first_price},,\n"
  rows.add("2026-01-01,buy,ACME,1,{first_price},,{first_price}\n")
  var prices = "2026-01-01,ACME,{first_price}\n2026-01-08,ACME,{last_price}\n"
  var held = 1, first_share_became = 1
  for at, move in moves {
    day = "2026-01-0{at + 2}"
    if move.is_split {
      rows.add("{day},split,ACME,,,2:1,\n")
      (held, first_share_became) = (held * 2, first_share_became * 2)
    }

    (money, trade) = if move.is_withdrawal {
      ("withdrawal", "sell")
    } else {
      ("contribution", "buy")
    }

    for (wanted, price) in move.fills {
      shares: Int = if move.is_withdrawal { min(wanted, held - 1) } else { wanted }
      if shares == 0 { continue }
      rows.add("{day},{money},,,{shares * price},,\n")
      rows.add("{day},{trade},ACME,{shares},{shares * price},,{price}\n")
      held += if move.is_withdrawal { -shares } else { shares }
    }

    if move.close is some(price) { prices.add("{day},ACME,{price}\n") }
  }

  days = history_of(rows, prices, "2026-01-01", "2026-01-08", header: priced_ledger_header).days
  growth = F64(last_price * first_share_became) / F64(first_price)
  expect (growth_over(days).factor / growth).is_near(1.0, 1e-7)
}

// She holds 10 ACME and 1 BOLT, each worth 1,000, and there are no more prices.
fn factor_with_trade_prices(rows: Str) -> F64 {
  start = """
    2026-01-05,contribution,,,2000,,
    2026-01-05,buy,ACME,10,1000,,
    2026-01-05,buy,BOLT,1,1000,,

    """
  prices = "2026-01-05,ACME,100\n2026-01-05,BOLT,1000"
  played = history_of(start + rows, prices, "2026-01-06", "2026-01-06", 7, priced_ledger_header)
  growth_over(played.days).factor
}

test "each security is at its own trade price, unless one of the day's trades has none" {
  rows = """
    2026-01-06,contribution,,,2300,,
    2026-01-06,buy,ACME,10,1100,,110
    2026-01-06,buy,BOLT,1,1200,,
    """
  expect factor_with_trade_prices(rows + "1200").is_near(2300.0 / 2000.0 * 4000.0 / 4600.0, 1e-12)
  expect factor_with_trade_prices(rows).is_near(4000.0 / 4300.0, 1e-12)
}

test "a trade price that makes a holding too large to count leaves no return" {
  rows = "2026-01-06,split,ACME,,,1000000:1,\n2026-01-06,buy,ACME,1,0,,90000000000\n"
  expect factor_with_trade_prices(rows + "2026-01-06,contribution,,,1,,") fails :too_large

  // With no money moved, the trade price isn't needed.
  expect factor_with_trade_prices(rows) == 1.0
}
