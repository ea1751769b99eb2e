// Reads the ledger: the owner's contributions, trades, dividends and splits.
import decimal
import time { Date }
import ./amounts { Amount, Positive, Ratio }
import ./exact { Fraction }
import ./portfolio { Event, Trade }
import ./rows { Mistake, Row }
import ./sale_order

pub data Entry { date: Date, line: Int, event: Event }

pub spec fn is_by_date(entries: [Entry]) -> Bool {
  every later in 0..entries.size {
    every earlier in 0..later {
      entries[earlier].date.day_number() <= entries[later].date.day_number()
    }
  }
}

// The shares that the ledger leaves at the close of the day with this number.
pub spec fn shares_held(entries: [Entry], symbol: Str, day: Int) -> Fraction {
  last = entries.last() else return Fraction { top: 0, bottom: 1 }
  before = shares_held(entries[..entries.size - 1], symbol, day)
  if last.date.day_number() > day {
    before
  } else {
    portfolio.shares_after(last.event, symbol, before)
  }
}

pub spec fn Entry.paid_in(self) -> Int {
  if @event is :contribution(amount) { amount } else { 0 }
}

pub spec fn Entry.paid_out(self) -> Int {
  if @event is :withdrawal(amount) { amount } else { 0 }
}

// The types of row, in the order that they take effect within a day, and the cells that each has.
table Kind     | has_symbol: Bool | has_shares: Bool | has_amount: Bool | has_ratio: Bool {
  split        | true             | false            | false            | true
  dividend     | true             | false            | true             | false
  interest     | false            | false            | true             | false
  contribution | false            | false            | true             | false
  buy          | true             | true             | true             | false
  sell         | true             | true             | true             | false
  fee          | false            | false            | true             | false
  withdrawal   | false            | false            | true             | false
}

// Returns at least one entry, in the order that they take effect.
pub fn parse(text: Str) -> List<Entry> {
  claim if succeeds { result.size > 0 and is_by_date(result) }

  var entries = List<(Kind, Entry)>()
  var splits = Set<(Date, Text)>()
  rows.each_row(text, ["date", "type", "amount"], optional: "trade_price", row => {
    date = row.date()
    kind = read_kind(row)
    reject_extra_cells(row, kind)
    event = read_event(row, kind)
    if event is :split(symbol, _) and not splits.add((date, symbol)) {
      fail row.mistake("{symbol} already has a split on {date}")
    }

    entries.push((kind, Entry { date, line: row.line(), event }))
  })

  if entries.is_empty() {
    fail Mistake { line: none, message: "the ledger has no entries" }
  }

  entries.sort_by(((kind, entry)) => (entry.date, Int(kind)))
  var ordered = entries.map(((_, entry)) => entry)
  sale_order.arrange(edit ordered, splits.map(((_, symbol)) => symbol))
  ordered
}

fn read_kind(row: Row) -> Kind {
  Kind.from_name(row.cell("type").lower_ascii())
    else fail row.bad_cell("type", "one of {Kind.all.map(kind => kind.name).join(", ")}")
}

// Otherwise, the shares of a reinvested dividend, say, would be dropped without a word.
fn reject_extra_cells(row: Row, kind: Kind) {
  for (column, is_used) in [
    ("symbol", kind.has_symbol),
    ("shares", kind.has_shares),
    ("amount", kind.has_amount),
    ("ratio", kind.has_ratio),
    ("trade_price", kind.has_shares),
  ] {
    if not is_used and not row.cell(column).is_empty() {
      fail row.bad_cell(column, "empty when the type is {kind.name}")
    }
  }
}

fn read_event(row: Row, kind: Kind) -> Event {
  match kind {
    :split => :split(row.symbol(), read_ratio(row))
    :dividend => :dividend(row.symbol(), read_amount(row))
    :interest => :interest(read_amount(row))
    :contribution => :contribution(read_amount(row))
    :buy => :buy(read_trade(row))
    :sell => :sell(read_trade(row))
    :fee => :fee(read_amount(row))
    :withdrawal => :withdrawal(read_amount(row))
  }
}

fn read_amount(row: Row) -> Amount {
  if decimal.read_entered(row.cell("amount"), 2) is some(cents) and cents >= 0 { return cents }
  fail row.bad_cell("amount", "a sum such as 1234.50, with no sign")
}

// Reads a number of shares, or a trade price.
fn read_positive(row: Row, column: Str) -> Positive {
  if row.steps(column) is some(steps) and steps > 0 { return steps }
  fail row.bad_cell(column, "a number above 0, with at most 8 decimal places")
}

fn read_trade(row: Row) -> Trade {
  has_price = not row.cell("trade_price").is_empty()
  Trade {
    symbol: row.symbol(),
    shares: read_positive(row, "shares"),
    amount: read_amount(row),
    price: if has_price { read_positive(row, "trade_price") } else { none },
  }
}

fn read_ratio(row: Row) -> Ratio {
  parse_ratio(row.cell("ratio"))
    else fail row.bad_cell("ratio", "whole numbers of new and old shares, such as 3:2")
}

fn parse_ratio(text: Str) -> Ratio? {
  (new_shares, old_shares) = text.cut(':')
  Ratio {
    new_shares: try Positive.of(try new_shares.to_int()),
    old_shares: try Positive.of(try (try old_shares).to_int()),
  }
}
