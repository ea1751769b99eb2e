// Puts each day's sales in an order that leaves the same shares, whatever their order in the file.
//
// A split can leave a fraction that's too small to write, and a sale clears that if it leaves whole
// shares. Whether it does depends on what's held by then, so this counts the shares through the
// whole ledger, ahead of the replay. It needs to do that only for the symbols that are ever split.
import ./exact { nat }
import ./ledger { Entry }
import ./portfolio { Event, Trade }
import ./share_count { ShareCount }

// The shares of each symbol that's ever split, at one point in the ledger.
type Tally { counts: Map<Text, ShareCount> }

// The entries are by date and then by type, so each day's sales are together.
pub fn arrange(edit entries: [Entry], split_symbols: [Text]) {
  claim every at, entry in entries { entry.date == (old entries)[at].date }

  var tally = Tally { counts: Map.of(split_symbols, symbol => (symbol, ShareCount.new())) }
  for at in 0..entries.size {
    if is_first_sale_of_day(entries, at) {
      end = end_of_sales(entries, at)
      entries[at..end].sort_by_int(entry => tally.turn_of(entry.event))
    }

    // The replay can't get past a sale of too many shares, so no later day's order matters.
    if not tally.count(entries[at].event) { return }
  }
}

fn is_first_sale_of_day(entries: [Entry], at: Size) -> Bool {
  entries[at].event is :sell(_) and (at == 0 or not is_sale_with(entries[at - 1], entries[at]))
}

fn end_of_sales(entries: [Entry], first: Size) -> Size {
  require first < entries.size
  claim first <= result <= entries.size
  claim every at in first..result { entries[at].date == entries[first].date }

  var end = first
  while end < entries.size and is_sale_with(entries[end], entries[first]) { end += 1 }
  end
}

fn is_sale_with(entry: Entry, sale: Entry) -> Bool {
  entry.event is :sell(_) and entry.date == sale.date
}

// The sales that needn't wait share this turn, and so keep the order that they have in the file.
const first_turn = 0

// Those that wait come after them, from the smallest up.
fn Tally.turn_of(self, event: Event) -> Int {
  :sell(sale) = event else panic("only sales take turns")
  if @has_to_wait(sale) { sale.shares } else { first_turn }
}

// A sale that wouldn't by itself leave whole shares could get in the way of one that would. That
// matters only for a symbol that's ever split.
fn Tally.has_to_wait(self, sale: Trade) -> Bool {
  @counts.get(sale.symbol) is some(held) and not held.is_whole_after_selling(sale.shares)
}

// Returns false for a sale of more shares than it has counted.
fn Tally.count(edit self, event: Event) -> Bool {
  match event {
    :split(symbol, ratio) => if edit @counts.get(symbol) is some(held) { held.split(ratio) }
    :buy(trade) => if edit @counts.get(trade.symbol) is some(held) {
      held = held.after_buying(trade.shares)
    }
    :sell(trade) => if edit @counts.get(trade.symbol) is some(held) {
      held = held.after_selling(nat(trade.shares)) else return false
    }
    else => {}
  }

  true
}
