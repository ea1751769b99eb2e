// The order of the rows in the two files makes no difference.
import random
import ./history { History }
import ./render
import ./report { Report }
import ./samples { dividends_header, history_of_files, mix_of, one, priced_ledger_header }

type Few = Int where 1 <= it <= 3
type Divisor = Int where 1 <= it <= 7

table Lot | steps: Int {
  quarter | 25_000_000
  half    | 50_000_000
  whole   | 300_000_000
  mixed   | 1_050_000_000
}

// How the fraction that a split leaves is sold.
type Payout = alone | with_whole_shares | in_two_rows | kept
type Lots = List<Lot> where it.size <= 3

// What happens to one security on one day.
data News {
  split: (Few, Divisor),
  purchases: Lots,
  payout: Payout,
  sales: Lots,
  price: u8?,
  dividend: Few?,
}

type Week = List<[News; 2]> where it.size <= 4

// `held` is what the broker counts, in steps.
data Files { ledger_rows: List<Text> = [], price_rows: List<Text> = [], held: [Int; 2] = [0, 0] }

const symbols: List<Text> = ["A", "B"]

fn Files.trade(edit self, date: Str, which: Int, steps: Int) {
  if steps == 0 or @held[which] + steps < 0 { return }
  (kind, money) = if steps > 0 { ("buy", "contribution") } else { ("sell", "withdrawal") }
  cents = steps.abs() / 10_000
  @ledger_rows.push("{date},{kind},{symbols[which]},{steps.abs()}e-8,{cents}e-2,,100")
  @ledger_rows.push("{date},{money},,,{cents}e-2,,")
  @held[which] += steps
}

fn Files.hear(edit self, date: Str, which: Int, news: News) {
  (symbol, (new, was)) = (symbols[which], news.split)
  @ledger_rows.push("{date},split,{symbol},,,{new}:{was},")
  @held[which] = @held[which].mul_div(new, was, :half_up) else panic("it's small")
  for lot in news.purchases { @trade(date, which, lot.steps) }

  fraction = @held[which] % one
  paid_out: List<Int> = match news.payout {
    :alone => [fraction]
    :with_whole_shares => [min(fraction + 20 * one, @held[which])]
    :in_two_rows => [fraction / 2, fraction - fraction / 2]
    :kept => []
  }

  for steps in paid_out + news.sales.map(lot => lot.steps) { @trade(date, which, -steps) }
  if news.price is some(price) { @price_rows.push("{date},{symbol},{Int(price) + 1},") }
  if news.dividend is some(amount) {
    @price_rows.push("{date},{symbol},,{amount}")
    @ledger_rows.push("{date},dividend,{symbol},,{amount},,")
  }
}

// In the end, a split magnifies any fraction that's hidden, and she sells all that the broker
// counts.
fn Files.of(week: Week) -> Files {
  var files = Files {}
  for which, symbol in symbols {
    files.price_rows.push("2026-01-01,{symbol},100,")
    files.trade("2026-01-01", which, 200 * one)
    for at, day in week { files.hear("2026-01-0{at + 2}", which, day[which]) }
    files.ledger_rows.push("2026-01-08,split,{symbol},,,10:1,")
    files.held[which] *= 10
    files.trade("2026-01-09", which, -files.held[which])
  }

  files
}

fn Files.shuffled(take self, seed: u32) -> Files {
  var files = self, rng = random.new(seed)
  rng.shuffle(edit files.ledger_rows)
  rng.shuffle(edit files.price_rows)
  files
}

// Returns none if the files are refused.
fn Files.played(self) -> History? {
  history_of_files(
    priced_ledger_header + @ledger_rows.join("\n"),
    dividends_header + @price_rows.join("\n"),
    first: samples.date("2026-01-01"),
    last: samples.date("2026-01-09"),
    max_age: 10,
    index: mix_of("A=50,B=50"),
  ) catch _ {
    return none
  }
}

fn Files.report(self) -> Text? { render.text(Report.of(try @played(), :day), true) }

test "the order of the rows changes no figure, or whether they're accepted" (
  week: Week,
  seed: u32,
) {
  files = Files.of(week)
  expect files.shuffled(seed).report() == files.report()
}

test "with each fraction sold in one row, she holds just what her broker counts" (
  week: Week,
  seed: u32,
) {
  var paid = week
  for edit day in paid {
    for edit news in day {
      if news.payout is :in_two_rows | :kept { news.payout = :alone }
    }
  }

  expect Files.of(paid).shuffled(seed).played() is some(played)
    and played.closing.positions.all((_, position) => not position.holding.is_held())
}
