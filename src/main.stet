// The command: reads the two files, and prints the report.
import cli
import io
import system
import time { Date }
import ./freshness { MaxAge }
import ./history { Scope }
import ./ledger { Entry }
import ./mix { Mix, Schedule }
import ./prices { Quote }
import ./render
import ./report { Interval, Report }
import ./rows { Mistake }

// Reports a portfolio's returns, apart from the money that was added to it.
data Options {
  // a CSV file with the columns date, type, symbol, shares, amount, ratio and, optionally,
  // trade_price
  ledger: cli.File,
  // a CSV file with the columns date, symbol, price and, optionally, dividend
  prices: cli.File,
  // the symbol in PRICES to compare with
  index: Text?,
  // several symbols to compare with in place of --index, as in STOCK=60,BOND=40
  mix: Text?,
  // how often a mix is set back to its percentages
  rebalance: Schedule = :month,
  // the first day of the report (default: the ledger's first)
  first: Date?,
  // the last day of the report (default: the latest in either file)
  last: Date?,
  // the length of each period
  interval: Interval = :year,
  // for how many days a price may be relied on
  max_price_age: MaxAge = 7,
  // show each holding's gain as a percentage too
  holding_returns: Bool,
} where (index is none) != (mix is none), "give either --index or --mix, but not both"

Options is cli.Cli {
  ledger as "LEDGER",
  prices as "PRICES",
  index as "--index SYMBOL",
  mix as "--mix MIX",
  rebalance as "--rebalance WHEN",
  first as "--from DATE",
  last as "--to DATE",
  interval as "--by PERIOD",
  max_price_age as "--max-price-age DAYS"
}

data Failure { exit_code: u8, message: Text }

fn mistake_in(file: cli.File, mistake: Mistake) -> Failure {
  line = if mistake.line is some(number) { ":{number}" } else { "" }
  Failure { exit_code: 1, message: "{file.text()}{line}: {mistake.message}" }
}

fn read_text(file: cli.File) -> Text {
  io.read_text(file.path()) catch e { fail Failure { exit_code: 2, message: "{e}" } }
}

fn choose_index(options: Options) -> Mix {
  if options.index is some(symbol) { return Mix.of_one(symbol) }
  text = options.mix else panic("one of the two is given")
  message = "--mix has to be like STOCK=60,BOND=40, with no symbol twice, and percentages that are "
    + "above 0, have at most 2 decimal places and add up to 100"
  Mix.parse(text) else fail Failure { exit_code: 2, message }
}

fn choose_scope(options: Options, index: Mix, entries: [Entry], quotes: [Quote]) -> Scope {
  require entries.size > 0

  var latest = entries[entries.size - 1].date
  if quotes.last() is some(quote) and quote.date > latest { latest = quote.date }
  first = options.first else entries[0].date
  last = options.last else latest
  if first > last {
    fail Failure { exit_code: 2, message: "the report would start on {first}, but end on {last}" }
  }

  for symbol, _ in index.percentages {
    if quotes.any(quote => quote.symbol == symbol) { continue }
    message = "there are no prices for the index, {symbol}"
    fail mistake_in(options.prices, Mistake { line: none, message })
  }

  Scope { first, last, max_age: options.max_price_age, index, rebalance: options.rebalance }
}

spec fn is_chosen(index: Mix, options: Options) -> Bool {
  if options.index is some(symbol) { return identical(index, Mix.of_one(symbol)) }
  options.mix is some(text) and Mix.parse(text) is some(parsed) and identical(index, parsed)
}

fn run(options: Options) {
  // The days are checked with the user's own limit, and compared with the user's own index.
  claim before history.replay(_, _, scope) {
    scope.max_age == options.max_price_age
      and is_chosen(scope.index, options)
      and scope.rebalance == options.rebalance
  }

  // There's no report if a mistake was found.
  claim before io.with_stdout(_) {
    ledger.parse returned _ and prices.parse returned _ and history.replay returned _
  }

  claim never uses Stdout except [io.with_stdout]

  index = choose_index(options)
  entries = ledger.parse(read_text(options.ledger)) catch Mistake(mistake) {
    fail mistake_in(options.ledger, mistake)
  }

  market = prices.parse(read_text(options.prices)) catch Mistake(mistake) {
    fail mistake_in(options.prices, mistake)
  }

  scope = choose_scope(options, index, entries, market.quotes)
  played = history.replay(entries, market, scope) catch conflict {
    fail match conflict {
      :in_ledger(mistake) => mistake_in(options.ledger, mistake)
      :in_prices(mistake) => mistake_in(options.prices, mistake)
    }
  }

  output = render.text(Report.of(played, options.interval), options.holding_returns)
  io.with_stdout(add => add(output)) catch e {
    fail Failure { exit_code: 3, message: "the report is incomplete: {e}" }
  }
}

fn main() -> u8 {
  options = cli.read<Options>("returns") catch e { return cli.report(e) }
  run(options) catch failure {
    return io.report(failure.exit_code, "returns: {system.unquoted_line(failure.message)}")
  }

  0
}
