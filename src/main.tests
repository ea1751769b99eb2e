// These tests run the real main on a simulated machine.
import server/scenarios { CommandResult, run_command, start_command, write_file }
import ./samples { dividends_header, ledger_header, priced_ledger_header, prices_header }

// She adds most of her money after a good year, and just before a bad one.
const ledger_rows = """
  2024-12-31,contribution,,,1000.00,
  2024-12-31,buy,ACME,10,1000.00,
  2025-12-31,contribution,,,9000.00,
  2025-12-31,buy,ACME,60,9000.00,
  2026-06-01,split,ACME,,,3:1
  2026-12-31,dividend,ACME,,210.00,

  """

const price_rows = """
  2024-12-31,ACME,100
  2025-12-31,ACME,150
  2026-12-31,ACME,39
  2024-12-31,WORLD,200
  2025-12-31,WORLD,220
  2026-12-31,WORLD,231

  """

fn with_files(scene: fn()) {
  scenarios.run(main, autostart: false, () => {
    write_file("ledger.csv", ledger_header + ledger_rows)
    write_file("prices.csv", prices_header + price_rows)
    scene()
  })
}

fn returns(options: Str = "", index: Str = "--index WORLD") -> CommandResult {
  run_command("ledger.csv prices.csv {index} {options}")
}

fn refusal(exit_code: u8, message: Str) -> CommandResult {
  CommandResult { exit_code, stderr: "returns: {message}\n" }
}

test "the whole report" with scenarios {
  expected = """
    Portfolio returns, 2024-12-31 to 2026-12-31

    VALUE
    Period    Opening  Net contributions      Gains    Closing
    2024         0.00           1,000.00       0.00   1,000.00
    2025     1,000.00           9,000.00     500.00  10,500.00
    2026    10,500.00               0.00  -2,100.00   8,400.00
    Total        0.00          10,000.00  -1,600.00   8,400.00

    RETURNS, with WORLD as the index
    Period    Time-weighted   Index    Lead  Money-weighted   Index    Lead  Timing
    2024              0.00%   0.00%    0.00           0.00%   0.00%    0.00    0.00
    2025             50.00%  10.00%  +40.00          50.00%  10.00%  +40.00    0.00
    2026            -20.00%   5.00%  -25.00         -20.00%   5.00%  -25.00    0.00
    Total            20.00%  15.50%   +4.50         -27.31%  11.25%  -38.56  -47.31
    Per year          9.54%   7.47%   +2.07         -14.74%   5.47%  -20.21  -24.28
    Time-weighted is how the holdings did, and money-weighted is how your money did.
    Lead is points ahead of the index. Timing is money-weighted less time-weighted.
    check: ACME's price jumps on 2025-12-31. Is a split missing, or are its prices adjusted?

    HOLDINGS, ranked by gain
    Holding  Shares  Opening  Net purchases   Closing  Dividends       Gain
    1. ACME     210     0.00      10,000.00  8,190.00     210.00  -1,600.00
    Total                                                         -1,600.00

    """
  with_files(() => {
    expect returns("--max-price-age 365") == CommandResult { stdout: expected }
  })
}

test "the dates and the periods can be chosen, and stale values are marked" with scenarios {
  with_files(() => {
    expect returns("--from 2025-11-15 --to 2026-01-10 --by quarter").stdout.contains("""
      2025-Q4  ~1,000.00           9,000.00  ~500.00   10,500.00
      2026-Q1  10,500.00               0.00    ~0.00  ~10,500.00
      Total    ~1,000.00           9,000.00  ~500.00  ~10,500.00
      ~ An estimate: a holding has no price within 7 days.
      """)
  })
}

test "returns are withheld for just the periods that need an old price" with scenarios {
  with_files(() => {
    output = returns("--to 2025-03-01 --by month --max-price-age 31").stdout
    expect output.contains("""
      2025-01          0.00%     0.00%  0.00           0.00%     0.00%  0.00    0.00
      2025-02       withheld  withheld     -        withheld  withheld     -       -
      2025-03       withheld  withheld     -        withheld  withheld     -       -
      Total         withheld  withheld     -        withheld  withheld     -       -
      """)
    expect output.contains("ACME's price from 2024-12-31 is needed more than 31 days later.")
  })
}

test "the line about the holdings' returns comes before the one about estimates" with scenarios {
  with_files(() => {
    expect returns("--to 2026-01-10 --holding-returns").stdout.ends_with("""
      Holding  Shares  Opening  Net purchases     Closing  Dividends     Gain    Return
      1. ACME      70     0.00      10,000.00  ~10,500.00       0.00  ~500.00  withheld
      Total                                                           ~500.00
      Return is the gain, as a percentage of the opening value plus all purchases.
      ~ An estimate: a holding has no price within 7 days.

      """)
  })
}

test "a stale index withholds only the comparison" with scenarios {
  with_files(() => {
    write_file("ledger.csv", ledger_header + "2024-12-31,contribution,,,5,")
    output = returns("--to 2025-01-08").stdout
    expect output.contains("Total           0.00%  withheld     -           0.00%  withheld     -")
    expect output.contains("WORLD's price from 2024-12-31 is needed more than 7 days later.")
  })
}

test "a withheld total is withheld per year too" with scenarios {
  with_files(() => {
    expect not returns().stdout.contains("Per year")

    write_file("ledger.csv", ledger_header + "2024-12-31,contribution,,,5,")
    expect returns().stdout.contains("""
      Total             0.00%  withheld     -           0.00%  withheld     -    0.00
      Per year          0.00%  withheld     -           0.00%  withheld     -    0.00
      """)
  })
}

test "a mistake in a file is named, and nothing is reported" with scenarios {
  with_files(() => {
    write_file("ledger.csv", ledger_header + "2026-01-05,fee,,,1,")
    expect returns()
      == refusal(1, "ledger.csv:2: cash is 1.00 short on 2026-01-05. Is a contribution missing?")
    write_file("prices.csv", prices_header)
    expect returns() == refusal(1, "prices.csv: there are no prices for the index, WORLD")
    write_file("prices.csv", "date,symbol,close")
    expect returns() == refusal(1, "prices.csv: the header has no column named price")
  })
}

test "a mistake is blamed on its own file and line, even outside the report's dates"
    with scenarios {
  (ledger_row, price_row, message) = each(
    (
      "2030-01-01,fee,ACME,,1,",
      "",
      `ledger.csv:8: symbol is "ACME", but should be empty when the type is fee`,
    ),
    ("2030-01-01,dividend,ACEM,,1,", "", "ledger.csv:8: ACEM is never bought, and has no prices"),
    (
      "2025-01-01,sell,BOLT,1,1,",
      "",
      "ledger.csv:8: this sells more shares than the 0 that are held",
    ),
    (
      "2025-01-01,withdrawal,,,0.01,",
      "",
      "ledger.csv:8: cash is 0.01 short on 2025-01-01. Is a contribution missing?",
    ),
    (
      "2025-01-01,buy,BOLT,90000000000,0,",
      "2024-01-01,BOLT,90000000000",
      "ledger.csv:8: this makes the holding's value too large to count",
    ),
    ("", "2025-01-01,WORLD,0", "prices.csv:8: the index's price can't be 0"),
    (
      "",
      "2024-12-31,WORLD,201",
      "prices.csv:8: WORLD has a different price for 2024-12-31 on line 5",
    ),
  )
  with_files(() => {
    write_file("ledger.csv", ledger_header + ledger_rows + ledger_row)
    write_file("prices.csv", prices_header + price_rows + price_row)
    expect returns("--from 2026-01-01 --to 2026-12-31") == refusal(1, message)
  })
}

test "a trade price on a dividend is a mistake" with scenarios {
  rows = """
    2026-01-05,contribution,,,1000,,
    2026-01-05,buy,A,10,1000,,100
    2026-01-07,dividend,A,,5,,100
    """
  message = `ledger.csv:4: trade_price is "100", but should be empty when the type is dividend`
  with_files(() => {
    write_file("ledger.csv", priced_ledger_header + rows)
    expect returns() == refusal(1, message)
  })
}

test "two different dividends for one day are a mistake" with scenarios {
  rows = "2026-01-05,WORLD,100,\n2026-01-06,WORLD,99,1\n2026-01-06,WORLD,,1.5"
  with_files(() => {
    write_file("prices.csv", dividends_header + rows)
    expect returns()
      == refusal(1, "prices.csv:4: WORLD has a different dividend for 2026-01-06 on line 3")
  })
}

test "a dividend with no price doesn't move the report's last day" with scenarios {
  with_files(() => {
    write_file("prices.csv", dividends_header + "2027-01-02,WORLD,100,1\n2027-01-09,WORLD,,1")
    expect returns().stdout.starts_with("Portfolio returns, 2024-12-31 to 2027-01-02\n")
  })
}

test "the report ends on the latest date in either file" with scenarios {
  with_files(() => {
    write_file("prices.csv", prices_header + price_rows + "2027-01-02,ACME,40")
    expect returns().stdout.starts_with("Portfolio returns, 2024-12-31 to 2027-01-02\n")
    write_file("ledger.csv", ledger_header + ledger_rows + "2027-01-03,fee,,,1,")
    expect returns().stdout.starts_with("Portfolio returns, 2024-12-31 to 2027-01-03\n")
  })
}

test "a command that can't be followed exits with 2" with scenarios {
  with_files(() => {
    expect run_command("x prices.csv --index WORLD") == refusal(2, "\"x\": no such file or folder")
    expect returns("--from 2027-01-01")
      == refusal(2, "the report would start on 2027-01-01, but end on 2026-12-31")
    expect returns("--by week").exit_code == 2
    expect returns("--rebalance day").exit_code == 2
  })
}

test "the index is either one symbol or a mix that adds up" with scenarios {
  with_files(() => {
    for index in ["", "--index WORLD --mix WORLD=100"] {
      refused = returns(index: index)
      expect refused.exit_code == 2 and refused.stdout.is_empty()
      expect refused.stderr.contains("give either --index or --mix, but not both")
    }

    // A bad option comes before any mistake in a file.
    write_file("ledger.csv", "")
    refused = returns(index: "--mix STOCK=60,BOND=39.99")
    expect refused.exit_code == 2 and refused.stdout.is_empty()
    expect refused.stderr.starts_with("returns: --mix has to be like STOCK=60,BOND=40")
  })
}

test "each symbol of a mix needs prices, all above 0" with scenarios {
  with_files(() => {
    expect returns(index: "--mix WORLD=50,ZINC=25,BOND=25")
      == refusal(1, "prices.csv: there are no prices for the index, ZINC")
    write_file("prices.csv", prices_header + price_rows + "2025-01-01,BOND,0")
    expect returns(index: "--mix WORLD=50,BOND=50")
      == refusal(1, "prices.csv:8: the index's price can't be 0")
  })
}

test "a stale mix's note names the first old price, with ties in the owner's order" with scenarios {
  (index, options, price_row, named) = each(
    ("--mix A=50,B=50", "", "", "A's price from 2026-01-01"),
    ("--mix B=50,A=50", "", "", "B's price from 2026-01-01"),
    ("--mix A=50,B=50", "", "2026-01-02,A,1", "B's price from 2026-01-01"),
    ("--mix A=50,B=50", "--from 2026-01-10", "2026-01-02,A,1", "B's price from 2026-01-01"),
    ("--mix A=50,B=50", "--from 2026-01-11", "2026-01-02,A,1", "A's price from 2026-01-02"),
  )
  with_files(() => {
    write_file("ledger.csv", ledger_header + "2026-01-01,contribution,,,5,")
    write_file("prices.csv", prices_header + "2026-01-01,A,1\n2026-01-01,B,1\n" + price_row)
    lines = returns("{options} --to 2026-01-31", index).stdout.lines()
    expect lines.filter_map(line => line.strip_prefix("withheld: ")).join("\n")
      == "{named} is needed more than 7 days later."
  })
}

test "there's a note for each symbol of the index whose dividends are only in the ledger"
    with scenarios {
  (ledger_row, price_row, named) = each(
    ("2026-01-06,dividend,B,,1,\n2026-01-07,dividend,A,,0.01,", "", "A B"),
    ("2026-01-06,dividend,A,,1,\n2026-01-07,dividend,A,,1,", "2026-01-06,A,1,0", "A"),
    ("2026-01-06,dividend,A,,1,", "2026-01-06,B,,0.1", "A"),
    ("2026-01-06,dividend,A,,1,", "2020-01-01,A,,1", ""),
    ("2026-01-06,dividend,A,,1,", "2030-01-01,A,,1", ""),
    ("2026-01-05,dividend,A,,1,\n2026-01-08,dividend,B,,1,", "", ""),
    ("2026-01-06,dividend,A,,0,\n2026-01-06,dividend,C,,1,", "", ""),
  )
  purchases = ["A", "B", "C"].map(symbol => "2026-01-05,buy,{symbol},1,0,\n").join("")
  quotes = ["A", "B", "C"].map(symbol => "2026-01-05,{symbol},1,\n").join("")
  with_files(() => {
    write_file("ledger.csv", ledger_header + purchases + ledger_row)
    write_file("prices.csv", dividends_header + quotes + price_row)
    lines = returns("--from 2026-01-06 --to 2026-01-07", "--mix B=50,A=50").stdout.lines()
    expect lines.has("HOLDINGS, ranked by gain")
    ending = "paid you dividends, but the prices list none, so the index leaves them out."
    expect lines.filter(line => line.starts_with("check:")).join("\n")
      == named.words().map(symbol => "check: {symbol} {ending}").join("\n")
  })
}

test "a reader that goes away ends the tool with 141" with scenarios {
  with_files(() => {
    process = start_command("ledger.csv prices.csv --index WORLD")
    process.close_output()
    expect process.wait_for_exit(1m) == 141
  })
}
