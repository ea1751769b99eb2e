// The owner's own examples, each with the whole report that the real main has to print for it.
import server/scenarios { CommandResult, run_command, write_file }
import ./main

fn expect_report(trades: Str, quotes: Str, expected: Str, options: Str = "--index IDX") {
  scenarios.run(main.main, autostart: false, () => {
    write_file("ledger.csv", trades)
    write_file("prices.csv", quotes)
    expect run_command("ledger.csv prices.csv {options}") == CommandResult { stdout: expected }
  })
}

test "a large deposit on a day with no price doesn't hide a rise" with scenarios {
  trades = """
    date,type,symbol,shares,amount,ratio,trade_price
    2026-01-05,contribution,,,1000,,
    2026-01-05,buy,A,10,1000,,100
    2026-01-07,contribution,,,11000,,
    2026-01-07,buy,A,100,11000,,110
    """
  quotes = """
    date,symbol,price
    2026-01-05,A,100
    2026-01-05,IDX,100
    2026-01-09,A,110
    2026-01-09,IDX,100
    """
  expected = """
    Portfolio returns, 2026-01-05 to 2026-01-09

    VALUE
    Period  Opening  Net contributions   Gains    Closing
    Total      0.00          12,000.00  100.00  12,100.00

    RETURNS, with IDX as the index
    Period  Time-weighted  Index    Lead  Money-weighted  Index   Lead  Timing
    Total          10.00%  0.00%  +10.00           1.54%  0.00%  +1.54   -8.46
    Time-weighted is how the holdings did, and money-weighted is how your money did.
    Lead is points ahead of the index. Timing is money-weighted less time-weighted.

    HOLDINGS, ranked by gain
    Holding  Shares  Opening  Net purchases    Closing  Dividends    Gain
    1. A        110     0.00      12,000.00  12,100.00       0.00  100.00
    Total                                                          100.00

    """
  expect_report(trades, quotes, expected)
}

test "a large deposit that's invested above the close doesn't deepen a fall" with scenarios {
  trades = """
    date,type,symbol,shares,amount,ratio,trade_price
    2026-01-05,contribution,,,1000,,
    2026-01-05,buy,A,10,1000,,
    2026-01-06,contribution,,,10000,,
    2026-01-06,buy,A,100,10000,,100
    """
  quotes = """
    date,symbol,price
    2026-01-05,A,100
    2026-01-05,IDX,100
    2026-01-06,A,95
    2026-01-06,IDX,100
    2026-01-12,A,95
    2026-01-12,IDX,100
    """
  expected = """
    Portfolio returns, 2026-01-05 to 2026-01-12

    VALUE
    Period  Opening  Net contributions    Gains    Closing
    Total      0.00          11,000.00  -550.00  10,450.00

    RETURNS, with IDX as the index
    Period  Time-weighted  Index   Lead  Money-weighted  Index   Lead  Timing
    Total          -5.00%  0.00%  -5.00          -5.72%  0.00%  -5.72   -0.72
    Time-weighted is how the holdings did, and money-weighted is how your money did.
    Lead is points ahead of the index. Timing is money-weighted less time-weighted.

    HOLDINGS, ranked by gain
    Holding  Shares  Opening  Net purchases    Closing  Dividends     Gain
    1. A        110     0.00      11,000.00  10,450.00       0.00  -550.00
    Total                                                          -550.00

    """
  expect_report(trades, quotes, expected)
}

test "a large withdrawal values the shares at their sales' average price" with scenarios {
  trades = """
    date,type,symbol,shares,amount,ratio,trade_price
    2026-01-05,contribution,,,12000,,
    2026-01-05,buy,A,110,11000,,100
    2026-01-05,buy,B,20,1000,,50
    2026-01-07,sell,A,75,8165,,109
    2026-01-07,sell,A,25,2815,,113
    2026-01-07,withdrawal,,,10980,,
    """
  quotes = """
    date,symbol,price
    2026-01-05,A,100
    2026-01-05,B,50
    2026-01-05,IDX,100
    2026-01-07,B,51
    2026-01-09,A,110
    2026-01-09,B,51
    2026-01-09,IDX,100
    """
  expected = """
    Portfolio returns, 2026-01-05 to 2026-01-09

    VALUE
    Period  Opening  Net contributions     Gains   Closing
    Total      0.00           1,020.00  1,100.00  2,120.00

    RETURNS, with IDX as the index
    Period  Time-weighted  Index   Lead  Money-weighted  Index    Lead  Timing
    Total           9.17%  0.00%  +9.17          16.37%  0.00%  +16.37   +7.20
    Time-weighted is how the holdings did, and money-weighted is how your money did.
    Lead is points ahead of the index. Timing is money-weighted less time-weighted.

    HOLDINGS, ranked by gain
    Holding  Shares  Opening  Net purchases   Closing  Dividends      Gain
    1. A         10     0.00          20.00  1,100.00       0.00  1,080.00
    2. B         20     0.00       1,000.00  1,020.00       0.00     20.00
    Total                                                         1,100.00

    """
  expect_report(trades, quotes, expected)
}

test "a closing fee that takes the last of the cash is a small loss" with scenarios {
  trades = """
    date,type,symbol,shares,amount,ratio
    2026-01-05,contribution,,,10000,
    2026-01-05,buy,A,100,10000,
    2026-01-07,sell,A,100,11000,
    2026-01-07,withdrawal,,,10975,
    2026-01-09,fee,,,25,
    """
  quotes = """
    date,symbol,price
    2026-01-05,A,100
    2026-01-05,IDX,100
    """
  expected = """
    Portfolio returns, 2026-01-05 to 2026-01-09

    VALUE
    Period  Opening  Net contributions   Gains  Closing
    Total      0.00            -975.00  975.00     0.00

    RETURNS, with IDX as the index
    Period  Time-weighted  Index   Lead  Money-weighted  Index    Lead  Timing
    Total           9.75%  0.00%  +9.75          20.45%  0.00%  +20.45  +10.70
    Time-weighted is how the holdings did, and money-weighted is how your money did.
    Lead is points ahead of the index. Timing is money-weighted less time-weighted.

    HOLDINGS, ranked by gain
    Holding             Shares  Opening  Net purchases  Closing  Dividends      Gain
    1. A                     0     0.00      -1,000.00     0.00       0.00  1,000.00
    Interest less fees                                                        -25.00
    Total                                                                     975.00

    """
  expect_report(trades, quotes, expected)
}

test "an account that was emptied before the report is still winding up" with scenarios {
  trades = """
    date,type,symbol,shares,amount,ratio
    2026-01-05,contribution,,,10000,
    2026-01-05,buy,A,100,10000,
    2026-01-06,sell,A,100,10000,
    2026-01-06,withdrawal,,,10000,
    2026-01-07,dividend,A,,50,
    2026-01-08,withdrawal,,,50,
    2026-01-09,contribution,,,25,
    2026-01-09,fee,,,25,
    2026-01-10,interest,,,2,
    2026-01-10,contribution,,,498,
    2026-01-10,fee,,,5,
    """
  quotes = """
    date,symbol,price
    2026-01-05,A,100
    2026-01-05,IDX,100
    """
  expected = """
    Portfolio returns, 2026-01-07 to 2026-01-10

    VALUE
    Period  Opening  Net contributions  Gains  Closing
    Total      0.00             473.00  22.00   495.00

    RETURNS, with IDX as the index
    Period  Time-weighted  Index   Lead  Money-weighted  Index  Lead  Timing
    Total          -0.73%  0.00%  -0.73             n/a  0.00%     -       -
    Time-weighted is how the holdings did, and money-weighted is how your money did.
    Lead is points ahead of the index. Timing is money-weighted less time-weighted.
    n/a: no rate of return fits the money that went in and out.

    HOLDINGS, ranked by gain
    Holding             Shares  Opening  Net purchases  Closing  Dividends    Gain
    1. A                     0     0.00           0.00     0.00      50.00   50.00
    Interest less fees                                                      -28.00
    Total                                                                    22.00

    """
  expect_report(trades, quotes, expected, "--index IDX --from 2026-01-07")
}

test "a missed split and adjusted prices are pointed out, by date and then by symbol"
    with scenarios {
  trades = """
    date,type,symbol,shares,amount,ratio
    2026-01-05,contribution,,,4000,
    2026-01-05,buy,A,10,1000,
    2026-01-05,buy,B,20,1000,
    2026-01-05,buy,C,10,1000,
    2026-01-05,buy,D,10,1000,
    2026-01-06,split,B,,,2:1
    2026-01-06,split,C,,,2:1
    """
  quotes = """
    date,symbol,price
    2026-01-05,A,100
    2026-01-05,B,50
    2026-01-05,C,100
    2026-01-05,D,100
    2026-01-05,E,100
    2026-01-05,IDX,100
    2026-01-06,B,50
    2026-01-06,D,70
    2026-01-06,E,10
    2026-01-07,IDX,25
    2026-01-07,A,50
    2026-01-07,C,50
    2026-01-07,D,98
    """
  expected = """
    Portfolio returns, 2026-01-05 to 2026-01-07

    VALUE
    Period  Opening  Net contributions   Gains   Closing
    Total      0.00           4,000.00  480.00  4,480.00

    RETURNS, with IDX as the index
    Period  Time-weighted    Index    Lead  Money-weighted    Index    Lead  Timing
    Total          12.00%  -75.00%  +87.00          12.00%  -75.00%  +87.00    0.00
    Time-weighted is how the holdings did, and money-weighted is how your money did.
    Lead is points ahead of the index. Timing is money-weighted less time-weighted.
    check: B's price jumps on 2026-01-06. Is a split missing, or are its prices adjusted?
    check: A's price jumps on 2026-01-07. Is a split missing, or are its prices adjusted?
    check: IDX's price jumps on 2026-01-07. Is a split missing, or are its prices adjusted?

    HOLDINGS, ranked by gain
    Holding  Shares  Opening  Net purchases   Closing  Dividends      Gain
    1. B         40     0.00       1,000.00  2,000.00       0.00  1,000.00
    2. C         20     0.00       1,000.00  1,000.00       0.00      0.00
    3. D         10     0.00       1,000.00    980.00       0.00    -20.00
    4. A         10     0.00       1,000.00    500.00       0.00   -500.00
    Total                                                           480.00

    """
  expect_report(trades, quotes, expected)
}

test "a jump is pointed out when returns are withheld, and a trade price renews no price"
    with scenarios {
  trades = """
    date,type,symbol,shares,amount,ratio,trade_price
    2026-01-05,contribution,,,1000,,
    2026-01-05,buy,A,10,1000,,100
    2026-01-12,contribution,,,1100,,
    2026-01-12,buy,A,10,1100,,110
    """
  quotes = """
    date,symbol,price
    2026-01-05,A,100
    2026-01-05,IDX,100
    2026-01-12,IDX,100
    2026-01-16,A,150
    2026-01-16,IDX,100
    """
  expected = """
    Portfolio returns, 2026-01-05 to 2026-01-16

    VALUE
    Period  Opening  Net contributions   Gains   Closing
    Total      0.00           2,100.00  900.00  3,000.00

    RETURNS, with IDX as the index
    Period  Time-weighted     Index  Lead  Money-weighted     Index  Lead  Timing
    Total        withheld  withheld     -        withheld  withheld     -       -
    Time-weighted is how the holdings did, and money-weighted is how your money did.
    Lead is points ahead of the index. Timing is money-weighted less time-weighted.
    withheld: A's price from 2026-01-05 is needed more than 7 days later.
    check: A's price jumps on 2026-01-16. Is a split missing, or are its prices adjusted?

    HOLDINGS, ranked by gain
    Holding  Shares  Opening  Net purchases   Closing  Dividends    Gain
    1. A         20     0.00       2,100.00  3,000.00       0.00  900.00
    Total                                                         900.00

    """
  expect_report(trades, quotes, expected)
}

test "holding only the index, with its dividends reinvested, gives no lead" with scenarios {
  trades = """
    date,type,symbol,shares,amount,ratio
    2026-01-05,contribution,,,10000,
    2026-01-05,buy,IDX,100,10000,
    2026-01-07,dividend,IDX,,200,
    2026-01-07,buy,IDX,2,200,
    2026-01-08,contribution,,,5250,
    2026-01-08,buy,IDX,50,5250,
    """
  quotes = """
    date,symbol,price,dividend
    2026-01-05,IDX,100,0
    2026-01-07,IDX,100,2
    2026-01-07,IDX,100,2.00
    2026-01-08,IDX,105,
    2026-01-09,IDX,110,0
    """
  expected = """
    Portfolio returns, 2026-01-05 to 2026-01-09

    VALUE
    Period  Opening  Net contributions     Gains    Closing
    Total      0.00          15,250.00  1,470.00  16,720.00

    RETURNS, with IDX as the index
    Period  Time-weighted   Index  Lead  Money-weighted   Index  Lead  Timing
    Total          12.20%  12.20%  0.00          13.06%  13.06%  0.00   +0.86
    Time-weighted is how the holdings did, and money-weighted is how your money did.
    Lead is points ahead of the index. Timing is money-weighted less time-weighted.

    HOLDINGS, ranked by gain
    Holding  Shares  Opening  Net purchases    Closing  Dividends      Gain
    1. IDX      152     0.00      15,450.00  16,720.00     200.00  1,470.00
    Total                                                          1,470.00

    """
  expect_report(trades, quotes, expected)
}

test "the index keeps its dividends as cash until its next price" with scenarios {
  trades = """
    date,type,symbol,shares,amount,ratio
    2026-01-05,contribution,,,1000,
    2026-01-05,buy,A,10,1000,
    2026-01-07,split,IDX,,,2:1
    """
  quotes = """
    date,symbol,price,dividend
    2026-01-05,A,100,
    2026-01-05,IDX,100,
    2026-01-06,IDX,,4
    2026-01-07,IDX,,0.5
    2026-01-08,A,102,3
    2026-01-08,IDX,50,
    2026-01-09,IDX,55,
    2026-01-20,IDX,,1
    """
  expected = """
    Portfolio returns, 2026-01-05 to 2026-01-09

    VALUE
    Period       Opening  Net contributions  Gains   Closing
    2026-01-05      0.00           1,000.00   0.00  1,000.00
    2026-01-06  1,000.00               0.00   0.00  1,000.00
    2026-01-07  1,000.00               0.00   0.00  1,000.00
    2026-01-08  1,000.00               0.00  20.00  1,020.00
    2026-01-09  1,020.00               0.00   0.00  1,020.00
    Total           0.00           1,000.00  20.00  1,020.00

    RETURNS, with IDX as the index
    Period      Time-weighted   Index    Lead  Money-weighted   Index    Lead  Timing
    2026-01-05          0.00%   0.00%    0.00           0.00%   0.00%    0.00    0.00
    2026-01-06          0.00%   4.00%   -4.00           0.00%   4.00%   -4.00    0.00
    2026-01-07          0.00%   0.96%   -0.96           0.00%   0.96%   -0.96    0.00
    2026-01-08          2.00%   0.00%   +2.00           2.00%   0.00%   +2.00    0.00
    2026-01-09          0.00%  10.00%  -10.00           0.00%  10.00%  -10.00    0.00
    Total               2.00%  15.50%  -13.50           2.00%  15.50%  -13.50    0.00
    Time-weighted is how the holdings did, and money-weighted is how your money did.
    Lead is points ahead of the index. Timing is money-weighted less time-weighted.

    HOLDINGS, ranked by gain
    Holding  Shares  Opening  Net purchases   Closing  Dividends   Gain
    1. A         10     0.00       1,000.00  1,020.00       0.00  20.00
    Total                                                         20.00

    """
  expect_report(trades, quotes, expected, "--index IDX --by day")
}

test "a mix drifts within a month, and is set again when the next one starts" with scenarios {
  trades = """
    date,type,symbol,shares,amount,ratio
    2026-01-28,contribution,,,1000,
    2026-01-28,buy,A,10,1000,
    2026-01-29,contribution,,,1000,
    2026-01-29,buy,A,10,1000,
    """
  quotes = """
    date,symbol,price,dividend
    2026-01-28,A,100,
    2026-01-28,STOCK,100,
    2026-01-28,BOND,50,
    2026-01-29,STOCK,110,
    2026-01-30,A,105,
    2026-01-30,STOCK,125,
    2026-02-03,A,110,
    2026-02-03,STOCK,100,
    2026-02-03,BOND,50,1
    """
  expected = """
    Portfolio returns, 2026-01-28 to 2026-02-03

    VALUE
    Period    Opening  Net contributions   Gains   Closing
    2026-01      0.00           2,000.00  100.00  2,100.00
    2026-02  2,100.00               0.00  100.00  2,200.00
    Total        0.00           2,000.00  200.00  2,200.00

    RETURNS, with 60% STOCK + 40% BOND as the index
    Period   Time-weighted    Index    Lead  Money-weighted    Index    Lead  Timing
    2026-01          5.00%   15.00%  -10.00           6.02%   14.22%   -8.20   +1.02
    2026-02          4.76%  -11.20%  +15.96           4.76%  -11.20%  +15.96    0.00
    Total           10.00%    2.12%   +7.88          10.95%   -0.84%  +11.79   +0.95
    Time-weighted is how the holdings did, and money-weighted is how your money did.
    Lead is points ahead of the index. Timing is money-weighted less time-weighted.

    HOLDINGS, ranked by gain
    Holding  Shares  Opening  Net purchases   Closing  Dividends    Gain
    1. A         20     0.00       2,000.00  2,200.00       0.00  200.00
    Total                                                         200.00

    """
  expect_report(trades, quotes, expected, "--mix STOCK=60,BOND=40 --by month")
}

test "a mix that's never rebalanced is still set after an empty spell" with scenarios {
  trades = """
    date,type,symbol,shares,amount,ratio
    2026-01-29,contribution,,,1000,
    2026-02-02,withdrawal,,,1000,
    2026-02-04,contribution,,,1000,
    """
  quotes = """
    date,symbol,price
    2026-01-29,GC=F,100
    2026-01-29,BOND,100
    2026-01-30,GC=F,120
    2026-02-02,GC=F,132
    2026-02-04,GC=F,150
    2026-02-04,BOND,100
    2026-02-05,GC=F,120
    """
  expected = """
    Portfolio returns, 2026-01-29 to 2026-02-05

    VALUE
    Period  Opening  Net contributions  Gains   Closing
    Total      0.00           1,000.00   0.00  1,000.00

    RETURNS, with 12.5% GC=F + 87.5% BOND as the index
    Period  Time-weighted  Index   Lead  Money-weighted  Index   Lead  Timing
    Total           0.00%  1.40%  -1.40           0.00%  1.51%  -1.51    0.00
    Time-weighted is how the holdings did, and money-weighted is how your money did.
    Lead is points ahead of the index. Timing is money-weighted less time-weighted.

    HOLDINGS, ranked by gain
    Holding  Shares  Opening  Net purchases  Closing  Dividends  Gain
    Total                                                        0.00

    """
  expect_report(trades, quotes, expected, "--mix GC=F=12.50,BOND=87.5 --rebalance never")
}

test "a mix that's due waits for a day that opens with no old price" with scenarios {
  trades = """
    date,type,symbol,shares,amount,ratio
    2026-01-28,contribution,,,1000,
    """
  quotes = """
    date,symbol,price,dividend
    2026-01-28,STOCK,100,
    2026-01-28,BOND,100,
    2026-01-30,STOCK,120,
    2026-01-31,BOND,,1
    2026-02-01,STOCK,120,
    2026-02-02,STOCK,150,
    2026-02-02,BOND,100,
    2026-02-03,STOCK,165,
    """
  expected = """
    Portfolio returns, 2026-01-28 to 2026-02-03

    VALUE
    Period       Opening  Net contributions  Gains   Closing
    2026-01-28      0.00           1,000.00   0.00  1,000.00
    2026-01-29  1,000.00               0.00   0.00  1,000.00
    2026-01-30  1,000.00               0.00   0.00  1,000.00
    2026-01-31  1,000.00               0.00   0.00  1,000.00
    2026-02-01  1,000.00               0.00   0.00  1,000.00
    2026-02-02  1,000.00               0.00   0.00  1,000.00
    2026-02-03  1,000.00               0.00   0.00  1,000.00
    Total           0.00           1,000.00   0.00  1,000.00

    RETURNS, with 50% STOCK + 50% BOND as the index
    Period      Time-weighted     Index    Lead  Money-weighted     Index    Lead  Timing
    2026-01-28          0.00%     0.00%    0.00           0.00%     0.00%    0.00    0.00
    2026-01-29          0.00%     0.00%    0.00           0.00%     0.00%    0.00    0.00
    2026-01-30          0.00%    10.00%  -10.00           0.00%    10.00%  -10.00    0.00
    2026-01-31          0.00%  withheld       -           0.00%  withheld       -    0.00
    2026-02-01          0.00%  withheld       -           0.00%  withheld       -    0.00
    2026-02-02          0.00%  withheld       -           0.00%  withheld       -    0.00
    2026-02-03          0.00%     5.00%   -5.00           0.00%     5.00%   -5.00    0.00
    Total               0.00%  withheld       -           0.00%  withheld       -    0.00
    Time-weighted is how the holdings did, and money-weighted is how your money did.
    Lead is points ahead of the index. Timing is money-weighted less time-weighted.
    withheld: BOND's price from 2026-01-28 is needed more than 2 days later.

    HOLDINGS, ranked by gain
    Holding  Shares  Opening  Net purchases  Closing  Dividends  Gain
    Total                                                        0.00

    """
  expect_report(trades, quotes, expected, "--mix STOCK=50,BOND=50 --by day --max-price-age 2")
}

test "a mix's symbols get notes for their jumps, and then for dividends that aren't listed"
    with scenarios {
  trades = """
    date,type,symbol,shares,amount,ratio
    2026-01-05,contribution,,,1000,
    2026-01-05,buy,STOCK,10,1000,
    2026-01-06,dividend,STOCK,,20,
    """
  quotes = """
    date,symbol,price
    2026-01-05,STOCK,100
    2026-01-05,BOND,100
    2026-01-06,STOCK,98
    2026-01-07,BOND,50
    """
  expected = """
    Portfolio returns, 2026-01-05 to 2026-01-07

    VALUE
    Period  Opening  Net contributions  Gains   Closing
    Total      0.00           1,000.00   0.00  1,000.00

    RETURNS, with 80% STOCK + 20% BOND as the index
    Period  Time-weighted    Index    Lead  Money-weighted    Index    Lead  Timing
    Total           0.00%  -11.60%  +11.60           0.00%  -11.60%  +11.60    0.00
    Time-weighted is how the holdings did, and money-weighted is how your money did.
    Lead is points ahead of the index. Timing is money-weighted less time-weighted.
    check: BOND's price jumps on 2026-01-07. Is a split missing, or are its prices adjusted?
    check: STOCK paid you dividends, but the prices list none, so the index leaves them out.

    HOLDINGS, ranked by gain
    Holding   Shares  Opening  Net purchases  Closing  Dividends  Gain
    1. STOCK      10     0.00       1,000.00   980.00      20.00  0.00
    Total                                                         0.00

    """
  expect_report(trades, quotes, expected, "--mix STOCK=80,BOND=20")
}
