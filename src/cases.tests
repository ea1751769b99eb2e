// The owner's own examples, each with the whole report that the real main has to print for it.
import server/scenarios { CommandResult, run_command, write_file }
import ./main

fn expect_report(trades: Str, quotes: Str, expected: Str, options: Str = "--index IDX") {
  scenarios.run(main.main, autostart: false, () => {
    write_file("ledger.csv", trades)
    write_file("prices.csv", quotes)
    expect run_command("ledger.csv prices.csv {options}") == CommandResult { stdout: expected }
  })
}

test "a large deposit on a day with no price doesn't hide a rise" with scenarios {
  trades = """
    date,type,symbol,shares,amount,ratio,trade_price
    2026-01-05,contribution,,,1000,,
    2026-01-05,buy,A,10,1000,,100
    2026-01-07,contribution,,,11000,,
    2026-01-07,buy,A,100,11000,,110
    """
  quotes = """
    date,symbol,price
    2026-01-05,A,100
    2026-01-05,IDX,100
    2026-01-09,A,110
    2026-01-09,IDX,100
    """
  expected = """
    Portfolio returns, 2026-01-05 to 2026-01-09

    VALUE
    Period  Opening  Net contributions   Gains    Closing
    Total      0.00          12,000.00  100.00  12,100.00

    RETURNS, with IDX as the index
    Period  Time-weighted  Index    Lead  Money-weighted  Index   Lead  Timing
    Total          10.00%  0.00%  +10.00           1.54%  0.00%  +1.54   -8.46
    Time-weighted is how the holdings did, and money-weighted is how your money did.
    Lead is points ahead of the index. Timing is money-weighted less time-weighted.

    HOLDINGS, ranked by gain
    Holding  Shares  Opening  Net purchases    Closing  Dividends    Gain
    1. A        110     0.00      12,000.00  12,100.00       0.00  100.00
    Total                                                          100.00

    """
  expect_report(trades, quotes, expected)
}

test "a large deposit that's invested above the close doesn't deepen a fall" with scenarios {
  trades = """
    date,type,symbol,shares,amount,ratio,trade_price
    2026-01-05,contribution,,,1000,,
    2026-01-05,buy,A,10,1000,,
    2026-01-06,contribution,,,10000,,
    2026-01-06,buy,A,100,10000,,100
    """
  quotes = """
    date,symbol,price
    2026-01-05,A,100
    2026-01-05,IDX,100
    2026-01-06,A,95
    2026-01-06,IDX,100
    2026-01-12,A,95
    2026-01-12,IDX,100
    """
  expected = """
    Portfolio returns, 2026-01-05 to 2026-01-12

    VALUE
    Period  Opening  Net contributions    Gains    Closing
    Total      0.00          11,000.00  -550.00  10,450.00

    RETURNS, with IDX as the index
    Period  Time-weighted  Index   Lead  Money-weighted  Index   Lead  Timing
    Total          -5.00%  0.00%  -5.00          -5.72%  0.00%  -5.72   -0.72
    Time-weighted is how the holdings did, and money-weighted is how your money did.
    Lead is points ahead of the index. Timing is money-weighted less time-weighted.

    HOLDINGS, ranked by gain
    Holding  Shares  Opening  Net purchases    Closing  Dividends     Gain
    1. A        110     0.00      11,000.00  10,450.00       0.00  -550.00
    Total                                                          -550.00

    """
  expect_report(trades, quotes, expected)
}

test "a large withdrawal values the shares at their sales' average price" with scenarios {
  trades = """
    date,type,symbol,shares,amount,ratio,trade_price
    2026-01-05,contribution,,,12000,,
    2026-01-05,buy,A,110,11000,,100
    2026-01-05,buy,B,20,1000,,50
    2026-01-07,sell,A,75,8165,,109
    2026-01-07,sell,A,25,2815,,113
    2026-01-07,withdrawal,,,10980,,
    """
  quotes = """
    date,symbol,price
    2026-01-05,A,100
    2026-01-05,B,50
    2026-01-05,IDX,100
    2026-01-07,B,51
    2026-01-09,A,110
    2026-01-09,B,51
    2026-01-09,IDX,100
    """
  expected = """
    Portfolio returns, 2026-01-05 to 2026-01-09

    VALUE
    Period  Opening  Net contributions     Gains   Closing
    Total      0.00           1,020.00  1,100.00  2,120.00

    RETURNS, with IDX as the index
    Period  Time-weighted  Index   Lead  Money-weighted  Index    Lead  Timing
    Total           9.17%  0.00%  +9.17          16.37%  0.00%  +16.37   +7.20
    Time-weighted is how the holdings did, and money-weighted is how your money did.
    Lead is points ahead of the index. Timing is money-weighted less time-weighted.

    HOLDINGS, ranked by gain
    Holding  Shares  Opening  Net purchases   Closing  Dividends      Gain
    1. A         10     0.00          20.00  1,100.00       0.00  1,080.00
    2. B         20     0.00       1,000.00  1,020.00       0.00     20.00
    Total                                                         1,100.00

    """
  expect_report(trades, quotes, expected)
}

test "a closing fee that takes the last of the cash is a small loss" with scenarios {
  trades = """
    date,type,symbol,shares,amount,ratio
    2026-01-05,contribution,,,10000,
    2026-01-05,buy,A,100,10000,
    2026-01-07,sell,A,100,11000,
    2026-01-07,withdrawal,,,10975,
    2026-01-09,fee,,,25,
    """
  quotes = """
    date,symbol,price
    2026-01-05,A,100
    2026-01-05,IDX,100
    """
  expected = """
    Portfolio returns, 2026-01-05 to 2026-01-09

    VALUE
    Period  Opening  Net contributions   Gains  Closing
    Total      0.00            -975.00  975.00     0.00

    RETURNS, with IDX as the index
    Period  Time-weighted  Index   Lead  Money-weighted  Index   Lead  Timing
    Total           9.75%  0.00%  +9.75           9.75%  0.00%  +9.75    0.00
    Time-weighted is how the holdings did, and money-weighted is how your money did.
    Lead is points ahead of the index. Timing is money-weighted less time-weighted.

    HOLDINGS, ranked by gain
    Holding             Shares  Opening  Net purchases  Closing  Dividends      Gain
    1. A                     0     0.00      -1,000.00     0.00       0.00  1,000.00
    Interest less fees                                                        -25.00
    Total                                                                     975.00

    """
  expect_report(trades, quotes, expected)
}

test "an account that was emptied before the report is still winding up" with scenarios {
  trades = """
    date,type,symbol,shares,amount,ratio
    2026-01-05,contribution,,,10000,
    2026-01-05,buy,A,100,10000,
    2026-01-06,sell,A,100,10000,
    2026-01-06,withdrawal,,,10000,
    2026-01-07,dividend,A,,50,
    2026-01-08,withdrawal,,,50,
    2026-01-09,contribution,,,25,
    2026-01-09,fee,,,25,
    2026-01-10,interest,,,2,
    2026-01-10,contribution,,,498,
    2026-01-10,fee,,,5,
    """
  quotes = """
    date,symbol,price
    2026-01-05,A,100
    2026-01-05,IDX,100
    """
  expected = """
    Portfolio returns, 2026-01-07 to 2026-01-10

    VALUE
    Period  Opening  Net contributions  Gains  Closing
    Total      0.00             473.00  22.00   495.00

    RETURNS, with IDX as the index
    Period  Time-weighted  Index   Lead  Money-weighted  Index   Lead  Timing
    Total          -0.73%  0.00%  -0.73           4.21%  0.00%  +4.21   +4.94
    Time-weighted is how the holdings did, and money-weighted is how your money did.
    Lead is points ahead of the index. Timing is money-weighted less time-weighted.

    HOLDINGS, ranked by gain
    Holding             Shares  Opening  Net purchases  Closing  Dividends    Gain
    1. A                     0     0.00           0.00     0.00      50.00   50.00
    Interest less fees                                                      -28.00
    Total                                                                    22.00

    """
  expect_report(trades, quotes, expected, "--index IDX --from 2026-01-07")
}

test "a missed split and adjusted prices are pointed out, by date and then by symbol"
    with scenarios {
  trades = """
    date,type,symbol,shares,amount,ratio
    2026-01-05,contribution,,,4000,
    2026-01-05,buy,A,10,1000,
    2026-01-05,buy,B,20,1000,
    2026-01-05,buy,C,10,1000,
    2026-01-05,buy,D,10,1000,
    2026-01-06,split,B,,,2:1
    2026-01-06,split,C,,,2:1
    """
  quotes = """
    date,symbol,price
    2026-01-05,A,100
    2026-01-05,B,50
    2026-01-05,C,100
    2026-01-05,D,100
    2026-01-05,E,100
    2026-01-05,IDX,100
    2026-01-06,B,50
    2026-01-06,D,70
    2026-01-06,E,10
    2026-01-07,IDX,25
    2026-01-07,A,50
    2026-01-07,C,50
    2026-01-07,D,98
    """
  expected = """
    Portfolio returns, 2026-01-05 to 2026-01-07

    VALUE
    Period  Opening  Net contributions   Gains   Closing
    Total      0.00           4,000.00  480.00  4,480.00

    RETURNS, with IDX as the index
    Period  Time-weighted    Index    Lead  Money-weighted    Index    Lead  Timing
    Total          12.00%  -75.00%  +87.00          12.00%  -75.00%  +87.00    0.00
    Time-weighted is how the holdings did, and money-weighted is how your money did.
    Lead is points ahead of the index. Timing is money-weighted less time-weighted.
    check: B's price jumps on 2026-01-06. Is a split missing, or are its prices adjusted?
    check: A's price jumps on 2026-01-07. Is a split missing, or are its prices adjusted?
    check: IDX's price jumps on 2026-01-07. Is a split missing, or are its prices adjusted?

    HOLDINGS, ranked by gain
    Holding  Shares  Opening  Net purchases   Closing  Dividends      Gain
    1. B         40     0.00       1,000.00  2,000.00       0.00  1,000.00
    2. C         20     0.00       1,000.00  1,000.00       0.00      0.00
    3. D         10     0.00       1,000.00    980.00       0.00    -20.00
    4. A         10     0.00       1,000.00    500.00       0.00   -500.00
    Total                                                           480.00

    """
  expect_report(trades, quotes, expected)
}

test "a jump is pointed out when returns are withheld, and a trade price renews no price"
    with scenarios {
  trades = """
    date,type,symbol,shares,amount,ratio,trade_price
    2026-01-05,contribution,,,1000,,
    2026-01-05,buy,A,10,1000,,100
    2026-01-12,contribution,,,1100,,
    2026-01-12,buy,A,10,1100,,110
    """
  quotes = """
    date,symbol,price
    2026-01-05,A,100
    2026-01-05,IDX,100
    2026-01-12,IDX,100
    2026-01-16,A,150
    2026-01-16,IDX,100
    """
  expected = """
    Portfolio returns, 2026-01-05 to 2026-01-16

    VALUE
    Period  Opening  Net contributions   Gains   Closing
    Total      0.00           2,100.00  900.00  3,000.00

    RETURNS, with IDX as the index
    Period  Time-weighted     Index  Lead  Money-weighted     Index  Lead  Timing
    Total        withheld  withheld     -        withheld  withheld     -       -
    Time-weighted is how the holdings did, and money-weighted is how your money did.
    Lead is points ahead of the index. Timing is money-weighted less time-weighted.
    withheld: A's price from 2026-01-05 is needed more than 7 days later.
    check: A's price jumps on 2026-01-16. Is a split missing, or are its prices adjusted?

    HOLDINGS, ranked by gain
    Holding  Shares  Opening  Net purchases   Closing  Dividends    Gain
    1. A         20     0.00       2,100.00  3,000.00       0.00  900.00
    Total                                                         900.00

    """
  expect_report(trades, quotes, expected)
}

test "holding only the index, with its dividends reinvested, gives no lead" with scenarios {
  trades = """
    date,type,symbol,shares,amount,ratio
    2026-01-05,contribution,,,10000,
    2026-01-05,buy,IDX,100,10000,
    2026-01-07,dividend,IDX,,200,
    2026-01-07,buy,IDX,2,200,
    2026-01-08,contribution,,,5250,
    2026-01-08,buy,IDX,50,5250,
    """
  quotes = """
    date,symbol,price,dividend
    2026-01-05,IDX,100,0
    2026-01-07,IDX,100,2
    2026-01-07,IDX,100,2.00
    2026-01-08,IDX,105,
    2026-01-09,IDX,110,0
    """
  expected = """
    Portfolio returns, 2026-01-05 to 2026-01-09

    VALUE
    Period  Opening  Net contributions     Gains    Closing
    Total      0.00          15,250.00  1,470.00  16,720.00

    RETURNS, with IDX as the index
    Period  Time-weighted   Index  Lead  Money-weighted   Index  Lead  Timing
    Total          12.20%  12.20%  0.00          13.06%  13.06%  0.00   +0.86
    Time-weighted is how the holdings did, and money-weighted is how your money did.
    Lead is points ahead of the index. Timing is money-weighted less time-weighted.

    HOLDINGS, ranked by gain
    Holding  Shares  Opening  Net purchases    Closing  Dividends      Gain
    1. IDX      152     0.00      15,450.00  16,720.00     200.00  1,470.00
    Total                                                          1,470.00

    """
  expect_report(trades, quotes, expected)
}

test "the index keeps its dividends as cash until its next price" with scenarios {
  trades = """
    date,type,symbol,shares,amount,ratio
    2026-01-05,contribution,,,1000,
    2026-01-05,buy,A,10,1000,
    2026-01-07,split,IDX,,,2:1
    """
  quotes = """
    date,symbol,price,dividend
    2026-01-05,A,100,
    2026-01-05,IDX,100,
    2026-01-06,IDX,,4
    2026-01-07,IDX,,0.5
    2026-01-08,A,102,3
    2026-01-08,IDX,50,
    2026-01-09,IDX,55,
    2026-01-20,IDX,,1
    """
  expected = """
    Portfolio returns, 2026-01-05 to 2026-01-09

    VALUE
    Period       Opening  Net contributions  Gains   Closing
    2026-01-05      0.00           1,000.00   0.00  1,000.00
    2026-01-06  1,000.00               0.00   0.00  1,000.00
    2026-01-07  1,000.00               0.00   0.00  1,000.00
    2026-01-08  1,000.00               0.00  20.00  1,020.00
    2026-01-09  1,020.00               0.00   0.00  1,020.00
    Total           0.00           1,000.00  20.00  1,020.00

    RETURNS, with IDX as the index
    Period      Time-weighted   Index    Lead  Money-weighted   Index    Lead  Timing
    2026-01-05          0.00%   0.00%    0.00           0.00%   0.00%    0.00    0.00
    2026-01-06          0.00%   4.00%   -4.00           0.00%   4.00%   -4.00    0.00
    2026-01-07          0.00%   0.96%   -0.96           0.00%   0.96%   -0.96    0.00
    2026-01-08          2.00%   0.00%   +2.00           2.00%   0.00%   +2.00    0.00
    2026-01-09          0.00%  10.00%  -10.00           0.00%  10.00%  -10.00    0.00
    Total               2.00%  15.50%  -13.50           2.00%  15.50%  -13.50    0.00
    Time-weighted is how the holdings did, and money-weighted is how your money did.
    Lead is points ahead of the index. Timing is money-weighted less time-weighted.

    HOLDINGS, ranked by gain
    Holding  Shares  Opening  Net purchases   Closing  Dividends   Gain
    1. A         10     0.00       1,000.00  1,020.00       0.00  20.00
    Total                                                         20.00

    """
  expect_report(trades, quotes, expected, "--index IDX --by day")
}

test "a mix drifts within a month, and is set again when the next one starts" with scenarios {
  trades = """
    date,type,symbol,shares,amount,ratio
    2026-01-28,contribution,,,1000,
    2026-01-28,buy,A,10,1000,
    2026-01-29,contribution,,,1000,
    2026-01-29,buy,A,10,1000,
    """
  quotes = """
    date,symbol,price,dividend
    2026-01-28,A,100,
    2026-01-28,STOCK,100,
    2026-01-28,BOND,50,
    2026-01-29,STOCK,110,
    2026-01-30,A,105,
    2026-01-30,STOCK,125,
    2026-02-03,A,110,
    2026-02-03,STOCK,100,
    2026-02-03,BOND,50,1
    """
  expected = """
    Portfolio returns, 2026-01-28 to 2026-02-03

    VALUE
    Period    Opening  Net contributions   Gains   Closing
    2026-01      0.00           2,000.00  100.00  2,100.00
    2026-02  2,100.00               0.00  100.00  2,200.00
    Total        0.00           2,000.00  200.00  2,200.00

    RETURNS, with 60% STOCK + 40% BOND as the index
    Period   Time-weighted    Index    Lead  Money-weighted    Index    Lead  Timing
    2026-01          5.00%   15.00%  -10.00           6.02%   14.22%   -8.20   +1.02
    2026-02          4.76%  -11.20%  +15.96           4.76%  -11.20%  +15.96    0.00
    Total           10.00%    2.12%   +7.88          10.95%   -0.84%  +11.79   +0.95
    Time-weighted is how the holdings did, and money-weighted is how your money did.
    Lead is points ahead of the index. Timing is money-weighted less time-weighted.

    HOLDINGS, ranked by gain
    Holding  Shares  Opening  Net purchases   Closing  Dividends    Gain
    1. A         20     0.00       2,000.00  2,200.00       0.00  200.00
    Total                                                         200.00

    """
  expect_report(trades, quotes, expected, "--mix STOCK=60,BOND=40 --by month")
}

test "a mix that's never rebalanced is still set after an empty spell" with scenarios {
  trades = """
    date,type,symbol,shares,amount,ratio
    2026-01-29,contribution,,,1000,
    2026-02-02,withdrawal,,,1000,
    2026-02-04,contribution,,,1000,
    """
  quotes = """
    date,symbol,price
    2026-01-29,GC=F,100
    2026-01-29,BOND,100
    2026-01-30,GC=F,120
    2026-02-02,GC=F,132
    2026-02-04,GC=F,150
    2026-02-04,BOND,100
    2026-02-05,GC=F,120
    """
  expected = """
    Portfolio returns, 2026-01-29 to 2026-02-05

    VALUE
    Period  Opening  Net contributions  Gains   Closing
    Total      0.00           1,000.00   0.00  1,000.00

    RETURNS, with 12.5% GC=F + 87.5% BOND as the index
    Period  Time-weighted  Index   Lead  Money-weighted  Index   Lead  Timing
    Total           0.00%  1.40%  -1.40           0.00%  1.51%  -1.51    0.00
    Time-weighted is how the holdings did, and money-weighted is how your money did.
    Lead is points ahead of the index. Timing is money-weighted less time-weighted.

    HOLDINGS, ranked by gain
    Holding  Shares  Opening  Net purchases  Closing  Dividends  Gain
    Total                                                        0.00

    """
  expect_report(trades, quotes, expected, "--mix GC=F=12.50,BOND=87.5 --rebalance never")
}

test "a mix that's due waits for a day that opens with no old price" with scenarios {
  trades = """
    date,type,symbol,shares,amount,ratio
    2026-01-28,contribution,,,1000,
    """
  quotes = """
    date,symbol,price,dividend
    2026-01-28,STOCK,100,
    2026-01-28,BOND,100,
    2026-01-30,STOCK,120,
    2026-01-31,BOND,,1
    2026-02-01,STOCK,120,
    2026-02-02,STOCK,150,
    2026-02-02,BOND,100,
    2026-02-03,STOCK,165,
    """
  expected = """
    Portfolio returns, 2026-01-28 to 2026-02-03

    VALUE
    Period       Opening  Net contributions  Gains   Closing
    2026-01-28      0.00           1,000.00   0.00  1,000.00
    2026-01-29  1,000.00               0.00   0.00  1,000.00
    2026-01-30  1,000.00               0.00   0.00  1,000.00
    2026-01-31  1,000.00               0.00   0.00  1,000.00
    2026-02-01  1,000.00               0.00   0.00  1,000.00
    2026-02-02  1,000.00               0.00   0.00  1,000.00
    2026-02-03  1,000.00               0.00   0.00  1,000.00
    Total           0.00           1,000.00   0.00  1,000.00

    RETURNS, with 50% STOCK + 50% BOND as the index
    Period      Time-weighted     Index    Lead  Money-weighted     Index    Lead  Timing
    2026-01-28          0.00%     0.00%    0.00           0.00%     0.00%    0.00    0.00
    2026-01-29          0.00%     0.00%    0.00           0.00%     0.00%    0.00    0.00
    2026-01-30          0.00%    10.00%  -10.00           0.00%    10.00%  -10.00    0.00
    2026-01-31          0.00%  withheld       -           0.00%  withheld       -    0.00
    2026-02-01          0.00%  withheld       -           0.00%  withheld       -    0.00
    2026-02-02          0.00%  withheld       -           0.00%  withheld       -    0.00
    2026-02-03          0.00%     5.00%   -5.00           0.00%     5.00%   -5.00    0.00
    Total               0.00%  withheld       -           0.00%  withheld       -    0.00
    Time-weighted is how the holdings did, and money-weighted is how your money did.
    Lead is points ahead of the index. Timing is money-weighted less time-weighted.
    withheld: BOND's price from 2026-01-28 is needed more than 2 days later.

    HOLDINGS, ranked by gain
    Holding  Shares  Opening  Net purchases  Closing  Dividends  Gain
    Total                                                        0.00

    """
  expect_report(trades, quotes, expected, "--mix STOCK=50,BOND=50 --by day --max-price-age 2")
}

test "a mix's symbols get notes for their jumps, and then for dividends that aren't listed"
    with scenarios {
  trades = """
    date,type,symbol,shares,amount,ratio
    2026-01-05,contribution,,,1000,
    2026-01-05,buy,STOCK,10,1000,
    2026-01-06,dividend,STOCK,,20,
    """
  quotes = """
    date,symbol,price
    2026-01-05,STOCK,100
    2026-01-05,BOND,100
    2026-01-06,STOCK,98
    2026-01-07,BOND,50
    """
  expected = """
    Portfolio returns, 2026-01-05 to 2026-01-07

    VALUE
    Period  Opening  Net contributions  Gains   Closing
    Total      0.00           1,000.00   0.00  1,000.00

    RETURNS, with 80% STOCK + 20% BOND as the index
    Period  Time-weighted    Index    Lead  Money-weighted    Index    Lead  Timing
    Total           0.00%  -11.60%  +11.60           0.00%  -11.60%  +11.60    0.00
    Time-weighted is how the holdings did, and money-weighted is how your money did.
    Lead is points ahead of the index. Timing is money-weighted less time-weighted.
    check: BOND's price jumps on 2026-01-07. Is a split missing, or are its prices adjusted?
    check: STOCK paid you dividends, but the prices list none, so the index leaves them out.

    HOLDINGS, ranked by gain
    Holding   Shares  Opening  Net purchases  Closing  Dividends  Gain
    1. STOCK      10     0.00       1,000.00   980.00      20.00  0.00
    Total                                                         0.00

    """
  expect_report(trades, quotes, expected, "--mix STOCK=80,BOND=20")
}

test "the ranking has the same order with its returns as without them" with scenarios {
  trades = """
    date,type,symbol,shares,amount,ratio
    2026-03-02,contribution,,,13010,
    2026-03-02,buy,BIG,100,10000,
    2026-03-02,buy,SMALL,50,1000,
    2026-03-02,buy,DOWN,40,2000,
    2026-03-04,fee,,,10,
    """
  quotes = """
    date,symbol,price
    2026-03-02,BIG,100
    2026-03-02,SMALL,20
    2026-03-02,DOWN,50
    2026-03-02,IDX,100
    2026-03-06,BIG,105
    2026-03-06,SMALL,26
    2026-03-06,DOWN,43.83
    2026-03-06,IDX,102
    """
  expected = """
    Portfolio returns, 2026-03-02 to 2026-03-06

    VALUE
    Period  Opening  Net contributions   Gains    Closing
    Total      0.00          13,010.00  543.20  13,553.20

    RETURNS, with IDX as the index
    Period  Time-weighted  Index   Lead  Money-weighted  Index   Lead  Timing
    Total           4.18%  2.00%  +2.18           4.18%  2.00%  +2.18    0.00
    Time-weighted is how the holdings did, and money-weighted is how your money did.
    Lead is points ahead of the index. Timing is money-weighted less time-weighted.

    HOLDINGS, ranked by gain
    Holding             Shares  Opening  Net purchases    Closing  Dividends     Gain   Return
    1. BIG                 100     0.00      10,000.00  10,500.00       0.00   500.00    5.00%
    2. SMALL                50     0.00       1,000.00   1,300.00       0.00   300.00   30.00%
    3. DOWN                 40     0.00       2,000.00   1,753.20       0.00  -246.80  -12.34%
    Interest less fees                                                         -10.00
    Total                                                                      543.20
    Return is the gain, as a percentage of the opening value plus all purchases.

    """
  expect_report(trades, quotes, expected, "--index IDX --holding-returns")

  plain = """
    Portfolio returns, 2026-03-02 to 2026-03-06

    VALUE
    Period  Opening  Net contributions   Gains    Closing
    Total      0.00          13,010.00  543.20  13,553.20

    RETURNS, with IDX as the index
    Period  Time-weighted  Index   Lead  Money-weighted  Index   Lead  Timing
    Total           4.18%  2.00%  +2.18           4.18%  2.00%  +2.18    0.00
    Time-weighted is how the holdings did, and money-weighted is how your money did.
    Lead is points ahead of the index. Timing is money-weighted less time-weighted.

    HOLDINGS, ranked by gain
    Holding             Shares  Opening  Net purchases    Closing  Dividends     Gain
    1. BIG                 100     0.00      10,000.00  10,500.00       0.00   500.00
    2. SMALL                50     0.00       1,000.00   1,300.00       0.00   300.00
    3. DOWN                 40     0.00       2,000.00   1,753.20       0.00  -246.80
    Interest less fees                                                         -10.00
    Total                                                                      543.20

    """
  expect_report(trades, quotes, plain)
}

test "a holding's return counts its opening value, and only the report's purchases" with scenarios {
  trades = """
    date,type,symbol,shares,amount,ratio
    2026-03-02,contribution,,,3000,
    2026-03-02,buy,A,10,1000,
    2026-03-05,buy,A,5,630,
    2026-03-10,buy,A,5,700,
    """
  quotes = """
    date,symbol,price
    2026-03-02,A,100
    2026-03-02,IDX,100
    2026-03-04,A,120
    2026-03-04,IDX,101
    2026-03-05,A,125
    2026-03-05,IDX,102
    2026-03-09,A,130
    2026-03-09,IDX,103
    2026-03-10,A,140
    2026-03-10,IDX,104
    """
  expected = """
    Portfolio returns, 2026-03-05 to 2026-03-09

    VALUE
    Period   Opening  Net contributions   Gains   Closing
    Total   3,200.00               0.00  120.00  3,320.00

    RETURNS, with IDX as the index
    Period  Time-weighted  Index   Lead  Money-weighted  Index   Lead  Timing
    Total           3.75%  1.98%  +1.77           3.75%  1.98%  +1.77    0.00
    Time-weighted is how the holdings did, and money-weighted is how your money did.
    Lead is points ahead of the index. Timing is money-weighted less time-weighted.

    HOLDINGS, ranked by gain
    Holding  Shares   Opening  Net purchases   Closing  Dividends    Gain  Return
    1. A         15  1,200.00         630.00  1,950.00       0.00  120.00   6.56%
    Total                                                          120.00
    Return is the gain, as a percentage of the opening value plus all purchases.

    """
  expect_report(
    trades,
    quotes,
    expected,
    "--index IDX --from 2026-03-05 --to 2026-03-09 --holding-returns",
  )
}

test "sales take nothing off what was invested, and buying back adds to it" with scenarios {
  trades = """
    date,type,symbol,shares,amount,ratio
    2026-03-02,contribution,,,3000,
    2026-03-02,buy,GONE,10,1000,
    2026-03-02,buy,PART,10,1000,
    2026-03-02,buy,BACK,10,1000,
    2026-03-04,sell,GONE,10,1200,
    2026-03-04,sell,PART,9,1080,
    2026-03-04,sell,BACK,10,1200,
    2026-03-05,buy,BACK,10,1100,
    """
  quotes = """
    date,symbol,price
    2026-03-02,GONE,100
    2026-03-02,PART,100
    2026-03-02,BACK,100
    2026-03-02,IDX,100
    2026-03-04,GONE,120
    2026-03-04,PART,120
    2026-03-04,BACK,120
    2026-03-04,IDX,101
    2026-03-05,GONE,110
    2026-03-05,PART,110
    2026-03-05,BACK,110
    2026-03-05,IDX,102
    2026-03-06,GONE,130
    2026-03-06,PART,130
    2026-03-06,BACK,130
    2026-03-06,IDX,103
    """
  expected = """
    Portfolio returns, 2026-03-02 to 2026-03-06

    VALUE
    Period  Opening  Net contributions   Gains   Closing
    Total      0.00           3,000.00  810.00  3,810.00

    RETURNS, with IDX as the index
    Period  Time-weighted  Index    Lead  Money-weighted  Index    Lead  Timing
    Total          27.00%  3.00%  +24.00          27.00%  3.00%  +24.00    0.00
    Time-weighted is how the holdings did, and money-weighted is how your money did.
    Lead is points ahead of the index. Timing is money-weighted less time-weighted.

    HOLDINGS, ranked by gain
    Holding  Shares  Opening  Net purchases   Closing  Dividends    Gain  Return
    1. BACK      10     0.00         900.00  1,300.00       0.00  400.00  19.05%
    2. PART       1     0.00         -80.00    130.00       0.00  210.00  21.00%
    3. GONE       0     0.00        -200.00      0.00       0.00  200.00  20.00%
    Total                                                         810.00
    Return is the gain, as a percentage of the opening value plus all purchases.

    """
  expect_report(trades, quotes, expected, "--index IDX --holding-returns")
}

test "a reinvested dividend is a purchase, and the return is for the whole report" with scenarios {
  trades = """
    date,type,symbol,shares,amount,ratio
    2026-03-27,contribution,,,2000,
    2026-03-27,buy,CASH,10,1000,
    2026-03-27,buy,DRIP,10,1000,
    2026-03-30,dividend,CASH,,50,
    2026-03-30,dividend,DRIP,,50,
    2026-03-30,buy,DRIP,0.5,50,
    2026-04-01,split,CASH,,,2:1
    2026-04-01,split,DRIP,,,2:1
    """
  quotes = """
    date,symbol,price
    2026-03-27,CASH,100
    2026-03-27,DRIP,100
    2026-03-27,IDX,100
    2026-03-30,CASH,100
    2026-03-30,DRIP,100
    2026-03-30,IDX,101
    2026-04-01,CASH,50
    2026-04-01,DRIP,50
    2026-04-01,IDX,102
    2026-04-02,CASH,55
    2026-04-02,DRIP,55
    2026-04-02,IDX,103
    """
  expected = """
    Portfolio returns, 2026-03-27 to 2026-04-02

    VALUE
    Period    Opening  Net contributions   Gains   Closing
    2026-03      0.00           2,000.00  100.00  2,100.00
    2026-04  2,100.00               0.00  205.00  2,305.00
    Total        0.00           2,000.00  305.00  2,305.00

    RETURNS, with IDX as the index
    Period   Time-weighted  Index    Lead  Money-weighted  Index    Lead  Timing
    2026-03          5.00%  1.00%   +4.00           5.00%  1.00%   +4.00    0.00
    2026-04          9.76%  1.98%   +7.78           9.76%  1.98%   +7.78    0.00
    Total           15.25%  3.00%  +12.25          15.25%  3.00%  +12.25    0.00
    Time-weighted is how the holdings did, and money-weighted is how your money did.
    Lead is points ahead of the index. Timing is money-weighted less time-weighted.

    HOLDINGS, ranked by gain
    Holding  Shares  Opening  Net purchases   Closing  Dividends    Gain  Return
    1. DRIP      21     0.00       1,050.00  1,155.00      50.00  155.00  14.76%
    2. CASH      20     0.00       1,000.00  1,100.00      50.00  150.00  15.00%
    Total                                                         305.00
    Return is the gain, as a percentage of the opening value plus all purchases.

    """
  expect_report(trades, quotes, expected, "--index IDX --by month --holding-returns")
}

test "a late dividend has no return, and a total loss is -100%" with scenarios {
  trades = """
    date,type,symbol,shares,amount,ratio
    2026-03-02,contribution,,,1500,
    2026-03-02,buy,SOLD,10,1000,
    2026-03-02,buy,BUST,100,500,
    2026-03-03,sell,SOLD,10,1000,
    2026-03-05,dividend,SOLD,,20,
    """
  quotes = """
    date,symbol,price
    2026-03-02,SOLD,100
    2026-03-02,BUST,5
    2026-03-02,IDX,100
    2026-03-03,SOLD,100
    2026-03-03,BUST,5
    2026-03-03,IDX,100
    2026-03-06,SOLD,98
    2026-03-06,BUST,0
    2026-03-06,IDX,101
    """
  expected = """
    Portfolio returns, 2026-03-04 to 2026-03-06

    VALUE
    Period   Opening  Net contributions    Gains   Closing
    Total   1,500.00               0.00  -480.00  1,020.00

    RETURNS, with IDX as the index
    Period  Time-weighted  Index    Lead  Money-weighted  Index    Lead  Timing
    Total         -32.00%  1.00%  -33.00         -32.00%  1.00%  -33.00    0.00
    Time-weighted is how the holdings did, and money-weighted is how your money did.
    Lead is points ahead of the index. Timing is money-weighted less time-weighted.
    check: BUST's price jumps on 2026-03-06. Is a split missing, or are its prices adjusted?

    HOLDINGS, ranked by gain
    Holding  Shares  Opening  Net purchases  Closing  Dividends     Gain    Return
    1. SOLD       0     0.00           0.00     0.00      20.00    20.00       n/a
    2. BUST     100   500.00           0.00     0.00       0.00  -500.00  -100.00%
    Total                                                        -480.00
    Return is the gain, as a percentage of the opening value plus all purchases.

    """
  expect_report(trades, quotes, expected, "--index IDX --from 2026-03-04 --holding-returns")
}

test "a holding's return rounds a half away from 0, and is never -0.00%" with scenarios {
  trades = """
    date,type,symbol,shares,amount,ratio
    2026-03-02,contribution,,,3100,
    2026-03-02,buy,UP,1,1000,
    2026-03-02,buy,DOWN,1,1000,
    2026-03-02,buy,FLAT,1,1000,
    2026-03-02,buy,MOON,1,100,
    """
  quotes = """
    date,symbol,price
    2026-03-02,UP,1000
    2026-03-02,DOWN,1000
    2026-03-02,FLAT,1000
    2026-03-02,MOON,100
    2026-03-02,IDX,100
    2026-03-06,UP,1010.05
    2026-03-06,DOWN,989.95
    2026-03-06,FLAT,999.96
    2026-03-06,MOON,1334.50
    2026-03-06,IDX,101
    """
  expected = """
    Portfolio returns, 2026-03-02 to 2026-03-06

    VALUE
    Period  Opening  Net contributions     Gains   Closing
    Total      0.00           3,100.00  1,234.46  4,334.46

    RETURNS, with IDX as the index
    Period  Time-weighted  Index    Lead  Money-weighted  Index    Lead  Timing
    Total          39.82%  1.00%  +38.82          39.82%  1.00%  +38.82    0.00
    Time-weighted is how the holdings did, and money-weighted is how your money did.
    Lead is points ahead of the index. Timing is money-weighted less time-weighted.
    check: MOON's price jumps on 2026-03-06. Is a split missing, or are its prices adjusted?

    HOLDINGS, ranked by gain
    Holding  Shares  Opening  Net purchases   Closing  Dividends      Gain     Return
    1. MOON       1     0.00         100.00  1,334.50       0.00  1,234.50  1,234.50%
    2. UP         1     0.00       1,000.00  1,010.05       0.00     10.05      1.01%
    3. FLAT       1     0.00       1,000.00    999.96       0.00     -0.04      0.00%
    4. DOWN       1     0.00       1,000.00    989.95       0.00    -10.05     -1.01%
    Total                                                         1,234.46
    Return is the gain, as a percentage of the opening value plus all purchases.

    """
  expect_report(trades, quotes, expected, "--index IDX --holding-returns")
}

test "late interest on a closed account keeps no return running" with scenarios {
  trades = """
    date,type,symbol,shares,amount,ratio,trade_price
    2020-01-01,contribution,,,10000,,
    2020-01-01,buy,A,100,10000,,
    2020-01-31,sell,A,100,11000,,
    2020-01-31,withdrawal,,,11000,,
    2020-02-02,interest,,,0.02,,
    """
  quotes = """
    date,symbol,price
    2020-01-01,A,100
    2020-01-31,A,110
    2021-12-31,A,150
    """
  expected = """
    Portfolio returns, 2020-01-01 to 2021-12-31

    VALUE
    Period  Opening  Net contributions     Gains  Closing
    2020       0.00          -1,000.00  1,000.02     0.02
    2021       0.02               0.00      0.00     0.02
    Total      0.00          -1,000.00  1,000.02     0.02

    RETURNS, with A as the index
    Period  Time-weighted   Index  Lead  Money-weighted   Index  Lead  Timing
    2020           10.00%  10.00%  0.00          10.00%  10.00%  0.00    0.00
    2021            0.00%   0.00%  0.00           0.00%   0.00%  0.00    0.00
    Total          10.00%  10.00%  0.00          10.00%  10.00%  0.00    0.00
    Time-weighted is how the holdings did, and money-weighted is how your money did.
    Lead is points ahead of the index. Timing is money-weighted less time-weighted.

    HOLDINGS, ranked by gain
    Holding             Shares  Opening  Net purchases  Closing  Dividends      Gain
    1. A                     0     0.00      -1,000.00     0.00       0.00  1,000.00
    Interest less fees                                                          0.02
    Total                                                                   1,000.02

    """
  expect_report(trades, quotes, expected, "--index A --max-price-age 800")
}

test "the index rests while an account is winding up, and a mix is then set again" with scenarios {
  trades = """
    date,type,symbol,shares,amount,ratio,trade_price
    2026-01-05,contribution,,,10000,,
    2026-01-05,buy,A,100,10000,,
    2026-01-06,sell,A,100,12000,,
    2026-01-06,withdrawal,,,11900,,
    2026-01-20,contribution,,,9900,,
    2026-01-20,buy,B,100,10000,,
    """
  quotes = """
    date,symbol,price
    2026-01-05,A,100
    2026-01-05,B,100
    2026-01-06,A,120
    2026-01-06,B,100
    2026-01-20,A,130
    2026-01-20,B,100
    2026-01-21,A,130
    2026-01-21,B,110
    """
  expected = """
    Portfolio returns, 2026-01-05 to 2026-01-21

    VALUE
    Period  Opening  Net contributions     Gains    Closing
    Total      0.00           8,000.00  3,000.00  11,000.00

    RETURNS, with 50% A + 50% B as the index
    Period  Time-weighted   Index    Lead  Money-weighted   Index    Lead  Timing
    Total          32.00%  15.50%  +16.50          33.07%  15.76%  +17.31   +1.07
    Time-weighted is how the holdings did, and money-weighted is how your money did.
    Lead is points ahead of the index. Timing is money-weighted less time-weighted.

    HOLDINGS, ranked by gain
    Holding  Shares  Opening  Net purchases    Closing  Dividends      Gain
    1. A          0     0.00      -2,000.00       0.00       0.00  2,000.00
    2. B        100     0.00      10,000.00  11,000.00       0.00  1,000.00
    Total                                                          3,000.00

    """
  expect_report(trades, quotes, expected, "--mix A=50,B=50 --rebalance never")
}

test "a sliver that's left by a split's fraction doesn't lose everything" with scenarios {
  trades = """
    date,type,symbol,shares,amount,ratio,trade_price
    2026-01-05,contribution,,,4800,,
    2026-01-05,buy,A,100,4800,,48
    2026-01-06,split,A,,,1:3,
    2026-01-06,sell,A,0.3333,48,,144
    2026-01-07,sell,A,33,4983,,151
    2026-01-07,withdrawal,,,5031,,
    """
  quotes = """
    date,symbol,price
    2026-01-05,A,48
    2026-01-06,A,144
    2026-01-07,A,151
    2026-01-08,A,149
    """
  expected = """
    Portfolio returns, 2026-01-05 to 2026-01-08

    VALUE
    Period  Opening  Net contributions   Gains  Closing
    Total      0.00            -231.00  231.00     0.00

    RETURNS, with A as the index
    Period  Time-weighted  Index   Lead  Money-weighted  Index   Lead  Timing
    Total           4.81%  4.86%  -0.05           4.81%  4.86%  -0.05    0.00
    Time-weighted is how the holdings did, and money-weighted is how your money did.
    Lead is points ahead of the index. Timing is money-weighted less time-weighted.

    HOLDINGS, ranked by gain
    Holding      Shares  Opening  Net purchases  Closing  Dividends    Gain
    1. A     0.00003333     0.00        -231.00     0.00       0.00  231.00
    Total                                                            231.00

    """
  expect_report(trades, quotes, expected, "--index A")
}

test "a sliver's rounding to the cent isn't the whole account's return" with scenarios {
  trades = """
    date,type,symbol,shares,amount,ratio,trade_price
    2026-01-05,contribution,,,1000.01,,
    2026-01-05,buy,A,100.001,1000.01,,10
    2026-01-06,sell,A,100,1400,,14
    2026-01-06,withdrawal,,,1400,,
    """
  quotes = """
    date,symbol,price
    2026-01-05,A,10
    2026-01-06,A,14
    2026-01-07,A,15
    """
  expected = """
    Portfolio returns, 2026-01-05 to 2026-01-07

    VALUE
    Period  Opening  Net contributions   Gains  Closing
    Total      0.00            -399.99  400.01     0.02

    RETURNS, with A as the index
    Period  Time-weighted   Index  Lead  Money-weighted   Index  Lead  Timing
    Total          40.00%  40.00%  0.00          40.00%  40.00%  0.00    0.00
    Time-weighted is how the holdings did, and money-weighted is how your money did.
    Lead is points ahead of the index. Timing is money-weighted less time-weighted.

    HOLDINGS, ranked by gain
    Holding  Shares  Opening  Net purchases  Closing  Dividends    Gain
    1. A      0.001     0.00        -399.99     0.02       0.00  400.01
    Total                                                        400.01

    """
  expect_report(trades, quotes, expected, "--index A")
}

test "winding up starts with less than 10.00 in shares, and a sale doesn't end it" with scenarios {
  trades = """
    date,type,symbol,shares,amount,ratio,trade_price
    2026-01-05,contribution,,,1000,,
    2026-01-05,buy,A,100,1000,,10
    2026-01-06,sell,A,99,990,,10
    2026-01-06,withdrawal,,,990,,
    2026-01-08,contribution,,,1089,,
    2026-01-08,buy,A,99,1089,,11
    2026-01-09,sell,A,99.1,1090.10,,11
    2026-01-09,withdrawal,,,1090.10,,
    2026-01-12,dividend,A,,22,,
    2026-01-13,sell,A,0.9,10.80,,12
    2026-01-14,fee,,,25,,
    """
  quotes = """
    date,symbol,price
    2026-01-05,A,10
    2026-01-07,A,11
    2026-01-09,A,11.1
    2026-01-13,A,12
    """
  expected = """
    Portfolio returns, 2026-01-05 to 2026-01-14

    VALUE
    Period  Opening  Net contributions  Gains  Closing
    Total      0.00               8.90  -1.10     7.80

    RETURNS, with A as the index
    Period  Time-weighted   Index   Lead  Money-weighted  Index   Lead  Timing
    Total           9.79%  11.00%  -1.21          -0.21%  2.08%  -2.29  -10.00
    Time-weighted is how the holdings did, and money-weighted is how your money did.
    Lead is points ahead of the index. Timing is money-weighted less time-weighted.
    check: A paid you dividends, but the prices list none, so the index leaves them out.

    HOLDINGS, ranked by gain
    Holding             Shares  Opening  Net purchases  Closing  Dividends    Gain
    1. A                     0     0.00          -1.90     0.00      22.00   23.90
    Interest less fees                                                      -25.00
    Total                                                                    -1.10

    """
  expect_report(trades, quotes, expected, "--index A")
}

test "trades that are far from their prices, and large dividends, are pointed out" with scenarios {
  trades = """
    date,type,symbol,shares,amount,ratio,trade_price
    2026-01-02,contribution,,,3000,,
    2026-01-02,buy,B,10,1000,,
    2026-01-05,buy,A,10,1000,,100
    2026-01-05,buy,B,10,1000,,
    2026-01-06,contribution,,,11000,,
    2026-01-06,buy,A,50,5500,,11
    2026-01-06,buy,A,50,5500,,11
    2026-01-07,split,A,,,2:1,
    2026-01-07,sell,A,4,154,,
    2026-01-07,buy,A,1,77,,
    2026-01-08,sell,A,1,38.49,,55
    """
  quotes = """
    date,symbol,price,dividend
    2026-01-02,A,100,
    2026-01-02,B,25,
    2026-01-06,A,110,
    2026-01-06,B,25,50
    2026-01-07,A,,11
    2026-01-08,A,55,11.01
    """
  expected = """
    Portfolio returns, 2026-01-05 to 2026-01-08

    VALUE
    Period   Opening  Net contributions    Gains    Closing
    Total   2,250.00          11,000.00  -754.51  12,495.49

    RETURNS, with A as the index
    Period  Time-weighted   Index     Lead  Money-weighted   Index    Lead  Timing
    Total         -70.82%  54.02%  -124.84          -9.57%  80.94%  -90.51  +61.25
    Time-weighted is how the holdings did, and money-weighted is how your money did.
    Lead is points ahead of the index. Timing is money-weighted less time-weighted.
    check: B's trade on 2026-01-05 is far from its price. Is a number mistyped, or are its prices adjusted?
    check: A's trade on 2026-01-06 is far from its price. Is a number mistyped, or are its prices adjusted?
    check: A's trade on 2026-01-08 is far from its price. Is a number mistyped, or are its prices adjusted?
    check: A's dividend on 2026-01-08 is large for its price. Is it mistyped?

    HOLDINGS, ranked by gain
    Holding  Shares  Opening  Net purchases    Closing  Dividends     Gain
    1. A        216     0.00      11,884.51  11,880.00       0.00    -4.51
    2. B         20   250.00       1,000.00     500.00       0.00  -750.00
    Total                                                          -754.51

    """
  expect_report(trades, quotes, expected, "--index A --from 2026-01-05")
}

test "the two optional columns are read under names that are nearly right" with scenarios {
  trades = """
    date,type,symbol,shares,amount,ratio,Trade Price
    2026-01-05,contribution,,,1000,,
    2026-01-05,buy,A,10,1000,,100
    2026-01-06,contribution,,,11000,,
    2026-01-06,buy,A,100,11000,,110
    """
  quotes = """
    date,symbol,price,Dividends,Volume
    2026-01-05,A,100,,900
    2026-01-07,A,110,1.1,800
    """
  expected = """
    Portfolio returns, 2026-01-05 to 2026-01-07

    VALUE
    Period  Opening  Net contributions   Gains    Closing
    Total      0.00          12,000.00  100.00  12,100.00

    RETURNS, with A as the index
    Period  Time-weighted   Index   Lead  Money-weighted   Index    Lead  Timing
    Total          10.00%  11.10%  -1.10           1.54%  21.37%  -19.83   -8.46
    Time-weighted is how the holdings did, and money-weighted is how your money did.
    Lead is points ahead of the index. Timing is money-weighted less time-weighted.

    HOLDINGS, ranked by gain
    Holding  Shares  Opening  Net purchases    Closing  Dividends    Gain
    1. A        110     0.00      12,000.00  12,100.00       0.00  100.00
    Total                                                          100.00

    """
  expect_report(trades, quotes, expected, "--index A")
}

test "cash for a fraction leaves whole shares, even after another sale that day" with scenarios {
  trades = """
    date,type,symbol,shares,amount,ratio,trade_price
    2026-01-05,contribution,,,9600,,
    2026-01-05,buy,A,200,9600,,
    2026-01-06,split,A,,,1:3,
    2026-01-06,sell,A,10.5,1512,,
    2026-01-06,sell,A,0.66666667,96,,
    2026-01-07,split,A,,,2:1,
    2026-01-08,sell,A,111,7992,,
    2026-01-08,withdrawal,,,9575,,
    2026-01-09,fee,,,25,,
    """
  quotes = """
    date,symbol,price
    2026-01-05,A,48
    2026-01-06,A,144
    2026-01-07,A,72
    """
  expected = """
    Portfolio returns, 2026-01-05 to 2026-01-31

    VALUE
    Period  Opening  Net contributions   Gains  Closing
    Total      0.00              25.00  -25.00     0.00

    RETURNS, with A as the index
    Period  Time-weighted  Index   Lead  Money-weighted  Index   Lead  Timing
    Total          -0.26%  0.00%  -0.26          -0.26%  0.00%  -0.26    0.00
    Time-weighted is how the holdings did, and money-weighted is how your money did.
    Lead is points ahead of the index. Timing is money-weighted less time-weighted.

    HOLDINGS, ranked by gain
    Holding             Shares  Opening  Net purchases  Closing  Dividends    Gain
    Interest less fees                                                      -25.00
    Total                                                                   -25.00

    """
  expect_report(trades, quotes, expected, "--index A --to 2026-01-31")
}

test "an old price doesn't start winding up, and nor does a price that comes afterwards"
    with scenarios {
  trades = """
    date,type,symbol,shares,amount,ratio
    2026-01-05,contribution,,,10009.99,
    2026-01-05,buy,A,1,9.99,
    2026-01-20,withdrawal,,,10000,
    """
  quotes = """
    date,symbol,price
    2026-01-05,A,9.99
    2026-01-31,A,10
    2026-02-05,A,11
    """
  expected = """
    Portfolio returns, 2026-01-05 to 2026-02-05

    VALUE
    Period   Opening  Net contributions  Gains  Closing
    2026-01     0.00               9.99   0.01    10.00
    2026-02    10.00               0.00   1.00    11.00
    Total       0.00               9.99   1.01    11.00

    RETURNS, with A as the index
    Period   Time-weighted     Index  Lead  Money-weighted     Index  Lead  Timing
    2026-01       withheld  withheld     -        withheld  withheld     -       -
    2026-02         10.00%    10.00%  0.00          10.00%    10.00%  0.00    0.00
    Total         withheld  withheld     -        withheld  withheld     -       -
    Time-weighted is how the holdings did, and money-weighted is how your money did.
    Lead is points ahead of the index. Timing is money-weighted less time-weighted.
    withheld: A's price from 2026-01-05 is needed more than 7 days later.

    HOLDINGS, ranked by gain
    Holding  Shares  Opening  Net purchases  Closing  Dividends  Gain
    1. A          1     0.00           9.99    11.00       0.00  1.01
    Total                                                        1.01

    """
  expect_report(trades, quotes, expected, "--index A --by month")
}

test "a price that's just within the limit starts winding up" with scenarios {
  trades = """
    date,type,symbol,shares,amount,ratio
    2026-01-05,contribution,,,10009.99,
    2026-01-05,buy,A,1,9.99,
    2026-01-20,withdrawal,,,10000,
    """
  quotes = """
    date,symbol,price
    2026-01-05,A,9.99
    2026-01-31,A,10
    2026-02-05,A,11
    """
  expected = """
    Portfolio returns, 2026-01-05 to 2026-02-05

    VALUE
    Period   Opening  Net contributions  Gains  Closing
    2026-01     0.00               9.99   0.01    10.00
    2026-02    10.00               0.00   1.00    11.00
    Total       0.00               9.99   1.01    11.00

    RETURNS, with A as the index
    Period   Time-weighted     Index   Lead  Money-weighted     Index    Lead  Timing
    2026-01       withheld  withheld      -        withheld  withheld       -       -
    2026-02          0.01%     0.00%  +0.01          10.00%     0.00%  +10.00   +9.99
    Total         withheld  withheld      -        withheld  withheld       -       -
    Time-weighted is how the holdings did, and money-weighted is how your money did.
    Lead is points ahead of the index. Timing is money-weighted less time-weighted.
    withheld: A's price from 2026-01-05 is needed more than 15 days later.

    HOLDINGS, ranked by gain
    Holding  Shares  Opening  Net purchases  Closing  Dividends  Gain
    1. A          1     0.00           9.99    11.00       0.00  1.01
    Total                                                        1.01

    """
  expect_report(trades, quotes, expected, "--index A --by month --max-price-age 15")
}

test "a holding with no price keeps winding up from starting before the report" with scenarios {
  trades = """
    date,type,symbol,shares,amount,ratio
    2026-01-05,contribution,,,10008,
    2026-01-05,buy,A,1,4,
    2026-01-05,buy,B,1,4,
    2026-01-06,withdrawal,,,10000,
    """
  quotes = """
    date,symbol,price
    2026-01-05,A,4
    2026-01-08,A,4
    2026-01-08,B,4
    2026-01-12,A,5
    2026-01-12,B,4
    """
  expected = """
    Portfolio returns, 2026-01-09 to 2026-01-12

    VALUE
    Period  Opening  Net contributions  Gains  Closing
    Total      8.00               0.00   1.00     9.00

    RETURNS, with A as the index
    Period  Time-weighted   Index    Lead  Money-weighted   Index    Lead  Timing
    Total          12.50%  25.00%  -12.50          12.50%  25.00%  -12.50    0.00
    Time-weighted is how the holdings did, and money-weighted is how your money did.
    Lead is points ahead of the index. Timing is money-weighted less time-weighted.

    HOLDINGS, ranked by gain
    Holding  Shares  Opening  Net purchases  Closing  Dividends  Gain
    1. A          1     4.00           0.00     5.00       0.00  1.00
    2. B          1     4.00           0.00     4.00       0.00  0.00
    Total                                                        1.00

    """
  expect_report(trades, quotes, expected, "--index A --from 2026-01-09")
}

test "a later withdrawal with fresh prices starts winding up, with its own sum" with scenarios {
  trades = """
    date,type,symbol,shares,amount,ratio
    2026-01-05,contribution,,,10309,
    2026-01-05,buy,A,1,9,
    2026-01-20,withdrawal,,,10000,
    2026-02-02,withdrawal,,,295,
    2026-02-04,fee,,,5,
    """
  quotes = """
    date,symbol,price
    2026-01-05,A,9
    2026-01-31,A,9
    """
  expected = """
    Portfolio returns, 2026-01-05 to 2026-02-04

    VALUE
    Period   Opening  Net contributions  Gains  Closing
    2026-01     0.00             309.00   0.00   309.00
    2026-02   309.00            -295.00  -5.00     9.00
    Total       0.00              14.00  -5.00     9.00

    RETURNS, with A as the index
    Period   Time-weighted     Index   Lead  Money-weighted     Index   Lead  Timing
    2026-01       withheld  withheld      -        withheld  withheld      -       -
    2026-02         -1.62%     0.00%  -1.62          -1.62%     0.00%  -1.62    0.00
    Total         withheld  withheld      -        withheld  withheld      -       -
    Time-weighted is how the holdings did, and money-weighted is how your money did.
    Lead is points ahead of the index. Timing is money-weighted less time-weighted.
    withheld: A's price from 2026-01-05 is needed more than 7 days later.

    HOLDINGS, ranked by gain
    Holding             Shares  Opening  Net purchases  Closing  Dividends   Gain
    1. A                     1     0.00           9.00     9.00       0.00   0.00
    Interest less fees                                                      -5.00
    Total                                                                   -5.00

    """
  expect_report(trades, quotes, expected, "--index A --by month")
}

test "an old price doesn't end winding up, or change its sum" with scenarios {
  trades = """
    date,type,symbol,shares,amount,ratio
    2026-01-05,contribution,,,1034,
    2026-01-05,buy,A,1,9,
    2026-01-06,withdrawal,,,1000,
    2026-01-20,withdrawal,,,5,
    2026-01-28,sell,A,1,9,
    2026-02-03,interest,,,2.90,
    """
  quotes = """
    date,symbol,price
    2026-01-05,A,9
    """
  expected = """
    Portfolio returns, 2026-01-05 to 2026-02-03

    VALUE
    Period   Opening  Net contributions  Gains  Closing
    2026-01     0.00              29.00   0.00    29.00
    2026-02    29.00               0.00   2.90    31.90
    Total       0.00              29.00   2.90    31.90

    RETURNS, with A as the index
    Period   Time-weighted     Index   Lead  Money-weighted     Index    Lead  Timing
    2026-01       withheld  withheld      -        withheld  withheld       -       -
    2026-02          0.28%     0.00%  +0.28          10.00%     0.00%  +10.00   +9.72
    Total         withheld  withheld      -        withheld  withheld       -       -
    Time-weighted is how the holdings did, and money-weighted is how your money did.
    Lead is points ahead of the index. Timing is money-weighted less time-weighted.
    withheld: A's price from 2026-01-05 is needed more than 7 days later.

    HOLDINGS, ranked by gain
    Holding             Shares  Opening  Net purchases  Closing  Dividends  Gain
    Interest less fees                                                      2.90
    Total                                                                   2.90

    """
  expect_report(trades, quotes, expected, "--index A --by month")
}

test "the old price of what's been sold, or of the index, doesn't stop winding up" with scenarios {
  trades = """
    date,type,symbol,shares,amount,ratio
    2026-01-05,contribution,,,1000,
    2026-01-05,buy,A,10,1000,
    2026-01-20,sell,A,10,1020,
    2026-01-20,withdrawal,,,1000,
    2026-02-03,interest,,,2,
    """
  quotes = """
    date,symbol,price
    2026-01-05,A,100
    """
  expected = """
    Portfolio returns, 2026-01-05 to 2026-02-03

    VALUE
    Period   Opening  Net contributions  Gains  Closing
    2026-01     0.00               0.00  20.00    20.00
    2026-02    20.00               0.00   2.00    22.00
    Total       0.00               0.00  22.00    22.00

    RETURNS, with A as the index
    Period   Time-weighted     Index   Lead  Money-weighted     Index    Lead  Timing
    2026-01       withheld  withheld      -        withheld  withheld       -       -
    2026-02          0.20%     0.00%  +0.20          10.00%     0.00%  +10.00   +9.80
    Total         withheld  withheld      -        withheld  withheld       -       -
    Time-weighted is how the holdings did, and money-weighted is how your money did.
    Lead is points ahead of the index. Timing is money-weighted less time-weighted.
    withheld: A's price from 2026-01-05 is needed more than 7 days later.

    HOLDINGS, ranked by gain
    Holding             Shares  Opening  Net purchases  Closing  Dividends   Gain
    1. A                     0     0.00         -20.00     0.00       0.00  20.00
    Interest less fees                                                       2.00
    Total                                                                   22.00

    """
  expect_report(trades, quotes, expected, "--index A --by month")
}

test "shares that an old price values at 0 don't make a mix due" with scenarios {
  trades = """
    date,type,symbol,shares,amount,ratio
    2026-01-20,buy,A,10,0,
    2026-01-31,contribution,,,1000,
    """
  quotes = """
    date,symbol,price
    2026-01-05,A,0
    2026-01-19,X,100
    2026-01-19,Y,100
    2026-01-25,X,125
    2026-01-25,Y,100
    2026-01-31,A,0
    2026-01-31,X,150
    2026-01-31,Y,100
    2026-02-05,X,180
    2026-02-05,Y,100
    """
  expected = """
    Portfolio returns, 2026-01-20 to 2026-02-05

    VALUE
    Period    Opening  Net contributions  Gains   Closing
    2026-01      0.00           1,000.00   0.00  1,000.00
    2026-02  1,000.00               0.00   0.00  1,000.00
    Total        0.00           1,000.00   0.00  1,000.00

    RETURNS, with 50% X + 50% Y as the index
    Period   Time-weighted     Index    Lead  Money-weighted     Index    Lead  Timing
    2026-01       withheld  withheld       -        withheld  withheld       -       -
    2026-02          0.00%    12.00%  -12.00           0.00%    12.00%  -12.00    0.00
    Total         withheld  withheld       -        withheld  withheld       -       -
    Time-weighted is how the holdings did, and money-weighted is how your money did.
    Lead is points ahead of the index. Timing is money-weighted less time-weighted.
    withheld: A's price from 2026-01-05 is needed more than 7 days later.

    HOLDINGS, ranked by gain
    Holding  Shares  Opening  Net purchases  Closing  Dividends  Gain
    1. A         10     0.00           0.00     0.00       0.00  0.00
    Total                                                        0.00

    """
  expect_report(trades, quotes, expected, "--mix X=50,Y=50 --rebalance never --by month")
}
