// The owner's examples of the index, its dividends and a mix.
import server/scenarios
import ./command { expect_report }

test "holding only the index, with its dividends reinvested, gives no lead" with scenarios {
  trades = """
    date,type,symbol,shares,amount,ratio
    2026-01-05,contribution,,,10000,
    2026-01-05,buy,IDX,100,10000,
    2026-01-07,dividend,IDX,,200,
    2026-01-07,buy,IDX,2,200,
    2026-01-08,contribution,,,5250,
    2026-01-08,buy,IDX,50,5250,
    """
  quotes = """
    date,symbol,price,dividend
    2026-01-05,IDX,100,0
    2026-01-07,IDX,100,2
    2026-01-07,IDX,100,2.00
    2026-01-08,IDX,105,
    2026-01-09,IDX,110,0
    """
  expected = """
    Portfolio returns, 2026-01-05 to 2026-01-09

    VALUE
    Period  Opening  Net contributions     Gains    Closing
    Total      0.00          15,250.00  1,470.00  16,720.00

    RETURNS, with IDX as the index
    Period  Time-weighted   Index  Lead  Money-weighted   Index  Lead  Timing
    Total          12.20%  12.20%  0.00          13.06%  13.06%  0.00   +0.86
    Time-weighted is how the holdings did, and money-weighted is how your money did.
    Lead is points ahead of the index. Timing is money-weighted less time-weighted.

    HOLDINGS, ranked by gain
    Holding  Shares  Opening  Net purchases    Closing  Dividends      Gain
    1. IDX      152     0.00      15,450.00  16,720.00     200.00  1,470.00
    Total                                                          1,470.00

    """
  expect_report(trades, quotes, expected)
}

test "the index keeps its dividends as cash until its next price" with scenarios {
  trades = """
    date,type,symbol,shares,amount,ratio
    2026-01-05,contribution,,,1000,
    2026-01-05,buy,A,10,1000,
    2026-01-07,split,IDX,,,2:1
    """
  quotes = """
    date,symbol,price,dividend
    2026-01-05,A,100,
    2026-01-05,IDX,100,
    2026-01-06,IDX,,4
    2026-01-07,IDX,,0.5
    2026-01-08,A,102,3
    2026-01-08,IDX,50,
    2026-01-09,IDX,55,
    2026-01-20,IDX,,1
    """
  expected = """
    Portfolio returns, 2026-01-05 to 2026-01-09

    VALUE
    Period       Opening  Net contributions  Gains   Closing
    2026-01-05      0.00           1,000.00   0.00  1,000.00
    2026-01-06  1,000.00               0.00   0.00  1,000.00
    2026-01-07  1,000.00               0.00   0.00  1,000.00
    2026-01-08  1,000.00               0.00  20.00  1,020.00
    2026-01-09  1,020.00               0.00   0.00  1,020.00
    Total           0.00           1,000.00  20.00  1,020.00

    RETURNS, with IDX as the index
    Period      Time-weighted   Index    Lead  Money-weighted   Index    Lead  Timing
    2026-01-05          0.00%   0.00%    0.00           0.00%   0.00%    0.00    0.00
    2026-01-06          0.00%   4.00%   -4.00           0.00%   4.00%   -4.00    0.00
    2026-01-07          0.00%   0.96%   -0.96           0.00%   0.96%   -0.96    0.00
    2026-01-08          2.00%   0.00%   +2.00           2.00%   0.00%   +2.00    0.00
    2026-01-09          0.00%  10.00%  -10.00           0.00%  10.00%  -10.00    0.00
    Total               2.00%  15.50%  -13.50           2.00%  15.50%  -13.50    0.00
    Time-weighted is how the holdings did, and money-weighted is how your money did.
    Lead is points ahead of the index. Timing is money-weighted less time-weighted.

    HOLDINGS, ranked by gain
    Holding  Shares  Opening  Net purchases   Closing  Dividends   Gain
    1. A         10     0.00       1,000.00  1,020.00       0.00  20.00
    Total                                                         20.00

    """
  expect_report(trades, quotes, expected, "--index IDX --by day")
}

test "a mix drifts within a month, and is set again when the next one starts" with scenarios {
  trades = """
    date,type,symbol,shares,amount,ratio
    2026-01-28,contribution,,,1000,
    2026-01-28,buy,A,10,1000,
    2026-01-29,contribution,,,1000,
    2026-01-29,buy,A,10,1000,
    """
  quotes = """
    date,symbol,price,dividend
    2026-01-28,A,100,
    2026-01-28,STOCK,100,
    2026-01-28,BOND,50,
    2026-01-29,STOCK,110,
    2026-01-30,A,105,
    2026-01-30,STOCK,125,
    2026-02-03,A,110,
    2026-02-03,STOCK,100,
    2026-02-03,BOND,50,1
    """
  expected = """
    Portfolio returns, 2026-01-28 to 2026-02-03

    VALUE
    Period    Opening  Net contributions   Gains   Closing
    2026-01      0.00           2,000.00  100.00  2,100.00
    2026-02  2,100.00               0.00  100.00  2,200.00
    Total        0.00           2,000.00  200.00  2,200.00

    RETURNS, with 60% STOCK + 40% BOND as the index
    Period   Time-weighted    Index    Lead  Money-weighted    Index    Lead  Timing
    2026-01          5.00%   15.00%  -10.00           6.02%   14.22%   -8.20   +1.02
    2026-02          4.76%  -11.20%  +15.96           4.76%  -11.20%  +15.96    0.00
    Total           10.00%    2.12%   +7.88          10.95%   -0.84%  +11.79   +0.95
    Time-weighted is how the holdings did, and money-weighted is how your money did.
    Lead is points ahead of the index. Timing is money-weighted less time-weighted.

    HOLDINGS, ranked by gain
    Holding  Shares  Opening  Net purchases   Closing  Dividends    Gain
    1. A         20     0.00       2,000.00  2,200.00       0.00  200.00
    Total                                                         200.00

    """
  expect_report(trades, quotes, expected, "--mix STOCK=60,BOND=40 --by month")
}

test "a mix that's never rebalanced is still set after an empty spell" with scenarios {
  trades = """
    date,type,symbol,shares,amount,ratio
    2026-01-29,contribution,,,1000,
    2026-02-02,withdrawal,,,1000,
    2026-02-04,contribution,,,1000,
    """
  quotes = """
    date,symbol,price
    2026-01-29,GC=F,100
    2026-01-29,BOND,100
    2026-01-30,GC=F,120
    2026-02-02,GC=F,132
    2026-02-04,GC=F,150
    2026-02-04,BOND,100
    2026-02-05,GC=F,120
    """
  expected = """
    Portfolio returns, 2026-01-29 to 2026-02-05

    VALUE
    Period  Opening  Net contributions  Gains   Closing
    Total      0.00           1,000.00   0.00  1,000.00

    RETURNS, with 12.5% GC=F + 87.5% BOND as the index
    Period  Time-weighted  Index   Lead  Money-weighted  Index   Lead  Timing
    Total           0.00%  1.40%  -1.40           0.00%  1.51%  -1.51    0.00
    Time-weighted is how the holdings did, and money-weighted is how your money did.
    Lead is points ahead of the index. Timing is money-weighted less time-weighted.

    HOLDINGS, ranked by gain
    Holding  Shares  Opening  Net purchases  Closing  Dividends  Gain
    Total                                                        0.00

    """
  expect_report(trades, quotes, expected, "--mix GC=F=12.50,BOND=87.5 --rebalance never")
}

test "a mix that's due waits for a day that opens with no old price" with scenarios {
  trades = """
    date,type,symbol,shares,amount,ratio
    2026-01-28,contribution,,,1000,
    """
  quotes = """
    date,symbol,price,dividend
    2026-01-28,STOCK,100,
    2026-01-28,BOND,100,
    2026-01-30,STOCK,120,
    2026-01-31,BOND,,1
    2026-02-01,STOCK,120,
    2026-02-02,STOCK,150,
    2026-02-02,BOND,100,
    2026-02-03,STOCK,165,
    """
  expected = """
    Portfolio returns, 2026-01-28 to 2026-02-03

    VALUE
    Period       Opening  Net contributions  Gains   Closing
    2026-01-28      0.00           1,000.00   0.00  1,000.00
    2026-01-29  1,000.00               0.00   0.00  1,000.00
    2026-01-30  1,000.00               0.00   0.00  1,000.00
    2026-01-31  1,000.00               0.00   0.00  1,000.00
    2026-02-01  1,000.00               0.00   0.00  1,000.00
    2026-02-02  1,000.00               0.00   0.00  1,000.00
    2026-02-03  1,000.00               0.00   0.00  1,000.00
    Total           0.00           1,000.00   0.00  1,000.00

    RETURNS, with 50% STOCK + 50% BOND as the index
    Period      Time-weighted     Index    Lead  Money-weighted     Index    Lead  Timing
    2026-01-28          0.00%     0.00%    0.00           0.00%     0.00%    0.00    0.00
    2026-01-29          0.00%     0.00%    0.00           0.00%     0.00%    0.00    0.00
    2026-01-30          0.00%    10.00%  -10.00           0.00%    10.00%  -10.00    0.00
    2026-01-31          0.00%  withheld       -           0.00%  withheld       -    0.00
    2026-02-01          0.00%  withheld       -           0.00%  withheld       -    0.00
    2026-02-02          0.00%  withheld       -           0.00%  withheld       -    0.00
    2026-02-03          0.00%     5.00%   -5.00           0.00%     5.00%   -5.00    0.00
    Total               0.00%  withheld       -           0.00%  withheld       -    0.00
    Time-weighted is how the holdings did, and money-weighted is how your money did.
    Lead is points ahead of the index. Timing is money-weighted less time-weighted.
    withheld: BOND's price from 2026-01-28 is needed more than 2 days later.

    HOLDINGS, ranked by gain
    Holding  Shares  Opening  Net purchases  Closing  Dividends  Gain
    Total                                                        0.00

    """
  expect_report(trades, quotes, expected, "--mix STOCK=50,BOND=50 --by day --max-price-age 2")
}

test "a mix that's set each quarter is compared by quarter, and per year" with scenarios {
  trades = """
    date,type,symbol,shares,amount,ratio
    2024-12-31,contribution,,,1000,
    2024-12-31,buy,A,10,1000,
    2025-06-30,contribution,,,990,
    2025-06-30,buy,A,10,990,
    2025-12-31,sell,A,5,600,
    2025-12-31,withdrawal,,,600,
    """
  quotes = """
    date,symbol,price
    2024-12-31,A,100
    2024-12-31,X,100
    2024-12-31,Y,50
    2025-03-31,A,110
    2025-03-31,X,110
    2025-03-31,Y,50
    2025-06-30,A,99
    2025-06-30,X,121
    2025-06-30,Y,51
    2025-09-30,A,108
    2025-09-30,X,110
    2025-09-30,Y,51
    2025-12-31,A,120
    2025-12-31,X,121
    2025-12-31,Y,50
    2026-03-31,A,126
    2026-03-31,X,133.1
    2026-03-31,Y,50
    """
  expected = """
    Portfolio returns, 2025-01-01 to 2026-03-31

    VALUE
    Period    Opening  Net contributions    Gains   Closing
    2025-Q1  1,000.00               0.00   100.00  1,100.00
    2025-Q2  1,100.00             990.00  -110.00  1,980.00
    2025-Q3  1,980.00               0.00   180.00  2,160.00
    2025-Q4  2,160.00            -600.00   240.00  1,800.00
    2026-Q1  1,800.00               0.00    90.00  1,890.00
    Total    1,000.00             390.00   500.00  1,890.00

    RETURNS, with 60% X + 40% Y as the index
    Period    Time-weighted   Index    Lead  Money-weighted   Index    Lead  Timing
    2025-Q1          10.00%   6.00%   +4.00          10.00%   6.00%   +4.00    0.00
    2025-Q2         -10.00%   6.80%  -16.80         -10.00%   6.80%  -16.80    0.00
    2025-Q3           9.09%  -5.45%  +14.54           9.09%  -5.45%  +14.54    0.00
    2025-Q4          11.11%   5.22%   +5.89          11.11%   5.22%   +5.89    0.00
    2026-Q1           5.00%   6.00%   -1.00           5.00%   6.00%   -1.00    0.00
    Total            26.00%  19.37%   +6.63          34.35%  14.58%  +19.77   +8.35
    Per year         20.37%  15.26%   +5.11          26.72%  11.54%  +15.18   +6.35
    Time-weighted is how the holdings did, and money-weighted is how your money did.
    Lead is points ahead of the index. Timing is money-weighted less time-weighted.

    HOLDINGS, ranked by gain
    Holding  Shares   Opening  Net purchases   Closing  Dividends    Gain
    1. A         15  1,000.00         390.00  1,890.00       0.00  500.00
    Total                                                          500.00

    """
  expect_report(
    trades,
    quotes,
    expected,
    "--mix X=60,Y=40 --rebalance quarter --from 2025-01-01 --by quarter --max-price-age 92",
  )
}
