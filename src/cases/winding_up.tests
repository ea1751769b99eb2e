// The owner's examples of an account that's winding up.
import server/scenarios
import ./command { expect_report }

test "a closing fee that takes the last of the cash is a small loss" with scenarios {
  trades = """
    date,type,symbol,shares,amount,ratio
    2026-01-05,contribution,,,10000,
    2026-01-05,buy,A,100,10000,
    2026-01-07,sell,A,100,11000,
    2026-01-07,withdrawal,,,10975,
    2026-01-09,fee,,,25,
    """
  quotes = """
    date,symbol,price
    2026-01-05,A,100
    2026-01-05,IDX,100
    """
  expected = """
    Portfolio returns, 2026-01-05 to 2026-01-09

    VALUE
    Period  Opening  Net contributions   Gains  Closing
    Total      0.00            -975.00  975.00     0.00

    RETURNS, with IDX as the index
    Period  Time-weighted  Index   Lead  Money-weighted  Index   Lead  Timing
    Total           9.75%  0.00%  +9.75           9.75%  0.00%  +9.75    0.00
    Time-weighted is how the holdings did, and money-weighted is how your money did.
    Lead is points ahead of the index. Timing is money-weighted less time-weighted.

    HOLDINGS, ranked by gain
    Holding             Shares  Opening  Net purchases  Closing  Dividends      Gain
    1. A                     0     0.00      -1,000.00     0.00       0.00  1,000.00
    Interest less fees                                                        -25.00
    Total                                                                     975.00

    """
  expect_report(trades, quotes, expected)
}

test "an account that was emptied before the report is still winding up" with scenarios {
  trades = """
    date,type,symbol,shares,amount,ratio
    2026-01-05,contribution,,,10000,
    2026-01-05,buy,A,100,10000,
    2026-01-06,sell,A,100,10000,
    2026-01-06,withdrawal,,,10000,
    2026-01-07,dividend,A,,50,
    2026-01-08,withdrawal,,,50,
    2026-01-09,contribution,,,25,
    2026-01-09,fee,,,25,
    2026-01-10,interest,,,2,
    2026-01-10,contribution,,,498,
    2026-01-10,fee,,,5,
    """
  quotes = """
    date,symbol,price
    2026-01-05,A,100
    2026-01-05,IDX,100
    """
  expected = """
    Portfolio returns, 2026-01-07 to 2026-01-10

    VALUE
    Period  Opening  Net contributions  Gains  Closing
    Total      0.00             473.00  22.00   495.00

    RETURNS, with IDX as the index
    Period  Time-weighted  Index   Lead  Money-weighted  Index   Lead  Timing
    Total          -0.73%  0.00%  -0.73           4.21%  0.00%  +4.21   +4.94
    Time-weighted is how the holdings did, and money-weighted is how your money did.
    Lead is points ahead of the index. Timing is money-weighted less time-weighted.

    HOLDINGS, ranked by gain
    Holding             Shares  Opening  Net purchases  Closing  Dividends    Gain
    1. A                     0     0.00           0.00     0.00      50.00   50.00
    Interest less fees                                                      -28.00
    Total                                                                    22.00

    """
  expect_report(trades, quotes, expected, "--index IDX --from 2026-01-07")
}

test "late interest on a closed account keeps no return running" with scenarios {
  trades = """
    date,type,symbol,shares,amount,ratio,trade_price
    2020-01-01,contribution,,,10000,,
    2020-01-01,buy,A,100,10000,,
    2020-01-31,sell,A,100,11000,,
    2020-01-31,withdrawal,,,11000,,
    2020-02-02,interest,,,0.02,,
    """
  quotes = """
    date,symbol,price
    2020-01-01,A,100
    2020-01-31,A,110
    2021-12-31,A,150
    """
  expected = """
    Portfolio returns, 2020-01-01 to 2021-12-31

    VALUE
    Period  Opening  Net contributions     Gains  Closing
    2020       0.00          -1,000.00  1,000.02     0.02
    2021       0.02               0.00      0.00     0.02
    Total      0.00          -1,000.00  1,000.02     0.02

    RETURNS, with A as the index
    Period  Time-weighted   Index  Lead  Money-weighted   Index  Lead  Timing
    2020           10.00%  10.00%  0.00          10.00%  10.00%  0.00    0.00
    2021            0.00%   0.00%  0.00           0.00%   0.00%  0.00    0.00
    Total          10.00%  10.00%  0.00          10.00%  10.00%  0.00    0.00
    Time-weighted is how the holdings did, and money-weighted is how your money did.
    Lead is points ahead of the index. Timing is money-weighted less time-weighted.

    HOLDINGS, ranked by gain
    Holding             Shares  Opening  Net purchases  Closing  Dividends      Gain
    1. A                     0     0.00      -1,000.00     0.00       0.00  1,000.00
    Interest less fees                                                          0.02
    Total                                                                   1,000.02

    """
  expect_report(trades, quotes, expected, "--index A --max-price-age 800")
}

test "the index rests while an account is winding up, and a mix is then set again" with scenarios {
  trades = """
    date,type,symbol,shares,amount,ratio,trade_price
    2026-01-05,contribution,,,10000,,
    2026-01-05,buy,A,100,10000,,
    2026-01-06,sell,A,100,12000,,
    2026-01-06,withdrawal,,,11900,,
    2026-01-20,contribution,,,9900,,
    2026-01-20,buy,B,100,10000,,
    """
  quotes = """
    date,symbol,price
    2026-01-05,A,100
    2026-01-05,B,100
    2026-01-06,A,120
    2026-01-06,B,100
    2026-01-20,A,130
    2026-01-20,B,100
    2026-01-21,A,130
    2026-01-21,B,110
    """
  expected = """
    Portfolio returns, 2026-01-05 to 2026-01-21

    VALUE
    Period  Opening  Net contributions     Gains    Closing
    Total      0.00           8,000.00  3,000.00  11,000.00

    RETURNS, with 50% A + 50% B as the index
    Period  Time-weighted   Index    Lead  Money-weighted   Index    Lead  Timing
    Total          32.00%  15.50%  +16.50          33.07%  15.76%  +17.31   +1.07
    Time-weighted is how the holdings did, and money-weighted is how your money did.
    Lead is points ahead of the index. Timing is money-weighted less time-weighted.

    HOLDINGS, ranked by gain
    Holding  Shares  Opening  Net purchases    Closing  Dividends      Gain
    1. A          0     0.00      -2,000.00       0.00       0.00  2,000.00
    2. B        100     0.00      10,000.00  11,000.00       0.00  1,000.00
    Total                                                          3,000.00

    """
  expect_report(trades, quotes, expected, "--mix A=50,B=50 --rebalance never")
}

test "a sliver that's left by a split's fraction doesn't lose everything" with scenarios {
  trades = """
    date,type,symbol,shares,amount,ratio,trade_price
    2026-01-05,contribution,,,4800,,
    2026-01-05,buy,A,100,4800,,48
    2026-01-06,split,A,,,1:3,
    2026-01-06,sell,A,0.3333,48,,144
    2026-01-07,sell,A,33,4983,,151
    2026-01-07,withdrawal,,,5031,,
    """
  quotes = """
    date,symbol,price
    2026-01-05,A,48
    2026-01-06,A,144
    2026-01-07,A,151
    2026-01-08,A,149
    """
  expected = """
    Portfolio returns, 2026-01-05 to 2026-01-08

    VALUE
    Period  Opening  Net contributions   Gains  Closing
    Total      0.00            -231.00  231.00     0.00

    RETURNS, with A as the index
    Period  Time-weighted  Index   Lead  Money-weighted  Index   Lead  Timing
    Total           4.81%  4.86%  -0.05           4.81%  4.86%  -0.05    0.00
    Time-weighted is how the holdings did, and money-weighted is how your money did.
    Lead is points ahead of the index. Timing is money-weighted less time-weighted.

    HOLDINGS, ranked by gain
    Holding      Shares  Opening  Net purchases  Closing  Dividends    Gain
    1. A     0.00003333     0.00        -231.00     0.00       0.00  231.00
    Total                                                            231.00

    """
  expect_report(trades, quotes, expected, "--index A")
}

test "a sliver's rounding to the cent isn't the whole account's return" with scenarios {
  trades = """
    date,type,symbol,shares,amount,ratio,trade_price
    2026-01-05,contribution,,,1000.01,,
    2026-01-05,buy,A,100.001,1000.01,,10
    2026-01-06,sell,A,100,1400,,14
    2026-01-06,withdrawal,,,1400,,
    """
  quotes = """
    date,symbol,price
    2026-01-05,A,10
    2026-01-06,A,14
    2026-01-07,A,15
    """
  expected = """
    Portfolio returns, 2026-01-05 to 2026-01-07

    VALUE
    Period  Opening  Net contributions   Gains  Closing
    Total      0.00            -399.99  400.01     0.02

    RETURNS, with A as the index
    Period  Time-weighted   Index  Lead  Money-weighted   Index  Lead  Timing
    Total          40.00%  40.00%  0.00          40.00%  40.00%  0.00    0.00
    Time-weighted is how the holdings did, and money-weighted is how your money did.
    Lead is points ahead of the index. Timing is money-weighted less time-weighted.

    HOLDINGS, ranked by gain
    Holding  Shares  Opening  Net purchases  Closing  Dividends    Gain
    1. A      0.001     0.00        -399.99     0.02       0.00  400.01
    Total                                                        400.01

    """
  expect_report(trades, quotes, expected, "--index A")
}

test "winding up starts with less than 10.00 in shares, and a sale doesn't end it" with scenarios {
  trades = """
    date,type,symbol,shares,amount,ratio,trade_price
    2026-01-05,contribution,,,1000,,
    2026-01-05,buy,A,100,1000,,10
    2026-01-06,sell,A,99,990,,10
    2026-01-06,withdrawal,,,990,,
    2026-01-08,contribution,,,1089,,
    2026-01-08,buy,A,99,1089,,11
    2026-01-09,sell,A,99.1,1090.10,,11
    2026-01-09,withdrawal,,,1090.10,,
    2026-01-12,dividend,A,,22,,
    2026-01-13,sell,A,0.9,10.80,,12
    2026-01-14,fee,,,25,,
    """
  quotes = """
    date,symbol,price
    2026-01-05,A,10
    2026-01-07,A,11
    2026-01-09,A,11.1
    2026-01-13,A,12
    """
  expected = """
    Portfolio returns, 2026-01-05 to 2026-01-14

    VALUE
    Period  Opening  Net contributions  Gains  Closing
    Total      0.00               8.90  -1.10     7.80

    RETURNS, with A as the index
    Period  Time-weighted   Index   Lead  Money-weighted  Index   Lead  Timing
    Total           9.79%  11.00%  -1.21          -0.21%  2.08%  -2.29  -10.00
    Time-weighted is how the holdings did, and money-weighted is how your money did.
    Lead is points ahead of the index. Timing is money-weighted less time-weighted.
    check: A paid you dividends, but the prices list none, so the index leaves them out.

    HOLDINGS, ranked by gain
    Holding             Shares  Opening  Net purchases  Closing  Dividends    Gain
    1. A                     0     0.00          -1.90     0.00      22.00   23.90
    Interest less fees                                                      -25.00
    Total                                                                    -1.10

    """
  expect_report(trades, quotes, expected, "--index A")
}
