// The owner's examples of prices that are too old, or missing.
import server/scenarios
import ./command { expect_report }

test "an old price doesn't start winding up, and nor does a price that comes afterwards"
    with scenarios {
  trades = """
    date,type,symbol,shares,amount,ratio
    2026-01-05,contribution,,,10009.99,
    2026-01-05,buy,A,1,9.99,
    2026-01-20,withdrawal,,,10000,
    """
  quotes = """
    date,symbol,price
    2026-01-05,A,9.99
    2026-01-31,A,10
    2026-02-05,A,11
    """
  expected = """
    Portfolio returns, 2026-01-05 to 2026-02-05

    VALUE
    Period   Opening  Net contributions  Gains  Closing
    2026-01     0.00               9.99   0.01    10.00
    2026-02    10.00               0.00   1.00    11.00
    Total       0.00               9.99   1.01    11.00

    RETURNS, with A as the index
    Period   Time-weighted     Index  Lead  Money-weighted     Index  Lead  Timing
    2026-01       withheld  withheld     -        withheld  withheld     -       -
    2026-02         10.00%    10.00%  0.00          10.00%    10.00%  0.00    0.00
    Total         withheld  withheld     -        withheld  withheld     -       -
    Time-weighted is how the holdings did, and money-weighted is how your money did.
    Lead is points ahead of the index. Timing is money-weighted less time-weighted.
    withheld: A's price from 2026-01-05 is needed more than 7 days later.

    HOLDINGS, ranked by gain
    Holding  Shares  Opening  Net purchases  Closing  Dividends  Gain
    1. A          1     0.00           9.99    11.00       0.00  1.01
    Total                                                        1.01

    """
  expect_report(trades, quotes, expected, "--index A --by month")
}

test "a price that's just within the limit starts winding up" with scenarios {
  trades = """
    date,type,symbol,shares,amount,ratio
    2026-01-05,contribution,,,10009.99,
    2026-01-05,buy,A,1,9.99,
    2026-01-20,withdrawal,,,10000,
    """
  quotes = """
    date,symbol,price
    2026-01-05,A,9.99
    2026-01-31,A,10
    2026-02-05,A,11
    """
  expected = """
    Portfolio returns, 2026-01-05 to 2026-02-05

    VALUE
    Period   Opening  Net contributions  Gains  Closing
    2026-01     0.00               9.99   0.01    10.00
    2026-02    10.00               0.00   1.00    11.00
    Total       0.00               9.99   1.01    11.00

    RETURNS, with A as the index
    Period   Time-weighted     Index   Lead  Money-weighted     Index    Lead  Timing
    2026-01       withheld  withheld      -        withheld  withheld       -       -
    2026-02          0.01%     0.00%  +0.01          10.00%     0.00%  +10.00   +9.99
    Total         withheld  withheld      -        withheld  withheld       -       -
    Time-weighted is how the holdings did, and money-weighted is how your money did.
    Lead is points ahead of the index. Timing is money-weighted less time-weighted.
    withheld: A's price from 2026-01-05 is needed more than 15 days later.

    HOLDINGS, ranked by gain
    Holding  Shares  Opening  Net purchases  Closing  Dividends  Gain
    1. A          1     0.00           9.99    11.00       0.00  1.01
    Total                                                        1.01

    """
  expect_report(trades, quotes, expected, "--index A --by month --max-price-age 15")
}

test "a holding with no price keeps winding up from starting before the report" with scenarios {
  trades = """
    date,type,symbol,shares,amount,ratio
    2026-01-05,contribution,,,10008,
    2026-01-05,buy,A,1,4,
    2026-01-05,buy,B,1,4,
    2026-01-06,withdrawal,,,10000,
    """
  quotes = """
    date,symbol,price
    2026-01-05,A,4
    2026-01-08,A,4
    2026-01-08,B,4
    2026-01-12,A,5
    2026-01-12,B,4
    """
  expected = """
    Portfolio returns, 2026-01-09 to 2026-01-12

    VALUE
    Period  Opening  Net contributions  Gains  Closing
    Total      8.00               0.00   1.00     9.00

    RETURNS, with A as the index
    Period  Time-weighted   Index    Lead  Money-weighted   Index    Lead  Timing
    Total          12.50%  25.00%  -12.50          12.50%  25.00%  -12.50    0.00
    Time-weighted is how the holdings did, and money-weighted is how your money did.
    Lead is points ahead of the index. Timing is money-weighted less time-weighted.

    HOLDINGS, ranked by gain
    Holding  Shares  Opening  Net purchases  Closing  Dividends  Gain
    1. A          1     4.00           0.00     5.00       0.00  1.00
    2. B          1     4.00           0.00     4.00       0.00  0.00
    Total                                                        1.00

    """
  expect_report(trades, quotes, expected, "--index A --from 2026-01-09")
}

test "a later withdrawal with fresh prices starts winding up, with its own sum" with scenarios {
  trades = """
    date,type,symbol,shares,amount,ratio
    2026-01-05,contribution,,,10309,
    2026-01-05,buy,A,1,9,
    2026-01-20,withdrawal,,,10000,
    2026-02-02,withdrawal,,,295,
    2026-02-04,fee,,,5,
    """
  quotes = """
    date,symbol,price
    2026-01-05,A,9
    2026-01-31,A,9
    """
  expected = """
    Portfolio returns, 2026-01-05 to 2026-02-04

    VALUE
    Period   Opening  Net contributions  Gains  Closing
    2026-01     0.00             309.00   0.00   309.00
    2026-02   309.00            -295.00  -5.00     9.00
    Total       0.00              14.00  -5.00     9.00

    RETURNS, with A as the index
    Period   Time-weighted     Index   Lead  Money-weighted     Index   Lead  Timing
    2026-01       withheld  withheld      -        withheld  withheld      -       -
    2026-02         -1.62%     0.00%  -1.62          -1.62%     0.00%  -1.62    0.00
    Total         withheld  withheld      -        withheld  withheld      -       -
    Time-weighted is how the holdings did, and money-weighted is how your money did.
    Lead is points ahead of the index. Timing is money-weighted less time-weighted.
    withheld: A's price from 2026-01-05 is needed more than 7 days later.

    HOLDINGS, ranked by gain
    Holding             Shares  Opening  Net purchases  Closing  Dividends   Gain
    1. A                     1     0.00           9.00     9.00       0.00   0.00
    Interest less fees                                                      -5.00
    Total                                                                   -5.00

    """
  expect_report(trades, quotes, expected, "--index A --by month")
}

test "an old price doesn't end winding up, or change its sum" with scenarios {
  trades = """
    date,type,symbol,shares,amount,ratio
    2026-01-05,contribution,,,1034,
    2026-01-05,buy,A,1,9,
    2026-01-06,withdrawal,,,1000,
    2026-01-20,withdrawal,,,5,
    2026-01-28,sell,A,1,9,
    2026-02-03,interest,,,2.90,
    """
  quotes = """
    date,symbol,price
    2026-01-05,A,9
    """
  expected = """
    Portfolio returns, 2026-01-05 to 2026-02-03

    VALUE
    Period   Opening  Net contributions  Gains  Closing
    2026-01     0.00              29.00   0.00    29.00
    2026-02    29.00               0.00   2.90    31.90
    Total       0.00              29.00   2.90    31.90

    RETURNS, with A as the index
    Period   Time-weighted     Index   Lead  Money-weighted     Index    Lead  Timing
    2026-01       withheld  withheld      -        withheld  withheld       -       -
    2026-02          0.28%     0.00%  +0.28          10.00%     0.00%  +10.00   +9.72
    Total         withheld  withheld      -        withheld  withheld       -       -
    Time-weighted is how the holdings did, and money-weighted is how your money did.
    Lead is points ahead of the index. Timing is money-weighted less time-weighted.
    withheld: A's price from 2026-01-05 is needed more than 7 days later.

    HOLDINGS, ranked by gain
    Holding             Shares  Opening  Net purchases  Closing  Dividends  Gain
    Interest less fees                                                      2.90
    Total                                                                   2.90

    """
  expect_report(trades, quotes, expected, "--index A --by month")
}

test "the old price of what's been sold, or of the index, doesn't stop winding up" with scenarios {
  trades = """
    date,type,symbol,shares,amount,ratio
    2026-01-05,contribution,,,1000,
    2026-01-05,buy,A,10,1000,
    2026-01-20,sell,A,10,1020,
    2026-01-20,withdrawal,,,1000,
    2026-02-03,interest,,,2,
    """
  quotes = """
    date,symbol,price
    2026-01-05,A,100
    """
  expected = """
    Portfolio returns, 2026-01-05 to 2026-02-03

    VALUE
    Period   Opening  Net contributions  Gains  Closing
    2026-01     0.00               0.00  20.00    20.00
    2026-02    20.00               0.00   2.00    22.00
    Total       0.00               0.00  22.00    22.00

    RETURNS, with A as the index
    Period   Time-weighted     Index   Lead  Money-weighted     Index    Lead  Timing
    2026-01       withheld  withheld      -        withheld  withheld       -       -
    2026-02          0.20%     0.00%  +0.20          10.00%     0.00%  +10.00   +9.80
    Total         withheld  withheld      -        withheld  withheld       -       -
    Time-weighted is how the holdings did, and money-weighted is how your money did.
    Lead is points ahead of the index. Timing is money-weighted less time-weighted.
    withheld: A's price from 2026-01-05 is needed more than 7 days later.

    HOLDINGS, ranked by gain
    Holding             Shares  Opening  Net purchases  Closing  Dividends   Gain
    1. A                     0     0.00         -20.00     0.00       0.00  20.00
    Interest less fees                                                       2.00
    Total                                                                   22.00

    """
  expect_report(trades, quotes, expected, "--index A --by month")
}

test "shares that an old price values at 0 don't make a mix due" with scenarios {
  trades = """
    date,type,symbol,shares,amount,ratio
    2026-01-20,buy,A,10,0,
    2026-01-31,contribution,,,1000,
    """
  quotes = """
    date,symbol,price
    2026-01-05,A,0
    2026-01-19,X,100
    2026-01-19,Y,100
    2026-01-25,X,125
    2026-01-25,Y,100
    2026-01-31,A,0
    2026-01-31,X,150
    2026-01-31,Y,100
    2026-02-05,X,180
    2026-02-05,Y,100
    """
  expected = """
    Portfolio returns, 2026-01-20 to 2026-02-05

    VALUE
    Period    Opening  Net contributions  Gains   Closing
    2026-01      0.00           1,000.00   0.00  1,000.00
    2026-02  1,000.00               0.00   0.00  1,000.00
    Total        0.00           1,000.00   0.00  1,000.00

    RETURNS, with 50% X + 50% Y as the index
    Period   Time-weighted     Index    Lead  Money-weighted     Index    Lead  Timing
    2026-01       withheld  withheld       -        withheld  withheld       -       -
    2026-02          0.00%    12.00%  -12.00           0.00%    12.00%  -12.00    0.00
    Total         withheld  withheld       -        withheld  withheld       -       -
    Time-weighted is how the holdings did, and money-weighted is how your money did.
    Lead is points ahead of the index. Timing is money-weighted less time-weighted.
    withheld: A's price from 2026-01-05 is needed more than 7 days later.

    HOLDINGS, ranked by gain
    Holding  Shares  Opening  Net purchases  Closing  Dividends  Gain
    1. A         10     0.00           0.00     0.00       0.00  0.00
    Total                                                        0.00

    """
  expect_report(trades, quotes, expected, "--mix X=50,Y=50 --rebalance never --by month")
}

test "one holding's old price withholds its period, but not another holding's return"
    with scenarios {
  trades = """
    date,type,symbol,shares,amount,ratio
    2026-01-26,contribution,,,2000,
    2026-01-26,buy,A,10,1000,
    2026-01-26,buy,B,20,1000,
    """
  quotes = """
    date,symbol,price
    2026-01-26,A,100
    2026-01-26,B,50
    2026-01-26,IDX,100
    2026-01-31,A,104
    2026-01-31,B,49
    2026-01-31,IDX,102
    2026-02-05,A,106
    2026-02-05,IDX,103
    2026-02-10,A,110
    2026-02-10,IDX,105
    """
  expected = """
    Portfolio returns, 2026-01-26 to 2026-02-10

    VALUE
    Period    Opening  Net contributions   Gains    Closing
    2026-01      0.00           2,000.00   20.00   2,020.00
    2026-02  2,020.00               0.00  ~60.00  ~2,080.00
    Total        0.00           2,000.00  ~80.00  ~2,080.00
    ~ An estimate: a holding has no price within 7 days.

    RETURNS, with IDX as the index
    Period   Time-weighted     Index   Lead  Money-weighted     Index   Lead  Timing
    2026-01          1.00%     2.00%  -1.00           1.00%     2.00%  -1.00    0.00
    2026-02       withheld  withheld      -        withheld  withheld      -       -
    Total         withheld  withheld      -        withheld  withheld      -       -
    Time-weighted is how the holdings did, and money-weighted is how your money did.
    Lead is points ahead of the index. Timing is money-weighted less time-weighted.
    withheld: B's price from 2026-01-31 is needed more than 7 days later.

    HOLDINGS, ranked by gain
    Holding  Shares  Opening  Net purchases   Closing  Dividends     Gain    Return
    1. A         10     0.00       1,000.00  1,100.00       0.00   100.00    10.00%
    2. B         20     0.00       1,000.00   ~980.00       0.00  ~-20.00  withheld
    Total                                                          ~80.00
    Return is the gain, as a percentage of the opening value plus all purchases.
    ~ An estimate: a holding has no price within 7 days.

    """
  expect_report(trades, quotes, expected, "--index IDX --by month --holding-returns")
}

test "a holding that never has a price is valued at its average cost" with scenarios {
  trades = """
    date,type,symbol,shares,amount,ratio
    2026-01-05,contribution,,,3000,
    2026-01-05,buy,A,10,1000,
    2026-01-06,buy,A,10,1400,
    2026-01-07,sell,A,5,700,
    """
  quotes = """
    date,symbol,price
    2026-01-05,IDX,100
    2026-01-08,IDX,101
    """
  expected = """
    Portfolio returns, 2026-01-05 to 2026-01-08

    VALUE
    Period  Opening  Net contributions    Gains    Closing
    Total      0.00           3,000.00  ~100.00  ~3,100.00
    ~ An estimate: a holding has no price within 7 days.

    RETURNS, with IDX as the index
    Period  Time-weighted     Index  Lead  Money-weighted     Index  Lead  Timing
    Total        withheld  withheld     -        withheld  withheld     -       -
    Time-weighted is how the holdings did, and money-weighted is how your money did.
    Lead is points ahead of the index. Timing is money-weighted less time-weighted.
    withheld: A has to be valued before it has any price.

    HOLDINGS, ranked by gain
    Holding  Shares  Opening  Net purchases    Closing  Dividends     Gain
    1. A         15     0.00       1,700.00  ~1,800.00       0.00  ~100.00
    Total                                                          ~100.00
    ~ An estimate: a holding has no price within 7 days.

    """
  expect_report(trades, quotes, expected)
}
