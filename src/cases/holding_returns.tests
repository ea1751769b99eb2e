// The owner's examples of each holding's return.
import server/scenarios
import ./command { expect_report }

test "the ranking has the same order with its returns as without them" with scenarios {
  trades = """
    date,type,symbol,shares,amount,ratio
    2026-03-02,contribution,,,13010,
    2026-03-02,buy,BIG,100,10000,
    2026-03-02,buy,SMALL,50,1000,
    2026-03-02,buy,DOWN,40,2000,
    2026-03-04,fee,,,10,
    """
  quotes = """
    date,symbol,price
    2026-03-02,BIG,100
    2026-03-02,SMALL,20
    2026-03-02,DOWN,50
    2026-03-02,IDX,100
    2026-03-06,BIG,105
    2026-03-06,SMALL,26
    2026-03-06,DOWN,43.83
    2026-03-06,IDX,102
    """
  expected = """
    Portfolio returns, 2026-03-02 to 2026-03-06

    VALUE
    Period  Opening  Net contributions   Gains    Closing
    Total      0.00          13,010.00  543.20  13,553.20

    RETURNS, with IDX as the index
    Period  Time-weighted  Index   Lead  Money-weighted  Index   Lead  Timing
    Total           4.18%  2.00%  +2.18           4.18%  2.00%  +2.18    0.00
    Time-weighted is how the holdings did, and money-weighted is how your money did.
    Lead is points ahead of the index. Timing is money-weighted less time-weighted.

    HOLDINGS, ranked by gain
    Holding             Shares  Opening  Net purchases    Closing  Dividends     Gain   Return
    1. BIG                 100     0.00      10,000.00  10,500.00       0.00   500.00    5.00%
    2. SMALL                50     0.00       1,000.00   1,300.00       0.00   300.00   30.00%
    3. DOWN                 40     0.00       2,000.00   1,753.20       0.00  -246.80  -12.34%
    Interest less fees                                                         -10.00
    Total                                                                      543.20
    Return is the gain, as a percentage of the opening value plus all purchases.

    """
  expect_report(trades, quotes, expected, "--index IDX --holding-returns")

  plain = """
    Portfolio returns, 2026-03-02 to 2026-03-06

    VALUE
    Period  Opening  Net contributions   Gains    Closing
    Total      0.00          13,010.00  543.20  13,553.20

    RETURNS, with IDX as the index
    Period  Time-weighted  Index   Lead  Money-weighted  Index   Lead  Timing
    Total           4.18%  2.00%  +2.18           4.18%  2.00%  +2.18    0.00
    Time-weighted is how the holdings did, and money-weighted is how your money did.
    Lead is points ahead of the index. Timing is money-weighted less time-weighted.

    HOLDINGS, ranked by gain
    Holding             Shares  Opening  Net purchases    Closing  Dividends     Gain
    1. BIG                 100     0.00      10,000.00  10,500.00       0.00   500.00
    2. SMALL                50     0.00       1,000.00   1,300.00       0.00   300.00
    3. DOWN                 40     0.00       2,000.00   1,753.20       0.00  -246.80
    Interest less fees                                                         -10.00
    Total                                                                      543.20

    """
  expect_report(trades, quotes, plain)
}

test "a holding's return counts its opening value, and only the report's purchases" with scenarios {
  trades = """
    date,type,symbol,shares,amount,ratio
    2026-03-02,contribution,,,3000,
    2026-03-02,buy,A,10,1000,
    2026-03-05,buy,A,5,630,
    2026-03-10,buy,A,5,700,
    """
  quotes = """
    date,symbol,price
    2026-03-02,A,100
    2026-03-02,IDX,100
    2026-03-04,A,120
    2026-03-04,IDX,101
    2026-03-05,A,125
    2026-03-05,IDX,102
    2026-03-09,A,130
    2026-03-09,IDX,103
    2026-03-10,A,140
    2026-03-10,IDX,104
    """
  expected = """
    Portfolio returns, 2026-03-05 to 2026-03-09

    VALUE
    Period   Opening  Net contributions   Gains   Closing
    Total   3,200.00               0.00  120.00  3,320.00

    RETURNS, with IDX as the index
    Period  Time-weighted  Index   Lead  Money-weighted  Index   Lead  Timing
    Total           3.75%  1.98%  +1.77           3.75%  1.98%  +1.77    0.00
    Time-weighted is how the holdings did, and money-weighted is how your money did.
    Lead is points ahead of the index. Timing is money-weighted less time-weighted.

    HOLDINGS, ranked by gain
    Holding  Shares   Opening  Net purchases   Closing  Dividends    Gain  Return
    1. A         15  1,200.00         630.00  1,950.00       0.00  120.00   6.56%
    Total                                                          120.00
    Return is the gain, as a percentage of the opening value plus all purchases.

    """
  expect_report(
    trades,
    quotes,
    expected,
    "--index IDX --from 2026-03-05 --to 2026-03-09 --holding-returns",
  )
}

test "sales take nothing off what was invested, and buying back adds to it" with scenarios {
  trades = """
    date,type,symbol,shares,amount,ratio
    2026-03-02,contribution,,,3000,
    2026-03-02,buy,GONE,10,1000,
    2026-03-02,buy,PART,10,1000,
    2026-03-02,buy,BACK,10,1000,
    2026-03-04,sell,GONE,10,1200,
    2026-03-04,sell,PART,9,1080,
    2026-03-04,sell,BACK,10,1200,
    2026-03-05,buy,BACK,10,1100,
    """
  quotes = """
    date,symbol,price
    2026-03-02,GONE,100
    2026-03-02,PART,100
    2026-03-02,BACK,100
    2026-03-02,IDX,100
    2026-03-04,GONE,120
    2026-03-04,PART,120
    2026-03-04,BACK,120
    2026-03-04,IDX,101
    2026-03-05,GONE,110
    2026-03-05,PART,110
    2026-03-05,BACK,110
    2026-03-05,IDX,102
    2026-03-06,GONE,130
    2026-03-06,PART,130
    2026-03-06,BACK,130
    2026-03-06,IDX,103
    """
  expected = """
    Portfolio returns, 2026-03-02 to 2026-03-06

    VALUE
    Period  Opening  Net contributions   Gains   Closing
    Total      0.00           3,000.00  810.00  3,810.00

    RETURNS, with IDX as the index
    Period  Time-weighted  Index    Lead  Money-weighted  Index    Lead  Timing
    Total          27.00%  3.00%  +24.00          27.00%  3.00%  +24.00    0.00
    Time-weighted is how the holdings did, and money-weighted is how your money did.
    Lead is points ahead of the index. Timing is money-weighted less time-weighted.

    HOLDINGS, ranked by gain
    Holding  Shares  Opening  Net purchases   Closing  Dividends    Gain  Return
    1. BACK      10     0.00         900.00  1,300.00       0.00  400.00  19.05%
    2. PART       1     0.00         -80.00    130.00       0.00  210.00  21.00%
    3. GONE       0     0.00        -200.00      0.00       0.00  200.00  20.00%
    Total                                                         810.00
    Return is the gain, as a percentage of the opening value plus all purchases.

    """
  expect_report(trades, quotes, expected, "--index IDX --holding-returns")
}

test "a reinvested dividend is a purchase, and the return is for the whole report" with scenarios {
  trades = """
    date,type,symbol,shares,amount,ratio
    2026-03-27,contribution,,,2000,
    2026-03-27,buy,CASH,10,1000,
    2026-03-27,buy,DRIP,10,1000,
    2026-03-30,dividend,CASH,,50,
    2026-03-30,dividend,DRIP,,50,
    2026-03-30,buy,DRIP,0.5,50,
    2026-04-01,split,CASH,,,2:1
    2026-04-01,split,DRIP,,,2:1
    """
  quotes = """
    date,symbol,price
    2026-03-27,CASH,100
    2026-03-27,DRIP,100
    2026-03-27,IDX,100
    2026-03-30,CASH,100
    2026-03-30,DRIP,100
    2026-03-30,IDX,101
    2026-04-01,CASH,50
    2026-04-01,DRIP,50
    2026-04-01,IDX,102
    2026-04-02,CASH,55
    2026-04-02,DRIP,55
    2026-04-02,IDX,103
    """
  expected = """
    Portfolio returns, 2026-03-27 to 2026-04-02

    VALUE
    Period    Opening  Net contributions   Gains   Closing
    2026-03      0.00           2,000.00  100.00  2,100.00
    2026-04  2,100.00               0.00  205.00  2,305.00
    Total        0.00           2,000.00  305.00  2,305.00

    RETURNS, with IDX as the index
    Period   Time-weighted  Index    Lead  Money-weighted  Index    Lead  Timing
    2026-03          5.00%  1.00%   +4.00           5.00%  1.00%   +4.00    0.00
    2026-04          9.76%  1.98%   +7.78           9.76%  1.98%   +7.78    0.00
    Total           15.25%  3.00%  +12.25          15.25%  3.00%  +12.25    0.00
    Time-weighted is how the holdings did, and money-weighted is how your money did.
    Lead is points ahead of the index. Timing is money-weighted less time-weighted.

    HOLDINGS, ranked by gain
    Holding  Shares  Opening  Net purchases   Closing  Dividends    Gain  Return
    1. DRIP      21     0.00       1,050.00  1,155.00      50.00  155.00  14.76%
    2. CASH      20     0.00       1,000.00  1,100.00      50.00  150.00  15.00%
    Total                                                         305.00
    Return is the gain, as a percentage of the opening value plus all purchases.

    """
  expect_report(trades, quotes, expected, "--index IDX --by month --holding-returns")
}

test "a late dividend has no return, and a total loss is -100%" with scenarios {
  trades = """
    date,type,symbol,shares,amount,ratio
    2026-03-02,contribution,,,1500,
    2026-03-02,buy,SOLD,10,1000,
    2026-03-02,buy,BUST,100,500,
    2026-03-03,sell,SOLD,10,1000,
    2026-03-05,dividend,SOLD,,20,
    """
  quotes = """
    date,symbol,price
    2026-03-02,SOLD,100
    2026-03-02,BUST,5
    2026-03-02,IDX,100
    2026-03-03,SOLD,100
    2026-03-03,BUST,5
    2026-03-03,IDX,100
    2026-03-06,SOLD,98
    2026-03-06,BUST,0
    2026-03-06,IDX,101
    """
  expected = """
    Portfolio returns, 2026-03-04 to 2026-03-06

    VALUE
    Period   Opening  Net contributions    Gains   Closing
    Total   1,500.00               0.00  -480.00  1,020.00

    RETURNS, with IDX as the index
    Period  Time-weighted  Index    Lead  Money-weighted  Index    Lead  Timing
    Total         -32.00%  1.00%  -33.00         -32.00%  1.00%  -33.00    0.00
    Time-weighted is how the holdings did, and money-weighted is how your money did.
    Lead is points ahead of the index. Timing is money-weighted less time-weighted.
    check: BUST's price jumps on 2026-03-06. Is a split missing, or are its prices adjusted?

    HOLDINGS, ranked by gain
    Holding  Shares  Opening  Net purchases  Closing  Dividends     Gain    Return
    1. SOLD       0     0.00           0.00     0.00      20.00    20.00       n/a
    2. BUST     100   500.00           0.00     0.00       0.00  -500.00  -100.00%
    Total                                                        -480.00
    Return is the gain, as a percentage of the opening value plus all purchases.

    """
  expect_report(trades, quotes, expected, "--index IDX --from 2026-03-04 --holding-returns")
}

test "a holding's return rounds a half away from 0, and is never -0.00%" with scenarios {
  trades = """
    date,type,symbol,shares,amount,ratio
    2026-03-02,contribution,,,3100,
    2026-03-02,buy,UP,1,1000,
    2026-03-02,buy,DOWN,1,1000,
    2026-03-02,buy,FLAT,1,1000,
    2026-03-02,buy,MOON,1,100,
    """
  quotes = """
    date,symbol,price
    2026-03-02,UP,1000
    2026-03-02,DOWN,1000
    2026-03-02,FLAT,1000
    2026-03-02,MOON,100
    2026-03-02,IDX,100
    2026-03-06,UP,1010.05
    2026-03-06,DOWN,989.95
    2026-03-06,FLAT,999.96
    2026-03-06,MOON,1334.50
    2026-03-06,IDX,101
    """
  expected = """
    Portfolio returns, 2026-03-02 to 2026-03-06

    VALUE
    Period  Opening  Net contributions     Gains   Closing
    Total      0.00           3,100.00  1,234.46  4,334.46

    RETURNS, with IDX as the index
    Period  Time-weighted  Index    Lead  Money-weighted  Index    Lead  Timing
    Total          39.82%  1.00%  +38.82          39.82%  1.00%  +38.82    0.00
    Time-weighted is how the holdings did, and money-weighted is how your money did.
    Lead is points ahead of the index. Timing is money-weighted less time-weighted.
    check: MOON's price jumps on 2026-03-06. Is a split missing, or are its prices adjusted?

    HOLDINGS, ranked by gain
    Holding  Shares  Opening  Net purchases   Closing  Dividends      Gain     Return
    1. MOON       1     0.00         100.00  1,334.50       0.00  1,234.50  1,234.50%
    2. UP         1     0.00       1,000.00  1,010.05       0.00     10.05      1.01%
    3. FLAT       1     0.00       1,000.00    999.96       0.00     -0.04      0.00%
    4. DOWN       1     0.00       1,000.00    989.95       0.00    -10.05     -1.01%
    Total                                                         1,234.46
    Return is the gain, as a percentage of the opening value plus all purchases.

    """
  expect_report(trades, quotes, expected, "--index IDX --holding-returns")
}
