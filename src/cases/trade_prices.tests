// The owner's examples of trade prices, on days when money moves.
import server/scenarios
import ./command { expect_report }

test "a large deposit on a day with no price doesn't hide a rise" with scenarios {
  trades = """
    date,type,symbol,shares,amount,ratio,trade_price
    2026-01-05,contribution,,,1000,,
    2026-01-05,buy,A,10,1000,,100
    2026-01-07,contribution,,,11000,,
    2026-01-07,buy,A,100,11000,,110
    """
  quotes = """
    date,symbol,price
    2026-01-05,A,100
    2026-01-05,IDX,100
    2026-01-09,A,110
    2026-01-09,IDX,100
    """
  expected = """
    Portfolio returns, 2026-01-05 to 2026-01-09

    VALUE
    Period  Opening  Net contributions   Gains    Closing
    Total      0.00          12,000.00  100.00  12,100.00

    RETURNS, with IDX as the index
    Period  Time-weighted  Index    Lead  Money-weighted  Index   Lead  Timing
    Total          10.00%  0.00%  +10.00           1.54%  0.00%  +1.54   -8.46
    Time-weighted is how the holdings did, and money-weighted is how your money did.
    Lead is points ahead of the index. Timing is money-weighted less time-weighted.

    HOLDINGS, ranked by gain
    Holding  Shares  Opening  Net purchases    Closing  Dividends    Gain
    1. A        110     0.00      12,000.00  12,100.00       0.00  100.00
    Total                                                          100.00

    """
  expect_report(trades, quotes, expected)
}

test "a large deposit that's invested above the close doesn't deepen a fall" with scenarios {
  trades = """
    date,type,symbol,shares,amount,ratio,trade_price
    2026-01-05,contribution,,,1000,,
    2026-01-05,buy,A,10,1000,,
    2026-01-06,contribution,,,10000,,
    2026-01-06,buy,A,100,10000,,100
    """
  quotes = """
    date,symbol,price
    2026-01-05,A,100
    2026-01-05,IDX,100
    2026-01-06,A,95
    2026-01-06,IDX,100
    2026-01-12,A,95
    2026-01-12,IDX,100
    """
  expected = """
    Portfolio returns, 2026-01-05 to 2026-01-12

    VALUE
    Period  Opening  Net contributions    Gains    Closing
    Total      0.00          11,000.00  -550.00  10,450.00

    RETURNS, with IDX as the index
    Period  Time-weighted  Index   Lead  Money-weighted  Index   Lead  Timing
    Total          -5.00%  0.00%  -5.00          -5.72%  0.00%  -5.72   -0.72
    Time-weighted is how the holdings did, and money-weighted is how your money did.
    Lead is points ahead of the index. Timing is money-weighted less time-weighted.

    HOLDINGS, ranked by gain
    Holding  Shares  Opening  Net purchases    Closing  Dividends     Gain
    1. A        110     0.00      11,000.00  10,450.00       0.00  -550.00
    Total                                                          -550.00

    """
  expect_report(trades, quotes, expected)
}

test "a large withdrawal values the shares at their sales' average price" with scenarios {
  trades = """
    date,type,symbol,shares,amount,ratio,trade_price
    2026-01-05,contribution,,,12000,,
    2026-01-05,buy,A,110,11000,,100
    2026-01-05,buy,B,20,1000,,50
    2026-01-07,sell,A,75,8165,,109
    2026-01-07,sell,A,25,2815,,113
    2026-01-07,withdrawal,,,10980,,
    """
  quotes = """
    date,symbol,price
    2026-01-05,A,100
    2026-01-05,B,50
    2026-01-05,IDX,100
    2026-01-07,B,51
    2026-01-09,A,110
    2026-01-09,B,51
    2026-01-09,IDX,100
    """
  expected = """
    Portfolio returns, 2026-01-05 to 2026-01-09

    VALUE
    Period  Opening  Net contributions     Gains   Closing
    Total      0.00           1,020.00  1,100.00  2,120.00

    RETURNS, with IDX as the index
    Period  Time-weighted  Index   Lead  Money-weighted  Index    Lead  Timing
    Total           9.17%  0.00%  +9.17          16.37%  0.00%  +16.37   +7.20
    Time-weighted is how the holdings did, and money-weighted is how your money did.
    Lead is points ahead of the index. Timing is money-weighted less time-weighted.

    HOLDINGS, ranked by gain
    Holding  Shares  Opening  Net purchases   Closing  Dividends      Gain
    1. A         10     0.00          20.00  1,100.00       0.00  1,080.00
    2. B         20     0.00       1,000.00  1,020.00       0.00     20.00
    Total                                                         1,100.00

    """
  expect_report(trades, quotes, expected)
}
