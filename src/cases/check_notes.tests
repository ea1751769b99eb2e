// The owner's examples of the `check` notes.
import server/scenarios
import ./command { expect_report }

test "a missed split and adjusted prices are pointed out, by date and then by symbol"
    with scenarios {
  trades = """
    date,type,symbol,shares,amount,ratio
    2026-01-05,contribution,,,4000,
    2026-01-05,buy,A,10,1000,
    2026-01-05,buy,B,20,1000,
    2026-01-05,buy,C,10,1000,
    2026-01-05,buy,D,10,1000,
    2026-01-06,split,B,,,2:1
    2026-01-06,split,C,,,2:1
    """
  quotes = """
    date,symbol,price
    2026-01-05,A,100
    2026-01-05,B,50
    2026-01-05,C,100
    2026-01-05,D,100
    2026-01-05,E,100
    2026-01-05,IDX,100
    2026-01-06,B,50
    2026-01-06,D,70
    2026-01-06,E,10
    2026-01-07,IDX,25
    2026-01-07,A,50
    2026-01-07,C,50
    2026-01-07,D,98
    """
  expected = """
    Portfolio returns, 2026-01-05 to 2026-01-07

    VALUE
    Period  Opening  Net contributions   Gains   Closing
    Total      0.00           4,000.00  480.00  4,480.00

    RETURNS, with IDX as the index
    Period  Time-weighted    Index    Lead  Money-weighted    Index    Lead  Timing
    Total          12.00%  -75.00%  +87.00          12.00%  -75.00%  +87.00    0.00
    Time-weighted is how the holdings did, and money-weighted is how your money did.
    Lead is points ahead of the index. Timing is money-weighted less time-weighted.
    check: B's price jumps on 2026-01-06. Is a split missing, or are its prices adjusted?
    check: A's price jumps on 2026-01-07. Is a split missing, or are its prices adjusted?
    check: IDX's price jumps on 2026-01-07. Is a split missing, or are its prices adjusted?

    HOLDINGS, ranked by gain
    Holding  Shares  Opening  Net purchases   Closing  Dividends      Gain
    1. B         40     0.00       1,000.00  2,000.00       0.00  1,000.00
    2. C         20     0.00       1,000.00  1,000.00       0.00      0.00
    3. D         10     0.00       1,000.00    980.00       0.00    -20.00
    4. A         10     0.00       1,000.00    500.00       0.00   -500.00
    Total                                                           480.00

    """
  expect_report(trades, quotes, expected)
}

test "a jump is pointed out when returns are withheld, and a trade price renews no price"
    with scenarios {
  trades = """
    date,type,symbol,shares,amount,ratio,trade_price
    2026-01-05,contribution,,,1000,,
    2026-01-05,buy,A,10,1000,,100
    2026-01-12,contribution,,,1100,,
    2026-01-12,buy,A,10,1100,,110
    """
  quotes = """
    date,symbol,price
    2026-01-05,A,100
    2026-01-05,IDX,100
    2026-01-12,IDX,100
    2026-01-16,A,150
    2026-01-16,IDX,100
    """
  expected = """
    Portfolio returns, 2026-01-05 to 2026-01-16

    VALUE
    Period  Opening  Net contributions   Gains   Closing
    Total      0.00           2,100.00  900.00  3,000.00

    RETURNS, with IDX as the index
    Period  Time-weighted     Index  Lead  Money-weighted     Index  Lead  Timing
    Total        withheld  withheld     -        withheld  withheld     -       -
    Time-weighted is how the holdings did, and money-weighted is how your money did.
    Lead is points ahead of the index. Timing is money-weighted less time-weighted.
    withheld: A's price from 2026-01-05 is needed more than 7 days later.
    check: A's price jumps on 2026-01-16. Is a split missing, or are its prices adjusted?

    HOLDINGS, ranked by gain
    Holding  Shares  Opening  Net purchases   Closing  Dividends    Gain
    1. A         20     0.00       2,100.00  3,000.00       0.00  900.00
    Total                                                         900.00

    """
  expect_report(trades, quotes, expected)
}

test "a mix's symbols get notes for their jumps, and then for dividends that aren't listed"
    with scenarios {
  trades = """
    date,type,symbol,shares,amount,ratio
    2026-01-05,contribution,,,1000,
    2026-01-05,buy,STOCK,10,1000,
    2026-01-06,dividend,STOCK,,20,
    """
  quotes = """
    date,symbol,price
    2026-01-05,STOCK,100
    2026-01-05,BOND,100
    2026-01-06,STOCK,98
    2026-01-07,BOND,50
    """
  expected = """
    Portfolio returns, 2026-01-05 to 2026-01-07

    VALUE
    Period  Opening  Net contributions  Gains   Closing
    Total      0.00           1,000.00   0.00  1,000.00

    RETURNS, with 80% STOCK + 20% BOND as the index
    Period  Time-weighted    Index    Lead  Money-weighted    Index    Lead  Timing
    Total           0.00%  -11.60%  +11.60           0.00%  -11.60%  +11.60    0.00
    Time-weighted is how the holdings did, and money-weighted is how your money did.
    Lead is points ahead of the index. Timing is money-weighted less time-weighted.
    check: BOND's price jumps on 2026-01-07. Is a split missing, or are its prices adjusted?
    check: STOCK paid you dividends, but the prices list none, so the index leaves them out.

    HOLDINGS, ranked by gain
    Holding   Shares  Opening  Net purchases  Closing  Dividends  Gain
    1. STOCK      10     0.00       1,000.00   980.00      20.00  0.00
    Total                                                         0.00

    """
  expect_report(trades, quotes, expected, "--mix STOCK=80,BOND=20")
}

test "trades that are far from their prices, and large dividends, are pointed out" with scenarios {
  trades = """
    date,type,symbol,shares,amount,ratio,trade_price
    2026-01-02,contribution,,,3000,,
    2026-01-02,buy,B,10,1000,,
    2026-01-05,buy,A,10,1000,,100
    2026-01-05,buy,B,10,1000,,
    2026-01-06,contribution,,,11000,,
    2026-01-06,buy,A,50,5500,,11
    2026-01-06,buy,A,50,5500,,11
    2026-01-07,split,A,,,2:1,
    2026-01-07,sell,A,4,154,,
    2026-01-07,buy,A,1,77,,
    2026-01-08,sell,A,1,38.49,,55
    """
  quotes = """
    date,symbol,price,dividend
    2026-01-02,A,100,
    2026-01-02,B,25,
    2026-01-06,A,110,
    2026-01-06,B,25,50
    2026-01-07,A,,11
    2026-01-08,A,55,11.01
    """
  expected = """
    Portfolio returns, 2026-01-05 to 2026-01-08

    VALUE
    Period   Opening  Net contributions    Gains    Closing
    Total   2,250.00          11,000.00  -754.51  12,495.49

    RETURNS, with A as the index
    Period  Time-weighted   Index     Lead  Money-weighted   Index    Lead  Timing
    Total         -70.82%  54.02%  -124.84          -9.57%  80.94%  -90.51  +61.25
    Time-weighted is how the holdings did, and money-weighted is how your money did.
    Lead is points ahead of the index. Timing is money-weighted less time-weighted.
    check: B's trade on 2026-01-05 is far from its price. Is a number mistyped, or are its prices adjusted?
    check: A's trade on 2026-01-06 is far from its price. Is a number mistyped, or are its prices adjusted?
    check: A's trade on 2026-01-08 is far from its price. Is a number mistyped, or are its prices adjusted?
    check: A's dividend on 2026-01-08 is large for its price. Is it mistyped?

    HOLDINGS, ranked by gain
    Holding  Shares  Opening  Net purchases    Closing  Dividends     Gain
    1. A        216     0.00      11,884.51  11,880.00       0.00    -4.51
    2. B         20   250.00       1,000.00     500.00       0.00  -750.00
    Total                                                          -754.51

    """
  expect_report(trades, quotes, expected, "--index A --from 2026-01-05")
}

test "the notes go from jumps to unlisted dividends, trades and large dividends" with scenarios {
  trades = """
    date,type,symbol,shares,amount,ratio,trade_price
    2026-01-05,contribution,,,3000,,
    2026-01-05,buy,X,10,1000,,100
    2026-01-05,buy,A,10,1000,,100
    2026-01-07,buy,X,5,50,,
    2026-01-07,buy,A,5,500,,10
    2026-01-08,dividend,X,,15,,
    """
  quotes = """
    date,symbol,price,dividend
    2026-01-05,A,100,
    2026-01-05,X,100,
    2026-01-05,Y,100,
    2026-01-06,Y,100,25
    2026-01-09,A,50,
    2026-01-09,X,102,
    2026-01-09,Y,100,
    """
  expected = """
    Portfolio returns, 2026-01-05 to 2026-01-09

    VALUE
    Period  Opening  Net contributions    Gains   Closing
    Total      0.00           3,000.00  -255.00  2,745.00

    RETURNS, with 50% X + 50% Y as the index
    Period  Time-weighted   Index    Lead  Money-weighted   Index    Lead  Timing
    Total          -8.50%  13.50%  -22.00          -8.50%  13.50%  -22.00    0.00
    Time-weighted is how the holdings did, and money-weighted is how your money did.
    Lead is points ahead of the index. Timing is money-weighted less time-weighted.
    check: A's price jumps on 2026-01-09. Is a split missing, or are its prices adjusted?
    check: X paid you dividends, but the prices list none, so the index leaves them out.
    check: A's trade on 2026-01-07 is far from its price. Is a number mistyped, or are its prices adjusted?
    check: X's trade on 2026-01-07 is far from its price. Is a number mistyped, or are its prices adjusted?
    check: Y's dividend on 2026-01-06 is large for its price. Is it mistyped?

    HOLDINGS, ranked by gain
    Holding  Shares  Opening  Net purchases   Closing  Dividends     Gain
    1. X         15     0.00       1,050.00  1,530.00      15.00   495.00
    2. A         15     0.00       1,500.00    750.00       0.00  -750.00
    Total                                                         -255.00

    """
  expect_report(trades, quotes, expected, "--mix X=50,Y=50")
}
