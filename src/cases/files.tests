// The owner's examples of how the two files are read, and of mistakes in them.
import server/scenarios
import ./command { expect_mistake, expect_report }

test "the two optional columns are read under names that are nearly right" with scenarios {
  trades = """
    date,type,symbol,shares,amount,ratio,Trade Price
    2026-01-05,contribution,,,1000,,
    2026-01-05,buy,A,10,1000,,100
    2026-01-06,contribution,,,11000,,
    2026-01-06,buy,A,100,11000,,110
    """
  quotes = """
    date,symbol,price,Dividends,Volume
    2026-01-05,A,100,,900
    2026-01-07,A,110,1.1,800
    """
  expected = """
    Portfolio returns, 2026-01-05 to 2026-01-07

    VALUE
    Period  Opening  Net contributions   Gains    Closing
    Total      0.00          12,000.00  100.00  12,100.00

    RETURNS, with A as the index
    Period  Time-weighted   Index   Lead  Money-weighted   Index    Lead  Timing
    Total          10.00%  11.10%  -1.10           1.54%  21.37%  -19.83   -8.46
    Time-weighted is how the holdings did, and money-weighted is how your money did.
    Lead is points ahead of the index. Timing is money-weighted less time-weighted.

    HOLDINGS, ranked by gain
    Holding  Shares  Opening  Net purchases    Closing  Dividends    Gain
    1. A        110     0.00      12,000.00  12,100.00       0.00  100.00
    Total                                                          100.00

    """
  expect_report(trades, quotes, expected, "--index A")
}

test "cash for a fraction leaves whole shares, even after another sale that day" with scenarios {
  trades = """
    date,type,symbol,shares,amount,ratio,trade_price
    2026-01-05,contribution,,,9600,,
    2026-01-05,buy,A,200,9600,,
    2026-01-06,split,A,,,1:3,
    2026-01-06,sell,A,10.5,1512,,
    2026-01-06,sell,A,0.66666667,96,,
    2026-01-07,split,A,,,2:1,
    2026-01-08,sell,A,111,7992,,
    2026-01-08,withdrawal,,,9575,,
    2026-01-09,fee,,,25,,
    """
  quotes = """
    date,symbol,price
    2026-01-05,A,48
    2026-01-06,A,144
    2026-01-07,A,72
    """
  expected = """
    Portfolio returns, 2026-01-05 to 2026-01-31

    VALUE
    Period  Opening  Net contributions   Gains  Closing
    Total      0.00              25.00  -25.00     0.00

    RETURNS, with A as the index
    Period  Time-weighted  Index   Lead  Money-weighted  Index   Lead  Timing
    Total          -0.26%  0.00%  -0.26          -0.26%  0.00%  -0.26    0.00
    Time-weighted is how the holdings did, and money-weighted is how your money did.
    Lead is points ahead of the index. Timing is money-weighted less time-weighted.

    HOLDINGS, ranked by gain
    Holding             Shares  Opening  Net purchases  Closing  Dividends    Gain
    Interest less fees                                                      -25.00
    Total                                                                   -25.00

    """
  expect_report(trades, quotes, expected, "--index A --to 2026-01-31")
}

test "a sale of too many shares is refused only if the report reaches it" with scenarios {
  trades = """
    date,type,symbol,shares,amount,ratio
    2026-01-05,contribution,,,4800,
    2026-01-05,buy,A,100,4800,
    2026-01-06,split,A,,,1:3
    2026-01-06,sell,A,0.25,36,
    2026-01-06,sell,A,0.08333333,12,
    2026-01-07,split,A,,,10:1
    2026-01-20,sell,A,400,6000,
    """
  quotes = """
    date,symbol,price
    2026-01-05,A,48
    2026-01-05,IDX,100
    2026-01-06,A,144
    2026-01-07,A,14.4
    2026-01-08,A,15.2
    2026-01-08,IDX,101
    """
  expected = """
    Portfolio returns, 2026-01-05 to 2026-01-08

    VALUE
    Period  Opening  Net contributions   Gains   Closing
    Total      0.00           4,800.00  264.00  5,064.00

    RETURNS, with IDX as the index
    Period  Time-weighted  Index   Lead  Money-weighted  Index   Lead  Timing
    Total           5.50%  1.00%  +4.50           5.50%  1.00%  +4.50    0.00
    Time-weighted is how the holdings did, and money-weighted is how your money did.
    Lead is points ahead of the index. Timing is money-weighted less time-weighted.

    HOLDINGS, ranked by gain
    Holding  Shares  Opening  Net purchases   Closing  Dividends    Gain
    1. A        330     0.00       4,752.00  5,016.00       0.00  264.00
    Total                                                         264.00

    """
  expect_report(trades, quotes, expected, "--index IDX --to 2026-01-08")
  expect_mistake(trades, quotes, "ledger.csv:8: this sells more shares than the 330 that are held")
}

test "a day that ends overdrawn is refused, even after a sale" with scenarios {
  trades = """
    date,type,symbol,shares,amount,ratio
    2026-01-05,contribution,,,1000,
    2026-01-05,buy,A,10,1000,
    2026-01-06,buy,B,12,600,
    2026-01-06,sell,A,5,500,
    """
  quotes = """
    date,symbol,price
    2026-01-05,A,100
    2026-01-05,IDX,100
    2026-01-06,B,50
    """
  message = "ledger.csv:5: cash is 100.00 short on 2026-01-06. Is a contribution missing?"
  expect_mistake(trades, quotes, message)
}
