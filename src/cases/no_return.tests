// The owner's examples of a return that doesn't exist.
import server/scenarios
import ./command { expect_report }

test "each reason for a return of n/a has its own note" with scenarios {
  trades = """
    date,type,symbol,shares,amount,ratio
    2026-01-30,interest,,,5,
    2026-02-02,contribution,,,995,
    2026-02-02,buy,A,10,1000,
    """
  quotes = """
    date,symbol,price
    2026-01-29,IDX,100
    2026-02-02,A,100
    2026-02-02,IDX,100
    2026-02-05,A,110
    2026-02-05,IDX,104
    """
  expected = """
    Portfolio returns, 2025-12-31 to 2026-02-05

    VALUE
    Period   Opening  Net contributions   Gains   Closing
    2025-12     0.00               0.00    0.00      0.00
    2026-01     0.00               0.00    5.00      5.00
    2026-02     5.00             995.00  100.00  1,100.00
    Total       0.00             995.00  105.00  1,100.00

    RETURNS, with IDX as the index
    Period   Time-weighted  Index   Lead  Money-weighted  Index    Lead  Timing
    2025-12            n/a    n/a      -             n/a    n/a       -       -
    2026-01            n/a  0.00%      -             n/a  0.00%       -       -
    2026-02         10.00%  4.00%  +6.00          17.15%  6.73%  +10.42   +7.15
    Total              n/a  4.00%      -          22.22%  8.16%  +14.06       -
    Time-weighted is how the holdings did, and money-weighted is how your money did.
    Lead is points ahead of the index. Timing is money-weighted less time-weighted.
    n/a: nothing was invested.
    n/a: there was a gain on 2026-01-30, with nothing invested.
    n/a: no rate of return fits the money that went in and out.

    HOLDINGS, ranked by gain
    Holding             Shares  Opening  Net purchases   Closing  Dividends    Gain
    1. A                    10     0.00       1,000.00  1,100.00       0.00  100.00
    Interest less fees                                                         5.00
    Total                                                                    105.00

    """
  expect_report(trades, quotes, expected, "--index IDX --from 2025-12-31 --by month")
}
