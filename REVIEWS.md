# Reviews

## 2027-01-07, of b230df1
One bug was found. Each case is run with `--index A`.

### Bug: a cent's rounding on leftover shares becomes the whole account's time-weighted return
**Input.** After a 1:3 split, the broker pays cash for the fraction, and shows it to 4 places. The
owner then sells her 33 shares and withdraws everything, with a gain of 231.00.

    date,type,symbol,shares,amount,ratio,trade_price
    2026-01-05,contribution,,,4800,,
    2026-01-05,buy,A,100,4800,,48
    2026-01-06,split,A,,,1:3,
    2026-01-06,sell,A,0.3333,48,,144
    2026-01-07,sell,A,33,4983,,151
    2026-01-07,withdrawal,,,5031,,

    date,symbol,price
    2026-01-05,A,48
    2026-01-06,A,144
    2026-01-07,A,151
    2026-01-08,A,149

**Right answer.** The account made 4.81% up to the withdrawal, and A then fell 1.3%. So time-weighted
is 3.43% if the 0.00003333 shares that are left count, or 4.81% if they don't.

**What it did.** Time-weighted is **-100.00%**, its lead is -103.47 and timing is +107.30, with no note.

**It also goes the other way, with no split.** Contribute 1,000.01 and buy 100.001 A at 10. The next
day, sell 100 at 14 and withdraw the 1,400. The day after, A is at 15. Every trade has its price, and
it's the close. Time-weighted is **180.00%**, and 130 points ahead of A itself. It should be 50.00%,
as it is without the sale and the withdrawal.

This breaks rules 7 and 10 in NOTES.md. They allow for rounding, but no owner would take 130 points
for that. README.md's limit for an account that keeps a few shares names only late fees and dividends,
and there are none here.

### For the owner to decide
These follow the written rules, but mislead. None gets a note about it.
1. **Late income or a fee, with a few shares left.** Buy 100 at 100, sell 99.99 at 110, and withdraw
   the money. A late dividend of 50 makes time-weighted 5,010.00%. If 25 is left for a fee, it's -95.36%.
2. **Closing an account in two steps** doesn't count as winding up. Buy 100 at 100. Sell 99 at 110 and
   withdraw it all, then sell the last and withdraw 85. A fee of 25 makes time-weighted -100.00%.
3. **A few cents keep money-weighted running.** Make 10% in January, withdraw it all, and get 0.02 of
   late interest. The year's money-weighted return is 201.55%, and its timing is +191.55.
4. **A large contribution on a period's last day.** Hold 1,000 all year. On December 31, add 100,000
   and buy at 100, with a trade price. A closes at 99.50. The loss is 0.5%, but money-weighted is
   -50.50%, as XIRR has it, and 50 points behind an index that is A.
5. **Adjusted prices get no `check` note if the split comes after the report.** Buy 10 for 1,000, with
   a trade price of 100, where the file has 25 because of a later 4:1 split. Every return of your own
   is -75.00%. A missed 5:4 split also passes, as -20.00%.
6. **A trade with no trade price** on the day of a contribution still gives 0.83% for a rise of 10%, as
   README.md warns. So does a column that's headed `Trade Price`, since unknown columns are ignored,
   which README.md doesn't say. A `Dividends` column in the prices is ignored too.
7. **A dividend on the day of the first purchase** is accepted, though shares that are bought on the
   ex-dividend date earn none. With 1.00 in the account overnight, one of 20 makes time-weighted 2,000.00%.
8. **Ledger rows that are pasted twice count twice,** unless a split or the header is among them.

NOTES.md says that a day that begins with an empty account counts toward no return. But contribute
1,000 on the first day and buy at 100, with a close of 110, and both of your returns are 10.00%. The
program seems right, and the sentence too broad.

### What else was tried
- 3,000 random portfolios against a separate model, written in Python for this review. They had splits,
  income, fees, closed accounts, trade prices, old prices, mixes, and every `--by` and `--rebalance`.
  The amounts, the four returns, what's withheld, the ranking and each holding's return agreed.
  Four periods with a loss had money-weighted `n/a`, where only a rate above 0% fits, which seems fair.
- `--holding-returns` at a half, at -100%, with a sum of 0, with old prices and with the largest amounts.
- Odd numbers, quotes, symbols, headers, line ends and options, and the calendar's first and last days.
  Files that were cut short, doubled, swapped, linked or piped, the report as its own input, and a full disk.
- 40 years of 100 funds with 292,000 ledger rows, by day, took 1.4 s, and 5 million prices took 3.6 s.
  44,000 symbols over 40 years took 14 s. `--to 9999-12-31` took 6 s and 2 GB.
