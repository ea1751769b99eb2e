# Reviews

Both bugs below are fixed. Of the cases for the owner, so are the first review's 1 (with less than 10.00
in shares, at prices that aren't too old), 3 and the headings in 6, and the second's 2. The first's 5 (but
not its 5:4 split) and the second's 1 and 5 now get a `check` note, and README.md covers the second's 6.
The rest still stand.

## 2027-01-07, of b230df1
One bug was found. Each case is run with `--index A`.

### Bug: a cent's rounding on leftover shares becomes the whole account's time-weighted return
**Input.** After a 1:3 split, the broker pays cash for the fraction, and shows it to 4 places. The
owner then sells her 33 shares and withdraws everything, with a gain of 231.00.

    date,type,symbol,shares,amount,ratio,trade_price
    2026-01-05,contribution,,,4800,,
    2026-01-05,buy,A,100,4800,,48
    2026-01-06,split,A,,,1:3,
    2026-01-06,sell,A,0.3333,48,,144
    2026-01-07,sell,A,33,4983,,151
    2026-01-07,withdrawal,,,5031,,

    date,symbol,price
    2026-01-05,A,48
    2026-01-06,A,144
    2026-01-07,A,151
    2026-01-08,A,149

**Right answer.** The account made 4.81% up to the withdrawal, and A then fell 1.3%. So time-weighted
is 3.43% if the 0.00003333 shares that are left count, or 4.81% if they don't.

**What it did.** Time-weighted is **-100.00%**, its lead is -103.47 and timing is +107.30, with no note.

**It also goes the other way, with no split.** Contribute 1,000.01 and buy 100.001 A at 10. The next
day, sell 100 at 14 and withdraw the 1,400. The day after, A is at 15. Every trade has its price, and
it's the close. Time-weighted is **180.00%**, and 130 points ahead of A itself. It should be 50.00%,
as it is without the sale and the withdrawal.

This breaks rules 7 and 10 in NOTES.md. They allow for rounding, but no owner would take 130 points
for that. README.md's limit for an account that keeps a few shares names only late fees and dividends,
and there are none here.

### For the owner to decide
These follow the written rules, but mislead. None gets a note about it.
1. **Late income or a fee, with a few shares left.** Buy 100 at 100, sell 99.99 at 110, and withdraw
   the money. A late dividend of 50 makes time-weighted 5,010.00%. If 25 is left for a fee, it's -95.36%.
2. **Closing an account in two steps** doesn't count as winding up. Buy 100 at 100. Sell 99 at 110 and
   withdraw it all, then sell the last and withdraw 85. A fee of 25 makes time-weighted -100.00%.
3. **A few cents keep money-weighted running.** Make 10% in January, withdraw it all, and get 0.02 of
   late interest. The year's money-weighted return is 201.55%, and its timing is +191.55.
4. **A large contribution on a period's last day.** Hold 1,000 all year. On December 31, add 100,000
   and buy at 100, with a trade price. A closes at 99.50. The loss is 0.5%, but money-weighted is
   -50.50%, as XIRR has it, and 50 points behind an index that is A.
5. **Adjusted prices get no `check` note if the split comes after the report.** Buy 10 for 1,000, with
   a trade price of 100, where the file has 25 because of a later 4:1 split. Every return of your own
   is -75.00%. A missed 5:4 split also passes, as -20.00%.
6. **A trade with no trade price** on the day of a contribution still gives 0.83% for a rise of 10%, as
   README.md warns. So does a column that's headed `Trade Price`, since unknown columns are ignored,
   which README.md doesn't say. A `Dividends` column in the prices is ignored too.
7. **A dividend on the day of the first purchase** is accepted, though shares that are bought on the
   ex-dividend date earn none. With 1.00 in the account overnight, one of 20 makes time-weighted 2,000.00%.
8. **Ledger rows that are pasted twice count twice,** unless a split or the header is among them.

NOTES.md says that a day that begins with an empty account counts toward no return. But contribute
1,000 on the first day and buy at 100, with a close of 110, and both of your returns are 10.00%. The
program seems right, and the sentence too broad.

### What else was tried
- 3,000 random portfolios against a separate model, written in Python for this review. They had splits,
  income, fees, closed accounts, trade prices, old prices, mixes, and every `--by` and `--rebalance`.
  The amounts, the four returns, what's withheld, the ranking and each holding's return agreed.
  Four periods with a loss had money-weighted `n/a`, where only a rate above 0% fits, which seems fair.
- `--holding-returns` at a half, at -100%, with a sum of 0, with old prices and with the largest amounts.
- Odd numbers, quotes, symbols, headers, line ends and options, and the calendar's first and last days.
  Files that were cut short, doubled, swapped, linked or piped, the report as its own input, and a full disk.
- 40 years of 100 funds with 292,000 ledger rows, by day, took 1.4 s, and 5 million prices took 3.6 s.
  44,000 symbols over 40 years took 14 s. `--to 9999-12-31` took 6 s and 2 GB.

## 2027-01-07, of f43f291
A second review of the same code, which looked where the first didn't. The first one's bug is still
there. One more was found, which is rare. Each case is run with `--index A`.

### Bug: swapping two sales of one day changes the shares that are left
**Input.** After a 1:3 split, the broker pays cash for the fraction, given to all 8 places. That day the
owner also sells 10.5 shares. After a 2:1 split she sells the 45 that are left, and closes the account.

    date,type,symbol,shares,amount,ratio
    2026-01-05,contribution,,,4800,
    2026-01-05,buy,A,100,4800,
    2026-01-06,split,A,,,1:3
    2026-01-06,sell,A,10.5,1512,
    2026-01-06,sell,A,0.33333333,48,
    2026-01-07,split,A,,,2:1
    2026-01-08,sell,A,45,3240,
    2026-01-08,withdrawal,,,4775,
    2026-01-09,fee,,,25,

    date,symbol,price
    2026-01-05,A,48
    2026-01-06,A,144
    2026-01-07,A,72

**Right answer.** README.md says that rows may be in any order. With the two sales of January 6
swapped, no shares are left and time-weighted is -0.52%, which is the fee's 25 out of 4,800.

**What it did.** It kept 0.00000001 shares, and time-weighted is **-100.00%**, with no note. With
`--to 2026-01-31`, the returns are withheld for want of a price for A.

**It can also refuse a good ledger.** Start with 200 shares for 9,600, make the fraction 0.66666667
for 96, and the last sale 111 for 7,992. That "sells more shares than the 110.99999999 that are held".
With the two sales swapped, it's accepted.

### For the owner to decide
These follow the written rules, but mislead or get in the way. Only 6 and 7 get a message about it.
1. **A trade price that contradicts its own row is believed.** Hold 10 A at 100. Add 11,000 and buy 100
   for 11,000, with a close of 110. Time-weighted should be 10.00%. With a trade price of 11 it's
   -88.02%, and with the total typed there it's 1,000.00%. Selling 10 at 110 with an amount of 110
   passes too, as -89.00%. Should rule 6 count these as rows that can't have happened?
2. **Two cents keep the index running.** Make 10% in January 2020 in A, and withdraw it all. By the end
   of 2025, A has doubled from there. The time-weighted lead is 0.00. With 0.02 of late interest it's -109.70,
   and money-weighted is 132,205.97%. This is the first review's case 3, but it reaches the lead too.
3. **A fee before the real funding.** Contribute 25 to pay an opening fee of 25. Days later, invest
   1,000 and make 10%. Time-weighted is -100.00%, as in any report that includes that day.
4. **A split that's missed before `--from` gets no `check` note.** Buy 1,000 each of A and B, and leave
   out A's 2:1 split. In a later report in which B rises 10%, the opening value is 1,500.00 and not
   2,000.00, and both returns are 6.67% and not 5.00%.
5. **A dividend in the prices may be of any size.** One of 150 on a price of 100, as when it's in cents,
   gives the index 150.00%.
6. **Cash for a fraction, given to 4 places, blocks the last sale.** Split 200 shares 1:3, and sell
   0.6667. Selling the broker's 66 is then refused. With 100 shares and 0.3333, a sliver stays for good,
   and returns are withheld once its prices stop. README.md doesn't say to give 8 places.
7. **Interest on the day of the first contribution,** such as a bonus of 5 for opening the account,
   makes the whole report's time-weighted return `n/a`.
8. **Winding up can last for years.** Withdraw all of 100,000, and a year later put in 4,000 as savings.
   The next year's interest of 200 is 0.19% time-weighted, and not 5.00%.
9. **Ditto marks in a column of notes swallow rows.** Of three contributions of 100, give the last two
   a lone `"` as their note. That's one quoted cell in CSV, so net contributions are 200.00.
10. **Rule 7 and the three steps disagree on a day that a dividend is reinvested.** Hold 100 A at 100,
    and reinvest 500 at 100, with a close of 104. Time-weighted is 9.20%. Also add 10,400 that day and
    buy at 104, and it's 9.01%. The program follows the steps, with their one average price.

### What else was tried
- 1,500 random portfolios in whole shares, each against variants that must give the same figures: rows
  shuffled and prices repeated, each trade cut into two fills, a 5:1 split added, one month run alone by
  `--from` and `--to`, and a `--from` years before the ledger. All agreed, and no money-weighted return
  had the opposite sign to its gain.
- 400 accounts that hold exactly a mix of three, with dividends, splits, closing and reopening, under
  every `--rebalance`. Both leads were within 0.01 of 0 in every quarter, as rule 10 says.
- Thousands separators, decimal commas, other forms of date and ratio, repeated columns, short and long
  rows, unclosed quotes and Windows-1252 are all refused. Control characters in a symbol aren't printed.
  README.md's example prints as shown.
- A return of exactly 1.005% shows as 1.00% time-weighted and 1.01% money-weighted, so timing is +0.01.
- A split on every day for 40 years took under 2 s, and a million trades on one day 1 s. A price dated
  9999-12-31 among 500 symbols took 13 s, and a mix of 2,000 symbols with 1.5 million prices took 19 s.
